# Reviews

## 2027-01-09, of commit 2bf7fa9

I tried about 100 pairs of clauses by hand, odd clause numbers, broken, linked and repeated files, a full
disk, and the report fed back in. I also ran 90,000 clauses of jumbled words in four languages, and 15,000
with random marks and dismissals, restyled, shuffled and repeated. Nothing panicked, and no style, order or
repeat changed the points. A policy of 3 million words in four languages took 7 s, and one clause with 20,000
changed amounts 1.3 s. The bugs are all in how wording is read and compared, which isn't proved.

Each case has example/guide.json, a German source, a French translation and one clause:

    {"source": "de", "versions": {"de": {"1": "…"}, "fr": {"1": "…"}}}

"Accepted" means with 0 points, no finding and exit code 0.

### Bugs, worst first

**1. Two amounts can trade places and be accepted, while the faithful wording is rejected.**
- de: `Der Selbstbehalt beträgt CHF 500, die Versicherungssumme CHF 5000.`
- fr: `La franchise, déduite de la somme d'assurance, est de CHF 5000, et la somme d'assurance, franchise comprise, de CHF 500.`
- Right: a blocking `amount` error, since the deductible is ten times too high. SPEC.md says that a changed
  amount always blocks, and README.md that a move isn't missed if "amounts in one unit changed their order".
- Seen: accepted. With the two amounts put right, it's rejected for a swap that can't be dismissed.
- Also accepted: `Wir zahlen höchstens CHF 100 pro Tag und CHF 5000 pro Jahr.` as
  `Par jour, nous payons CHF 5000 et, par an, au maximum CHF 100.`

**2. A day can become a month after an ordinal number.**
- de: `Das Taggeld wird ab dem 31. Tag bezahlt.`
- fr: `L'indemnité journalière est versée dès le 31e mois.`
- Right: a critical `duration` error. The waiting period changed, and the guide lists "Tag" and "mois".
- Seen: accepted. So are `ab dem 3. Tag` as `dès la 3e semaine`, and `ab dem 3. Monat` as `dès la 3e année`.

**3. 1 October can become 1 January, in a date without its year.**
- de: `Die Deckung gilt vom 1.10. bis 31.12.2027.`
- fr: `La couverture vaut du 1.1. au 31.12.2027.`
- Right: not accepted, since the cover begins nine months earlier. With the months in words it's rejected.
- Seen: accepted. So is `Die Prämie ist am 1.10. fällig.` as `La prime est due le 1.1.` But the faithful
  `le 01.01.` for `am 1.1.` gets an `amount` error that can't be dismissed: “1.1” (1.1) became “01.01” (1.01).

**4. "At least" and "at most" can trade places between a duration and an amount.**
- de: `Die Wartefrist beträgt mindestens 30 Tage, die Leistung höchstens CHF 5000.`
- fr: `Le délai d'attente est d'au plus 30 jours, la prestation d'au moins CHF 5000.`
- Right: a blocking error, since the cap became a floor. NOTES.md says that such a trade is a swap "in any unit".
- Seen: accepted. The same trade is caught between days and years, and between percent and francs.

**5. A duration right after "in CHF" counts as francs, whatever its unit.**
- de: `Die Prämie ist in CHF 30 Tage nach Erhalt der Rechnung zahlbar.`
- fr: `La prime est payable en CHF 30 mois après réception de la facture.`
- Right: a critical `duration` error, since 30 days became 30 months.
- Seen: accepted. The faithful `… payable en CHF dans les 30 jours après …` is rejected with 50 points, 30 of
  them for an `amount` error that can't be dismissed.

**6. A fraction in raised and lowered digits can change.**
- de: `Wir erstatten ¹/₃ der Prämie.`
- fr: `Nous remboursons ²/₃ de la prime.`
- Right: a blocking `amount` error, since the refund doubled.
- Seen: accepted. So are `33¹/₃ %` as `33²/₃ %`, and `1¹/₂ Prämien` as `1 prime`.

**7. A reference can point to another clause, after a word that the guide lists.**
- de: `Es gilt Ziffer 4(a).`
- fr: `Le chiffre 4(b) s'applique.`
- Right: a `reference` error, as for `4a` and `4b`. NOTES.md says that references are compared as written,
  and has "4(a)" as a clause number.
- Seen: accepted. So are `Ziffer A 1` as `chiffre B 1`, and `Ziffern 3.2 sowie 4.10` as
  `chiffres 3.2 ainsi que 4.1`.

**8. A currency that ends a sentence goes to the number that begins the next.**
- de: `Der Selbstbehalt beträgt CHF 500. 2 Personen sind gedeckt.`
- fr: `La franchise est de 500 fr. 2 personnes sont couvertes.`
- Right: accepted. NOTES.md says that a currency stays with its number if it "ends a line or a sentence".
- Seen: rejected with 60 points, for two `amount` errors that can't be dismissed, one of them
  “CHF 500” (500 CHF) became “fr. 2” (2 CHF).

### Gaps for the owner to decide

README.md or NOTES.md names or implies each of these, and each could hurt a user.

Wrong wording that's accepted:
- **Thousands with a point or a comma.** `10.000 Euro` as `10 euros`, and `CHF 10,000` as `CHF 10`. The
  example guide has both as decimal marks.
- **Amounts in different units that trade places.** `CHF 500 in der Schweiz und EUR 5000 im Ausland` as
  `EUR 5000 en Suisse et CHF 500 à l'étranger`, and likewise CHF 500 and 10 %.
- **Numbers and units that the example guide lacks.** `vier Personen` as `quatre-vingts personnes`,
  `eine Person` as `neuf personnes`, `zweimal` as `une fois`, `die Hälfte` as `le double`, `ab dem dritten Tag`
  as `dès le trentième jour`, `CHF 5` as `CHF 5 M`, and `500 Yen` as `500 roubles`.
- **Conditions.** `pro Woche` as `par an`, `<` as `>`, an added `au maximum`, a "not" that moves from water
  damage to fire damage, and `vom 1. März bis 1. Oktober` as `du 1er octobre au 1er mars`. A lost `höchstens`
  passes if the clause has `au plus tard`, which the example guide takes for "at most".
- **Signs and ranges.** `− 10 %` as `10 %`, and `500 bis 1000 Franken` as `500 ou 1000 francs`.
- **An amount after "Artikel".** `pro Artikel 500 bis höchstens 1000 Franken` as `par article 50 à au plus
  1000 francs` costs 5 points, so a policy of 633 words is accepted with it.
- **References.** `Art. 20 Abs. 3 und Art. 21 Abs. 1` with the paragraphs traded, and `Ziffer IV` as
  `chiffre VI`.
- **Clauses that aren't really there.** `[à traduire]` passes for a clause with no figure, term or condition.
  An untranslated `Selbstbehalt: CHF 500` only costs 5 points. A clause that's just `½` may change or be lost.

One error that's penalized twice, since the mark's place or category isn't the check's:
- `CHF 500` as `500 yens`, with a critical `amount` mark that quotes only `yens`, costs 60 points, and not 30.
- `mindestens CHF 100 und höchstens CHF 500` as `au plus CHF 100 et au moins CHF 500`, with a critical
  `condition` mark that quotes both, costs 50, since the check calls that an `amount` error.

Faithful wording with an `amount` error, which can't be dismissed:
- `Ziffer A1` as `chiffre A 1`. A translator who numbers the clauses "A 1." will also refer to them so.
- `von 300 auf 500 Franken` as `de 300 à 500 francs`, `12.30 Uhr` as `12h30`, and `Mo.–Fr. 8–17 Uhr`, which is
  read as 8 to 17 francs.

## 2027-01-09, second review, of commit 802d8d5

The code is as the first review saw it. I tried about 150 more pairs of clauses: tables, footnotes, ranges, dates
beside references, Italian and Romansh, and sources other than German. I also tried dismissing a false alarm
that stands beside a real error, other separators, odd guides and rubrics, and 30,000 sets of marks, each also
with one more mark. Nothing panicked on 45,000 clauses of odd Unicode in four languages. A table of 2,000 rows
in one clause, and a clause with 1,000 marks, each took under a second. A second reviewer's copy of a mark never
changed the points.

The cases are set up as above, and the bugs are numbered on from there. `\n` is a line break.

### Bugs, worst first

**9. Two amounts can trade their periods or their terms, if they're in one phrase.**
- de: `Die Prämie beträgt CHF 50 pro Monat (CHF 550 pro Jahr).`
- fr: `La prime est de CHF 50 par an (CHF 550 par mois).`
- Right: a blocking `amount` error, since the monthly premium is eleven times too high. README.md says that
  periods or terms that "clearly traded" their amounts aren't missed.
- Seen: accepted. With a comma in place of the brackets it's rejected.
- Also accepted: `Wir zahlen CHF 100 pro Tag bis CHF 5000 pro Jahr.` as `Nous payons CHF 100 par an jusqu'à
  CHF 5000 par jour.`, and `Es gelten CHF 500 Selbstbehalt bei CHF 5000 Versicherungssumme.` as
  `Il y a CHF 500 de somme d'assurance pour CHF 5000 de franchise.`

**10. Amounts can trade their currencies, if these are in their labels.**
- de: `Selbstbehalt in CHF: 500\nVersicherungssumme in EUR: 5000`
- fr: `Franchise en EUR : 500\nSomme d'assurance en CHF : 5000`
- Right: a blocking `amount` error, since a deductible of 500 francs became 500 euros.
- Seen: accepted. So are `Selbstbehalt in %: 10\nPrämie in CHF: 500` as `Franchise en CHF : 10\nPrime en % : 500`,
  and `Die Prämie ist in CHF zahlbar, der Selbstbehalt in EUR.` as `La prime est payable en EUR, la franchise en CHF.`

**11. Days can become months, if the unit is in a label or behind a footnote's sign.**
- de: `Wartefrist in Tagen: 30`
- fr: `Délai d'attente en mois : 30`
- Right: a critical `duration` error. The guide lists "Tagen" and "mois", and README.md names no such gap.
- Seen: accepted. So are `Wartefrist (Tage): 30` as Italian `Periodo d'attesa (mesi): 30`, and `30* Tage` as
  `30* mois`, and likewise with `30¹` and `[30]`.

**12. Dismissing a false alarm lets a swap through that the report never showed.**
- de: `Die Prämie ist innert 30 Tagen fällig, der Selbstbehalt innert 5 Tagen.`
- fr: `La prime est due dans les 5 jours, la franchise dans un délai d'un mois.`
- The only finding is “30 Tagen” (30 days) became “un mois” (1 month). Dismiss its id, f837863fb3ed, as a
  reviewer would who allows a month for 30 days.
- Right: a `duration` error is left, since the premium is now due in 5 days. NOTES.md's rule 7 says that a
  dismissal "hides nothing else", and README.md that it brings up a swap that a lost duration kept back.
- Seen: accepted with 0 points, and no report mentions the 5 days.

**13. A date after a reference and "bis" can be lost or changed without blocking.**
- de: `Die Deckung gilt gemäss Ziffer 3 bis 31.12.2027.`
- fr: `La couverture vaut selon le chiffre 3.`
- Right: a blocking `amount` error, since the cover lost its end, and a full date is an amount.
- Seen: a `reference` error of 5 points, for "clause to 31.12.2027". With 500 more words of clean clauses the
  policy is accepted. So it is with Romansh `La cuvrida vala tenor cifra 3 fin 31.12.2072.`
- The faithful `… selon le chiffre 3 jusqu'au 31.12.2027.` gets an `amount` error that can't be dismissed.
- "Aller Art." at the end of a sentence does the same to the next number. After `Versichert sind Geräte aller
  Art.`, the 2 of `2 Personen sind gedeckt.` is "article 2". Losing it costs 5 points, and keeping it 35.

**14. The lower end of a range after "pro Artikel" can change.**
- de: `Wir zahlen bei Diebstahl pro Artikel 100 bis 1000 Franken, bei Feuer pro Artikel 500 bis 2000 Franken.`
- fr: `Nous payons pour le vol par article 500 à 1000 francs, pour le feu par article 100 à 2000 francs.`
- Right: a blocking error, as with "pro Stück" and "par pièce". NOTES.md says that a change to such a number
  "is always critical".
- Seen: accepted. So is `pro Artikel 1 bis 2 Mio. Franken` as `par article 1 à 2'000'000 francs`.
- But `pro Artikel 1000 bis 2000 Franken` as `par article 1'000 à 2'000 francs` is rejected, with 40 points that
  can't be dismissed, though separators are to make no difference.

**15. A fraction can become a range.**
- de: `Wir erstatten 1/3 der Kosten.`
- fr: `Nous remboursons 1 à 3 fois les frais.`
- Right: a blocking `amount` error, since a third became up to three times.
- Seen: accepted. So is `1/2 Prämie` as `1-2 primes`.

**16. One lost zero in a list is penalized three times.**
- de: `Der Selbstbehalt beträgt 300, 500 oder 1000 Franken.`
- fr: `La franchise est de 300, 500 ou 100 francs.`, with a critical `amount` mark that quotes `100 francs`.
- Right: one error of 30 points, "1000 Franken" became "100 francs". SPEC.md has one error penalized once.
- Seen: three errors and 90 points. None names the real change: they say that 300 became 100, 500 became 300
  and 1000 became 500. `500 bis 1000 Franken` as `500 à 100 francs` costs 60.

**17. Faithful amounts get an `amount` error, which can't be dismissed.** Each should be accepted, since the
values are the same and the guide lists each word.
- `Die Gebühr beträgt Fr.–.50.` as `La taxe est de fr. 0.50.` costs 60 points. `Fr. –.50` and `Fr.0.50` pass.
- `Alle Beträge sind in Mio. CHF angegeben.` as `Tous les montants sont indiqués en mio. CHF.` costs 30. So does
  `in Millionen Franken` as `en millions de francs`, while `in Tausend Franken` as `en mille francs` passes.

### More gaps for the owner to decide

Dismissals and marks:
- **One dismissal clears every swap in its unit.** A clause fairly reorders 5 and 30 days, and in its next
  sentence trades a waiting period of 14 days with 730 days of benefit. The one finding only quotes the fair
  pair, and dismissing it gets the translation accepted.
- **A swap takes any mark between its amounts.** `CHF 500 bei Feuer und CHF 900 bei Wasser` as `CHF 900 pour la
  grêle et CHF 500 pour l'eau`, with a critical `meaning` mark that quotes both `Feuer` and `grêle`, costs 30
  points and not 50. README.md's advice to give both quotes doesn't help here.
- **A further mark can lower the points,** by changing a guess. It did in 15 of the 30,000 sets.
- **A `missing_clause` mark doesn't take in the checks' findings.** `[à traduire]` for `Der Selbstbehalt beträgt
  CHF 500.` costs 65 points with that mark, where `TODO` costs 30.

Wrong wording that's accepted:
- **An exclusion that's reversed.** `sind ausgeschlossen` as `ne sont pas exclus`, and a lost `weder … noch`.
- **Amounts that trade places along with their conditions.** `Der Selbstbehalt beträgt mindestens CHF 500, die
  Leistung höchstens CHF 5000.` as `La franchise est d'au plus CHF 5000, la prestation d'au moins CHF 500.`
- **Other things that trade places:** 30 days and 2 years, `Ziffer 3` for fire and `Ziffer 4` for water, `ab` and
  `bis`, and the policyholder and the insured person as payer and payee.
- **Words beside a figure.** `CHF 500` as `CHF 500 par jour`, `eine Million` as `la moitié d'un million`, `ein
  halbes Jahr` as `un demi-mois`, `Dollar` as `dollars canadiens`, and `Art. 40 VVG` as `art. 40 CO`.
- **A synonym to avoid, for a term in a compound.** `Jahresprämie` as `cotisation annuelle`.

Faithful wording with an `amount` error, which can't be dismissed:
- `CHF 0` as `zéro franc`. A guide that lists "zéro" with the value 0 is refused.
- `CHF 500 / 1000 / 2000` as `500 / 1000 / 2000 francs`, and `CHF 1000 oder 500` as `1000 ou 500 francs`.
- `10 bis 20 %` as Italian `dal 10 al 20%`, `½ %` as `0,5 %`, and `50 Cent` as `50 cents`, which is read as 5000.
- `Variante 2 bis 5 Mio. Franken` as `variante 2 jusqu'à 5 mio de francs`, since the 2 is read as 2 million.

## Mended since

Bugs 2, 9 and 12 are fixed, and so are the date of bug 13 and `Ziffer A 1` of bug 7. Of the gaps, so are `10.000 Euro`
as `10 euros`, `12.30 Uhr` as `12h30` and `Ziffer A1` as `chiffre A 1`. The rest is as the reviews found it.
