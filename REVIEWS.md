# Reviews

## 2027-01-09, of commit 2bf7fa9

I tried about 100 pairs of clauses by hand, odd clause numbers, broken, linked and repeated files, a full
disk, and the report fed back in. I also ran 90,000 clauses of jumbled words in four languages, and 15,000
with random marks and dismissals, restyled, shuffled and repeated. Nothing panicked, and no style, order or
repeat changed the points. A policy of 3 million words in four languages took 7 s, and one clause with 20,000
changed amounts 1.3 s. The bugs are all in how wording is read and compared, which isn't proved.

Each case has example/guide.json, a German source, a French translation and one clause:

    {"source": "de", "versions": {"de": {"1": "…"}, "fr": {"1": "…"}}}

"Accepted" means with 0 points, no finding and exit code 0.

### Bugs, worst first

**1. Two amounts can trade places and be accepted, while the faithful wording is rejected.**
- de: `Der Selbstbehalt beträgt CHF 500, die Versicherungssumme CHF 5000.`
- fr: `La franchise, déduite de la somme d'assurance, est de CHF 5000, et la somme d'assurance, franchise comprise, de CHF 500.`
- Right: a blocking `amount` error, since the deductible is ten times too high. SPEC.md says that a changed
  amount always blocks, and README.md that a move isn't missed if "amounts in one unit changed their order".
- Seen: accepted. With the two amounts put right, it's rejected for a swap that can't be dismissed.
- Also accepted: `Wir zahlen höchstens CHF 100 pro Tag und CHF 5000 pro Jahr.` as
  `Par jour, nous payons CHF 5000 et, par an, au maximum CHF 100.`

**2. A day can become a month after an ordinal number.**
- de: `Das Taggeld wird ab dem 31. Tag bezahlt.`
- fr: `L'indemnité journalière est versée dès le 31e mois.`
- Right: a critical `duration` error. The waiting period changed, and the guide lists "Tag" and "mois".
- Seen: accepted. So are `ab dem 3. Tag` as `dès la 3e semaine`, and `ab dem 3. Monat` as `dès la 3e année`.

**3. 1 October can become 1 January, in a date without its year.**
- de: `Die Deckung gilt vom 1.10. bis 31.12.2027.`
- fr: `La couverture vaut du 1.1. au 31.12.2027.`
- Right: not accepted, since the cover begins nine months earlier. With the months in words it's rejected.
- Seen: accepted. So is `Die Prämie ist am 1.10. fällig.` as `La prime est due le 1.1.` But the faithful
  `le 01.01.` for `am 1.1.` gets an `amount` error that can't be dismissed: “1.1” (1.1) became “01.01” (1.01).

**4. "At least" and "at most" can trade places between a duration and an amount.**
- de: `Die Wartefrist beträgt mindestens 30 Tage, die Leistung höchstens CHF 5000.`
- fr: `Le délai d'attente est d'au plus 30 jours, la prestation d'au moins CHF 5000.`
- Right: a blocking error, since the cap became a floor. NOTES.md says that such a trade is a swap "in any unit".
- Seen: accepted. The same trade is caught between days and years, and between percent and francs.

**5. A duration right after "in CHF" counts as francs, whatever its unit.**
- de: `Die Prämie ist in CHF 30 Tage nach Erhalt der Rechnung zahlbar.`
- fr: `La prime est payable en CHF 30 mois après réception de la facture.`
- Right: a critical `duration` error, since 30 days became 30 months.
- Seen: accepted. The faithful `… payable en CHF dans les 30 jours après …` is rejected with 50 points, 30 of
  them for an `amount` error that can't be dismissed.

**6. A fraction in raised and lowered digits can change.**
- de: `Wir erstatten ¹/₃ der Prämie.`
- fr: `Nous remboursons ²/₃ de la prime.`
- Right: a blocking `amount` error, since the refund doubled.
- Seen: accepted. So are `33¹/₃ %` as `33²/₃ %`, and `1¹/₂ Prämien` as `1 prime`.

**7. A reference can point to another clause, after a word that the guide lists.**
- de: `Es gilt Ziffer 4(a).`
- fr: `Le chiffre 4(b) s'applique.`
- Right: a `reference` error, as for `4a` and `4b`. NOTES.md says that references are compared as written,
  and has "4(a)" as a clause number.
- Seen: accepted. So are `Ziffer A 1` as `chiffre B 1`, and `Ziffern 3.2 sowie 4.10` as
  `chiffres 3.2 ainsi que 4.1`.

**8. A currency that ends a sentence goes to the number that begins the next.**
- de: `Der Selbstbehalt beträgt CHF 500. 2 Personen sind gedeckt.`
- fr: `La franchise est de 500 fr. 2 personnes sont couvertes.`
- Right: accepted. NOTES.md says that a currency stays with its number if it "ends a line or a sentence".
- Seen: rejected with 60 points, for two `amount` errors that can't be dismissed, one of them
  “CHF 500” (500 CHF) became “fr. 2” (2 CHF).

### Gaps for the owner to decide

README.md or NOTES.md names or implies each of these, and each could hurt a user.

Wrong wording that's accepted:
- **Thousands with a point or a comma.** `10.000 Euro` as `10 euros`, and `CHF 10,000` as `CHF 10`. The
  example guide has both as decimal marks.
- **Amounts in different units that trade places.** `CHF 500 in der Schweiz und EUR 5000 im Ausland` as
  `EUR 5000 en Suisse et CHF 500 à l'étranger`, and likewise CHF 500 and 10 %.
- **Numbers and units that the example guide lacks.** `vier Personen` as `quatre-vingts personnes`,
  `eine Person` as `neuf personnes`, `zweimal` as `une fois`, `die Hälfte` as `le double`, `ab dem dritten Tag`
  as `dès le trentième jour`, `CHF 5` as `CHF 5 M`, and `500 Yen` as `500 roubles`.
- **Conditions.** `pro Woche` as `par an`, `<` as `>`, an added `au maximum`, a "not" that moves from water
  damage to fire damage, and `vom 1. März bis 1. Oktober` as `du 1er octobre au 1er mars`. A lost `höchstens`
  passes if the clause has `au plus tard`, which the example guide takes for "at most".
- **Signs and ranges.** `− 10 %` as `10 %`, and `500 bis 1000 Franken` as `500 ou 1000 francs`.
- **An amount after "Artikel".** `pro Artikel 500 bis höchstens 1000 Franken` as `par article 50 à au plus
  1000 francs` costs 5 points, so a policy of 633 words is accepted with it.
- **References.** `Art. 20 Abs. 3 und Art. 21 Abs. 1` with the paragraphs traded, and `Ziffer IV` as
  `chiffre VI`.
- **Clauses that aren't really there.** `[à traduire]` passes for a clause with no figure, term or condition.
  An untranslated `Selbstbehalt: CHF 500` only costs 5 points. A clause that's just `½` may change or be lost.

One error that's penalized twice, since the mark's place or category isn't the check's:
- `CHF 500` as `500 yens`, with a critical `amount` mark that quotes only `yens`, costs 60 points, and not 30.
- `mindestens CHF 100 und höchstens CHF 500` as `au plus CHF 100 et au moins CHF 500`, with a critical
  `condition` mark that quotes both, costs 50, since the check calls that an `amount` error.

Faithful wording with an `amount` error, which can't be dismissed:
- `Ziffer A1` as `chiffre A 1`. A translator who numbers the clauses "A 1." will also refer to them so.
- `von 300 auf 500 Franken` as `de 300 à 500 francs`, `12.30 Uhr` as `12h30`, and `Mo.–Fr. 8–17 Uhr`, which is
  read as 8 to 17 francs.
