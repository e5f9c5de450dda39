# Policy Translation Acceptance

An insurer issues the same policy in German, French, Italian and Romansh, and a mistranslated deductible could be
expensive. This library, with its small command, compares each translated clause with its source. It looks at amounts,
dates, durations, references, conditions and defined terms, merges what it finds with reviewers' marks, and grades the
errors by a weighted rubric. Each translation is then accepted, returned for correction or rejected, with the clauses
responsible. The checks have [limits](#limits), and don't replace a reviewer.

## Judging a policy

This [small policy](example/small/policy.json) has two clauses in German, and two translations of them:

    {
      "source": "de",
      "versions": {
        "de": {"1": "Der Selbstbehalt beträgt CHF 1'000.", "2": "Melden Sie Schäden innert 14 Tagen."},
        "fr": {"1": "La franchise est de 1 000 francs.", "2": "Annoncez les sinistres dans les deux semaines."},
        "it": {"1": "La franchigia è di fr. 100.", "2": "Notifichi i sinistri entro 14 giorni."}
      }
    }

Build the command, and give it a guide and the policy. The guide holds the insurer's terms, each language's way of
writing numbers, and the rubric.

    stet build
    tmp/main example/guide.json example/small/policy.json

The French has the same amount and the same deadline in other words, but the Italian deductible has lost a zero:

    fr: accepted (0 points in 11 words)
    it: rejected (30 points in 11 words)
      clauses responsible: 1
      clause 1: 30 points, blocks acceptance
        critical amount (check): “CHF 1'000” (1000 CHF) became “fr. 100” (100 CHF)

Reviewers' marks go in further files, of which there may be any number. This command judges a longer policy with two
marks, and prints [this report](example/report.txt):

    tmp/main example/guide.json example/policy.json example/marks.json

Add `--json` for a report that programs can read. The exit code is 0 if every translation is accepted, 1 if any isn't,
2 if the input can't be judged, and 3 if the report can't be written.

## Using the library

The library is one pure function, `judge` in src/acceptance.stet. Its inputs are plain records, which
can also be read from JSON:

```stet
import json
import ./acceptance { judge }
import ./guide { Guide }
import ./policy { Policy }

pub fn can_publish(guide_json: Str, policy_json: Str) -> Bool {
  guide = json.decode_strict<Guide>(guide_json)
  policy = json.decode_strict<Policy>(policy_json)
  assessments = judge(guide, policy, marks: [], dismissals: [])
  assessments.all(assessment => assessment.grade.verdict is :accepted)
}
```

## The inputs

**The [policy](example/policy.json)** names its `source` language, and has each version's clauses by
number.

Two clause numbers are the same if they differ only in case, in spaces, or in one final full stop or closing
round bracket. So "A1", "a 1", "A 1." and "A1)" are one number, while "4.1", "4.10", "41" and "04.1" all
differ. A translation, a mark and a dismissal may each write it their own way, and no id depends on that. The
library and the reports name a clause as the source does, or as the translation does if the source lacks it.
A lapsed dismissal keeps the number that its reviewer wrote. A version that has two clauses with the same
number is refused. References inside the wording are still compared as written.

**The [guide](example/guide.json)** is shared by all policies. Phrases in it match whole words, in any
case. The example's word lists are a starting point, and no native speaker has checked them.

| Field | What it holds |
|-|-|
| `terms` | Each term's approved `forms`, and synonyms to `avoid`, by language |
| `conditions` | The wordings of "if", "only", "not", "at most", "per year", the months and so on, by language. Those named `January` to `December` are also the months of dates |
| `never_added` | The conditions that a translated clause may only have if its source has them too. Optional |
| `placeholders` | Whole clauses such as "TODO", which count as missing. Optional, and for all languages |
| `verbatim` | Whole clauses that a translation may repeat, such as an address. Likewise |
| `rubric` | See below. Each part has a default |
| `languages` | Each language's conventions, which follow. The first two are required |
| `separators` | The `decimal` and `grouping` marks: `point`, `comma`, `apostrophe` or `space` |
| `units` | How each currency, and percent, is written `before` and `after` a number |
| `durations` | The forms of `minute`, `hour`, `day`, `working_day`, `week`, `month` and `year` |
| `numbers`, `scales` | Words such as "trente" and "Mio.", with their values |
| `numbers_before_units` | Number words that only count before a unit, such as "un" |
| `scales_after_digits` | Scales that only count right after a number in digits, such as Italian "mio" |
| `halves` | The wordings of "and a half", such as "et demi". They make the figure before them unreadable |
| `fillers` | Words that may stand between a number and its unit, as in "3 *volle* Monate" |
| `date_fillers` | Further words that may only stand between the parts of a date, as in "2 maggio *del* 2027" |
| `lead_ins` | Words after which a currency, "hundred" or "thousand" needs no number, as in "*en* francs" and "*beträgt* tausend Franken". A number word inside one, as in "*valeur à neuf*", isn't read |
| `range_words`, `list_words` | Such as "bis" and "und" |
| `references`, `lettered_references` | Words such as "Ziffer" and "lit.", by what they point to |

An amount is compared by the value that's read for it, and a full date by the day that it names. So "1.1.2027" is
"1er janvier 2027". Likewise "24.00 Uhr" is "24h00" or "24:00", and "Ziffer A1" is "chiffre A 1". Amounts or durations
that are all there, but were found to have traded places, are a **swap**. A plain number that gains or loses a unit of
time, as in "25 ans" for "25. Altersjahr", is a `duration` error and not a changed amount.

Input is refused if a clause has a character that makes text run from right to left, such as U+202E or
a Hebrew letter, if a term or a condition names a language that isn't among the guide's `languages`, or
if a name under `never_added` isn't a condition.

A clause is **missing** if its translation has no visible letter or digit, is only a listed placeholder, or
repeats the source and has three or more words outside its amounts, durations and references, unless
it's listed under `verbatim`. Whole clauses are compared, ignoring case, spacing and punctuation.

**A [mark](example/marks.json)** has a `reviewer`, `language`, `clause`, `category`, `severity` and
optionally a `note`. Unless it's about a missing or added clause, it also needs a `quote` from the
translation, a `source_quote` or both. If the quoted words come more than once in the clause, add
`occurrence` or `source_occurrence`, counting from 1.

## The rubric

An error costs its severity's `points` (`minor` 1, `major` 5, `critical` 10) times its category's
weight. If several findings report one error, it costs as much as the dearest of them.

| Category | Weight | A check's severity |
|-|-|-|
| `amount`, `missing_clause` | 3 | always critical |
| `added_clause` | 2 | always critical |
| `duration`, `condition` | 2 | critical, unless `checks` says otherwise. A gained or lost unit of time is always critical |
| `reference`, `term` | 1 | major, unless `checks` says otherwise. A reference that may be an amount is critical |
| `meaning` | 2 | found by reviewers only |
| `language`, `style` | 1 | found by reviewers only |

A translation is **rejected** above `reject_above` (100) points for each 1,000 words of the source.
It's **accepted** up to `accept_up_to` (10), unless an error blocks it: a critical one, or a changed
amount or missing clause of any severity. Otherwise it's **returned for correction**. The clauses
responsible are those that block, and if the score is over a threshold, all that cost points.

## When a mark and a check are one error

A mark is the same error as a check's finding if their places overlap in either text, and it has the
same category or `meaning`. For this, `amount`, `duration` and `reference` count as one category,
though a finding of the mark's very own comes first. A changed date also takes a `condition` mark, since
that's what a month is elsewhere.

Some findings have no place in the text that a mark quotes. A check can't point at a lost "not" in the
translation, at an unknown word, or at the wrong one of two equal amounts. Such a finding takes marks
from one place: those of its own category, and once all other marks are placed, those of `meaning`.
Where marks of either kind leave a choice, the dearest finding and the dearest mark go together.

**That is a guess,** which can [join separate errors](#separate-errors-that-count-as-one). To avoid it, give both a
`quote` and a `source_quote`, so that the places can be compared. That can't help if the finding has no place in either
text, as when one of two "not"s is lost. There, mark the check's error too, in the check's category and with both quotes.

## Dismissing a false alarm

The guide doesn't know that "ne … que" means "only", so [this faithful clause](example/false-alarm/policy.json)
is rejected:

    tmp/main example/guide.json example/false-alarm/policy.json

    fr: rejected (20 points in 6 words)
      clauses responsible: 1
      clause 1: 20 points, blocks acceptance
        critical condition (check): “nur im Tresor versichert” (only) has no counterpart [id 14d60b5a5ffb]

A reviewer copies the finding's id into a [list of dismissals](example/false-alarm/dismissals.json):

    [
      {"reviewer": "Favre", "language": "fr", "clause": "1", "id": "14d60b5a5ffb", "reason": "“ne … que” means “nur”"}
    ]

The translation is then graded as if the finding had never been raised:

    tmp/main example/guide.json example/false-alarm/policy.json --dismissals example/false-alarm/dismissals.json

    fr: accepted (0 points in 6 words), 1 finding dismissed
      dismissed in clause 1:
        critical condition (check): “nur im Tresor versichert” (only) has no counterpart [id 14d60b5a5ffb]
        dismissal by Favre: “ne … que” means “nur”

A dismissal needs all five fields, and is refused if its reviewer or reason is blank or its language isn't
a translation's. The option may be repeated. In the JSON report a finding has an `id`, and each
translation has the lists `dismissed` and `lapsed`.

- **A dismissal lapses** once either text of its clause is edited, even by a space, since the id then
  changes. It's listed as lapsed, and changes no grade. The id is a short checksum and not a signature.
  An added clause's id doesn't depend on how its number is written, though it did in an earlier release. A dismissal
  with such an older id counts if it, or the translation, writes the number as the translation did then.
- **It may bring up another error,** such as a swap that a lost duration kept from being reported, or a
  mark that the finding had taken. A duration whose change is dismissed may also come up in a swap, with an id of its
  own. So read the next report too.
- **Some findings have no id,** and can never be dismissed: a missing clause, an `amount` finding, a
  reference that may be an amount, an added clause that has an amount, and a reviewer's mark.

## What's proved, and what's tested

The proofs are about what the program reads in a clause. Reading is mostly just tested, so **"accepted" is no
proof that a translation is right.** The [limits](#limits) show wrong wording that's accepted.

The rules below are proved of `judge`, for any guide, policy, marks and dismissals, whenever it gives an
answer. They hold however a clause's number is written.

**What's accepted**
- An accepted translation has wording for each clause that has wording in the source. None of it was
  recognized as a placeholder or a copy.
- Each amount that was read in a clause comes equally often in the source and in an accepted translation.
  The one exception is in a clause with a dismissed finding, where a plain number such as 25 may be a
  duration such as "25 ans" in the other version.
- No amount was read in a clause that an accepted translation adds.
- Finding swaps is only tested, and so is all comparing of durations, references, conditions and terms. It's also only
  tested that the "25 ans" above stands for nothing else, and that a finding on a reference that may be an amount blocks.

**The grade**
- Each translation gets one assessment, in the policy's order.
- An error costs exactly as much as its dearest finding, and a translation's points are the sum of its errors.
- The verdict follows from the rubric's two thresholds and the blocking errors. A critical error, an `amount` error or
  a missing clause always blocks.
- A translation that isn't accepted names at least one clause. It names just those that block and, if
  it's over a threshold, those that cost points.
- Errors and dismissed findings have the source's clause number, or the translation's for an added clause.
- It's only tested what a finding costs by the rubric, how words are counted, and that no other error blocks.

**Marks**
- No mark is lost. Each is listed in one error of its language and clause, with its reviewer, category
  and severity. Two findings of the checks are never merged.
- A mark adds no second penalty if it overlaps a check's finding and has a category that
  [goes with it](#when-a-mark-and-a-check-are-one-error). A mark of the same error in another place or
  category may still add one.
- A mark only begins a new error if no check could take it by a guess. A check guesses at marks of its own
  category before those of `meaning`, and at dearer marks before cheaper ones.
- A check takes no mark of an unrelated category, unless the clause is missing. It only guesses at a mark
  that overlaps the error's other findings, where their places can be compared. A guess may still join two
  separate errors.
- Marks that no check takes are only one error if they have one category, and all overlap or are about the
  whole clause.
- It's only tested where a quote or a check's finding stands in the text, which of several checks a mark goes
  with, and that overlapping marks that no check takes do become one error.

**Dismissals**
- Each dismissal is in the assessment of its language, either as lapsed or with the one finding that has its
  clause and id.
- No finding is dismissed without a dismissal, and no `amount` finding or missing clause is ever dismissed.
- Each check's finding counts or is listed as dismissed. The exception is one that waits behind another, as
  a swap does behind a lost duration. It only waits while its clause has a finding that counts.
- It's only tested which findings wait, that an id changes with the wording and not with the rubric, and that a
  dismissal that names a finding doesn't lapse.

**Input**
- Nothing is judged if a clause has one of the five invisible characters that make text run from right to
  left, or if a version has wording under the same number twice.
- Nor is anything judged if the guide's terms, conditions or `never_added` name a language or a condition
  that it lacks.
- It's only tested which other input is refused, that fair input gets an answer, which clause numbers are the
  same, and that their style changes no grade and no id.

Two things are proved of **reading a number**:
- If a number in digits is given a value, it's that of all the digits that were read, with as many
  places as follow the language's decimal mark, however they're grouped. That's also the decimal that a number
  such as 10.000 may be.
- Multiplying by a scale is exact, and two numbers that have just one value are equal just when their values
  are, at any size.

The rest of reading is only tested: recognizing wording, placeholders and copies, splitting the text, where a
number ends, which spellings are readable or may be thousands, which dash is a minus sign, times of day, whether
a number is an amount, part of a date, a duration or a reference, and which number words, scales, list and unit
make up an amount. Generated tests write figures in all four languages, and compare the value that's read.

Examples and generated input also test swaps, and whole policies from each language to the
other three, with changed amounts, dates, times of day, durations, units after ordinals, references,
conditions and terms, an added "not", placeholders, copies, marks, dismissals, clause numbers in any style and any rubric.
Generated tests also check that the faithful translations that they write are accepted, and that the order of the marks
doesn't matter. The command and its report are tested by examples. A script judges a policy of 468,000
words, which takes under a second.

## Limits

The checks only know the guide's words, and they don't parse sentences. The examples below use the example's guide and a
German source, and src/limits.tests holds their answers.

### Wrong wording that's accepted

Each of these costs no points, unless its row says otherwise.

**Things that trade places** can be missed. The checks only go by the order of amounts or durations in one unit,
and by the terms and conditions that stand nearest to them.

| Why | Source | Translation |
|-|-|-|
| Amounts trade places, and other terms stand between them and their own. | Selbstbehalt CHF 500, Prämie CHF 50 | franchise, hors prime, CHF 50, et prime, hors franchise, CHF 500 |
| Amounts trade places along with their conditions. | Selbstbehalt mindestens CHF 500, Leistung höchstens CHF 5000 | franchise au plus CHF 5000, prestation au moins CHF 500 |
| Amounts in different units trade places, with no term or condition to show it. | CHF 500 für Velos, EUR 900 für Autos | EUR 900 pour les vélos, CHF 500 pour les autos |
| So do durations in different units. | Meldung 30 Tage, Klage 2 Jahre | annonce 2 ans, action 30 jours |
| A duration and an amount trade their conditions. | mindestens 30 Tage, höchstens CHF 5000 | au plus 30 jours, au moins CHF 5000 |
| Currencies that stand apart from their numbers trade places. | Selbstbehalt in CHF: 500; Prämie in EUR: 50 | franchise en EUR : 500; prime en CHF : 50 |
| Two months, or two periods, trade places. | vom 1. März bis 1. Oktober | du 1er octobre au 1er mars |
| Two terms trade their roles. | Der Versicherungsnehmer zahlt der versicherten Person | La personne assurée paie le preneur d'assurance |
| References trade places, or trade their amounts. | Ziffer 3 für Feuer, Ziffer 4 für Wasser | chiffre 4 pour le feu, chiffre 3 pour l'eau |
| References trade their parts. | Art. 20 Abs. 3 und Art. 21 Abs. 1 | art. 20 al. 1 et art. 21 al. 3 |

**Some numbers and units** aren't read, or are misread.

| Why | Source | Translation |
|-|-|-|
| A date in digits with no year is read as a decimal. | am 1.10. | le 1.1. |
| A unit of time isn't read in a label. | Wartefrist in Tagen: 30 | délai d'attente en mois : 30 |
| Nor is it read behind a footnote's sign. | 30\* Tage | 30\* mois |
| A duration right after a currency is read as money. | in CHF 30 Tage nach Erhalt | en CHF 30 mois après réception |
| An ordinal is only read in digits, and its unit only if both versions have a listed one. | ab dem dritten Tag | dès le trentième mois |
| Raised and lowered digits aren't read. | ¹/₃ der Prämie | ²/₃ de la prime |
| A fraction is read as two numbers. | 1/3 der Kosten | 1 à 3 fois les frais |
| A minus sign with a space after it isn't read. | − 10 % | 10 % |
| A range of amounts equals a list. | 500 bis 1000 Franken | 500 ou 1000 francs |
| The guide lacks a number word, such as "quatre-vingts", "zweimal" or "Hälfte". | vier Personen | quatre-vingts personnes |
| A number word that needs a unit has none. | eine Person | neuf personnes |
| The guide lacks a scale. | CHF 5 | CHF 5 M |
| The guide lacks a unit or a currency. | 500 Yen | 500 roubles |
| An Italian "mio" isn't read after a number in words. | CHF 2 | CHF due mio |
| Other words beside a figure change it, as "canadiens" does after "dollars". | eine Million | la moitié d'un million |

**References** can hide a number, and not all of a reference is read.

| Why | Source | Translation |
|-|-|-|
| A number after a word such as "Artikel" is read as a reference, so it can lose its scale or trade places. | pro Artikel 1 bis 2 Mio. Franken | par article 1 à 2'000'000 francs |
| A change to such a number only costs 5 points, which a long policy can afford. | pro Artikel 500 | par article 50 |
| So does a change to a number after "Art." at the end of a sentence. | Geräte aller Art. 2 Personen | appareils de tout genre. Personnes |
| So does a change to a number after a capital letter there. | Anhang A 2 Personen | annexe A 3 personnes |
| So does a change to a date right after the word. | Anhang 1.1.2027 | annexe 1.1.2028 |
| So does a change to a time of day with a point that ends a range. | Ziffer 3 bis 24.00 Uhr | chiffre 3 à 12.00 |
| A letter in brackets isn't part of a reference. | Ziffer 4(a) | chiffre 4(b) |
| Nor is a letter after a comma. | lit. a, b | let. a, c |
| A Roman numeral is only read after one of the `lettered_references`. | Ziffer IV | chiffre VI |
| A target after an unlisted word is read as a decimal. | Ziffern 3.2 sowie 4.10 | chiffres 3.2 ainsi que 4.1 |
| The name of a law isn't read. | Art. 40 VVG | art. 40 CO |

**Conditions, terms and missing clauses** are only found by the guide's lists.

| Why | Source | Translation |
|-|-|-|
| The guide lacks a condition, such as "pro Woche", "l'an", "<", "ab", "weder … noch" or an abbreviated month. | pro Woche | par an |
| A condition that isn't under `never_added` is added. | CHF 500 | CHF 500 par jour |
| Other words pass for a lost condition. | höchstens CHF 500 | CHF 500 au plus tard |
| A "not" moves within its clause. | Feuer, nicht Wasser | eau, pas feu |
| A "not" is added where the source has one, which can reverse an exclusion. | sind ausgeschlossen | ne sont pas exclus |
| A term inside a compound isn't read, so a synonym to avoid passes. | Jahresprämie | cotisation annuelle |
| A placeholder is unlisted, or has other words with it. | Feuer ist gedeckt. | [à traduire] |
| A copy has only one or two words, and costs just what its terms and conditions do. | Selbstbehalt: CHF 500 | Selbstbehalt: CHF 500 |
| A clause is only partly translated, or is copied from another translation. | Feuer ist immer gedeckt. | Feuer ist toujours gedeckt. |

A clause that's just "½" counts as having no wording, so it may change or be lost.

### Faithful wording that's blocked

These get an `amount` error, **which can't be dismissed.** Reword them, or add to the guide where it lacks a word. For
instance, the example lists "les deux parties" under `lead_ins`, so that it has no number.

| Why | Source | Translation |
|-|-|-|
| Where both the point and the comma are decimal marks, 10.000 may be ten or ten thousand. It only equals the same digits with either mark, unless it has a scale, "%" or "‰". Write 10'000. | 10.000 Euro | 10 000 euros |
| A date in digits with no year is read as a decimal. | am 1.1. | le 01.01. |
| The guide lacks a word of a date, such as "premier" or "Jan.". | 1. Januar 2027 | premier janvier 2027 |
| A year may begin a range of amounts. A comma after it keeps it a date. | ab 1. Januar 2000 bis 3000 Franken | dès le 1.1.2000, jusqu'à 3000 francs |
| Another number may begin a list of amounts, as the 2 of "Ziffer A 2 und 500 Franken" also does. Write "und CHF 500". | Stufe 2 und 500 Franken | niveau 2 et CHF 500 |
| It may also get the scale of what looks like a range. | Variante 2 bis 5 Mio. Franken | variante 2 jusqu'à 5 mio de francs |
| Only one version has a listed word for a range, which "auf" and Italian "al" aren't. | von 300 auf 500 Franken | de 300 à 500 francs |
| A list with slashes doesn't share its unit. | CHF 500 / 1000 / 2000 | 500 / 1000 / 2000 francs |
| Nor does a list that falls. | CHF 1000 oder 500 | 1000 ou 500 francs |
| A ratio is read as a time of day. | 1:10 | 1 à 10 |
| A duration right after a currency is read as money. | in CHF 30 Tage nach Erhalt | en CHF dans les 30 jours après réception |
| A currency that ends a sentence goes to the digits that begin the next. | CHF 500. 2 Personen | 500 fr. 2 personnes |
| "Fr." for Friday is read as francs. | Mo.–Fr. 8–17 Uhr | lu–ve 8–17 h |
| A dash for no francs isn't read right after "Fr.". | Fr.–.50 | fr. 0.50 |
| A million with no number is unreadable. | in Mio. CHF | en mio. CHF |
| So is a number that's put together from several, such as "deux mille cent", unless it's listed whole. | fünfhundert Franken | 500 francs |
| So is a fraction sign. | Anteil ½ % | part de 0,5 % |
| A guide can't list a word for zero. | CHF 0 | zéro franc |
| French "cents" is read as a hundred. | 50 Cent | 50 cents |
| A number after a word such as "Artikel" is a reference with no separator, and an amount with one. | pro Artikel 1000 bis 2000 Franken | par article 1'000 à 2'000 francs |
| "Art." at the end of a sentence makes a reference of the next number. | Geräte aller Art. 2 Personen | appareils de tout genre. 2 personnes |
| Other terms between amounts and their own make them look swapped. | Selbstbehalt CHF 500, Prämie CHF 50 | franchise, hors prime, CHF 500, et prime, hors franchise, CHF 50 |
| With no commas, conditions that go to the other side of their amounts are taken for a swap. | 10 % mindestens CHF 200 höchstens CHF 2000 pro Ereignis | 10 % par événement avec CHF 200 au moins et CHF 2000 au plus |
| The days of two ranges of dates with no years can look swapped. | vom 1. Januar bis 15. März und vom 15. Juli bis 1. September | entre le 1er janvier et le 15 mars et entre le 15 juillet et le 1er septembre |

These get an error with an id, so a reviewer can dismiss it.

| Why | Source | Translation |
|-|-|-|
| The guide lacks the wording of a condition. | nur im Tresor | ne … que dans un coffre |
| The source says "not" in another way, as "es sei denn" also does for "a meno che non". | unversichert | pas assuré |
| Listed words don't mean their condition here. | im Jahr 2027 | en 2027 |
| Only one version has a listed unit of time. | 25. Altersjahr | 25 ans |
| A duration with "and a half" is unreadable. So is such an amount, whose error has no id. | 18 Monate | un an et demi |

### One error that's penalized more than once

- A mark is a second error if it's in another place than the check's finding. "CHF 500" as "500 yens" costs 60 points
  and not 30, with a critical `amount` mark that quotes only "yens".
- So is a mark whose category doesn't go with the check's. "mindestens CHF 100 und höchstens CHF 500" as "au plus CHF 100
  et au moins CHF 500" is an `amount` error to the check, and costs 50 points with a critical `condition` mark on all of it.
- A `missing_clause` mark doesn't take in the checks' findings. "[à traduire]" for "Der Selbstbehalt beträgt CHF 500."
  costs 65 points with a critical one, where "TODO" costs 30.
- A list that stops rising stops sharing its unit. So one lost zero, in "300, 500 ou 100 francs" for "300, 500 oder 1000
  Franken", is three errors, and none of them names the real change.

### Separate errors that count as one

- A guess can take a separate error for the check's, and the two then cost only as much as the dearer. "Feuer ist nicht
  gedeckt." as "La grêle est couverte." costs 20 points with a critical `meaning` mark on "grêle", and 40 if that also
  quotes "Feuer".
- A further mark can change a guess, and so lower the points. "Der Selbstbehalt ist fällig." as "La retenue est due."
  costs 25 points with a minor `term` mark on "due" and a critical `meaning` mark on "retenue", and 21 once "retenue" has
  a `term` mark too.
- A swap takes a `meaning` mark on any words between its amounts, even one with both quotes. "CHF 500 bei Feuer und
  CHF 900 bei Wasser" as "CHF 900 pour la grêle et CHF 500 pour l'eau" costs 30 points, with or without one on "grêle".
- One finding can cover all the swaps in its unit, though it only quotes the first, and one dismissal then clears them
  all. "5 Tage, dann 30 Tage; Wartefrist 14 Tage, Leistung 730 Tage" as "30 jours après 5 jours; attente 730 jours,
  prestation 14 jours" is accepted once the fair new order of 5 and 30 days is dismissed.
