# Policy Translation Acceptance

A library, with a small command, that judges translated insurance wording. It compares each clause's
amounts, dates, durations, references, conditions and defined terms with the source's, merges what it
finds with reviewers' marks, and grades the errors by a weighted rubric. Each translation is accepted,
returned for correction or rejected, with the clauses responsible.

    stet build
    tmp/main example/guide.json example/policy.json example/marks.json

The [report](example/report.txt) begins:

    fr: accepted (0 points in 156 words)
    it: returned for correction (31 points in 156 words)
      clauses responsible: 3.2, 4
      clause 3.2: 30 points, blocks acceptance
        critical amount (check): “CHF 1'000.–” (1000 CHF) became “fr. 100.–” (100 CHF)
        major amount (reviewer Rossi): “fr. 100.–” has lost a zero

Give any number of marks files, and `--json` for a report that programs can read. The exit code is 0
if every translation is accepted, 1 if any isn't, 2 if the input can't be judged, and 3 if the report
can't be written.

The library is one pure function, `judge` in src/acceptance.stet. Its inputs are plain records, which
can also be read from JSON:

```stet
import json
import ./acceptance { judge }
import ./guide { Guide }
import ./policy { Policy }

pub fn can_publish(guide_json: Str, policy_json: Str) -> Bool {
  guide = json.decode_strict<Guide>(guide_json)
  policy = json.decode_strict<Policy>(policy_json)
  assessments = judge(guide, policy, marks: [], dismissals: [])
  assessments.all(assessment => assessment.grade.verdict is :accepted)
}
```

## Dismissing a false alarm

The guide doesn't know that "ne … que" means "only", so [this faithful clause](example/false-alarm/policy.json)
is rejected:

    tmp/main example/guide.json example/false-alarm/policy.json

    fr: rejected (20 points in 6 words)
      clauses responsible: 1
      clause 1: 20 points, blocks acceptance
        critical condition (check): “nur im Tresor versichert” (only) has no counterpart [id 14d60b5a5ffb]

A reviewer copies the finding's id into a [list of dismissals](example/false-alarm/dismissals.json):

    [
      {"reviewer": "Favre", "language": "fr", "clause": "1", "id": "14d60b5a5ffb", "reason": "“ne … que” means “nur”"}
    ]

The translation is then graded as if the finding had never been raised:

    tmp/main example/guide.json example/false-alarm/policy.json --dismissals example/false-alarm/dismissals.json

    fr: accepted (0 points in 6 words), 1 finding dismissed
      dismissed in clause 1:
        critical condition (check): “nur im Tresor versichert” (only) has no counterpart [id 14d60b5a5ffb]
        dismissal by Favre: “ne … que” means “nur”

A dismissal needs all five fields, and is refused if its reviewer or reason is blank or its language isn't
a translation's. The option may be repeated. In the JSON report a finding has an `id`, and each
translation has the lists `dismissed` and `lapsed`.

- **A dismissal lapses** once either text of its clause is edited, even by a space, since the id then
  changes. It's listed as lapsed, and changes no grade. The id is a short checksum and not a signature.
  An added clause's id no longer depends on how its number is written. A dismissal with the id from an
  earlier release still counts, if it or the translation writes the number as the translation did then.
- **It may bring up another error,** such as a swap that a lost duration kept from being reported, or a
  mark that the finding had taken. A duration whose change is dismissed still has to keep its place, or that
  comes up as a swap with an id of its own. So read the next report too.
- **Some findings have no id,** and can never be dismissed: a missing clause, an `amount` finding, a
  reference that may be an amount, an added clause that has an amount, and a reviewer's mark.

Two common differences aren't changed amounts. A full date is compared by the day that it names, so
"1.1.2027" is "1er janvier 2027". A plain number that gains or loses a unit of time, as in "25 ans" for
"25. Altersjahr", is a `duration` error, which may be dismissed. **Other false amounts are mended in the
guide or the wording.** The example lists "les deux parties" under `lead_ins`, so that it has no number,
while "premier janvier 2027" and "1. Jan. 2027" have to be reworded or listed. The 2000 in
"ab 1. Januar 2000 bis 3000 Franken" is an amount, since it may begin a range. A comma after the year
makes it a date, as it also does in "le 1er janvier 2027, à 5000 francs".

"24.00 Uhr" is "24h00" or "24:00", and "Ziffer A1" is "chiffre A 1". But some wording can't be settled, and blocks a
faithful translation until it's reworded:
- **"10.000 Euro" may be ten or ten thousand,** where a language has both the point and the comma as decimal marks.
  It only equals the same digits, with either mark. So even a faithful "10 000 euros" is blocked until the source
  says "10'000 Euro". With a scale, "%" or "‰" such a number is a decimal.
- **The 2 of "Stufe 2 und 500 Franken" is read as CHF 2,** since it may begin a list of amounts. So is that of
  "Ziffer A 2 und 500 Franken". Write "Stufe 2 und CHF 500".

## The inputs

**The [policy](example/policy.json)** names its `source` language, and has each version's clauses by
number.

Two clause numbers are the same if they differ only in case, in spaces, or in one final full stop or closing
round bracket. So "A1", "a 1", "A 1." and "A1)" are one number, while "4.1", "4.10", "41" and "04.1" all
differ. A translation, a mark and a dismissal may each write it their own way, and no id depends on that. The
library and the reports name a clause as the source does, or as the translation does if the source lacks it.
A lapsed dismissal keeps the number that its reviewer wrote. A version that has two clauses with the same
number is refused. References inside the wording are still compared as written.

**The [guide](example/guide.json)** is shared by all policies. Phrases in it match whole words, in any
case. The example's word lists are a starting point, and no native speaker has checked them.

| Field | What it holds |
|-|-|
| `terms` | Each term's approved `forms`, and synonyms to `avoid`, by language |
| `conditions` | The wordings of "if", "only", "not", "at most", "per year", the months and so on, by language. Those named `January` to `December` are also the months of dates |
| `never_added` | The conditions that a translated clause may only have if its source has them too. Optional |
| `placeholders` | Whole clauses such as "TODO", which count as missing. Optional, and for all languages |
| `verbatim` | Whole clauses that a translation may repeat, such as an address. Likewise |
| `rubric` | See below. Each part has a default |
| `languages` | Each language's conventions, which follow. The first two are required |
| `separators` | The `decimal` and `grouping` marks: `point`, `comma`, `apostrophe` or `space` |
| `units` | How each currency, and percent, is written `before` and `after` a number |
| `durations` | The forms of `minute`, `hour`, `day`, `working_day`, `week`, `month` and `year` |
| `numbers`, `scales` | Words such as "trente" and "Mio.", with their values |
| `numbers_before_units` | Number words that only count before a unit, such as "un" |
| `scales_after_digits` | Scales that only count right after a number in digits, such as Italian "mio" |
| `halves` | The wordings of "and a half", such as "et demi". They make the figure before them unreadable |
| `fillers` | Words that may stand between a number and its unit, as in "3 *volle* Monate" |
| `date_fillers` | Further words that may only stand between the parts of a date, as in "2 maggio *del* 2027" |
| `lead_ins` | Words after which a currency, "hundred" or "thousand" needs no number, as in "*en* francs" and "*beträgt* tausend Franken". A number word inside one, as in "*valeur à neuf*", isn't read |
| `range_words`, `list_words` | Such as "bis" and "und" |
| `references`, `lettered_references` | Words such as "Ziffer" and "lit.", by what they point to |

Input is refused if a clause has a character that makes text run from right to left, such as U+202E or
a Hebrew letter, if a term or a condition names a language that isn't among the guide's `languages`, or
if a name under `never_added` isn't a condition.

A clause is **missing** if its translation has no visible letter or digit, is only a placeholder, or
repeats the source and has three or more words outside its amounts, durations and references, unless
it's listed under `verbatim`. Whole clauses are compared, ignoring case, spacing and punctuation.

**A [mark](example/marks.json)** has a `reviewer`, `language`, `clause`, `category`, `severity` and
optionally a `note`. Unless it's about a missing or added clause, it also needs a `quote` from the
translation, a `source_quote` or both. If the quoted words come more than once in the clause, add
`occurrence` or `source_occurrence`, counting from 1.

## When a mark and a check are one error

A mark is the same error as a check's finding if their places overlap in either text, and it has the
same category or `meaning`. For this, `amount`, `duration` and `reference` count as one category,
though a finding of the mark's very own comes first. A changed date also takes a `condition` mark, since
that's what a month is elsewhere.

Some findings have no place in the text that a mark quotes. A check can't point at a lost "not" in the
translation, at an unknown word, or at the wrong one of two equal amounts. Such a finding takes marks
from one place: those of its own category, and once all other marks are placed, those of `meaning`.
Where marks of either kind leave a choice, the dearest finding and the dearest mark go together.

**That is a guess.** It can take a separate error for the check's, and then the two cost only as much
as the dearer. To avoid it, give both a `quote` and a `source_quote`, so that the places can be
compared. That can't help if the finding has no place in either text, as when one of two "not"s is
lost. There, mark the check's error too, in the check's category and with both quotes.

**A swap takes a `meaning` mark on any words between its amounts,** even one with both quotes, since its place
runs from the first of them to the last. A separate error there then adds no penalty of its own.

## The rubric

An error costs its severity's `points` (`minor` 1, `major` 5, `critical` 10) times its category's
weight. If several findings report one error, it costs as much as the dearest of them.

| Category | Weight | A check's severity |
|-|-|-|
| `amount`, `missing_clause` | 3 | always critical |
| `added_clause` | 2 | always critical |
| `duration`, `condition` | 2 | critical, unless `checks` says otherwise. A gained or lost unit of time is always critical |
| `reference`, `term` | 1 | major, unless `checks` says otherwise. A reference that may be an amount is critical |
| `meaning` | 2 | found by reviewers only |
| `language`, `style` | 1 | found by reviewers only |

A translation is **rejected** above `reject_above` (100) points for each 1,000 words of the source.
It's **accepted** up to `accept_up_to` (10), unless an error blocks it: a critical one, or a changed
amount or missing clause of any severity. Otherwise it's **returned for correction**. The clauses
responsible are those that block, and if the score is over a limit, all that cost points.

## What's proved, and what's tested

The proofs are about what the program reads in a clause. Reading is mostly just tested, so **"accepted" is no
proof that a translation is right.** [REVIEWS.md](REVIEWS.md) has wrong wording that's accepted today.

The rules below are proved of `judge`, for any guide, policy, marks and dismissals, whenever it gives an
answer. They hold however a clause's number is written.

**What's accepted**
- An accepted translation has wording for each clause that has wording in the source. None of it was
  recognized as a placeholder or a copy.
- Each amount that was read in a clause comes equally often in the source and in an accepted translation.
  The one exception is in a clause with a dismissed finding, where a plain number such as 25 may be a
  duration such as "25 ans" in the other version.
- No amount was read in a clause that an accepted translation adds.
- Only tested: that each amount keeps its place, that the "25 ans" above stands for nothing else, and that a
  reference that may be an amount can't change. So is all comparing of durations, references, conditions
  and terms.

**The grade**
- Each translation gets one assessment, in the policy's order.
- An error costs exactly as much as its dearest finding, and a translation's points are the sum of its errors.
- The verdict follows from the limits and the blocking errors. A critical error, an `amount` error or a
  missing clause always blocks.
- A translation that isn't accepted names at least one clause. It names just those that block and, if
  it's over a limit, those that cost points.
- Errors and dismissed findings have the source's clause number, or the translation's for an added clause.
- Only tested: what a finding costs by the rubric, counting the words, and that no other error blocks.

**Marks**
- No mark is lost. Each is listed in one error of its language and clause, with its reviewer, category
  and severity. Two findings of the checks are never merged.
- A mark adds no second penalty if it overlaps a check's finding and has a category that
  [goes with it](#when-a-mark-and-a-check-are-one-error). A mark of the same error in another place or
  category may still add one.
- A mark only begins a new error if no check could take it by a guess. A check guesses at marks of its own
  category before those of `meaning`, and at dearer marks before cheaper ones.
- A check takes no mark of an unrelated category, unless the clause is missing. It only guesses at a mark
  that overlaps the error's other findings, where their places can be compared. A guess may still join two
  separate errors.
- Marks that no check takes are only one error if they have one category, and all overlap or are about the
  whole clause.
- Only tested: where a quote or a check's finding stands in the text, which of several checks a mark goes
  with, and that overlapping marks that no check takes do become one error.

**Dismissals**
- Each dismissal is in the assessment of its language, either as lapsed or with the one finding that has its
  clause and id.
- No finding is dismissed without a dismissal, and no `amount` finding or missing clause is ever dismissed.
- Each check's finding counts or is listed as dismissed. The exception is one that waits behind another, as
  a swap does behind a lost duration. It only waits while its clause has a finding that counts.
- Only tested: which findings wait, that an id changes with the wording and not with the rubric, and that a
  dismissal that names a finding doesn't lapse.

**Input**
- Nothing is judged if a clause has one of the five invisible characters that make text run from right to
  left, or if a version has wording under the same number twice.
- Nor is anything judged if the guide's terms, conditions or `never_added` name a language or a condition
  that it lacks.
- Only tested: which other input is refused, that fair input gets an answer, which clause numbers are the
  same, and that their style changes no grade and no id.

Two things are proved of **reading a number**:
- If a number in digits is given a value, it's that of all the digits that were read, with as many
  places as follow the language's decimal mark, however they're grouped. That's also the decimal that a number
  such as 10.000 may be.
- Multiplying by a scale is exact, and two numbers that have just one value are equal just when their values
  are, at any size.

The rest of reading is only tested: recognizing wording, placeholders and copies, splitting the text, where a
number ends, which spellings are readable or may be thousands, which dash is a minus sign, times of day, whether
a number is an amount, part of a date, a duration or a reference, and which number words, scales, list and unit
make up an amount. Generated tests write figures in all four languages, and compare the value that's read.

Also tested, with examples and generated input: swaps, and whole policies from each language to the
other three, with changed amounts, dates, times of day, durations, units after ordinals, references,
conditions and terms, an added "not", placeholders, copies, marks, dismissals, clause numbers in any style and any rubric.
Generated tests also check that a faithful translation is accepted, and that the order of the marks
doesn't matter. The command and its report are tested by examples. A script judges a policy of 468,000
words, which takes under a second.

The checks only know the guide's words, and don't replace a reviewer. They miss:
- what the guide doesn't list. That may be a scale, an irregular number word, or a unit or currency such
  as "km" and "Yen". The example also lacks a "half" by itself, "per week", "l'an", abbreviated
  months and "<", which can be listed as conditions
- an Italian "mio" after a number in words
- another unit of time after an ordinal, unless both versions have it in digits and with a listed unit
- two months, or two periods such as "per day", that changed places, unless they clearly traded amounts
- an added condition that isn't under `never_added`, and a "not" that's added or moved in a clause whose
  source has one anywhere
- a placeholder that's unlisted or has other words with it, a copy of one or two words, and a clause
  that's only partly translated, or copied with a word changed or from another translation
- a minus sign with a space after it, as in "− 10 %", and "from … to" that became "or" between amounts
- an amount that moved to another term or reference, unless two terms or conditions clearly traded
  their amounts, or amounts in one unit changed their order
- references that traded their parts, as Art. 20 Abs. 3 and Art. 21 Abs. 1 might, and the "b" of
  "lit. a, b"

A plain number with no unit after "Artikel", as in "pro Artikel 500", is taken for a reference, so a
change to it may not block. So is one after a capital letter there, as in "Anhang A 2 Personen", a date right
after the word, as in "Anhang 1.1.2027", and the time in "Ziffer 3 bis 24.00 Uhr".

The checks can also object to a faithful translation that uses unlisted wording, which is mended by adding
that to the guide, or by a dismissal if the finding has an id. A number that's put together from several, such as "fünfhundert" or "deux mille
cent", has to be written in digits or listed whole, and one with "and a half" in digits. A fair "not" is
an error if the source says it another way, as in "pas assuré" for "unversichert" or "a meno che non" for
"es sei denn". So is a lost "per year" in "en 2027" for "im Jahr 2027". With no year after it, the point of
"1. Januar" ends a phrase, so the days of two ranges of dates can look swapped if the translation words them
with "et".
