# Notes

## Open questions about the spec
- **Is the 1 of "Ziffer A 1 und 500 Franken" a reference or an amount?** We read CHF 1, as in "Stufe 2 und 500
  Franken", so it isn't the same as "Ziffer A1 und 500 Franken". As a reference, the 1 of "Ziffer A 1 bis 2 Mio."
  could lose its million and be accepted, against rule 1.
- **Does "1.500 bis 2 Mio. Franken" begin at 1.5 million or at 1500?** We take the range's scale for the number's
  own, so it's 1.5 million. Only a number that ends in 000, as in "1.000 bis 2 Mio.", stays undecided.

## Rules that must always hold
1. A translation with a changed amount or date is never accepted, however long and clean the rest is, and
   whatever the rubric, a mark or a dismissal says.
2. A translation with a missing clause is never accepted either, and a placeholder or an untranslated
   copy is no clause.
3. Two amounts are the same exactly when their values and units are. Separators make no difference,
   unless they leave the value open, and nothing is rounded.
4. An error that both a reviewer and a check found is penalized once.
5. Merging loses nothing: every finding is reported, and no mark lowers a translation's points below
   those of the checks alone, or lifts a block.
6. A translation that isn't accepted comes with the clauses responsible, and no clean clause is
   blamed.
7. A dismissal clears one finding alone, only in the wording that its reviewer saw, and always shows in
   the report. It hides nothing else.
8. The style in which a translation writes its clause numbers doesn't change its grade.
9. A mark or a dismissal counts the same however it writes the number. The one exception to this and to
   rule 8 is an added clause's id from an earlier release, which README.md describes.
10. A dismissal still counts if its clause and its finding are as they were.

## Other rules
Clauses
- The order of the clauses doesn't matter.
- A tab, a line break or an invisible character in a clause number is no space, and isn't ignored.
- Only one final mark is dropped from a number, so "1.)" is neither "1" nor "1.". But a number with its
  own pair of brackets may still take one, so "4(a)." is "4(a)".
- Twin numbers are refused even where they're a part "A." and a letter "a)", so those have to be renumbered.
- A clause with no wording doesn't repeat another's number, and doesn't give its own to an added clause.
- A refusal of a mark names the clause as the reports do. Any other gives the number as its file has it,
  and so does each dismissal in the JSON report.
- A clause with no visible letter or digit counts as absent, in any version. A placeholder only counts
  as missing in a translation of a clause that the source has, and is an added clause elsewhere.
- A copy's words are counted in the source, and between spaces, so "E-Bike" and "www.muster.ch" are one
  each. Symbols such as "<" are ignored like punctuation when whole clauses are compared.
- A repeated `verbatim` clause isn't checked for terms or conditions. Its figures are, as each language
  reads them.
- A character that makes text run from right to left stops the run in any version, even in a clause
  with no wording. Marks that only keep it running from left to right are ignored.
- Only the versions in the policy are judged, even if the guide has more languages. Each is compared
  with the one source, and never with another translation.

Amounts and durations
- A number with no unit counts as an amount, and so do percentages. A currency that's named with no
  number has to be kept too.
- A number that breaks its language's conventions, such as 1'00 or 1.1.27, equals only the same
  characters. So does a currency, "hundred" or "thousand" after a word that the guide doesn't list for
  figures, since that may be a number, and a number whose scales don't rise, as in "deux mille cent".
- Where the point and the comma are both decimal marks, a number such as 10.000 or 1,500 equals only the same
  digits, with either mark, in such a language. It has one to three digits with no leading 0, a mark and three
  digits. It's a decimal with a scale, percent or per mille, even those of its range or list. But one that ends
  in 000 only takes the scale of another such number, so "1.000 bis 2 Mio." doesn't begin at a million.
- An unlisted word that's put together from listed number words, such as "fünfhundert", is a number
  wherever it stands, and also equals only the same characters.
- A figure with one of the guide's `halves` after its number, scale or unit is unreadable, so even a
  faithful "un an et demi" for "18 Monate" is an error. A comma, a bracket or a dash may stand between,
  or one word after a bare number or a duration, as in "deux fois et demie".
- A word such as "un" needs no unit if it carries on from a round number, as in "vingt et un".
- A dash is a minus sign if it touches its number and doesn't carry on from a word or a figure. So
  "- 10", "5%-10%" and "+/-10" have none.
- "%o" with no space inside is "‰" in any language, and one word in a mark's quote.
- A currency between two numbers goes to the second, unless that has a unit of its own, or the currency
  ends a line or a sentence.
- A single space groups digits only where it looks just like thousands. A tab or line break never does.
- Each number of a rising range or list, as in "CHF 300, 500 oder 1000" or "un à deux ans", has its
  unit. Unless a unit stands between them, a number also gets each larger scale of the next before
  which they already rise. So "1 bis 2 Mio." and "1, 2 oder 5 Mio." begin at a million, and "500 bis
  2 Mio." at 500. Commas only make a list if it goes on to a word such as "oder".
- Amounts or durations in one unit have to keep their order, unless each moves along with the term or
  condition before it. Otherwise they count as swapped, which is one error for that unit. So do
  those whose terms have traded places, or whose conditions have where terms don't name them all.
- In a phrase with one amount, or one duration, each condition belongs to it, and so does a term that's
  alone there. If terms trade those among themselves, or some conditions do, that's a swap too, in any
  unit. A phrase ends at a comma, a semicolon, a full stop, a line break or a word such as "und".
- Amounts, or durations, that are each followed by a term or a condition, with at most one filler between,
  are swapped if those have traded, even inside one phrase. One that begins a line is for the next figure in
  its phrase instead, as in a table, unless that figure is followed by its own.
- A time of day such as 12:30, 12h30 or 12 h 30 is read as 12.30 would be. It has an hour from 0 to 24, two
  digits of minutes up to 59, and no unit or scale. Like a date, it ends a range or a list of references,
  though 12.30 doesn't.
- "dreissig (30)" is one number, but "30 (dreissig)" is two.
- A week is 7 days, a year 12 months and an hour 60 minutes. No other durations are equal.
- A plain number and a duration that both lack a counterpart are one critical `duration` error if their
  numbers are equal as written. So 25 goes with "25 ans", and 14 doesn't with "2 semaines". The two
  still have to keep their place among the plain numbers, and among the durations in that unit. A swap
  of plain numbers is an `amount` error, even if one of them gained a unit of time.
- An ordinal in digits, such as "31.", "31°" or "31e", is a plain number. If both versions have a listed unit of
  time after it, with only fillers between, another unit is one `duration` error. Ordinals with the same number
  go together by their order, unless each moves along with the term or condition before it. If the ordinals only
  changed or traded their numbers, that's just the `amount` error.

Dates
- A full date is an amount that's compared by the day that it names. It needs a four-digit year and a
  day of the calendar. No number with a unit or a scale is part of one. A year that begins a rising
  range has its unit, but a day doesn't, so "CHF 10 bis 31. Mai 2027" has a date.
- A full date ends a range or a list of references, and is no part of it. But what stands right after a word
  such as "Ziffer" is a reference, even 1.1.2027.
- In digits it's 1.2.2027, 1. 2. 2027, 1/2/2027 or 2027-02-01, which are all in February. Before the
  name of a month, the day may also be a listed number word.
- Dates have to keep their order, like amounts in one unit.
- A date's month is no condition, though a `condition` mark on a changed date is part of that error.
  The month still counts as a word of a copy.

References, terms and conditions
- References are compared as written, so 4.10 isn't 4.1, and a range isn't a list. Whether the target
  exists isn't checked.
- After a word such as "Artikel", a number with a unit or a scale, or one like 2'000 or 500.–, is an
  amount. A reference that runs on into one, as in "pro Artikel 500 bis 1000 Franken", may be an amount
  too, so a change to it is always critical.
- After such a word, a capital letter and a number are one reference, with one space or none, so "A 1" is "A1".
  A number with a unit or a scale is still an amount. After a space, so is one that gets those from its range
  or list, one like 2'000, a full date and a time of day.
- A term in a source clause needs an approved form at least once in its translation. It may come less
  often, unless another term comes more often. Each synonym to avoid is an error in such a clause.
- Each condition has to come at least as often as in the source. A clause that gains several conditions
  under `never_added` has one error for each.
- In one language, two terms can't share a form, and nor can two conditions. Each needs a form in every
  language of the policy.

Marks
- Any mark on a missing clause is part of that error.
- When a check guesses, as README.md describes, it also takes a mark that repeats one that it has.
  Of equally dear checks, one that already has a mark in that place comes first, then one that could
  also take the mark's repeats, and one with no place in either text comes last.
- A mark that repeats one that no check could take stays with that one, and isn't guessed at.
- An added clause has no place in either text, so it takes `meaning` marks from one place.
- Other marks are one error if they have the same category and all overlap, whoever made them.
- The order of the marks doesn't change the grade, and a mark can't dismiss a check's finding.
- A mark that can't be placed stops the run, as does an unknown field in any file.
- In the JSON report, a finding's places are byte offsets into the clause's UTF-8 text.

Dismissals
- An id comes from both languages, the clause's number, its exact texts, and what the finding says and
  where. So a change to the guide that changes a finding also makes its dismissal lapse.
- If an added clause is dismissed under both its id and the one from an earlier release, the earlier lapses.
- An added clause has no id if it has any amount, which may be a plain number, a date or just a currency,
  or a reference that may be an amount. Nor has a lost or added reference, if an equal one in its clause
  may be an amount.
- Some findings are only raised once those that hide them are all dismissed, and until then a dismissal
  of them counts as lapsed:
  - a swap of durations, behind the clause's other `duration` errors
  - a swap with a number that gained or lost a unit of time, behind those errors
  - a further swap among the durations that are left, behind the swaps that were found first
  - a swap with a duration that became another, behind all of those
  - a further added "not", behind the one before it
  - a term that gave way to another, behind its synonyms to avoid. A dismissed synonym does stand for
    the term's approved form.
- A duration whose change is dismissed still has to keep its place, among the durations in its old unit and
  among those in its new one. Where others equal it, so do they, since any may be the one that changed.
- A swap is one finding for all the figures that moved in its unit, though it only quotes the first. The swap
  of a duration that became another is a finding of its own.
- If one of several equal durations was lost, it's taken to be one that leaves the others in order.
- A refusal counts the dismissals from 1, through all their files in order.
- A reviewer or a reason is blank if it has only spaces and invisible characters.
