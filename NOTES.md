# Notes

## Rules that must always hold
The first four are about the errors that are found, and the marks that are matched with them. The checks misread
some wording, and README.md lists that under its limits.

1. A change that's found in an amount or a date blocks acceptance, however long and clean the rest is, and whatever
   the rubric, a mark or a dismissal says.
2. So does a missing clause, and a placeholder or an untranslated copy that's recognized is no clause.
3. Two amounts are the same exactly when the values and units that were read are. Separators make no difference to
   a value, unless they leave it open, and nothing is rounded.
4. An error that both a reviewer and a check found is penalized once, if the mark has its place and a category that
   goes with it.
5. Merging loses nothing: every finding is reported, and no mark lowers a translation's points below those of the
   checks alone, or lifts a block.
6. A translation that isn't accepted comes with the clauses responsible, and no clause without an error is blamed.
7. A dismissal clears one finding and no other, for just as long as that finding and its clause's wording are as its
   reviewer saw them. It always shows in the report.
8. The style in which a translation, a mark or a dismissal writes a clause number changes no grade. The one
   exception is an added clause's id from an earlier release, which README.md describes.

## Other rules
Clauses
- The order of the clauses doesn't matter.
- A tab, a line break or an invisible character in a clause number is no space, and isn't ignored.
- Only one final mark is dropped from a number, so "1.)" is neither "1" nor "1.". But a number with its
  own pair of brackets may take one, so "4(a)." is "4(a)".
- A clause with no visible letter or digit counts as absent, in any version. It doesn't repeat another's number,
  or give its own to an added clause.
- A placeholder under a number that the source lacks is an added clause.
- A refusal of a mark names the clause as the reports do. Any other gives the number as its file has it,
  and so does each dismissal in the JSON report.
- A copy's words are counted in the source, and between spaces, so "E-Bike" and "www.muster.ch" are one
  each, and so is the month of a date. Symbols such as "<" are ignored like punctuation when whole clauses are
  compared.
- A repeated `verbatim` clause isn't checked for terms or conditions. Its figures are, as each language
  reads them.
- A character that makes text run from right to left is refused even in a clause with no wording. Marks that only
  keep it running from left to right are ignored.
- Only the versions in the policy are judged, even if the guide has more languages. Each is compared
  with the one source, and never with another translation.

Numbers and units
- A number with no unit counts as an amount, and so do percentages. A currency that's named with no
  number has to be kept too.
- An unreadable number equals only the same characters. These are unreadable:
  - a number that breaks its language's conventions, such as 1'00 or 1.1.27
  - a currency, "hundred" or "thousand" after a word that the guide doesn't list for figures, since that may be a
    number
  - a number whose scales don't rise, as in "deux mille cent"
  - an unlisted word that's put together from listed number words, such as "fünfhundert", wherever it stands
  - a figure with one of the guide's `halves` after its number, scale or unit. A comma, a bracket or a dash may
    stand between, or one word after a bare number or a duration, as in "deux fois et demie"
- A number that may be a decimal or thousands, such as 10.000 or 1,500, has one to three digits with no leading 0,
  a mark and three digits. It's a decimal with the scale, percent or per mille of its range or list, so "1.500 bis
  2 Mio." begins at 1.5 million. But one that ends in 000 only takes the scale of another such number, so "1.000
  bis 2 Mio." doesn't begin at a million.
- A word such as "un" needs no unit if it carries on from a round number, as in "vingt et un".
- A dash is a minus sign if it touches its number and doesn't carry on from a word or a figure. So
  "- 10", "5%-10%" and "+/-10" have none.
- "%o" with no space inside is "‰" in any language, and one word in a mark's quote.
- A currency between two numbers goes to the second, unless that has a unit of its own, the currency ends a line,
  or it ends in a full stop and the second number is a word.
- A single space groups digits only where it looks just like thousands. A tab or line break never does.
- Each number of a rising range or list, as in "CHF 300, 500 oder 1000" or "un à deux ans", has its
  unit. Unless a unit stands between them, a number also gets each larger scale of the next before
  which they already rise. So "1 bis 2 Mio." and "1, 2 oder 5 Mio." begin at a million, and "500 bis
  2 Mio." at 500. Commas only make a list if it goes on to a word such as "oder".
- "dreissig (30)" is one number, but "30 (dreissig)" is two.

Durations and ordinals
- A week is 7 days, a year 12 months and an hour 60 minutes. No other durations are equal.
- A plain number only gains or loses a unit of time if it and the duration both lack a counterpart, and their
  numbers are equal as written. So 25 goes with "25 ans", and 14 doesn't with "2 semaines".
- An ordinal in digits, such as "31.", "31°" or "31e", is a plain number. If both versions have a listed unit of
  time after it, with only fillers between, another unit is one `duration` error. Ordinals with the same number
  go together by their order, unless each moves along with the term or condition before it. If the ordinals only
  changed or traded their numbers, that's just the `amount` error.

Dates and times of day
- A full date is an amount. It needs a four-digit year and a day of the calendar. No number with a unit or a scale
  is part of one. A year that begins a rising range has its unit, but a day doesn't, so "CHF 10 bis 31. Mai 2027"
  has a date.
- In digits it's 1.2.2027, 1. 2. 2027, 1/2/2027 or 2027-02-01, which are all in February. Before the
  name of a month, the day may also be a listed number word. That month is no condition.
- A time of day such as 12:30, 12h30 or 12 h 30 is read as 12.30 would be. It has an hour from 0 to 24, two
  digits of minutes up to 59, and no unit or scale.

Swaps
- Amounts, or durations, that both versions have are swapped if any of these shows it. An amount is never compared
  with a duration, and a currency with no number may move.
  - Those in one unit, or dates, changed their order, unless each moved along with the last term or condition
    before it. So did those whose terms have traded places, or whose conditions have where terms don't name them all.
  - They traded their terms, or some of their conditions, in any unit. This is for a figure that's the only one of
    its kind in its segment, with the conditions there and a term that's alone there. A segment of a clause ends at
    a comma, a semicolon, a full stop, a line break or a word such as "und".
  - They traded the terms or conditions that follow them, with at most one filler between, even inside one segment.
    One that begins a line is for the next figure in its segment instead, as in a table, unless that figure is
    followed by its own.
- A swap is one finding for all the figures that moved in its unit, and quotes the first of them.
- A figure that changed has to keep its place too, and its swap is a finding of its own:
  - one that gained or lost a unit of time, among the plain numbers and among the durations in that unit. A swap of
    plain numbers is an `amount` error
  - a duration that became another, among those in its old unit and those in its new one. Where others equal it,
    so do they, since any may be the one that changed
- If one of several equal durations was lost, it's taken to be one that leaves the others in order.

References, terms and conditions
- References are compared as written, so 4.10 isn't 4.1, and a range isn't a list. Whether the target
  exists isn't checked.
- After a word such as "Artikel", a number with a unit or a scale, or one like 2'000 or 500.–, is an
  amount. A reference that runs straight on into one, as in "pro Artikel 500 bis 1000 Franken", may be an amount
  too, so a finding on it is always critical.
- A full date ends a range or a list of references, and so does a time of day with a colon or an h.
- After such a word, a capital letter and a number with no unit or scale are one reference, with one space or none.
  But after a space, a number that gets a unit or a scale from its range or list is an amount, so the 1 of "Ziffer
  A 1 und 500 Franken" is CHF 1. So is one like 2'000, a full date and a time of day.
- A term in a source clause needs an approved form at least once in its translation. It may come less
  often, unless another term comes more often. Each synonym to avoid is an error in such a clause.
- Each condition has to come at least as often as in the source. A clause that gains several conditions
  under `never_added` has one error for each.
- In one language, two terms can't share a form, and nor can two conditions. Each needs a form in every
  language of the policy.

Marks
- Any mark on a clause that a check found missing is part of that error.
- When a check guesses, as README.md describes, it also takes a mark that repeats one that it has.
  Of equally dear checks, one that already has a mark in that place comes first, then one that could
  also take the mark's repeats, and one with no place in either text comes last.
- A mark that repeats one that no check could take stays with that one, and isn't guessed at.
- An added clause has no place in either text, so it takes `meaning` marks from one place.
- Other marks are one error if they have the same category and all overlap, whoever made them.
- The order of the marks doesn't change the grade.
- A mark that can't be placed stops the run, as does an unknown field in any file.
- In the JSON report, a finding's places are byte offsets into the clause's UTF-8 text.

Dismissals
- An id comes from both languages, the clause's number, its exact texts, and what the finding says and
  where. So a change to the guide that changes a finding also makes its dismissal lapse.
- If an added clause is dismissed under both its id and the one from an earlier release, the earlier lapses.
- An added clause has no id if it has any amount, which may be a plain number, a date or just a currency,
  or a reference that may be an amount. Nor has a lost or added reference, if an equal one in its clause
  may be an amount.
- Some findings are only raised once those that hide them are all dismissed, and until then a dismissal
  of them counts as lapsed:
  - a swap of durations, behind the clause's other `duration` errors
  - a swap with a number that gained or lost a unit of time, behind those errors
  - a further swap among the durations that are left, behind the swaps that were found first
  - a swap with a duration that became another, behind all of those
  - a further added "not", behind the one before it
  - a term that gave way to another, behind its synonyms to avoid. A dismissed synonym does stand for
    the term's approved form.
- A refusal counts the dismissals from 1, through all their files in order.
- A reviewer or a reason is blank if it has only spaces and invisible characters.
