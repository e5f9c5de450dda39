import ./helpers { ids, judge_clause, outcome, swiss_guide, values_in }
import ./writing { Language }

fn citing(german: Str, french: Str) -> Text {
  outcome(judge_clause("Gemäss Ziffer {german} gilt das.", "Selon le chiffre {french} cela vaut."))
}

test "a capital letter and a number are one reference, with or without a space" {
  german = each("A1", "A 1")
  expect citing(german, "A 1") == "clean"
  expect citing(german, each("B 1", "A 2")) == "reference 5"
}

test "a number with a unit is still an amount after such a letter" {
  german = "Wir zahlen gemäss Ziffer A 500 Franken."
  expect outcome(judge_clause(german, "Nous payons selon le chiffre A 50 francs."))
    == "amount 30 blocks"
}

test "the 1 of “Ziffer A 1 und 500 Franken” is an amount, unlike that of “A1”" {
  german = "Wir zahlen gemäss Ziffer A 1 und 500 Franken."
  expect outcome(judge_clause(german, "Nous payons selon le chiffre A 1 et 500 francs.")) == "clean"
  unspaced = judge_clause(german, "Nous payons selon le chiffre A1 et 500 francs.")
  expect outcome(unspaced) == "amount 30 blocks, reference 10 blocks" and ids(unspaced).is_empty()
}

type Capital = u8 where 'A' <= it <= 'Z'
type Rest = Text where it[..] is "" | ".2" | ".10.b" | "a"
data Target { letter: Capital, number: u8, rest: Rest }

fn Target.write(self, space: Str) -> Text { "{Char(@letter)}{space}{@number}{@rest}" }

test "a lettered target is read whole after each kind of word, with or without its space" (
  first: Target,
  second: Target,
  language: Language,
) {
  conventions = swiss_guide().languages[language.name]
  (one, other) = (first.write("").lower_ascii(), second.write("").lower_ascii())
  for kind in ["clause", "article", "paragraph", "letter", "annex"] {
    forms = conventions.references.get(kind) else conventions.lettered_references[kind]
    for (a, b) in [("", " "), (" ", ""), ("\u{a0}", " ")] {
      expect values_in("{forms[0]} {first.write(a)} {language.to} {second.write(b)} xy", language)
        == "{kind} {one} | {kind} to {other}"
    }
  }
}

test "no such letter takes an amount, a duration or a date for its number" {
  figure = each(
    "500 Franken",
    "5 Mio.",
    "10 %",
    "30 Tage",
    "2'000",
    "500.–",
    "500 bis 1000 Franken",
    "1 bis 2 Mio.",
    "300, 500 oder 1000 Franken",
    "31.12.2027",
    "1. Januar 2027",
    "12:30",
  )
  expect values_in("Ziffer A {figure}") == values_in(figure)
  expect values_in("Anhang A {figure}") == "annex a | {values_in(figure)}"
}

test "a number with a unit or a scale of its own is an amount even with no space" {
  figure = each("500 Franken", "1'000 Franken", "5 Mio.")
  expect values_in("Ziffer A{figure}") == values_in(figure)
}

test "an amount after such a reference is kept apart from it" {
  expect values_in("Ziffer A1 500 Franken") == "clause a1 | 500 CHF"
  expect values_in("Ziffer {each("A1", "A 1")}{each(" CHF 500", ", 500 Franken", " und CHF 500")}")
    == "clause a1 | 500 CHF"
}

test "a small letter, a word or a line break keeps the number out of the reference" {
  expect values_in(each("Ziffer a 1", "Ziffer AB 1", "Ziffer A\n1")) == "1"
  expect values_in("lit. a 2 Personen") == "letter a | 2"
}
