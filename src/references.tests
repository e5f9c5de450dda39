import ./helpers {
  errors, ids, is_accepted_in_long_policy, judge_clause, outcome, swiss_guide, values_in,
}
import ./writing { Currency, Digits, Dozen, Language, Scale, Sum, or_word }

fn citing(german: Str, french: Str) -> Text {
  outcome(judge_clause("Gemäss Ziffer {german} gilt das.", "Selon le chiffre {french} cela vaut."))
}

test "a capital letter and a number are one reference, with or without a space" {
  german = each("A1", "A 1")
  expect citing(german, "A 1") == "clean"
  expect citing(german, each("B 1", "A 2")) == "reference 5"
}

test "a number with a unit is still an amount after such a letter" {
  german = "Wir zahlen gemäss Ziffer A 500 Franken."
  expect outcome(judge_clause(german, "Nous payons selon le chiffre A 50 francs."))
    == "amount 30 blocks"
}

test "the 1 of “Ziffer A 1 und 500 Franken” is an amount, unlike that of “A1”" {
  german = "Wir zahlen gemäss Ziffer A 1 und 500 Franken."
  expect outcome(judge_clause(german, "Nous payons selon le chiffre A 1 et 500 francs.")) == "clean"
  unspaced = judge_clause(german, "Nous payons selon le chiffre A1 et 500 francs.")
  expect outcome(unspaced) == "amount 30 blocks, reference 10 blocks" and ids(unspaced).is_empty()
}

type Capital = u8 where 'A' <= it <= 'Z'
type Rest = Text where it[..] is "" | ".2" | ".10.b" | "a"
data Target { letter: Capital, number: u8, rest: Rest }

fn Target.write(self, space: Str) -> Text { "{Char(@letter)}{space}{@number}{@rest}" }

test "a lettered target is read whole after each kind of word, with or without its space" (
  first: Target,
  second: Target,
  language: Language,
) {
  conventions = swiss_guide().languages[language.name]
  (one, other) = (first.write("").lower_ascii(), second.write("").lower_ascii())
  for kind in ["clause", "article", "paragraph", "letter", "annex"] {
    forms = conventions.references.get(kind) else conventions.lettered_references[kind]
    for (a, b) in [("", " "), (" ", ""), ("\u{a0}", " ")] {
      expect values_in("{forms[0]} {first.write(a)} {language.to} {second.write(b)} xy", language)
        == "{kind} {one} | {kind} to {other}"
    }
  }
}

test "no such letter takes an amount, a duration or a date for its number" {
  figure = each(
    "500 Franken",
    "5 Mio.",
    "10 %",
    "30 Tage",
    "2'000",
    "500.–",
    "500 bis 1000 Franken",
    "1 bis 2 Mio.",
    "300, 500 oder 1000 Franken",
    "31.12.2027",
    "1. Januar 2027",
    "12:30",
  )
  expect values_in("Ziffer A {figure}") == values_in(figure)
  expect values_in("Anhang A {figure}") == "annex a | {values_in(figure)}"
}

test "a number with a unit or a scale of its own is an amount even with no space" {
  figure = each("500 Franken", "1'000 Franken", "5 Mio.")
  expect values_in("Ziffer A{figure}") == values_in(figure)
}

test "an amount after such a reference is kept apart from it" {
  expect values_in("Ziffer A1 500 Franken") == "clause a1 | 500 CHF"
  expect values_in("Ziffer {each("A1", "A 1")}{each(" CHF 500", ", 500 Franken", " und CHF 500")}")
    == "clause a1 | 500 CHF"
}

test "a small letter, a word or a line break keeps the number out of the reference" {
  expect values_in(each("Ziffer a 1", "Ziffer AB 1", "Ziffer A\n1")) == "1"
  expect values_in("lit. a 2 Personen") == "letter a | 2"
}

test "a clause number after a comma isn't read as a decimal" {
  expect errors("Ziffern 3, 3.1", "ch. 3, 3.10")
    == "reference: “3.1” (clause 3.1) became “3.10” (clause 3.10)"
}

test "a letter after a point is part of a reference's target" {
  expect errors("Ziffer 3.1.a", "ch. 3.1.b")
    == "reference: “Ziffer 3.1.a” (clause 3.1.a) became “ch. 3.1.b” (clause 3.1.b)"
}

test "an elided word isn't a reference's letter" {
  expect errors("Der Anhang gilt nicht", "L'annexe n'est pas applicable") == ""
  expect errors("nach lit. a und anderen", "selon la let. a et d'autres") == ""
}

test "a changed amount blocks, though it follows a word such as “Artikel”" {
  expect not is_accepted_in_long_policy("pro Artikel 2'000.–", "par article 9'000.–")
  expect not is_accepted_in_long_policy(
    "pro Artikel 500 bis 1000 Franken",
    "par article 50 à 1000 francs",
  )
  expect not is_accepted_in_long_policy(
    "nach Ziffer 3 und 500 bis 999 Franken",
    "selon ch. 3 et 900 à 999 francs",
  )
}

test "a reference only blocks as a possible amount if it differs, and runs on into one" {
  expect errors("pro Artikel 2'000.–", each("par article 2 000", "par article 2000.–")) == ""
  expect errors("nach Ziffer 3 bis 5000 Franken", "selon ch. 3 jusqu'à 5000 francs") == ""
  expect errors("Ziffer 3 bis 5000 Franken", "ch. 4 jusqu'à 5000 francs")
    == "reference: “Ziffer 3” (clause 3, or an amount) became “ch. 4” (clause 4)"
  expect not is_accepted_in_long_policy(
    "Artikel 200, 1'000 oder 2'000 CHF",
    "article 300, 1'000 ou 2'000 CHF",
  )
  expect is_accepted_in_long_policy("nach Ziffer 3, 500 Franken", "selon ch. 4, 500 francs")
  expect is_accepted_in_long_policy("nach Ziffer 3 und 4", "selon ch. 3 et 5")
}

// What shows a reader that a number is an amount.
type Clue = currency(Currency) | no_cents | scale(Scale) | range | list

fn with_clue(francs: u16, digits: Digits, clue: Clue, language: Language) -> Text {
  sum = Sum { count: :whole(francs, digits), scaling: :unscaled }
  number = sum.write(language)
  match clue {
    :currency(currency) => sum.in_francs(language, currency)
    :no_cents => Digits.curly.write(Int(francs) * 100)
    :scale(scale) => "{number} {scale.word(language)}"
    :range => "{number} {language.to} 80000 {language.francs}"
    :list => "{number}, 70000 {or_word(language)} 80000 {language.francs}"
  }
}

test "no word of a reference lets the amount after it change" (
  amounts: (u16, u16),
  digits: Digits,
  clue: Clue,
  languages: (Language, Language),
  has_target: Bool,
) {
  if amounts.0 == amounts.1 or languages.0 == languages.1 { return }
  var guide = swiss_guide()
  guide.rubric.weights.reference = 0
  for kind in ["clause", "article", "paragraph", "letter", "annex"] {
    clauses = [(amounts.0, languages.0), (amounts.1, languages.1)].map(((francs, language)) => {
      conventions = guide.languages[language.name]
      forms = conventions.references.get(kind) else conventions.lettered_references[kind]
      target: Text = if has_target { "3 {or_word(language)} " } else { "" }
      "{forms[0]} {target}{with_clue(francs, digits, clue, language)}"
    })

    assessment =
      judge_clause(clauses[0], clauses[1], languages.0.name, languages.1.name, guide: guide)
    expect assessment.grade.verdict is not :accepted
  }
}

type Level = number(u8) | letter(Dozen) | roman
type Levels = List<Level> where it.size <= 3

test "a reference's target is read whole, and the words after it aren't" (first: u8, rest: Levels) {
  levels: List<Text> = rest.map(level => match level {
    :number(n) => ".{n}"
    :letter(n) => ".{Char(u8('a') + u8(n))}"
    :roman => ".iv"
  })

  target = "{first}{levels.join("")}"
  for after in [
    "", ".", ". Il", ".Il", " n'est", " et d'autres", ", l’assuré ou s'il", ".L'assuré",
  ] {
    expect values_in("ch. {target}{after}", :fr) == "clause {target}"
    expect values_in("annexe {target}{after}", :fr) == "annex {target}"
    expect values_in("annexe{after}", :fr) == ""
  }
}
