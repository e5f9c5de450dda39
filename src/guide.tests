// What the example's guide reads in each of its languages.
import ./helpers { judge_clause, swiss_guide, values_in, values_read_by }
import ./writing { Currency, Digits, Dozen, Language, Scale, Sum, or_word }

test "each number word and scale in the guide has its value, before each form of each unit" {
  language = each(Language.all)
  guide = swiss_guide()
  conventions = guide.languages[language.name]
  reader = guide.reader(language.name)
  var numbers = List<(Text, Int)>()
  for word, n in conventions.numbers { numbers.push((word, n)) }
  for word, n in conventions.numbers_before_units { numbers.push((word, n)) }
  for word, factor in conventions.scales { numbers.push(("7 {word}", 7 * factor)) }
  for word, factor in conventions.scales_after_digits { numbers.push(("7 {word}", 7 * factor)) }
  for (words, n) in numbers {
    for unit, forms in conventions.units {
      for form in forms.after {
        expect values_read_by(reader, "{words} {form}") == "{n} {unit}"
      }
    }
  }
}

// What shows a reader that a number is an amount.
type Clue = currency(Currency) | no_cents | scale(Scale) | range | list

fn with_clue(francs: u16, digits: Digits, clue: Clue, language: Language) -> Text {
  sum = Sum { count: :whole(francs, digits), scaling: :unscaled }
  number = sum.write(language)
  match clue {
    :currency(currency) => sum.in_francs(language, currency)
    :no_cents => Digits.curly.write(Int(francs) * 100)
    :scale(scale) => "{number} {scale.word(language)}"
    :range => "{number} {language.to} 80000 {language.francs}"
    :list => "{number}, 70000 {or_word(language)} 80000 {language.francs}"
  }
}

test "no word of a reference lets the amount after it change" (
  amounts: (u16, u16),
  digits: Digits,
  clue: Clue,
  languages: (Language, Language),
  has_target: Bool,
) {
  if amounts.0 == amounts.1 or languages.0 == languages.1 { return }
  var guide = swiss_guide()
  guide.rubric.weights.reference = 0
  for kind in ["clause", "article", "paragraph", "letter", "annex"] {
    clauses = [(amounts.0, languages.0), (amounts.1, languages.1)].map(((francs, language)) => {
      conventions = guide.languages[language.name]
      forms = conventions.references.get(kind) else conventions.lettered_references[kind]
      target: Text = if has_target { "3 {or_word(language)} " } else { "" }
      "{forms[0]} {target}{with_clue(francs, digits, clue, language)}"
    })

    assessment =
      judge_clause(clauses[0], clauses[1], languages.0.name, languages.1.name, guide: guide)
    expect assessment.grade.verdict is not :accepted
  }
}

type Level = number(u8) | letter(Dozen) | roman
type Levels = List<Level> where it.size <= 3

test "a reference's target is read whole, and the words after it aren't" (first: u8, rest: Levels) {
  levels: List<Text> = rest.map(level => match level {
    :number(n) => ".{n}"
    :letter(n) => ".{Char(u8('a') + u8(n))}"
    :roman => ".iv"
  })

  target = "{first}{levels.join("")}"
  for after in [
    "", ".", ". Il", ".Il", " n'est", " et d'autres", ", l’assuré ou s'il", ".L'assuré",
  ] {
    expect values_in("ch. {target}{after}", :fr) == "clause {target}"
    expect values_in("annexe {target}{after}", :fr) == "annex {target}"
    expect values_in("annexe{after}", :fr) == ""
  }
}
