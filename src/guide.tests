// What the example's guide reads in each of its languages.
import ./helpers { judge_clause, swiss_guide, values_in, values_read_by }
import ./writing {
  Count, Currency, Digits, Dozen, Language, Scale, Scaling, Sum, or_word, shown_in_francs,
}

test "digits, number words and scales are read as their value" (sum: Sum, currency: Currency) {
  for language in Language.all {
    expect values_in("Xy {sum.in_francs(language, currency)}; xy.", language)
      == shown_in_francs(sum.cents())
  }
}

test "each number word and scale in the guide has its value, before each form of each unit" {
  language = each(Language.all)
  guide = swiss_guide()
  conventions = guide.languages[language.name]
  reader = guide.reader(language.name)
  var numbers = List<(Text, Int)>()
  for word, n in conventions.numbers { numbers.push((word, n)) }
  for word, n in conventions.numbers_before_units { numbers.push((word, n)) }
  for word, factor in conventions.scales { numbers.push(("7 {word}", 7 * factor)) }
  for word, factor in conventions.scales_after_digits { numbers.push(("7 {word}", 7 * factor)) }
  for (words, n) in numbers {
    for unit, forms in conventions.units {
      for form in forms.after {
        expect values_read_by(reader, "{words} {form}") == "{n} {unit}"
      }
    }
  }
}

test "a scale after one that's no smaller never multiplies it" (count: Count) {
  for language in Language.all {
    for first in Scale.all {
      for second in Scale.all.filter(scale => scale.factor <= first.factor) {
        number = Sum { count, scaling: :by(first) }.write(language)
        expect values_in("{number} {second.word(language)} {language.francs}", language)
          == "unreadable CHF"
      }
    }
  }
}

fn is_less(a: Count, b: Count) -> Bool {
  Sum { count: a, scaling: :unscaled }.cents() < Sum { count: b, scaling: :unscaled }.cents()
}

test "both ends of a rising range have its currency and its scale, however often they're written" (
  a: Count,
  b: Count,
  scaling: Scaling,
  currency: Currency,
) {
  if not is_less(a, b) and not is_less(b, a) { return }
  low = Sum { count: if is_less(a, b) { a } else { b }, scaling }
  high = Sum { count: if is_less(a, b) { b } else { a }, scaling }
  short = Sum { ..low, scaling: :unscaled }
  for language in Language.all {
    var ranges: List<Text> = [
      "{low.in_francs(language, currency)} {language.to} {high.in_francs(language, currency)}",
    ]

    for start in [low, short] {
      ranges.push("{start.write(language)} {language.to} {high.in_francs(language, :name)}")
      if start.count is not :word(_) and high.count is not :word(_) {
        ranges.push("CHF {start.write(language)} {language.to} {high.write(language)}")
        ranges.push("CHF {start.write(language)} – {high.write(language)}")
      }
    }

    for range in ranges {
      expect (range, values_in(range, language))
        == (range, "{shown_in_francs(low.cents())} | {shown_in_francs(high.cents())}")
    }
  }
}

type Choices = List<Count> where 2 <= it.size <= 5

test "each amount in a rising list has its currency and its scale, though they're written once" (
  choices: Choices,
  scaling: Scaling,
) {
  var sums = choices.map(count => Sum { count, scaling }).sorted_by(sum => sum.cents())
  sums.dedup_by(sum => sum.cents())
  if sums.size < 2 { return }
  last = sums[sums.size - 1]
  for language in Language.all {
    others = sums[..sums.size - 1].map(sum => Sum { ..sum, scaling: :unscaled }.write(language))
    start = "{others.join(", ")} {or_word(language)}"
    var lists: List<Text> = ["{start} {last.in_francs(language, :name)}"]
    if sums.all(sum => sum.count is not :word(_)) {
      lists.push("CHF {start} {last.write(language)}")
    }

    for list in lists {
      expect (list, values_in(list, language))
        == (list, sums.map(sum => shown_in_francs(sum.cents())).join(" | "))
    }
  }
}

test "both ends of a rising range have its unit, whatever their signs" (low: i16, high: i16) {
  if low >= high { return }
  for language in Language.all {
    expect values_in("{low} {language.to} {high} %", language) == "{low} % | {high} %"
  }
}

// What shows a reader that a number is an amount.
type Clue = currency(Currency) | no_cents | scale(Scale) | range | list

fn with_clue(francs: u16, digits: Digits, clue: Clue, language: Language) -> Text {
  sum = Sum { count: :whole(francs, digits), scaling: :unscaled }
  number = sum.write(language)
  match clue {
    :currency(currency) => sum.in_francs(language, currency)
    :no_cents => Digits.curly.write(Int(francs) * 100)
    :scale(scale) => "{number} {scale.word(language)}"
    :range => "{number} {language.to} 80000 {language.francs}"
    :list => "{number}, 70000 {or_word(language)} 80000 {language.francs}"
  }
}

test "no word of a reference lets the amount after it change" (
  amounts: (u16, u16),
  digits: Digits,
  clue: Clue,
  languages: (Language, Language),
  has_target: Bool,
) {
  if amounts.0 == amounts.1 or languages.0 == languages.1 { return }
  var guide = swiss_guide()
  guide.rubric.weights.reference = 0
  for kind in ["clause", "article", "paragraph", "letter", "annex"] {
    clauses = [(amounts.0, languages.0), (amounts.1, languages.1)].map(((francs, language)) => {
      conventions = guide.languages[language.name]
      forms = conventions.references.get(kind) else conventions.lettered_references[kind]
      target: Text = if has_target { "3 {or_word(language)} " } else { "" }
      "{forms[0]} {target}{with_clue(francs, digits, clue, language)}"
    })

    assessment =
      judge_clause(clauses[0], clauses[1], languages.0.name, languages.1.name, guide: guide)
    expect assessment.grade.verdict is not :accepted
  }
}

test "the punctuation around an amount doesn't change its value" (count: Count) {
  number = Sum { count, scaling: :unscaled }.write(:fr)
  var amounts: List<Text> = ["{number} %", "-{number} %", "−CHF {number}"]
  if number.strip_prefix("0.") is some(cents) { amounts.extend([".{cents} %", "Fr. –.{cents}"]) }
  reader = swiss_guide().reader("fr")
  for amount in amounts + [".5 %", "–.50"] {
    alone = values_read_by(reader, amount)
    for pair in "() [] «» »« „“ “” ‹› \"\" :; ;. =, <. >. // || **".words() {
      marks = pair.char_list()
      text = "xy{marks[0]}{amount}{marks[1]}"
      expect (text, values_read_by(reader, text)) == (text, alone)
    }
  }
}

type Level = number(u8) | letter(Dozen) | roman
type Levels = List<Level> where it.size <= 3

test "a reference's target is read whole, and the words after it aren't" (first: u8, rest: Levels) {
  levels: List<Text> = rest.map(level => match level {
    :number(n) => ".{n}"
    :letter(n) => ".{Char(u8('a') + u8(n))}"
    :roman => ".iv"
  })

  target = "{first}{levels.join("")}"
  for after in [
    "", ".", ". Il", ".Il", " n'est", " et d'autres", ", l’assuré ou s'il", ".L'assuré",
  ] {
    expect values_in("ch. {target}{after}", :fr) == "clause {target}"
    expect values_in("annexe {target}{after}", :fr) == "annex {target}"
    expect values_in("annexe{after}", :fr) == ""
  }
}

test "the next line or sentence doesn't change an amount" (sum: Sum, next: Dozen) {
  for language in Language.all {
    conventions = swiss_guide().languages[language.name]
    word = Sum { count: :word(next), scaling: :unscaled }.write(language)
    for form in conventions.units["CHF"].after {
      amount = "{sum.write(language)} {form}"
      stop = if form.ends_with(".") { "" } else { "." }
      for rest in ["\n{next}. Xy", "\r\n{next} xy", "{stop} {word} xy"] {
        text = amount + rest
        expect (text, Text(values_in(text, language).cut_text(" | ").0))
          == (text, shown_in_francs(sum.cents()))
      }
    }
  }
}

test "a lead-in is passed over whole, whichever number word is in it" (sum: Sum) {
  for language in Language.all {
    var guide = swiss_guide()
    edit conventions = guide.languages[language.name]
    words = conventions.numbers_before_units.keys() + conventions.numbers.keys()
    conventions.lead_ins.append(words.map(word => "xy {word}"))
    reader = guide.reader(language.name)
    for word in words {
      text = "xy {word} {or_word(language)} {sum.in_francs(language, :name)}"
      expect values_read_by(reader, text) == shown_in_francs(sum.cents())
    }
  }
}

test "a short scale or “%o” after digits has its value in each language, however it's set" (
  n: u16,
  digits: Digits,
  is_spaced: Bool,
) {
  number = digits.write(Int(n) * 100) + if is_spaced { " " } else { "" }
  for language in Language.all {
    for end in ["", ".", ", xy", " xy"] {
      for (short, factor) in [("mio", 1_000_000), ("mia", 1_000_000_000), ("mrd", 1_000_000_000)] {
        for text in ["CHF {number}{short}{end}", "{number}{short.upper_ascii()} CHF{end}"] {
          expect (text, values_in(text, language)) == (text, shown_in_francs(Int(n) * factor * 100))
        }
      }

      for (sign, unit) in [("%o", "‰"), ("%O", "‰"), ("% o", "%"), ("%oder", "%")] {
        text = "{number}{sign}{end}"
        expect (text, values_in(text, language)) == (text, "{n} {unit}")
      }
    }
  }
}

test "“mio” and “mia” are words in Italian, except right after digits" (n: u16) {
  for word in ["mio", "mia"] {
    expect values_in("{word} xy, un {word} xy, il {word} xy, due {word} xy", :it) == "2"
    expect values_in("{n} franchi {word} xy; CHF {n}, {word} xy", :it) == "{n} CHF | {n} CHF"
  }
}
