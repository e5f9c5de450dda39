// What the example's guide reads in each of its languages.
import ./helpers { swiss_guide }
import ./writing { Count, Currency, Language, Scale, Sum, shown_in_francs }

fn values(language: Language, text: Str) -> List<Text> {
  swiss_guide().reader(language.name).read(text).figures.map(figure => figure.value.text())
}

test "digits, number words and scales are read as their value" (sum: Sum, currency: Currency) {
  for language in Language.all {
    expect values(language, "Xy {sum.in_francs(language, currency)}; xy.")
      == [shown_in_francs(sum.cents())]
  }
}

test "each number word and scale in the guide has its value, before each form of each unit" {
  language = each(Language.all)
  guide = swiss_guide()
  conventions = guide.languages[language.name]
  reader = guide.reader(language.name)
  var numbers = List<(Text, Int)>()
  for word, n in conventions.numbers { numbers.push((word, n)) }
  for word, n in conventions.numbers_before_units { numbers.push((word, n)) }
  for word, factor in conventions.scales { numbers.push(("7 {word}", 7 * factor)) }
  for (words, n) in numbers {
    for unit, forms in conventions.units {
      for form in forms.after {
        figures = reader.read("{words} {form}").figures
        expect figures.map(figure => figure.value.text()) == ["{n} {unit}"]
      }
    }
  }
}

test "a scale after one that's no smaller never multiplies it" (count: Count) {
  for language in Language.all {
    for first in Scale.all {
      for second in Scale.all.filter(scale => scale.factor <= first.factor) {
        number = Sum { count, scaling: :by(first) }.write(language)
        expect values(language, "{number} {second.word(language)} {language.francs}")
          == ["unreadable CHF"]
      }
    }
  }
}
