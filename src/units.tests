import ./helpers { errors, swiss_guide, values_in, values_read_by }
import ./writing { Count, Dozen, Language, Sum, shown_in_francs }

test "a currency stays with its amount at the end of a line or a sentence" {
  expect errors("1. Velo: 200 CHF\n2. Auto: 900 CHF", "1. vélo: 200 francs\n2. auto: 900 francs")
    == ""
  expect errors("Es gilt 500 Fr. Zwei Personen", "Il vaut 500 francs. Deux personnes") == ""
}

test "a sign or a leading decimal mark counts after punctuation too" {
  expect errors("Anpassung +10 %/-5 %", "adaptation +10 %/+5 %")
    == "amount: “-5 %” (-5 %) became “5 %” (5 %)"
  expect errors("Bonus «-10 %»", "bonus «10 %»") == "amount: “-10 %” (-10 %) became “10 %” (10 %)"
  expect errors("Gebühr (–.50)", "taxe (50.–)") == "amount: “–.50” (0.5) became “50.–” (50)"
}

test "the next line or sentence doesn't change an amount" (sum: Sum, next: Dozen) {
  for language in Language.all {
    conventions = swiss_guide().languages[language.name]
    word = Sum { count: :word(next), scaling: :unscaled }.write(language)
    for form in conventions.units["CHF"].after {
      amount = "{sum.write(language)} {form}"
      stop = if form.ends_with(".") { "" } else { "." }
      for rest in ["\n{next}. Xy", "\r\n{next} xy", "{stop} {word} xy"] {
        text = amount + rest
        expect (text, Text(values_in(text, language).cut_text(" | ").0))
          == (text, shown_in_francs(sum.cents()))
      }
    }
  }
}

test "the punctuation around an amount doesn't change its value" (count: Count) {
  number = Sum { count, scaling: :unscaled }.write(:fr)
  var amounts: List<Text> = ["{number} %", "-{number} %", "−CHF {number}"]
  if number.strip_prefix("0.") is some(cents) { amounts.extend([".{cents} %", "Fr. –.{cents}"]) }
  reader = swiss_guide().reader("fr")
  for amount in amounts + [".5 %", "–.50"] {
    alone = values_read_by(reader, amount)
    for pair in "() [] «» »« „“ “” ‹› \"\" :; ;. =, <. >. // || **".words() {
      marks = pair.char_list()
      text = "xy{marks[0]}{amount}{marks[1]}"
      expect (text, values_read_by(reader, text)) == (text, alone)
    }
  }
}
