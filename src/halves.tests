// Figures with "and a half", which are unreadable.
import ./helpers { errors, judge_clause, outcome, swiss_guide }
import ./writing { Currency, Language, Scale, Sum }

test "a half after a duration or an amount isn't dropped" {
  expect outcome(judge_clause("Die Frist beträgt ein Jahr.", "Le délai est d'un an et demi."))
    == "duration 20 blocks"
  italian = "È assicurato CHF 1 milione e mezzo."
  expect outcome(judge_clause("Versichert ist CHF 1 Million.", italian, to: "it"))
    == "amount 30 blocks"
}

test "punctuation or an adjective doesn't hide a half" {
  french = each("un an entier et demi", "un an, et demi", "un an (et demi)", "un an – et demi")
  expect outcome(judge_clause("ein Jahr", french)) == "duration 20 blocks"
}

test "a half that belongs to no figure changes none" {
  expect errors("ein Jahr und ein Zimmer mit Halbpension", "un an et une chambre et demi-pension")
    == ""
}

table halves(language: Language) -> Str {
  :de => "einhalb,und ein halb,und ein halbes,und eine halbe,und einen halben,und einem halben"
  :fr => "et demi,et demie,et un demi"
  :it => "e mezzo,e mezza"
  :rm => "e mez,e mesa"
}

test "a figure with a half, wherever that stands, is one figure of its kind and never the same" (
  sum: Sum,
  currency: Currency,
  language: Language,
) {
  guide = swiss_guide()
  reader = guide.reader(language.name)
  number = sum.write(language)
  count = Sum { ..sum, scaling: :unscaled }.write(language)
  year = guide.languages[language.name].durations.year[0]

  // The half goes in the place of the star.
  var texts: List<Text> = [
    "{sum.in_francs(language, currency)}*",
    "{number}* {language.of}{language.francs}",
    "{count}* {Scale.million.word(language)} {language.francs}",
    "{number} %*",
    "{count} {year}*",
    "{count}* {year}",
    "zz 30 (30)* {year}",
    "CHF 500k*",
  ]
  if sum.count is not :word(_) { texts.extend(["{number}*", "{number} xy*"]) }

  for text in texts {
    [whole] = reader.read("Xy: {text.replace("*", "")}.").figures else panic("{text}")
    for half in halves(language).split(',') {
      written = "Xy: {text.replace("*", " {half}")}."
      read_as =
        reader.read(written).figures.map(each => (each.value.unit, each.value == whole.value))
      expect (written, read_as) == (written, [(whole.value.unit, false)])
    }
  }
}
