// Times of day, such as 12.30, 12:30 and 12h30.
import ./helpers { judge_clause, outcome, swiss_guide, values_in }

fn ending_at(german: Str, french: Str) -> Text {
  outcome(judge_clause("Die Deckung endet um {german} Uhr.", "La couverture prend fin à {french}."))
}

test "a time of day is the same with a point, a colon or an h" {
  expect ending_at("24.00", each("24h00", "24 h 00", "24:00")) == "clean"
  italian = "La copertura termina alle ore 24.00."
  expect outcome(judge_clause("Die Deckung endet um 24.00 Uhr.", italian, to: "it")) == "clean"
  expect ending_at(each("12.30", "12:30"), "12h30") == "clean"
}

test "a changed time of day is one error" {
  expect ending_at(each("12.30", "12:30"), "12h03") == "amount 30 blocks"
}

test "each time of day is read as if it had a point, whatever the language's decimal mark" {
  var guide = swiss_guide()
  if each(false, true) { guide.languages["fr"].separators.decimal = [:comma] }
  reader = guide.reader("fr")
  joint = each(":", "h", " h ", "\u{a0}H", "h ")
  (before, after) = each(("à ", "."), ("le 1.1.2027, ", " CHF 500"), ("de 8.00–", " Uhr"))
  for hour in ["0", "00", "9", "09", "12", "24"] {
    for minutes in ["00", "03", "30", "59"] {
      (text, with_point) =
        ("{before}{hour}{joint}{minutes}{after}", "{before}{hour}.{minutes}{after}")
      expect (text, reader.read(text).figures.map(figure => figure.value))
        == (text, reader.read(with_point).figures.map(figure => figure.value))
    }
  }
}

test "what's no time of day is read as its numbers" {
  expect values_in("25:30, 012:30, 12:60, 12h3, 12:300")
    == "25 | 30 | 12 | 30 | 12 | 60 | 12 | 3 | 12 | 300"
  expect values_in(each("12: 30", "12 :30", "12 h\n30", "12\th 30")) == "12 | 30"
  expect values_in("1:20 Franken; 1:20 %; 2 h 30 Minuten")
    == "1 | 20 CHF | 1 | 20 % | 2 | 30 minutes"
  expect values_in("CHF 1:20; 1:20 Mio.") == "1 CHF | 20 | 1 | 20000000"
  expect values_in(each("1:10'000", "1:10 000")) == "1 | 10000"
}

test "a time of day ends a list of references, but takes no digits from a first target or a date" {
  expect values_in(each("Ziffer 3 bis 12:30", "Ziffer 3 bis 12h30")) == "clause 3 | 12.3"
  expect values_in("Art. 12h 30 Personen") == "article 12h | 30"
  expect values_in("Stufe 1:15. Mai 2027") == "1 | 2027-05-15"
}
