import ./conventions { Conventions, UnitForms }
import ./numerals { Notation }
import ./phrases { Phrasebook }
import ./tokens { tokenize }

// A mix of German and French, so that one vocabulary serves all the cases.
fn vocabulary() -> Vocabulary {
  Vocabulary(
    Conventions {
      separators: Notation { decimal: [:point, :comma], grouping: [:apostrophe, :space] },
      units: Map.of_pairs([
        ("CHF", UnitForms { before: ["CHF", "Fr."], after: ["CHF", "Fr.", "Franken", "francs"] }),
        ("EUR", UnitForms { before: ["€", "EUR"] }),
        ("%", UnitForms { after: ["%", "pour cent"] }),
      ]),
      numbers: Map.of_pairs([("deux", 2), ("cinq", 5), ("dix-huit", 18)]),
      numbers_before_units: Map.of_pairs([("un", 1)]),
      scales: Map.of_pairs([("Mio.", 1_000_000), ("millions", 1_000_000), ("cent", 100)]),
      fillers: ["de"],
      lead_ins: ["in"],
      range_words: ["bis"],
      list_words: ["und"],
      references: Map.of_pairs([("clause", ["Ziffer", "Ziff."]), ("article", ["Artikel"])]),
      lettered_references: Map.of_pairs([("letter", ["lit."])]),
    },
    months: Phrasebook.new(),
  )
}

fn figures(text: Str) -> Text {
  find_figures(vocabulary(), tokenize(text)).map(figure => figure.value.text()).join(" | ")
}

test "one amount has many spellings" {
  expect figures(
    each(
      "CHF 1'500'000",
      "Fr. 1’500’000.–",
      "CHF1500000.00",
      "1 500 000,- francs",
      "1.5 Mio. Franken",
      "CHF 1.5 Mio.",
      "1,5 millions de francs",
    )
  ) == "1500000 CHF"
}

test "units, signs and bare numbers are kept apart" {
  expect figures("€ 5, 5 pour cent, 5%, 5 Personen") == "5 EUR | 5 % | 5 % | 5"
  expect figures("-CHF 5, CHF -5, - CHF 5") == "-5 CHF | -5 CHF | 5 CHF"
  expect figures("CHF 1'00") == "unreadable CHF"
  expect figures("Beträge in Franken oder €: 5") == "no number CHF | no number EUR | 5"
}

test "a currency between two numbers goes to the one that needs it" {
  expect figures("ab 2027 CHF 500") == "2027 | 500 CHF"
  expect figures(each("2027\nCHF 500", "2027 CHF\t500", "2027 CHF   500", "2027 Fr. 500"))
    == "2027 | 500 CHF"
  expect figures("500 CHF 10 %") == "500 CHF | 10 %"
  expect figures("ab 2027 in Franken") == "2027 | no number CHF"
  expect figures("500 CHF un cas") == "500 CHF"
  expect figures("500 Franken 2 Mal") == "500 CHF | 2"
}

test "both ends of a range get its unit" {
  expect figures(each("CHF 500 bis 1000", "500–1000 Franken", "CHF 500.– und CHF 1000.–"))
    == "500 CHF | 1000 CHF"
  expect figures("CHF 500 bis 31. Mai") == "500 CHF | 31"
  expect figures("Stufe 1 und CHF 500") == "1 | 500 CHF"
  expect figures("Stufe 2 und 500 Franken") == "2 CHF | 500 CHF"
}

test "a comma only joins the numbers of a rising list" {
  expect figures("CHF 500'000, 1 und 2 Mio.") == "500000 CHF | 1000000 CHF | 2000000 CHF"
  expect figures("Stufe 1, 500 Franken") == "1 | 500 CHF"
  expect figures("Stufe 1, 500 bis 900 Franken") == "1 | 500 CHF | 900 CHF"
  expect figures("ab 2027, 500 und 900 Franken") == "2027 | 500 CHF | 900 CHF"
  expect figures("CHF 2, 3 und 4 %") == "2 CHF | 3 % | 4 %"
}

test "a range's low end only gets the scales that keep it rising" {
  expect figures(each("CHF 1 bis 2 Mio.", "1–2 Mio. Franken")) == "1000000 CHF | 2000000 CHF"
  expect figures(each("CHF 500 bis 2 Mio.", "500 bis 2 Mio. Franken")) == "500 CHF | 2000000 CHF"
  expect figures(each("2 bis 5 cent millions", "2 cent bis 5 cent millions"))
    == "200000000 | 500000000"
  expect figures(each("cent bis 101 cent", "1 cent bis 101 cent")) == "100 | 10100"
}

test "an end with a unit of its own keeps its value" {
  expect figures(each("1 Franken bis 2 Mio. Franken", "CHF 1 bis CHF 2 Mio."))
    == "1 CHF | 2000000 CHF"
  expect figures("€ 1 und 2 Mio. Franken") == "1 EUR | 2000000 CHF"
}

test "a figure's span covers its unit" {
  expect find_figures(vocabulary(), tokenize("à 5 francs."))[0].span == Span { start: 3, end: 11 }
}

test "numbers may be words" {
  expect figures("dix-huit francs, deux cent francs, cent francs") == "18 CHF | 200 CHF | 100 CHF"
  expect figures("cinq pour cent de deux cas") == "5 % | 2"
  expect figures("cinq (5) francs") == "5 CHF"
  expect figures("cinq (6) francs") == "5 | 6 CHF"
}

test "an article is only a number before a unit" {
  expect figures("un cas, un %, un CHF 5") == "1 % | 5 CHF"
  expect figures(each("un bis 5 %", "un und 5 %")) == "1 % | 5 %"
  expect figures("un bis 5, un bis 0,5 %") == "5 | 0.5 %"
  expect figures("CHF 0.50 und un cas") == "0.5 CHF"
}

test "a million needs a number, but a hundred after its currency doesn't" {
  expect figures("millions de francs, EUR cent") == "unreadable CHF | 100 EUR"
}

test "an amount in unknown words is never taken for a known one" {
  expect figures(
    each("septante francs", "septante CHF", "septante-cinq francs", "halbe Mio. Franken")
  ) == "unreadable CHF"
}

test "a reference's target is kept as it's written" {
  expect figures("Ziffer 4.10. Artikel 12a lit. b, Ziff. B3.1")
    == "clause 4.10 | article 12a | letter b | clause b3.1"
  expect figures("Ziffer a, Artikel des Alltags") == ""
}

test "references come in lists and ranges" {
  expect figures("Ziff. 3, 4 und 7") == "clause 3 | clause 4 | clause 7"
  expect figures(each("Ziff. 3–5", "Ziff. 3 bis Ziffer 5")) == "clause 3 | clause to 5"
}

test "a reference doesn't swallow an amount" {
  expect figures(each("pro Artikel 500 Franken", "pro Artikel CHF500")) == "500 CHF"
  expect figures(each("Ziffer 3 und 1 000 Franken", "Ziffer 3 CHF 1000")) == "clause 3 | 1000 CHF"
  expect figures("nach Ziffer 3, 2 Personen") == "clause 3 | 2"
}
