import ./helpers { errors, judge_clause, judge_french, outcome }

test "separators, spellings and the order of different units don't matter" {
  expect errors("10 % von CHF 1'000.50", "de 1 000,5 francs, 10 pour cent") == ""
  expect errors("CHF 2'500'000.–", "2,5 millions de francs") == ""
}

test "a changed amount is one error" {
  expect errors("CHF 1'000", "1,000 francs")
    == "amount: “CHF 1'000” (1000 CHF) became “1,000 francs” (1 or 1000 CHF)"
  expect errors("CHF 5", "5 euros") == "amount: “CHF 5” (5 CHF) became “5 euros” (5 EUR)"
  expect errors("2 Fälle", "3 cas") == "amount: “2” (2) became “3” (3)"
  expect errors("CHF 100", "CHF 1'00")
    == "amount: “CHF 100” (100 CHF) became “CHF 1'00” (unreadable CHF)"
}

test "an amount has to appear just as often" {
  expect errors("CHF 5, dann CHF 5", "CHF 5") == "amount: “CHF 5” (5 CHF) is missing"
  expect errors("gratis", "CHF 5") == "amount: “CHF 5” (5 CHF) was added"
}

test "a changed amount is paired with one in its own unit" {
  expect errors("10 %, CHF 2", "CHF 3")
    == "amount: “10 %” (10 %) is missing\namount: “CHF 2” (2 CHF) became “CHF 3” (3 CHF)"
}

test "an amount in another clause doesn't count" {
  assessment = judge_french([("1", "CHF 1"), ("2", "CHF 2")], [("1", "CHF 2"), ("2", "CHF 1")])
  expect assessment.grade.responsible_clauses == ["1", "2"]
}

test "one centime blocks a long and clean translation" {
  assessment = judge_french(
    [("1", "Wort ".repeat(50_000)), ("2", "CHF 90'071'992'547'409'920'000.01")],
    [("1", "mot ".repeat(50_000)), ("2", "90 071 992 547 409 920 000,02 francs")],
  )
  expect assessment.grade.verdict == :returned
  expect assessment.grade.responsible_clauses == ["2"]
}

test "durations are equal across exact conversions" {
  expect errors("2 Wochen, 1 Jahr, 1.5 Stunden", "14 jours, 12 mois, 90 minutes") == ""
  expect errors("die 30-tägige Frist", "le délai de 30 jours") == ""
  expect errors("2 bis 4 volle Wochen", "de 14 jours à 28 jours") == ""
}

test "several fillers may stand before a unit" {
  german = "Die Frist beträgt 3 weitere volle Monate."
  expect outcome(judge_clause(german, "Le délai est de 3 mois.")) == "clean"
  expect outcome(judge_clause(german, "Le délai est de 3 jours.")) == "duration 20 blocks"
}

test "durations that only look alike differ" {
  expect errors("1 Monat", "30 jours")
    == "duration: “1 Monat” (1 month) became “30 jours” (30 days)"
  expect errors("5 Tage", "5 jours ouvrables")
    == "duration: “5 Tage” (5 days) became “5 jours ouvrables” (5 working days)"
  expect errors("24 Stunden", "1 jour")
    == "duration: “24 Stunden” (1440 minutes) became “1 jour” (1 day)"
}

test "words and digits are compared by value" {
  expect errors("innert dreissig Tagen, einem Jahr", "dans les 30 jours, douze mois") == ""
  expect errors("zwei Personen", "trois personnes") == "amount: “zwei” (2) became “trois” (3)"
}

test "amounts that neither language can read don't pass as equal" {
  expect errors("dreihundertfünfzig Franken", "septante-deux francs").starts_with("amount:")
  expect errors("dreihundertfünfzig Franken", "octante francs").starts_with("amount:")
}

test "references are compared by kind and target" {
  expect errors("Art. 12 Abs. 2 Bst. b, Ziffer 4.2", "art. 12, al. 2, let. b, ch. 4.2") == ""
  expect errors("Ziffer 4.1", "ch. 4.10")
    == "reference: “Ziffer 4.1” (clause 4.1) became “ch. 4.10” (clause 4.10)"
  expect errors("Ziffer 4", "art. 4")
    == "reference: “Ziffer 4” (clause 4) became “art. 4” (article 4)"
  expect errors("Ziffern 3 bis 5", "ch. 3 et 5")
    == "reference: “5” (clause to 5) became “5” (clause 5)"
}

test "what the guide doesn't know can't change an amount unseen" {
  expect errors("¥500", "₹500") == "amount: “¥” (no number ¥) became “₹” (no number ₹)"
  expect errors("CHF 500", "CHF 500k")
    == "amount: “CHF 500” (500 CHF) became “CHF 500k” (unreadable CHF)"
}

test "an amount that can't be read equals only the same characters, with its sign and scale" {
  written: [Text] = [
    "CHF 1'00", "CHF 1'01", "CHF 100'0", "CHF -1'00", "-CHF 1'00", "CHF 1'00 Mio",
    "CHF 1'00 Mio Mio", "CHF 500k", "CHF 500m", "CHF 1⅛", "CHF 1⅜", "CHF 1'000,000'000", "CHF 1",
    "CHF 500", "octante CHF", "zwo CHF", "octante Mio CHF", "zwo Mio CHF", "Mio CHF", "CHF 1 Mio",
  ]
  (german, french) = (each(0..written.size), each(0..written.size))

  // These two differ only in where the sign stands.
  is_same = german == french or (3 <= german <= 4 and 3 <= french <= 4)
  expect (errors(written[german], written[french]) == "") == is_same
}

test "a prime groups digits, as the apostrophe that it looks like does" {
  expect errors("CHF 1′000", "1 000 francs") == ""
  expect errors("CHF 5′000", "CHF 5′0").starts_with("amount:")
}
