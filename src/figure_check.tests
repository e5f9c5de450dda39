import ./helpers { errors, judge_clause, judge_french, outcome }

test "separators, spellings and the order of different units don't matter" {
  expect errors("10 % von CHF 1'000.50", "de 1 000,5 francs, 10 pour cent") == ""
  expect errors("CHF 2'500'000.–", "2,5 millions de francs") == ""
}

test "a changed amount is one error" {
  expect errors("CHF 1'000", "1,000 francs")
    == "amount: “CHF 1'000” (1000 CHF) became “1,000 francs” (1 or 1000 CHF)"
  expect errors("CHF 5", "5 euros") == "amount: “CHF 5” (5 CHF) became “5 euros” (5 EUR)"
  expect errors("2 Fälle", "3 cas") == "amount: “2” (2) became “3” (3)"
  expect errors("CHF 100", "CHF 1'00")
    == "amount: “CHF 100” (100 CHF) became “CHF 1'00” (unreadable CHF)"
}

test "an amount has to appear just as often" {
  expect errors("CHF 5, dann CHF 5", "CHF 5") == "amount: “CHF 5” (5 CHF) is missing"
  expect errors("gratis", "CHF 5") == "amount: “CHF 5” (5 CHF) was added"
}

test "a changed amount is paired with one in its own unit" {
  expect errors("10 %, CHF 2", "CHF 3")
    == "amount: “10 %” (10 %) is missing\namount: “CHF 2” (2 CHF) became “CHF 3” (3 CHF)"
}

test "an amount in another clause doesn't count" {
  assessment = judge_french([("1", "CHF 1"), ("2", "CHF 2")], [("1", "CHF 2"), ("2", "CHF 1")])
  expect assessment.grade.responsible_clauses == ["1", "2"]
}

test "one centime blocks a long and clean translation" {
  assessment = judge_french(
    [("1", "Wort ".repeat(50_000)), ("2", "CHF 90'071'992'547'409'920'000.01")],
    [("1", "mot ".repeat(50_000)), ("2", "90 071 992 547 409 920 000,02 francs")],
  )
  expect assessment.grade.verdict == :returned
  expect assessment.grade.responsible_clauses == ["2"]
}

test "durations are equal across exact conversions" {
  expect errors("2 Wochen, 1 Jahr, 1.5 Stunden", "14 jours, 12 mois, 90 minutes") == ""
  expect errors("die 30-tägige Frist", "le délai de 30 jours") == ""
  expect errors("2 bis 4 volle Wochen", "de 14 jours à 28 jours") == ""
}

test "several fillers may stand before a unit" {
  german = "Die Frist beträgt 3 weitere volle Monate."
  expect outcome(judge_clause(german, "Le délai est de 3 mois.")) == "clean"
  expect outcome(judge_clause(german, "Le délai est de 3 jours.")) == "duration 20 blocks"
}

test "durations that only look alike differ" {
  expect errors("1 Monat", "30 jours")
    == "duration: “1 Monat” (1 month) became “30 jours” (30 days)"
  expect errors("5 Tage", "5 jours ouvrables")
    == "duration: “5 Tage” (5 days) became “5 jours ouvrables” (5 working days)"
  expect errors("24 Stunden", "1 jour")
    == "duration: “24 Stunden” (1440 minutes) became “1 jour” (1 day)"
}

test "words and digits are compared by value" {
  expect errors("innert dreissig Tagen, einem Jahr", "dans les 30 jours, douze mois") == ""
  expect errors("zwei Personen", "trois personnes") == "amount: “zwei” (2) became “trois” (3)"
}

test "amounts that neither language can read don't pass as equal" {
  expect errors("dreihundertfünfzig Franken", "septante-deux francs").starts_with("amount:")
  expect errors("dreihundertfünfzig Franken", "octante francs").starts_with("amount:")
}

test "two thousand one hundred doesn't pass for two hundred thousand" {
  expect errors("CHF 200'000", "deux cent mille francs") == ""
  expect errors("CHF 200'000", "deux mille cent francs")
    == "amount: “CHF 200'000” (200000 CHF) became “deux mille cent francs” (unreadable CHF)"
}

test "unknown words before a hundred or a thousand don't pass for one" {
  expect errors("CHF 1000", "octante mille francs")
    == "amount: “CHF 1000” (1000 CHF) became “mille francs” (unreadable CHF)"
  expect errors("zwo hundert Franken", "octante cents francs").starts_with("amount:")
}

test "a hundred or a thousand is a number by itself after a word that the guide knows" {
  expect errors(
    each("tausend Franken", "CHF tausend", "beträgt tausend Franken", "von tausend Franken"),
    each("est de mille francs", "s'élève à mille francs", "montant: mille francs"),
  ) == ""
  expect errors("mindestens hundert Tage", "au moins cent jours") == ""
}

test "forty-one isn't taken for one" {
  tens = each("trente", "quarante", "cinquante", "soixante", "septante", "huitante", "nonante")
  expect errors("CHF 1", "{tens} et un francs").starts_with("amount:")
}

test "the low end of a range can't lose its millions, or go missing" {
  expect errors("1 bis 2 Mio. Franken", "de CHF 1 000 000 à CHF 2 000 000") == ""
  expect errors("1 bis 2 Mio. Franken", "de CHF 1 à CHF 2 000 000")
    == "amount: “1” (1000000 CHF) became “CHF 1” (1 CHF)"
  expect errors("ein bis zwei Millionen Franken", "deux millions de francs")
    == "amount: “ein” (1000000 CHF) is missing"
  expect errors("1 bis 2 Jahre", "un à deux ans") == ""
}

test "references are compared by kind and target" {
  expect errors("Art. 12 Abs. 2 Bst. b, Ziffer 4.2", "art. 12, al. 2, let. b, ch. 4.2") == ""
  expect errors("Ziffer 4.1", "ch. 4.10")
    == "reference: “Ziffer 4.1” (clause 4.1) became “ch. 4.10” (clause 4.10)"
  expect errors("Ziffer 4", "art. 4")
    == "reference: “Ziffer 4” (clause 4) became “art. 4” (article 4)"
  expect errors("Ziffern 3 bis 5", "ch. 3 et 5")
    == "reference: “5” (clause to 5) became “5” (clause 5)"
}

test "what the guide doesn't know can't change an amount unseen" {
  expect errors("¥500", "₹500") == "amount: “¥” (no number ¥) became “₹” (no number ₹)"
  expect errors("CHF 500", "CHF 500k")
    == "amount: “CHF 500” (500 CHF) became “CHF 500k” (unreadable CHF)"
}

test "a clause number after a comma isn't read as a decimal" {
  expect errors("Ziffern 3, 3.1", "ch. 3, 3.10")
    == "reference: “3.1” (clause 3.1) became “3.10” (clause 3.10)"
}

test "an amount that can't be read equals only the same characters, with its sign and scale" {
  written: [Text] = [
    "CHF 1'00", "CHF 1'01", "CHF 100'0", "CHF -1'00", "-CHF 1'00", "CHF 1'00 Mio",
    "CHF 1'00 Mio Mio", "CHF 500k", "CHF 500m", "CHF 1⅛", "CHF 1⅜", "CHF 1'000,000'000", "CHF 1",
    "CHF 500", "octante CHF", "zwo CHF", "octante Mio CHF", "zwo Mio CHF", "Mio CHF", "CHF 1 Mio",
  ]
  (german, french) = (each(0..written.size), each(0..written.size))

  // These two differ only in where the sign stands.
  is_same = german == french or (3 <= german <= 4 and 3 <= french <= 4)
  expect (errors(written[german], written[french]) == "") == is_same
}

test "each amount in a list has the list's unit and scale" {
  expect errors("CHF 300, 500, 1000 oder 2500", "300, 500, 1000 ou 2500 francs") == ""
  expect errors("CHF 1, 2 oder 5 Mio.", "CHF 1.–, 2 000 000 ou 5 000 000").starts_with("amount:")
}

test "the first amount in a list can't go missing because it's an article" {
  expect errors("zwei Millionen Franken", "un ou deux millions de francs")
    == "amount: “un” (1000000 CHF) was added"
  expect errors("1, 2 oder 3 Jahre", "un, deux ou trois ans") == ""
}

test "a range may rise from below zero" {
  expect errors("-10 bis 5 %", "de -10 % à 5 %") == ""
  expect errors("-30 bis -10 %", "de -30 % à -10 %") == ""
}

// Whether a long policy is accepted, if this is the only clause that could be wrong.
fn is_accepted(german: Str, french: Str) -> Bool {
  assessment =
    judge_french([("1", german), ("2", "Wort ".repeat(5000))], [("1", french), ("2", "mot")])
  assessment.grade.verdict is :accepted
}

test "a changed amount blocks, though it follows a word such as “Artikel”" {
  expect not is_accepted("pro Artikel 2'000.–", "par article 9'000.–")
  expect not is_accepted("pro Artikel 500 bis 1000 Franken", "par article 50 à 1000 francs")
  expect not is_accepted("nach Ziffer 3 und 500 bis 999 Franken", "selon ch. 3 et 900 à 999 francs")
}

test "a reference only blocks as a possible amount if it differs, and runs on into one" {
  expect errors("pro Artikel 2'000.–", each("par article 2 000", "par article 2000.–")) == ""
  expect errors("nach Ziffer 3 bis 5000 Franken", "selon ch. 3 jusqu'à 5000 francs") == ""
  expect errors("Ziffer 3 bis 5000 Franken", "ch. 4 jusqu'à 5000 francs")
    == "reference: “Ziffer 3” (clause 3, or an amount) became “ch. 4” (clause 4)"
  expect not is_accepted("Artikel 200, 1'000 oder 2'000 CHF", "article 300, 1'000 ou 2'000 CHF")
  expect is_accepted("nach Ziffer 3, 500 Franken", "selon ch. 4, 500 francs")
  expect is_accepted("nach Ziffer 3 und 4", "selon ch. 3 et 5")
}

test "a sign or a leading decimal mark counts after punctuation too" {
  expect errors("Anpassung +10 %/-5 %", "adaptation +10 %/+5 %")
    == "amount: “-5 %” (-5 %) became “5 %” (5 %)"
  expect errors("Bonus «-10 %»", "bonus «10 %»") == "amount: “-10 %” (-10 %) became “10 %” (10 %)"
  expect errors("Gebühr (–.50)", "taxe (50.–)") == "amount: “–.50” (0.5) became “50.–” (50)"
}

test "a number in words that the guide doesn't list isn't skipped" {
  expect not is_accepted("Selbstbehalt: CHF fünfhundert", "franchise: CHF seize")
  expect not is_accepted("innert einundzwanzig Tagen", "dans les treize jours")
  expect not is_accepted("zweitausend und fünfzig Franken", "50 francs")
  expect not is_accepted("10 Personen", "dix-neuf personnes")
  expect not is_accepted("20 Personen", "vingt et une personnes")
}

test "the usual abbreviations of a scale aren't skipped" {
  expect not is_accepted("CHF 2 {each("Mia.", "Mia", "Mrd", "Mill.", "Tsd.")}", "CHF 2")
  expect not is_accepted("CHF 2", "CHF 2 {each("mia", "mrd")}")
  expect errors("CHF 2 Mio., CHF 3 Mia.", "2 mio. de francs, 3 mia. de francs") == ""
}

test "a letter after a point is part of a reference's target" {
  expect errors("Ziffer 3.1.a", "ch. 3.1.b")
    == "reference: “Ziffer 3.1.a” (clause 3.1.a) became “ch. 3.1.b” (clause 3.1.b)"
}

test "an elided word isn't a reference's letter" {
  expect errors("Der Anhang gilt nicht", "L'annexe n'est pas applicable") == ""
  expect errors("nach lit. a und anderen", "selon la let. a et d'autres") == ""
}

test "a currency stays with its amount at the end of a line or a sentence" {
  expect errors("1. Velo: 200 CHF\n2. Auto: 900 CHF", "1. vélo: 200 francs\n2. auto: 900 francs")
    == ""
  expect errors("Es gilt 500 Fr. Zwei Personen", "Il vaut 500 francs. Deux personnes") == ""
}

test "a prime groups digits, as the apostrophe that it looks like does" {
  expect errors("CHF 1′000", "1 000 francs") == ""
  expect errors("CHF 5′000", "CHF 5′0").starts_with("amount:")
}

test "a number word inside a listed expression isn't a number" {
  expect errors("Neuwert und 10 % Kosten", "valeur à neuf et 10 % de frais") == ""
  expect errors("Neuwert zu 100 %", "valeur à neuf à 100 %") == ""
  expect errors("8 bis 9 Tage", "de huit à neuf jours") == ""
}

test "“les deux parties” has no number, though other parts and parties do" {
  french = "Les deux parties peuvent résilier."
  expect outcome(judge_clause("Beide Parteien können kündigen.", french)) == "clean"
  expect errors("in Teilen", "en deux parties") == "amount: “deux” (2) was added"
}

fn outcome_in_italian(german: Str, italian: Str) -> Text {
  outcome(judge_clause(german, italian, to: "it"))
}

test "“%o” is per mille, and “mio” after digits is a million" {
  expect outcome_in_italian("Der Zuschlag beträgt 2 %.", "Il supplemento è del 2 %o.")
    == "amount 30 blocks"
  expect outcome_in_italian("Der Zuschlag beträgt 2 ‰.", "Il supplemento è del 2 %o.") == "clean"
  expect outcome_in_italian("Die Summe beträgt CHF 5.", "La somma è di CHF 5 mio")
    == "amount 30 blocks"
  expect outcome_in_italian("Die Summe beträgt CHF 5 Mio.", "La somma è di CHF 5 mio") == "clean"
}

test "the Italian words “o” and “mio” keep their meaning" {
  italian = "Il supplemento è del 2 % o di CHF 50."
  expect outcome_in_italian("Der Zuschlag beträgt 2 % oder CHF 50.", italian) == "clean"
  expect outcome_in_italian("Mein Vertrag gilt.", "Il mio contratto vale.") == "clean"
}
