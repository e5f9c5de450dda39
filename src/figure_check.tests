import ./helpers { errors, judge_clause, judge_french, outcome, swiss_guide }

test "separators, spellings and the order of different units don't matter" {
  expect errors("10 % von CHF 1'000.50", "de 1 000,5 francs, 10 pour cent") == ""
  expect errors("CHF 2'500'000.–", "2,5 millions de francs") == ""
}

test "a changed amount is one error" {
  expect errors("CHF 1'000", "1,000 francs")
    == "amount: “CHF 1'000” (1000 CHF) became “1,000 francs” (1 or 1000 CHF)"
  expect errors("CHF 5", "5 euros") == "amount: “CHF 5” (5 CHF) became “5 euros” (5 EUR)"
  expect errors("2 Fälle", "3 cas") == "amount: “2” (2) became “3” (3)"
  expect errors("CHF 100", "CHF 1'00")
    == "amount: “CHF 100” (100 CHF) became “CHF 1'00” (unreadable CHF)"
}

test "an amount has to appear just as often" {
  expect errors("CHF 5, dann CHF 5", "CHF 5") == "amount: “CHF 5” (5 CHF) is missing"
  expect errors("gratis", "CHF 5") == "amount: “CHF 5” (5 CHF) was added"
}

test "a changed amount is paired with one in its own unit" {
  expect errors("10 %, CHF 2", "CHF 3")
    == "amount: “10 %” (10 %) is missing\namount: “CHF 2” (2 CHF) became “CHF 3” (3 CHF)"
}

test "an amount in another clause doesn't count" {
  assessment = judge_french([("1", "CHF 1"), ("2", "CHF 2")], [("1", "CHF 2"), ("2", "CHF 1")])
  expect assessment.grade.responsible_clauses == ["1", "2"]
}

test "one centime blocks a long and clean translation" {
  assessment = judge_french(
    [("1", "Wort ".repeat(50_000)), ("2", "CHF 90'071'992'547'409'920'000.01")],
    [("1", "mot ".repeat(50_000)), ("2", "90 071 992 547 409 920 000,02 francs")],
  )
  expect assessment.grade.verdict == :returned
  expect assessment.grade.responsible_clauses == ["2"]
}

test "durations are equal across exact conversions" {
  expect errors("2 Wochen, 1 Jahr, 1.5 Stunden", "14 jours, 12 mois, 90 minutes") == ""
  expect errors("die 30-tägige Frist", "le délai de 30 jours") == ""
  expect errors("2 bis 4 volle Wochen", "de 14 jours à 28 jours") == ""
}

test "several fillers may stand before a unit" {
  german = "Die Frist beträgt 3 weitere volle Monate."
  expect outcome(judge_clause(german, "Le délai est de 3 mois.")) == "clean"
  expect outcome(judge_clause(german, "Le délai est de 3 jours.")) == "duration 20 blocks"
}

test "durations that only look alike differ" {
  expect errors("1 Monat", "30 jours")
    == "duration: “1 Monat” (1 month) became “30 jours” (30 days)"
  expect errors("5 Tage", "5 jours ouvrables")
    == "duration: “5 Tage” (5 days) became “5 jours ouvrables” (5 working days)"
  expect errors("24 Stunden", "1 jour")
    == "duration: “24 Stunden” (1440 minutes) became “1 jour” (1 day)"
}

test "words and digits are compared by value" {
  expect errors("innert dreissig Tagen, einem Jahr", "dans les 30 jours, douze mois") == ""
  expect errors("zwei Personen", "trois personnes") == "amount: “zwei” (2) became “trois” (3)"
}

test "amounts that neither language can read don't pass as equal" {
  expect errors("dreihundertfünfzig Franken", "septante-deux francs").starts_with("amount:")
  expect errors("dreihundertfünfzig Franken", "octante francs").starts_with("amount:")
}

test "two thousand one hundred doesn't pass for two hundred thousand" {
  expect errors("CHF 200'000", "deux cent mille francs") == ""
  expect errors("CHF 200'000", "deux mille cent francs")
    == "amount: “CHF 200'000” (200000 CHF) became “deux mille cent francs” (unreadable CHF)"
}

test "unknown words before a hundred or a thousand don't pass for one" {
  expect errors("CHF 1000", "octante mille francs")
    == "amount: “CHF 1000” (1000 CHF) became “mille francs” (unreadable CHF)"
  expect errors("zwo hundert Franken", "octante cents francs").starts_with("amount:")
}

test "a hundred or a thousand is a number by itself after a word that the guide knows" {
  expect errors(
    each("tausend Franken", "CHF tausend", "beträgt tausend Franken", "von tausend Franken"),
    each("est de mille francs", "s'élève à mille francs", "montant: mille francs"),
  ) == ""
  expect errors("mindestens hundert Tage", "au moins cent jours") == ""
}

test "forty-one isn't taken for one" {
  tens = each("trente", "quarante", "cinquante", "soixante", "septante", "huitante", "nonante")
  expect errors("CHF 1", "{tens} et un francs").starts_with("amount:")
}

test "the low end of a range can't lose its millions, or go missing" {
  expect errors("1 bis 2 Mio. Franken", "de CHF 1 000 000 à CHF 2 000 000") == ""
  expect errors("1 bis 2 Mio. Franken", "de CHF 1 à CHF 2 000 000")
    == "amount: “1” (1000000 CHF) became “CHF 1” (1 CHF)"
  expect errors("ein bis zwei Millionen Franken", "deux millions de francs")
    == "amount: “ein” (1000000 CHF) is missing"
  expect errors("1 bis 2 Jahre", "un à deux ans") == ""
}

test "references are compared by kind and target" {
  expect errors("Art. 12 Abs. 2 Bst. b, Ziffer 4.2", "art. 12, al. 2, let. b, ch. 4.2") == ""
  expect errors("Ziffer 4.1", "ch. 4.10")
    == "reference: “Ziffer 4.1” (clause 4.1) became “ch. 4.10” (clause 4.10)"
  expect errors("Ziffer 4", "art. 4")
    == "reference: “Ziffer 4” (clause 4) became “art. 4” (article 4)"
  expect errors("Ziffern 3 bis 5", "ch. 3 et 5")
    == "reference: “5” (clause to 5) became “5” (clause 5)"
}

test "what the guide doesn't know can't change an amount unseen" {
  expect errors("¥500", "₹500") == "amount: “¥” (no number ¥) became “₹” (no number ₹)"
  expect errors("CHF 500", "CHF 500k")
    == "amount: “CHF 500” (500 CHF) became “CHF 500k” (unreadable CHF)"
}

test "a clause number after a comma isn't read as a decimal" {
  expect errors("Ziffern 3, 3.1", "ch. 3, 3.10")
    == "reference: “3.1” (clause 3.1) became “3.10” (clause 3.10)"
}

test "an amount that can't be read equals only the same characters, with its sign and scale" {
  written: [Text] = [
    "CHF 1'00", "CHF 1'01", "CHF 100'0", "CHF -1'00", "-CHF 1'00", "CHF 1'00 Mio",
    "CHF 1'00 Mio Mio", "CHF 500k", "CHF 500m", "CHF 1⅛", "CHF 1⅜", "CHF 1'000,000'000", "CHF 1",
    "CHF 500", "octante CHF", "zwo CHF", "octante Mio CHF", "zwo Mio CHF", "Mio CHF", "CHF 1 Mio",
  ]
  (german, french) = (each(0..written.size), each(0..written.size))

  // These two differ only in where the sign stands.
  is_same = german == french or (3 <= german <= 4 and 3 <= french <= 4)
  expect (errors(written[german], written[french]) == "") == is_same
}

test "each amount in a list has the list's unit and scale" {
  expect errors("CHF 300, 500, 1000 oder 2500", "300, 500, 1000 ou 2500 francs") == ""
  expect errors("CHF 1, 2 oder 5 Mio.", "CHF 1.–, 2 000 000 ou 5 000 000").starts_with("amount:")
}

test "the first amount in a list can't go missing because it's an article" {
  expect errors("zwei Millionen Franken", "un ou deux millions de francs")
    == "amount: “un” (1000000 CHF) was added"
  expect errors("1, 2 oder 3 Jahre", "un, deux ou trois ans") == ""
}

test "a range may rise from below zero" {
  expect errors("-10 bis 5 %", "de -10 % à 5 %") == ""
  expect errors("-30 bis -10 %", "de -30 % à -10 %") == ""
}

// Whether a long policy is accepted, if this is the only clause that could be wrong.
fn is_accepted(german: Str, french: Str) -> Bool {
  assessment =
    judge_french([("1", german), ("2", "Wort ".repeat(5000))], [("1", french), ("2", "mot")])
  assessment.grade.verdict is :accepted
}

test "a changed amount blocks, though it follows a word such as “Artikel”" {
  expect not is_accepted("pro Artikel 2'000.–", "par article 9'000.–")
  expect not is_accepted("pro Artikel 500 bis 1000 Franken", "par article 50 à 1000 francs")
  expect not is_accepted("nach Ziffer 3 und 500 bis 999 Franken", "selon ch. 3 et 900 à 999 francs")
}

test "a reference only blocks as a possible amount if it differs, and runs on into one" {
  expect errors("pro Artikel 2'000.–", each("par article 2 000", "par article 2000.–")) == ""
  expect errors("nach Ziffer 3 bis 5000 Franken", "selon ch. 3 jusqu'à 5000 francs") == ""
  expect errors("Ziffer 3 bis 5000 Franken", "ch. 4 jusqu'à 5000 francs")
    == "reference: “Ziffer 3” (clause 3, or an amount) became “ch. 4” (clause 4)"
  expect not is_accepted("Artikel 200, 1'000 oder 2'000 CHF", "article 300, 1'000 ou 2'000 CHF")
  expect is_accepted("nach Ziffer 3, 500 Franken", "selon ch. 4, 500 francs")
  expect is_accepted("nach Ziffer 3 und 4", "selon ch. 3 et 5")
}

test "a sign or a leading decimal mark counts after punctuation too" {
  expect errors("Anpassung +10 %/-5 %", "adaptation +10 %/+5 %")
    == "amount: “-5 %” (-5 %) became “5 %” (5 %)"
  expect errors("Bonus «-10 %»", "bonus «10 %»") == "amount: “-10 %” (-10 %) became “10 %” (10 %)"
  expect errors("Gebühr (–.50)", "taxe (50.–)") == "amount: “–.50” (0.5) became “50.–” (50)"
}

test "a number in words that the guide doesn't list isn't skipped" {
  expect not is_accepted("Selbstbehalt: CHF fünfhundert", "franchise: CHF seize")
  expect not is_accepted("innert einundzwanzig Tagen", "dans les treize jours")
  expect not is_accepted("zweitausend und fünfzig Franken", "50 francs")
  expect not is_accepted("10 Personen", "dix-neuf personnes")
  expect not is_accepted("20 Personen", "vingt et une personnes")
}

test "the usual abbreviations of a scale aren't skipped" {
  expect not is_accepted("CHF 2 {each("Mia.", "Mia", "Mrd", "Mill.", "Tsd.")}", "CHF 2")
  expect not is_accepted("CHF 2", "CHF 2 {each("mia", "mrd")}")
  expect errors("CHF 2 Mio., CHF 3 Mia.", "2 mio. de francs, 3 mia. de francs") == ""
}

test "a letter after a point is part of a reference's target" {
  expect errors("Ziffer 3.1.a", "ch. 3.1.b")
    == "reference: “Ziffer 3.1.a” (clause 3.1.a) became “ch. 3.1.b” (clause 3.1.b)"
}

test "an elided word isn't a reference's letter" {
  expect errors("Der Anhang gilt nicht", "L'annexe n'est pas applicable") == ""
  expect errors("nach lit. a und anderen", "selon la let. a et d'autres") == ""
}

test "a currency stays with its amount at the end of a line or a sentence" {
  expect errors("1. Velo: 200 CHF\n2. Auto: 900 CHF", "1. vélo: 200 francs\n2. auto: 900 francs")
    == ""
  expect errors("Es gilt 500 Fr. Zwei Personen", "Il vaut 500 francs. Deux personnes") == ""
}

test "a prime groups digits, as the apostrophe that it looks like does" {
  expect errors("CHF 1′000", "1 000 francs") == ""
  expect errors("CHF 5′000", "CHF 5′0").starts_with("amount:")
}

test "a number word inside a listed expression isn't a number" {
  expect errors("Neuwert und 10 % Kosten", "valeur à neuf et 10 % de frais") == ""
  expect errors("Neuwert zu 100 %", "valeur à neuf à 100 %") == ""
  expect errors("8 bis 9 Tage", "de huit à neuf jours") == ""
}

test "“les deux parties” has no number, though other parts and parties do" {
  french = "Les deux parties peuvent résilier."
  expect outcome(judge_clause("Beide Parteien können kündigen.", french)) == "clean"
  expect errors("in Teilen", "en deux parties") == "amount: “deux” (2) was added"
}

test "a half after a duration or an amount isn't dropped" {
  expect outcome(judge_clause("Die Frist beträgt ein Jahr.", "Le délai est d'un an et demi."))
    == "duration 20 blocks"
  italian = "È assicurato CHF 1 milione e mezzo."
  expect outcome(judge_clause("Versichert ist CHF 1 Million.", italian, to: "it"))
    == "amount 30 blocks"
}

test "punctuation or an adjective doesn't hide a half" {
  french = each("un an entier et demi", "un an, et demi", "un an (et demi)", "un an – et demi")
  expect outcome(judge_clause("ein Jahr", french)) == "duration 20 blocks"
}

test "a half that belongs to no figure changes none" {
  expect errors("ein Jahr und ein Zimmer mit Halbpension", "un an et une chambre et demi-pension")
    == ""
}

fn outcome_in_italian(german: Str, italian: Str) -> Text {
  outcome(judge_clause(german, italian, to: "it"))
}

test "“%o” is per mille, and “mio” after digits is a million" {
  expect outcome_in_italian("Der Zuschlag beträgt 2 %.", "Il supplemento è del 2 %o.")
    == "amount 30 blocks"
  expect outcome_in_italian("Der Zuschlag beträgt 2 ‰.", "Il supplemento è del 2 %o.") == "clean"
  expect outcome_in_italian("Die Summe beträgt CHF 5.", "La somma è di CHF 5 mio")
    == "amount 30 blocks"
  expect outcome_in_italian("Die Summe beträgt CHF 5 Mio.", "La somma è di CHF 5 mio") == "clean"
}

test "the Italian words “o” and “mio” keep their meaning" {
  italian = "Il supplemento è del 2 % o di CHF 50."
  expect outcome_in_italian("Der Zuschlag beträgt 2 % oder CHF 50.", italian) == "clean"
  expect outcome_in_italian("Mein Vertrag gilt.", "Il mio contratto vale.") == "clean"
}

fn paying(german: Str, french: Str) -> Text {
  outcome(judge_clause("Wir zahlen {german}.", "Nous payons {french}."))
}

test "a number that may be in thousands or a decimal is taken for neither" {
  (german, french) = each(
    ("10.000 Euro", "10 euros"),
    ("10.000 Euro", "10 000 euros"),
    ("CHF 10,000", "CHF 10"),
    ("CHF 10", "CHF 10.000"),
    ("CHF 1.500", "CHF 1,50"),
  )
  expect paying(german, french) == "amount 30 blocks"
}

test "such a number equals the same digits, and is a decimal with a scale or in percent" {
  (german, french) = each(
    ("10.000 Euro", "10.000 euros"),
    ("10.000 Euro", "10,000 euros"),
    ("CHF 10.00", "CHF 10"),
    ("CHF 0.250", "CHF 0,25"),
    ("1.250 %", "1,25 %"),
    ("1,250 Mio. Franken", "1'250'000 francs"),
  )
  expect paying(german, french) == "clean"
}

test "such a number is a decimal with the scale of its range, unless it's plainly in thousands" {
  expect paying("1,250 bis 2 Mio. Franken", "1'250'000 à 2'000'000 francs") == "clean"
  expect paying("1,000 bis 1,500 Mio. Franken", "1 à 1,5 millions de francs") == "clean"
  expect paying("1.000 bis 2 Mio. Franken", "1 à 2 millions de francs") == "amount 30 blocks"
}

test "a range from 1.500 to 2 million begins at one and a half million" {
  expect paying("1.500 bis 2 Mio. Franken", "1'500'000 à 2'000'000 francs") == "clean"
  expect paying("1.500 bis 2 Mio. Franken", "1500 à 2'000'000 francs") == "amount 30 blocks"
}

test "such a number doesn't pass as the repeat of another" {
  expect paying("zehn (10.000) Franken", "10 francs").starts_with("amount 30 blocks")
}

test "where just one mark is decimal, three places are a decimal" {
  var guide = swiss_guide()
  guide.languages["de"].separators.decimal = [:point]
  expect outcome(judge_clause("CHF 1.500", "1,5 francs", guide: guide)) == "clean"
}

test "percent is known by its sign, whatever the guide calls it" {
  var guide = swiss_guide()
  is_listed = each(true, false)
  for _, edit conventions in guide.languages {
    forms = conventions.units.swap_remove("%") else panic("the example has it")
    if is_listed { conventions.units["percent"] = forms }
  }

  expect outcome(judge_clause("1.250 %", "1,25 %", guide: guide)) == "clean"
}

// Where a number stands, at the #.
table Setting | german: Str          | french: Str         | is_decimal: Bool {
  before      | "# Euro"             | "# euros"           | false
  after       | "CHF #"              | "# francs"          | false
  negative    | "-CHF #"             | "-# francs"         | false
  plain       | "# Punkte"           | "# points"          | false
  weeks       | "# Wochen"           | "# semaines"        | false
  low_end     | "# bis 9999 Franken" | "CHF # à CHF 9999"  | false
  percent     | "# Prozent"          | "#%"                | true
  per_mille   | "# ‰"                | "# pour mille"      | true
  in_range    | "# bis 9999 %"       | "# % à 9999 %"      | true
  millions    | "CHF # Mio."         | "# millions de CHF" | true
}

data Spelling { whole: Int, fraction: Text }

fn Spelling.text(self, mark: Str) -> Text {
  if @fraction.is_empty() { "{@whole}" } else { "{@whole}{mark}{@fraction}" }
}

// What readers may take it for, in ten-thousandths.
fn Spelling.meanings(self, setting: Setting) -> List<Int> {
  decimal = "{@whole}{@fraction.pad_end(4, '0')}".to_int() else panic("it's all digits")
  looks_grouped = 1 <= @whole <= 999 and @fraction.size == 3
  if looks_grouped and not setting.is_decimal { [decimal, decimal * 1000] } else { [decimal] }
}

test "two numbers are the same just if readers could take them for the same values" {
  (setting, mark) = (each(Setting.all), each(".", ","))
  fractions: [Text] = ["", "00", "000", "0000", "50", "500"]
  spellings =
    [0, 1, 999, 1000].flat_map(whole => fractions.map(fraction => Spelling { whole, fraction }))
  var german = List<(Text, Text)>(), french = List<(Text, Text)>(), changed = List<Text>()
  for a in spellings {
    for b in spellings.filter(b => b.whole == a.whole or b.whole == a.whole * 1000) {
      clause = "{a.text(".")} as {b.text(mark)}"
      german.push((clause, "Ab " + setting.german.replace("#", a.text("."))))
      french.push((clause, "Cd " + setting.french.replace("#", b.text(mark))))
      if a.meanings(setting) != b.meanings(setting) { changed.push(clause) }
    }
  }

  blocked = judge_french(german, french).grade.responsible_clauses
  expect changed.filter(clause => not blocked.has(clause)) == []
  expect blocked == changed
}

fn ending_at(german: Str, french: Str) -> Text {
  outcome(judge_clause("Die Deckung endet um {german} Uhr.", "La couverture prend fin à {french}."))
}

test "a time of day is the same with a point, a colon or an h" {
  expect ending_at("24.00", each("24h00", "24 h 00", "24:00")) == "clean"
  italian = "La copertura termina alle ore 24.00."
  expect outcome(judge_clause("Die Deckung endet um 24.00 Uhr.", italian, to: "it")) == "clean"
  expect ending_at(each("12.30", "12:30"), "12h30") == "clean"
}

test "a changed time of day is one error" {
  expect ending_at(each("12.30", "12:30"), "12h03") == "amount 30 blocks"
}
