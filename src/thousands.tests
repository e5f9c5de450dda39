// Numbers such as 10.000, which may be a decimal or thousands.
import ./helpers { judge_clause, judge_french, outcome, swiss_guide }

fn paying(german: Str, french: Str) -> Text {
  outcome(judge_clause("Wir zahlen {german}.", "Nous payons {french}."))
}

test "a number that may be in thousands or a decimal is taken for neither" {
  (german, french) = each(
    ("10.000 Euro", "10 euros"),
    ("10.000 Euro", "10 000 euros"),
    ("CHF 10,000", "CHF 10"),
    ("CHF 10", "CHF 10.000"),
    ("CHF 1.500", "CHF 1,50"),
  )
  expect paying(german, french) == "amount 30 blocks"
}

test "such a number equals the same digits, and is a decimal with a scale or in percent" {
  (german, french) = each(
    ("10.000 Euro", "10.000 euros"),
    ("10.000 Euro", "10,000 euros"),
    ("CHF 10.00", "CHF 10"),
    ("CHF 0.250", "CHF 0,25"),
    ("1.250 %", "1,25 %"),
    ("1,250 Mio. Franken", "1'250'000 francs"),
  )
  expect paying(german, french) == "clean"
}

test "such a number is a decimal with the scale of its range, unless it's plainly in thousands" {
  expect paying("1,250 bis 2 Mio. Franken", "1'250'000 à 2'000'000 francs") == "clean"
  expect paying("1,000 bis 1,500 Mio. Franken", "1 à 1,5 millions de francs") == "clean"
  expect paying("1.000 bis 2 Mio. Franken", "1 à 2 millions de francs") == "amount 30 blocks"
}

test "a range from 1.500 to 2 million begins at one and a half million" {
  expect paying("1.500 bis 2 Mio. Franken", "1'500'000 à 2'000'000 francs") == "clean"
  expect paying("1.500 bis 2 Mio. Franken", "1500 à 2'000'000 francs") == "amount 30 blocks"
}

test "such a number doesn't pass as the repeat of another" {
  expect paying("zehn (10.000) Franken", "10 francs").starts_with("amount 30 blocks")
}

test "where just one mark is decimal, three places are a decimal" {
  var guide = swiss_guide()
  guide.languages["de"].separators.decimal = [:point]
  expect outcome(judge_clause("CHF 1.500", "1,5 francs", guide: guide)) == "clean"
}

test "percent is known by its sign, whatever the guide calls it" {
  var guide = swiss_guide()
  is_listed = each(true, false)
  for _, edit conventions in guide.languages {
    forms = conventions.units.swap_remove("%") else panic("the example has it")
    if is_listed { conventions.units["percent"] = forms }
  }

  expect outcome(judge_clause("1.250 %", "1,25 %", guide: guide)) == "clean"
}

// Where a number stands, at the #.
table Setting | german: Str          | french: Str         | is_decimal: Bool {
  before      | "# Euro"             | "# euros"           | false
  after       | "CHF #"              | "# francs"          | false
  negative    | "-CHF #"             | "-# francs"         | false
  plain       | "# Punkte"           | "# points"          | false
  weeks       | "# Wochen"           | "# semaines"        | false
  low_end     | "# bis 9999 Franken" | "CHF # à CHF 9999"  | false
  percent     | "# Prozent"          | "#%"                | true
  per_mille   | "# ‰"                | "# pour mille"      | true
  in_range    | "# bis 9999 %"       | "# % à 9999 %"      | true
  millions    | "CHF # Mio."         | "# millions de CHF" | true
}

data Spelling { whole: Int, fraction: Text }

fn Spelling.text(self, mark: Str) -> Text {
  if @fraction.is_empty() { "{@whole}" } else { "{@whole}{mark}{@fraction}" }
}

// What readers may take it for, in ten-thousandths.
fn Spelling.meanings(self, setting: Setting) -> List<Int> {
  decimal = "{@whole}{@fraction.pad_end(4, '0')}".to_int() else panic("it's all digits")
  looks_grouped = 1 <= @whole <= 999 and @fraction.size == 3
  if looks_grouped and not setting.is_decimal { [decimal, decimal * 1000] } else { [decimal] }
}

test "two numbers are the same just if readers could take them for the same values" {
  (setting, mark) = (each(Setting.all), each(".", ","))
  fractions: [Text] = ["", "00", "000", "0000", "50", "500"]
  spellings =
    [0, 1, 999, 1000].flat_map(whole => fractions.map(fraction => Spelling { whole, fraction }))
  var german = List<(Text, Text)>(), french = List<(Text, Text)>(), changed = List<Text>()
  for a in spellings {
    for b in spellings.filter(b => b.whole == a.whole or b.whole == a.whole * 1000) {
      clause = "{a.text(".")} as {b.text(mark)}"
      german.push((clause, "Ab " + setting.german.replace("#", a.text("."))))
      french.push((clause, "Cd " + setting.french.replace("#", b.text(mark))))
      if a.meanings(setting) != b.meanings(setting) { changed.push(clause) }
    }
  }

  blocked = judge_french(german, french).grade.responsible_clauses
  expect changed.filter(clause => not blocked.has(clause)) == []
  expect blocked == changed
}
