// Spells out numbers in the four languages, with no help from the guide, and reads them back.
import ./helpers {
  errors, is_accepted_in_long_policy, judge_clause, outcome, swiss_guide, values_in, values_read_by,
}
import ./values { Value }
import ./writing { Language, Sum, or_word, shown_in_francs }

table small_words(language: Language) -> Str {
  :de => "ein zwei drei vier fünf sechs sieben acht neun zehn elf zwölf dreizehn vierzehn fünfzehn sechzehn siebzehn achtzehn neunzehn"
  :fr => "un deux trois quatre cinq six sept huit neuf dix onze douze treize quatorze quinze seize dix-sept dix-huit dix-neuf"
  :it => "uno due tre quattro cinque sei sette otto nove dieci undici dodici tredici quattordici quindici sedici diciassette diciotto diciannove"
  :rm => "in dus trais quatter tschintg sis set otg nov diesch indesch dudesch tredesch quattordesch quindesch sedesch deschset deschdotg deschnov"
}

table tens_words(language: Language) -> Str {
  :de => "zwanzig dreissig vierzig fünfzig sechzig siebzig achtzig neunzig"
  :fr => "vingt trente quarante cinquante soixante septante huitante nonante"
  :it => "venti trenta quaranta cinquanta sessanta settanta ottanta novanta"
  :rm => "ventg trenta quaranta tschuncanta sessanta settanta otganta novanta"
}

fn below_hundred(n: Int, language: Language) -> Text {
  if n == 0 { return "" }
  if n < 20 { return small_words(language).words().list()[n - 1] }
  tens = tens_words(language).words().list()[n / 10 - 2]
  if n % 10 == 0 { return tens }
  ones = small_words(language).words().list()[n % 10 - 1]
  stem = tens.trim_suffix("a").trim_suffix("i")
  match language {
    :de => "{ones}und{tens}"
    :fr => if n % 10 == 1 { "{tens} et un" } else { "{tens}-{ones}" }
    :it | :rm if n % 10 is 1 | 8 => "{stem}{ones}"
    :it => if n % 10 == 3 { "{tens}tré" } else { "{tens}{ones}" }
    :rm => "{stem}a{ones}"
  }
}

// A number of hundreds or thousands.
fn multiple(n: Int, language: Language, is_thousands: Bool) -> Text {
  if n == 0 { return "" }
  count: Text = if n == 1 { "" } else { below_hundred(n, language) }
  match (language, is_thousands) {
    (:de, false) => "{count}hundert"
    (:de, true) => "{count}tausend"
    (:fr, false) => "{count} cent "
    (:fr, true) => "{count} mille "
    (:it, false) => "{count}cento"
    (:it, true) => if n == 1 { "mille" } else { "{count}mila" }
    (:rm, false) => "{count}tschient".replace("dusts", "duats").replace("traists", "traits")
    (:rm, true) => "{count}milli".replace("dusm", "dum").replace("traism", "traim")
  }
}

fn in_words(n: Int, language: Language) -> Text {
  thousands = multiple(n / 1000, language, is_thousands: true)
  hundreds = multiple(n / 100 % 10, language, is_thousands: false)
  "{thousands}{hundreds}{below_hundred(n % 100, language)}".words().list().join(" ")
}

type Setting = after_currency | before_currency | days | things

test "no number in words is read as another, or as none" {
  setting = each(Setting.all)
  guide = swiss_guide()

  // 0 stands for a clause with no number. By itself, a word such as "un", "neuf" or "venti" is
  // meant to be read as one.
  var readings = Map<List<Value>, Int>()
  for language in Language.all {
    reader = guide.reader(language.name)
    conventions = guide.languages[language.name]
    for n in 0..4000 {
      for number in [if n == 0 { "" } else { "{n}" }, in_words(n, language)] {
        is_alone = setting is :after_currency | :things
        if is_alone and conventions.numbers_before_units.has(number) { continue }
        text = match setting {
          :after_currency => "Xy: CHF {number}."
          :before_currency => "Xy: {number} {language.francs}."
          :days => "Xy: {number} {conventions.durations.day[1]}."
          :things => "Xy: {number} xy."
        }

        values = reader.read(text).figures.map(figure => figure.value)
        expect (text, readings.get_or_insert(values, n)) == (text, n)
      }
    }
  }
}

test "each of those numbers that's read as one figure has its value" {
  language = each(Language.all)
  reader = swiss_guide().reader(language.name)
  for n in 1..4000 {
    figures = reader.read("{in_words(n, language)} {language.francs}").figures
    if figures is [figure] and figure.value.content is :number(:exact(_)) {
      expect figure.value.text() == "{n} CHF"
    }
  }
}

test "a word that only begins or ends like a number isn't one" {
  expect values_in("Einbruch, Jahrhundert, Zweifel, eingeschlossen, Dreiklangelf, und", :de) == ""
  expect values_in("centre, récent, unanime, septembre, undeuxième", :fr) == ""
  expect values_in("treno, centro, settembre, unico, uno e una", :it) == ""
}

test "an article after a whole amount is still an article" {
  expect values_in("10 pour cent et un supplément", :fr) == "10 %"
  expect values_in("CHF 2 millions et une franchise", :fr) == "2000000 CHF"
  expect values_in("tra dieci e venti giorni", :it) == "10 days | 20 days"
}

test "forty-one isn't taken for one" {
  tens = each("trente", "quarante", "cinquante", "soixante", "septante", "huitante", "nonante")
  expect errors("CHF 1", "{tens} et un francs").starts_with("amount:")
}

test "a number in words that the guide doesn't list isn't skipped" {
  expect not is_accepted_in_long_policy("Selbstbehalt: CHF fünfhundert", "franchise: CHF seize")
  expect not is_accepted_in_long_policy("innert einundzwanzig Tagen", "dans les treize jours")
  expect not is_accepted_in_long_policy("zweitausend und fünfzig Franken", "50 francs")
  expect not is_accepted_in_long_policy("10 Personen", "dix-neuf personnes")
  expect not is_accepted_in_long_policy("20 Personen", "vingt et une personnes")
}

test "a number word inside a listed expression isn't a number" {
  expect errors("Neuwert und 10 % Kosten", "valeur à neuf et 10 % de frais") == ""
  expect errors("Neuwert zu 100 %", "valeur à neuf à 100 %") == ""
  expect errors("8 bis 9 Tage", "de huit à neuf jours") == ""
}

test "“les deux parties” has no number, though other parts and parties do" {
  french = "Les deux parties peuvent résilier."
  expect outcome(judge_clause("Beide Parteien können kündigen.", french)) == "clean"
  expect errors("in Teilen", "en deux parties") == "amount: “deux” (2) was added"
}

test "a lead-in is passed over whole, whichever number word is in it" (sum: Sum) {
  for language in Language.all {
    var guide = swiss_guide()
    edit conventions = guide.languages[language.name]
    words = conventions.numbers_before_units.keys() + conventions.numbers.keys()
    conventions.lead_ins.append(words.map(word => "xy {word}"))
    reader = guide.reader(language.name)
    for word in words {
      text = "xy {word} {or_word(language)} {sum.in_francs(language, :name)}"
      expect values_read_by(reader, text) == shown_in_francs(sum.cents())
    }
  }
}
