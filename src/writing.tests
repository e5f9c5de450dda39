// Writes amounts in the four languages, for generated tests. It takes nothing from the guide or the
// readers, so it says what a text means without sharing their mistakes.

pub table Language | francs: Str | of: Str | to: Str | scale_words: Str {
  de               | "Franken"   | ""      | "bis"   | "hundert tausend Millionen Milliarden"
  fr               | "francs"    | "de "   | "à"     | "cent mille millions milliards"
  it               | "franchi"   | "di "   | "a"     | "cento mila milioni miliardi"
  rm               | "francs"    | "da "   | "fin"   | "tschient milli milliuns milliardas"
}

pub table or_word(language: Language) -> Str {
  :de => "oder"
  :fr => "ou"
  :it => "o"
  :rm => "u"
}

table one_to_twelve(language: Language) -> Str {
  :de => "ein zwei drei vier fünf sechs sieben acht neun zehn elf zwölf"
  :fr => "un deux trois quatre cinq six sept huit neuf dix onze douze"
  :it => "un due tre quattro cinque sei sette otto nove dieci undici dodici"
  :rm => "in dus trais quatter tschintg sis set otg nov diesch indesch dudesch"
}

pub table months(language: Language) -> Str {
  :de => "Januar Februar März April Mai Juni Juli August September Oktober November Dezember"
  :fr => "janvier février mars avril mai juin juillet août septembre octobre novembre décembre"
  :it => "gennaio febbraio marzo aprile maggio giugno luglio agosto settembre ottobre novembre dicembre"
  :rm => "schaner favrer mars avrigl matg zercladur fanadur avust settember october november december"
}

pub table Scale | factor: Int {
  hundred       | 100
  thousand      | 1000
  million       | 1_000_000
  milliard      | 1_000_000_000
}

pub fn Scale.word(self, language: Language) -> Text {
  language.scale_words.words().list()[Int(self)]
}

pub table Digits | thousands: Str | decimal: Str | no_cents: Str {
  plain          | ""             | "."          | ""
  apostrophes    | "'"            | "."          | ".00"
  curly          | "’"            | "."          | ".–"
  spaced         | " "            | ","          | ""
  narrow         | "\u{202f}"     | ","          | ",00"
}

pub fn Digits.write(self, cents: Int) -> Text {
  whole = (cents / 100).with_commas().replace(",", @thousands)
  if cents % 100 == 0 { whole + @no_cents } else { "{whole}{@decimal}{(cents % 100).zero_pad(2)}" }
}

pub type Dozen = Int where 1 <= it <= 12
pub type Count = word(Dozen) | whole(u16, Digits) | hundredths(u32, Digits)
pub type Scaling = unscaled | by(Scale) | hundred_thousand | thousand_million

// A number such as "1'500.50", "trois cent mille" or "2,50 milioni".
pub data Sum { count: Count, scaling: Scaling }

fn Sum.scales(self) -> List<Scale> {
  match @scaling {
    :unscaled => []
    :by(scale) => [scale]
    :hundred_thousand => [:hundred, :thousand]
    :thousand_million => [:thousand, :million]
  }
}

pub fn Sum.cents(self) -> Int {
  var cents = match @count {
    :word(n) => n * 100
    :whole(n, _) => Int(n) * 100
    :hundredths(n, _) => Int(n)
  }

  for scale in @scales() { cents *= scale.factor }
  cents
}

pub fn Sum.write(self, language: Language) -> Text {
  var text: Text = match @count {
    :word(n) => one_to_twelve(language).words().list()[n - 1]
    :whole(n, digits) => digits.write(Int(n) * 100)
    :hundredths(n, digits) => digits.write(n)
  }

  for scale in @scales() { text.add(" {scale.word(language)}") }
  text
}

pub type Currency = code | abbreviation | name | code_after

// Nobody writes "CHF un", so a number that's just a word has its currency after it.
pub fn Sum.in_francs(self, language: Language, currency: Currency) -> Text {
  number = @write(language)
  is_just_a_word = @count is :word(_) and @scaling is :unscaled
  match currency {
    :code if not is_just_a_word => "CHF {number}"
    :abbreviation if not is_just_a_word => "Fr. {number}"
    :name if @scales().last() is some(:million | :milliard) =>
      "{number} {language.of}{language.francs}"
    :name => "{number} {language.francs}"
    else => "{number} CHF"
  }
}

// How the report shows this amount.
pub fn shown_in_francs(cents: Int) -> Text {
  fraction = ".{(cents % 100).zero_pad(2)}".trim_suffix("0").trim_suffix(".0")
  "{cents / 100}{fraction} CHF"
}
