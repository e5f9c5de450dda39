// How one language writes numbers, and the words that go with them.
import ./exact { Factor }
import ./numerals { Notation }
import ./phrases { Phrasebook, words_of }
import ./tokens { Token }

// The spellings of a currency or of "percent", by the side of the number that they stand on.
pub data UnitForms { before: List<Text> = [], after: List<Text> = [] }

pub type TimeUnit = minute | hour | day | working_day | week | month | year

pub data DurationForms {
  minute: List<Text> = [],
  hour: List<Text> = [],
  day: List<Text> = [],
  working_day: List<Text> = [],
  week: List<Text> = [],
  month: List<Text> = [],
  year: List<Text> = [],
}

fn DurationForms.of(self, unit: TimeUnit) -> [Text] {
  match unit {
    :minute => @minute
    :hour => @hour
    :day => @day
    :working_day => @working_day
    :week => @week
    :month => @month
    :year => @year
  }
}

pub data Conventions {
  separators: Notation,
  units: Map<Text, UnitForms>,  // keyed by a name that all languages share, such as CHF
  durations: DurationForms = DurationForms {},
  numbers: Map<Text, Factor> = Map(),               // words such as "dreissig"
  numbers_before_units: Map<Text, Factor> = Map(),  // those with another sense, such as "un"
  scales: Map<Text, Factor> = Map(),                // words such as "Mio."
  // those with another sense, such as Italian "mio"
  scales_after_digits: Map<Text, Factor> = Map(),
  halves: List<Text> = [],  // words such as "et demi", which add a half to the figure before them
  fillers: List<Text> = [],  // words that may stand between a number and its unit
  date_fillers: List<Text> = [],  // further ones that may only stand between the parts of a date
  lead_ins: List<Text> = [],  // words such as "in", after which a currency or scale needs no number
  range_words: List<Text> = [],  // such as "bis"
  list_words: List<Text> = [],  // such as "und"
  // Words such as "Ziffer", keyed by a name that all languages share. The lettered ones may also
  // point to a letter or a Roman numeral.
  references: Map<Text, List<Text>> = Map(),
  lettered_references: Map<Text, List<Text>> = Map(),
}

pub type Word =
  | unit(Text)
  | time(TimeUnit)
  | number(Factor)
  | number_before_unit(Factor)
  | scale(Factor)
  | filler
  | lead_in

pub type Joiner = range | list

// What a word such as "Ziffer" points to.
pub data Pointer { kind: Text, takes_letters: Bool }

// A language's conventions, ready for looking things up.
pub data Vocabulary {
  notation: Notation,
  prefixes: Phrasebook<Text>,
  words: Phrasebook<Word>,
  ratios: List<Text>,  // the names of the units percent and per mille
  scales_after_digits: Phrasebook<Factor>,
  halves: Phrasebook<()>,
  months: Phrasebook<Int>,  // January is 1.
  date_fillers: Phrasebook<()>,
  joiners: Phrasebook<Joiner>,
  pointers: Phrasebook<Pointer>,
  // The single words that a compound such as "einundzwanzig" can be made of.
  number_words: List<Text>,
  list_words: List<Text>,
}

fn single_words(phrases: [Text]) -> List<Text> {
  phrases.map(words_of).filter(words => words.size == 1).map(words => words[0])
}

pub fn Vocabulary.new(conventions: Conventions, take months: Phrasebook<Int>) -> Vocabulary {
  var prefixes = Phrasebook<Text>.new(), words = Phrasebook<Word>.new()
  var ratios: List<Text> = ["%", "‰"]
  for name, forms in conventions.units {
    if forms.after.any(form => form[..] is "%" | "‰") { ratios.push_unique(name) }
    prefixes.add_all(forms.before, name)
    words.add_all(forms.after, :unit(name))
  }

  for unit in TimeUnit.all { words.add_all(conventions.durations.of(unit), :time(unit)) }
  for word, n in conventions.numbers { words.add(word, :number(n)) }
  for word, n in conventions.numbers_before_units { words.add(word, :number_before_unit(n)) }
  for word, factor in conventions.scales { words.add(word, :scale(factor)) }
  words.add_all(conventions.fillers, :filler)
  words.add_all(conventions.lead_ins, :lead_in)

  var scales_after_digits = Phrasebook<Factor>.new()
  for word, factor in conventions.scales_after_digits { scales_after_digits.add(word, factor) }

  var halves = Phrasebook<()>.new()
  halves.add_all(conventions.halves, ())

  var date_fillers = Phrasebook<()>.new()
  date_fillers.add_all(conventions.date_fillers, ())

  var joiners = Phrasebook<Joiner>.new()
  joiners.add_all(conventions.range_words + ["-"], :range)
  joiners.add_all(conventions.list_words, :list)

  var pointers = Phrasebook<Pointer>.new()
  for kind, forms in conventions.references {
    pointers.add_all(forms, Pointer { kind, takes_letters: false })
  }

  for kind, forms in conventions.lettered_references {
    pointers.add_all(forms, Pointer { kind, takes_letters: true })
  }

  number_words = single_words(
    conventions.numbers.keys() + conventions.numbers_before_units.keys() + conventions.scales.keys()
  )

  Vocabulary {
    notation: conventions.separators,
    prefixes,
    words,
    ratios,
    scales_after_digits,
    halves,
    months,
    date_fillers,
    joiners,
    pointers,
    number_words,
    list_words: single_words(conventions.list_words),
  }
}

// Returns the position after the filler that begins at this token, if one does.
pub fn Vocabulary.filler_end(self, tokens: [Token], at: Int) -> Int? {
  hit = try @words.find(tokens, at)
  if hit.meaning is :filler { hit.end } else { none }
}
