// Lemmas that follow a number's digits from its tokens to its value.
part of numerals

spec fn Groups.digits(self) -> [u8] { @runs.flat_map(run => run.bytes) }

// The runs have only digits, and no separator but the last is a decimal mark.
spec fn Notation.is_regular(self, groups: Groups) -> Bool {
  (every byte in groups.digits() { '0' <= byte <= '9' })
    and every at in 0..groups.separators.size - 1 { not @decimal.has(groups.separators[at]) }
}

spec fn Notation.places_in(self, groups: Groups) -> Int {
  if groups.separators.last() is some(mark)
      and @decimal.has(mark)
      and groups.runs.last() is some(run) {
    run.size
  } else {
    0
  }
}

spec fn Notation.stands_for(self, groups: Groups, tokens: [Token]) -> Bool {
  if @is_regular(groups) {
    all_digits(tokens) == groups.digits()
      and @places(tokens) == @places_in(groups)
      and @has_decimal_mark(tokens) == any mark in groups.separators { @decimal.has(mark) }
  }
}

// As `stands_for`, but it allows a zero that isn't written.
spec fn Notation.means(self, groups: Groups, tokens: [Token]) -> Bool {
  if @is_regular(groups) {
    value_of_digits(all_digits(tokens), 10) == value_of_digits(groups.digits(), 10)
      and @places(tokens) == @places_in(groups)
  }
}

spec fn is_spelling(digits: [Digit], text: [u8]) -> Bool {
  digits.size == text.size and every at, digit in digits { text[at] == digit + '0' }
}

proof fn same_value(digits: [Digit], text: [u8]) {
  require is_spelling(digits, text)
  claim spelled(digits) == value_of_digits(text, 10)

  if digits.size > 0 { same_value(digits[..digits.size - 1], text[..text.size - 1]) }
}

proof fn joins_flat(runs: [Text]) { claim runs.join("").bytes == runs.flat_map(run => run.bytes) }

proof fn places_after_mark(notation: Notation, a: [Token], b: [Token]) {
  require notation.has_decimal_mark(a)
  claim notation.places(a + b) == notation.places(a) + all_digits(b).size

  if b.size > 0 { places_after_mark(notation, a, b[..b.size - 1]) }
}

proof fn places_after_no_mark(notation: Notation, a: [Token], b: [Token]) {
  require not notation.has_decimal_mark(a)
  claim notation.places(a + b) == notation.places(b)

  if b.size > 0 { places_after_no_mark(notation, a, b[..b.size - 1]) }
}

proof fn no_places_without_digits(notation: Notation, tokens: [Token]) {
  require every token in tokens { digits_in(token.text.bytes).is_empty() }
  claim notation.places(tokens) == 0 and all_digits(tokens).is_empty()

  if tokens.size > 0 {
    no_places_without_digits(notation, tokens[..tokens.size - 1])
  }
}

proof fn dashes_add_nothing(notation: Notation, before: [Token], number: [Token], after: [Token]) {
  require every token in before { token.text == "-" }
  require every token in after { digits_in(token.text.bytes).is_empty() }
  claim all_digits(before + number + after) == all_digits(number)
  claim notation.places(before + number + after) == notation.places(number)

  no_places_without_digits(notation, after)
  places_after_no_mark(notation, before, number + after)
  if notation.has_decimal_mark(number) { places_after_mark(notation, number, after) }
}

// `more` is a run's token, after its separator's unless that's a space.
proof fn one_more_run(
  notation: Notation,
  before: Groups,
  groups: Groups,
  tokens: [Token],
  more: [Token],
) {
  require notation.stands_for(before, tokens), 1 <= more.size <= 2
  require groups.runs == before.runs + [more[more.size - 1].text]
  require groups.separators.size == before.separators.size + 1
  require groups.separators[..before.separators.size] == before.separators
  require if more.size == 1 {
    groups.separators[before.separators.size] is :space
  } else {
    more[0].text == groups.separators[before.separators.size].text
  }

  claim notation.stands_for(groups, tokens + more)

  if notation.is_regular(groups) {
    run = more[more.size - 1].text.bytes
    prove digits_in(run) == run
    prove all_digits(more) == run
  }
}

proof fn leading_zero_adds_nothing(digits: [u8]) {
  claim value_of_digits(['0'] + digits, 10) == value_of_digits(digits, 10)

  if digits.size > 0 { leading_zero_adds_nothing(digits[..digits.size - 1]) }
}

proof fn with_leading_mark(notation: Notation, rest: Groups, groups: Groups, tokens: [Token]) {
  require tokens.size > 1, notation.stands_for(rest, tokens[1..])
  require rest.runs.size == rest.separators.size + 1
  require groups.runs.size > 0, groups.runs[0] == "0", groups.runs[1..] == rest.runs
  require groups.separators.size > 0, groups.separators[1..] == rest.separators
  require tokens[0].text == groups.separators[0].text
  claim notation.means(groups, tokens)

  if notation.is_regular(groups) {
    prove groups.digits() == ['0'] + rest.digits()
    prove all_digits(tokens) == rest.digits()
    leading_zero_adds_nothing(rest.digits())
    if notation.has_decimal_mark(tokens[..1]) {
      places_after_mark(notation, tokens[..1], tokens[1..])
    } else {
      places_after_no_mark(notation, tokens[..1], tokens[1..])
    }
  }
}
