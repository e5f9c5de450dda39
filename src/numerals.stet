// Reads numbers that are written in digits, by one language's conventions.
part proofs/numerals

import unicode
import ./exact { Digit, Exact, Factor, signed, spelled }
import ./tokens { Token, is_at, is_kind, spelling, touches }

pub table Separator | text: Str {
  point             | "."
  comma             | ","
  apostrophe        | "'"
  space             | " "
}

// A separator with two jobs would leave 1.000 with two values.
pub data Notation { decimal: List<Separator>, grouping: List<Separator> }
  where decimal.all(mark => mark is :point | :comma and not grouping.has(mark)),
    "a decimal mark has to be a point or a comma, and can't also group digits"

// An undecided number, such as 10.000, may be the decimal that it holds or a thousand times that.
// One that breaks the conventions isn't guessed at. It's unreadable, and equals only the same
// characters.
pub type Number = exact(Exact) | undecided(Exact) | unreadable(Text)

// Settles an undecided number, for where nobody would read thousands.
pub fn Number.as_decimal(self) -> Number {
  if self is :undecided(value) { :exact(value) } else { self }
}

pub fn Number.scaled(take self, factor: Factor) -> Number {
  match self {
    :exact(value) => :exact(value.times(factor))
    :undecided(value) => :unreadable("{value}? × {factor}")
    :unreadable(written) => :unreadable("{written} × {factor}")
  }
}

pub fn Number.negated(take self) -> Number {
  match self {
    :exact(value) => :exact(value.negated())
    :undecided(value) => :undecided(value.negated())
    :unreadable(written) => :unreadable("-{written}")
  }
}

// `end` is the position of the token after it.
pub data Numeral { number: Number, end: Int }

spec fn digits_in(text: [u8]) -> [u8] { text.filter(byte => '0' <= byte <= '9') }

spec fn all_digits(tokens: [Token]) -> [u8] {
  tokens.flat_map(token => digits_in(token.text.bytes))
}

spec fn Notation.has_decimal_mark(self, tokens: [Token]) -> Bool {
  any token in tokens {
    (token.text == "." and @decimal.has(:point)) or (token.text == "," and @decimal.has(:comma))
  }
}

// How many digits come after a decimal mark.
spec fn Notation.places(self, tokens: [Token]) -> Int {
  last = tokens.last() else return 0
  before = tokens[..tokens.size - 1]
  if @has_decimal_mark(before) { @places(before) + digits_in(last.text.bytes).size } else { 0 }
}

// Runs of digits, and the separators between them.
data Groups { runs: List<Text>, separators: List<Separator>, end: Int }

// Returns the punctuation at this position, if digits follow it with no space.
fn separator_at(tokens: [Token], at: Int) -> Separator? {
  if not (touches(tokens, at + 1) and is_kind(tokens, at + 1, :digits)) { return none }
  Separator.all.first_where(separator => is_at(tokens, at, separator.text))
}

fn can_lead_groups(run: Str) -> Bool { run.size <= 3 and not run.starts_with("0") }

// A space also stands between two numbers, so it only joins what looks just like thousands.
fn Groups.continues_over_space(self, next: Token) -> Bool {
  next.kind is :digits
    and next.gap is :space
    and next.text.size == 3
    and can_lead_groups(@runs[0])
    and (@separators.last() else :space) is :space
}

fn Notation.groups_at(self, tokens: [Token], start: Int) -> Groups {
  require 0 <= start < tokens.size
  claim start < result.end <= tokens.size and result.runs.size == result.separators.size + 1
  claim @stands_for(result, tokens[start..result.end])

  var groups = Groups { runs: [tokens[start].text], separators: [], end: start + 1 }
  while tokens.get(groups.end) is some(next) {
    // The runs and separators so far have the digits and the places of the tokens so far.
    invariant start < groups.end <= tokens.size
      and groups.runs.size == groups.separators.size + 1
      and @stands_for(groups, tokens[start..groups.end])

    spec before = groups

    if next.gap is :touching and separator_at(tokens, groups.end) is some(separator) {
      groups.separators.push(separator)
      groups.end += 2
    } else if @grouping.has(:space) and groups.continues_over_space(next) {
      groups.separators.push(:space)
      groups.end += 1
    } else {
      break
    }

    groups.runs.push(tokens[groups.end - 1].text)
    proof one_more_run(
      self,
      before,
      groups,
      tokens[start..before.end],
      tokens[before.end..groups.end],
    )
  }

  groups
}

fn digits_of(text: Str) -> List<Digit>? {
  claim if result is some(digits) { is_spelling(digits, text.bytes) }

  if text.bytes.all(byte => byte.is_digit()) { text.bytes.map(byte => byte - '0') } else { none }
}

fn Notation.value_of(self, groups: Groups, is_negative: Bool) -> Exact? {
  proved require groups.runs.size == groups.separators.size + 1
  claim if result is some(value) {
    @is_regular(groups)
      and value.has_value(
        signed(value_of_digits(groups.digits(), 10), is_negative),
        @places_in(groups),
      )
  }

  has_fraction = groups.separators.last() is some(last) and @decimal.has(last)
  whole_runs = if has_fraction { groups.runs.size - 1 } else { groups.runs.size }
  if whole_runs > 1 {
    separator = groups.separators[0]
    is_in_thousands = @grouping.has(separator)
      and can_lead_groups(groups.runs[0])
      and groups.separators[..whole_runs - 1].all(each => each == separator)
      and groups.runs[1..whole_runs].all(run => run.size == 3)
    if not is_in_thousands { return none }
  }

  whole = try digits_of(groups.runs[..whole_runs].join(""))
  fraction = try digits_of(groups.runs[whole_runs..].join(""))
  proof joins_flat(groups.runs[..whole_runs])
  proof same_value(whole + fraction, groups.digits())
  Exact(whole, fraction, is_negative)
}

// Where both marks are decimal, nothing says that the writer didn't use one to group digits.
fn Notation.may_be_thousands(self, groups: Groups) -> Bool {
  @decimal.has(:point)
    and @decimal.has(:comma)
    and groups.separators is [:point | :comma]
    and groups.runs is [lead, rest]
    and can_lead_groups(lead)
    and rest.size == 3
}

// Whether this token carries on from a word or a figure, as the dashes in "5-10" and "5%-10%" do.
// That of "+/-10" does too, so that it equals "±10".
fn is_attached(tokens: [Token], at: Int) -> Bool {
  before = tokens.get(at - 1) else return false
  ends_figure = before.kind is not :symbol
    or before.text[..] is "." | "," | "-" | "+" | ")" | "]" | "%" | "‰" | "°"
    or before.text.char_list().any(c => unicode.category(c) is :currency_symbol | :other_number)
  touches(tokens, at) and (ends_figure or (before.text == "/" and is_at(tokens, at - 2, "+")))
}

// A dash is a minus sign in "-10" and "«-10»", but not in "5-10" or "- 10".
pub fn is_minus_sign(tokens: [Token], at: Int) -> Bool {
  is_at(tokens, at, "-") and touches(tokens, at + 1) and not is_attached(tokens, at)
}

// Skips the ".–" or ",––" that says that there are no centimes.
fn skip_dashed_fraction(tokens: [Token], at: Int) -> Int {
  claim result == at or at < result <= tokens.size
  claim every i in at..result {
    tokens.get(i) is some(token) and digits_in(token.text.bytes).is_empty()
  }

  if not (touches(tokens, at) and (is_at(tokens, at, ".") or is_at(tokens, at, ","))) { return at }
  var end = at + 1
  while touches(tokens, end) and is_at(tokens, end, "-") { end += 1 }
  if end > at + 1 { end } else { at }
}

// Reads the number that begins at this token, if one does.
pub fn Notation.read(self, tokens: [Token], start: Int) -> Numeral? {
  // Its value is that of all its digits, however they're grouped, with as many places as follow the
  // decimal mark.
  claim if result is some(Numeral { number: :exact(value) | :undecided(value), end }) {
    0 <= start < end <= tokens.size
      and value.has_value(
        signed(
          value_of_digits(all_digits(tokens[start..end]), 10),
          is_minus_sign(tokens, start) and is_kind(tokens, start + 1, :digits),
        ),
        @places(tokens[start..end]),
      )
  }

  has_dash = is_minus_sign(tokens, start)
  first = if has_dash { start + 1 } else { start }
  var groups = Groups { runs: [], separators: [], end: first }, is_negative = has_dash
  if is_kind(tokens, first, :digits) {
    groups = @groups_at(tokens, first)
  } else {
    // The francs may be left out, as in .50 and –.50, where the dash stands for a zero.
    mark = try separator_at(tokens, first)
    if mark is :apostrophe or is_attached(tokens, start) { return none }
    rest = @groups_at(tokens, first + 1)
    spec after_mark = rest
    groups = Groups { runs: ["0"] + rest.runs, separators: [mark] + rest.separators, end: rest.end }
    is_negative = false
    proof with_leading_mark(self, after_mark, groups, tokens[first..groups.end])
  }

  number: Number = match @value_of(groups, is_negative) {
    some(value) if @may_be_thousands(groups) => :undecided(value)
    some(value) => :exact(value)
    none => :unreadable(spelling(tokens[start..groups.end]))
  }

  end = skip_dashed_fraction(tokens, groups.end)
  proof dashes_add_nothing(
    self,
    tokens[start..first],
    tokens[first..groups.end],
    tokens[groups.end..end],
  )
  Numeral { number, end }
}
