// Decimal numbers of any size, kept as digits so that nothing is rounded and nothing overflows.
part proofs/exact

pub type Digit = u8 where it <= 9

// What a word such as "million" or "week" multiplies a number by. A digit times this, plus a carry,
// fits in an Int.
pub type Factor = Int where 1 <= it <= 100_000_000_000_000_000

// Each value has only one form, so `==` compares values.
pub type Exact { whole: List<Digit>, fraction: List<Digit>, pub readonly is_negative: Bool }
  claim @whole.first() != 0 and @fraction.last() != 0
  claim if @is_negative { @whole.size + @fraction.size > 0 }

// The whole number that these digits spell.
pub spec fn spelled(digits: [Digit]) -> Int {
  claim 0 <= result < pow10(digits.size)

  last = digits.last() else return 0
  spelled(digits[..digits.size - 1]) * 10 + last
}

pub spec fn signed(size: Int, is_negative: Bool) -> Int {
  if is_negative { -size } else { size }
}

// The number without its decimal mark.
spec fn Exact.units(self) -> Int { signed(spelled(@whole + @fraction), @is_negative) }

// The number is exactly `units` divided by 10 to the power of `places`.
pub spec fn Exact.has_value(self, units: Int, places: Int) -> Bool {
  @units() * pow10(places) == units * pow10(@fraction.size)
}

pub proof fn equality_is_by_value(a: Exact, b: Exact) {
  claim (a == b) == a.has_value(b.units(), b.fraction.size)

  if a.has_value(b.units(), b.fraction.size) {
    if a.fraction.size <= b.fraction.size { has_one_form(a, b) } else { has_one_form(b, a) }
  }
}

// Takes the digits before the decimal mark and after it.
pub fn Exact.new(whole: [Digit], fraction: [Digit], is_negative: Bool = false) -> Exact {
  claim result.has_value(signed(spelled(whole + fraction), is_negative), fraction.size)

  start = whole.find_where(digit => digit != 0) else whole.size
  end = if fraction.find_last_where(digit => digit != 0) is some(at) { at + 1 } else { 0 }
  is_zero = start == whole.size and end == 0
  proof trimming_keeps_value(whole, fraction, start, end)
  Exact {
    whole: whole[start..],
    fraction: fraction[..end],
    is_negative: is_negative and not is_zero,
  }
}

pub fn Exact.of(number: Factor) -> Exact {
  claim result.has_value(number, 0)

  Exact([1], []).times(number)
}

pub fn Exact.negated(self) -> Exact {
  claim result.has_value(-@units(), @fraction.size)

  Exact(@whole, @fraction, not @is_negative)
}

pub fn Exact.times(self, factor: Factor) -> Exact {
  claim result.has_value(@units() * factor, @fraction.size)

  digits = @whole + @fraction
  var product = List<Digit>(), carry = 0
  for at, digit in reverse digits {
    invariant so_far(product, carry) == spelled(digits[at..]) * factor

    proof spelled_first(digits[at..])
    proof carrying_keeps_value(product, carry + digit * factor)
    carry += Int(digit) * factor
    product.push(u8(carry % 10))
    carry /= 10
  }

  while carry > 0 {
    invariant so_far(product, carry) == spelled(digits) * factor

    product.push(u8(carry % 10))
    carry /= 10
  }

  product.reverse()
  point = product.size - @fraction.size
  Exact(product[..point], product[point..], @is_negative)
}

pub fn Exact.is_whole(self) -> Bool { @fraction.is_empty() }

// Compares sizes, whatever the signs.
pub fn Exact.is_smaller_than(self, other: Exact) -> Bool {
  (@whole.size, @whole[..], @fraction[..]) < (other.whole.size, other.whole[..], other.fraction[..])
}

fn digits_text(digits: [Digit]) -> Text { digits.map(digit => "{digit}").join("") }

pub Exact is Shown {
  fn text(self) -> Text {
    sign = if @is_negative { "-" } else { "" }
    whole = if @whole.is_empty() { "0" } else { digits_text(@whole) }
    if @fraction.is_empty() { "{sign}{whole}" } else { "{sign}{whole}.{digits_text(@fraction)}" }
  }
}
