// Decimal numbers of any size, kept as digits so that nothing is rounded and nothing overflows.

pub type Digit = u8 where it <= 9

// What a word such as "million" or "week" multiplies a number by. A digit times this, plus a carry,
// fits in an Int.
pub type Factor = Int where 1 <= it <= 100_000_000_000_000_000

// Each value has only one form, so `==` compares values.
pub type Exact { whole: List<Digit>, fraction: List<Digit>, is_negative: Bool }
  claim @whole.first() != 0 and @fraction.last() != 0
  claim if @is_negative { @whole.size + @fraction.size > 0 }

// Takes the digits before the decimal mark and after it.
pub fn Exact.new(whole: [Digit], fraction: [Digit], is_negative: Bool = false) -> Exact {
  start = whole.find_where(digit => digit != 0) else whole.size
  end = if fraction.find_last_where(digit => digit != 0) is some(at) { at + 1 } else { 0 }
  is_zero = start == whole.size and end == 0
  Exact {
    whole: whole[start..],
    fraction: fraction[..end],
    is_negative: is_negative and not is_zero,
  }
}

pub fn Exact.of(number: Factor) -> Exact { Exact([1], []).times(number) }

pub fn Exact.negated(self) -> Exact { Exact(@whole, @fraction, not @is_negative) }

pub fn Exact.times(self, factor: Factor) -> Exact {
  var product = List<Digit>(), carry = 0
  for digit in reverse @whole + @fraction {
    carry += Int(digit) * factor
    product.push(u8(carry % 10))
    carry /= 10
  }

  while carry > 0 {
    product.push(u8(carry % 10))
    carry /= 10
  }

  product.reverse()
  point = product.size - @fraction.size
  Exact(product[..point], product[point..], @is_negative)
}

// Compares sizes, whatever the signs.
pub fn Exact.is_smaller_than(self, other: Exact) -> Bool {
  (@whole.size, @whole[..], @fraction[..]) < (other.whole.size, other.whole[..], other.fraction[..])
}

fn digits_text(digits: [Digit]) -> Text { digits.map(digit => "{digit}").join("") }

pub Exact is Shown {
  fn text(self) -> Text {
    sign = if @is_negative { "-" } else { "" }
    whole = if @whole.is_empty() { "0" } else { digits_text(@whole) }
    if @fraction.is_empty() { "{sign}{whole}" } else { "{sign}{whole}.{digits_text(@fraction)}" }
  }
}
