// Lemmas about digits, for the claims in exact.stet.
part of exact

proof fn spelled_join(a: [Digit], b: [Digit]) {
  claim spelled(a + b) == spelled(a) * pow10(b.size) + spelled(b)

  if b.size > 0 { spelled_join(a, b[..b.size - 1]) }
}

proof fn spelled_first(digits: [Digit]) {
  require digits.size > 0
  claim spelled(digits) == digits[0] * pow10(digits.size - 1) + spelled(digits[1..])
}

proof fn zeros_spell_zero(digits: [Digit]) {
  require every digit in digits { digit == 0 }
  claim spelled(digits) == 0
}

proof fn trimming_keeps_value(whole: [Digit], fraction: [Digit], start: Int, end: Int) {
  require 0 <= start <= whole.size, 0 <= end <= fraction.size
  require every at in 0..start { whole[at] == 0 }
  require every at in end..fraction.size { fraction[at] == 0 }
  claim spelled(whole[start..] + fraction[..end]) * pow10(fraction.size)
    == spelled(whole + fraction) * pow10(end)

  kept = whole[start..] + fraction[..end]
  zeros_spell_zero(whole[..start])
  zeros_spell_zero(fraction[end..])
  spelled_join(whole[..start] + kept, fraction[end..])
  pow10_of_sum(fraction.size - end, end)
}

// What a long multiplication has so far: its digits, the last one first, and the carry.
spec fn so_far(product: [Digit], carry: Int) -> Int {
  carry * pow10(product.size) + spelled(product.reversed())
}

proof fn carrying_keeps_value(product: [Digit], carry: Int) {
  require carry >= 0
  claim so_far(product + [u8(carry % 10)], carry / 10) == so_far(product, carry)

  longer = (product + [u8(carry % 10)]).reversed()
  spelled_first(longer)
  prove longer[1..] == product.reversed()
}

proof fn is_at_least_its_first_place(digits: [Digit]) {
  require digits.size > 0, digits[0] != 0
  claim spelled(digits) >= pow10(digits.size - 1)
}

proof fn same_size_same_digits(a: [Digit], b: [Digit]) {
  require a.size == b.size, spelled(a) == spelled(b)
  claim a == b

  if a.size > 0 { same_size_same_digits(a[..a.size - 1], b[..b.size - 1]) }
}

proof fn larger_if_longer(a: [Digit], b: [Digit]) {
  require a.size < b.size, b[0] != 0
  claim spelled(a) < spelled(b)
}

proof fn zero_has_no_digits(number: Exact) {
  claim if spelled(number.whole + number.fraction) == 0 {
    number.whole.size + number.fraction.size == 0
  }

  digits = number.whole + number.fraction
  if number.fraction.is_empty() and digits.size > 0 { is_at_least_its_first_place(digits) }
}

proof fn cancel(a: Int, b: Int, factor: Int) {
  require factor > 0, a * factor == b * factor
  claim a == b
}

proof fn has_one_form(a: Exact, b: Exact) {
  require a.fraction.size <= b.fraction.size, a.has_value(b.units(), b.fraction.size)
  claim a == b

  // With more places, b would have to end in a zero.
  extra = b.fraction.size - a.fraction.size
  pow10_of_sum(extra, a.fraction.size)
  cancel(a.units() * pow10(extra), b.units(), pow10(a.fraction.size))
  prove extra == 0  // So both have equally many places.

  // And with a longer whole part, either would be the larger.
  first = a.whole + a.fraction
  second = b.whole + b.fraction
  if first.size < second.size { larger_if_longer(first, second) }
  if second.size < first.size { larger_if_longer(second, first) }
  same_size_same_digits(first, second)
  zero_has_no_digits(a)
}
