fn digits_of(text: Str) -> List<Digit> { text.bytes.map(byte => byte - '0') }

fn from_thousandths(count: Int) -> Exact {
  size = count.abs()
  Exact(digits_of("{size / 1000}"), digits_of((size % 1000).zero_pad(3)), count < 0)
}

test "zeros at either end don't matter, and those inside do" {
  expect Exact([0, 5, 0], [5, 0]) == Exact([5, 0], [5])
  expect Exact([5, 0], []) != Exact([5], [])
  expect Exact([], [0, 5]) != Exact([], [5])
  expect Exact([0], [0], is_negative: true) == Exact([], [])
}

test "numbers that no machine word holds are told apart by their last digit" {
  nines = digits_of("9".repeat(60))
  expect Exact(nines, nines + [1]) != Exact(nines, nines + [2])
  expect Exact(nines, []).times(100_000_000_000_000_000).text() == "9".repeat(60) + "0".repeat(17)
}

test "equality, order and products agree with integers" (a: i32, b: i32, factor: u16) {
  expect (from_thousandths(a) == from_thousandths(b)) == (a == b)
  expect from_thousandths(a).is_smaller_than(from_thousandths(b)) == (Int(a).abs() < Int(b).abs())
  times = Int(factor) + 1
  expect from_thousandths(a).times(times) == from_thousandths(Int(a) * times)
}

expect from_thousandths(-50).text() == "-0.05"
expect Exact.of(1200).text() == "1200"
