test "case, spaces and one final full stop or bracket make no difference" {
  (one, other) = each(
    ("A1", "a 1"),
    ("A1", "A 1."),
    ("A1)", "A 1."),
    ("A1", " A\u{a0}1\u{202f}) "),
    ("Annexe É", "annexe é"),
    ("4.1", "4. 1."),
    ("4(a)", "4 (A)."),
    ("4(a)", "4(a"),
  )
  expect plain_number(one) == plain_number(other)
}

test "nothing else is ignored" {
  numbers = [
    "4.1",
    "4.10",
    "41",
    "04.1",
    "4.1..",
    "4.1))",
    ".4.1",
    "4)1",
    "(4.1)",
    "4,1",
    "4.1:",
    "4.1]",
    "4.\t1",
    "4.1\n",
    "4.\u{200b}1",
    "４.1",
    "e",
    "é",
    "",
  ]
  expect Set.of(numbers.map(number => plain_number(number))).size == numbers.size
}
