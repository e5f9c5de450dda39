import ./tokens { tokenize }

const swiss = Notation { decimal: [:point], grouping: [:apostrophe] }
const french = Notation { decimal: [:comma], grouping: [:space] }
const italian = Notation { decimal: [:comma], grouping: [:point] }

// Lists the numbers in a text, with a ? before each that can't be read.
fn numbers(notation: Notation, text: Str) -> Text {
  tokens = tokenize(text)
  var found = List<Text>(), at = 0
  while at < tokens.size {
    numeral = notation.read(tokens, at) else {
      at += 1
      continue
    }

    found.push(match numeral.number {
      :exact(value) => value.text()
      :undecided(value) => "{value}?"
      :unreadable(written) => "?{written}"
    })

    at = numeral.end
  }

  found.join(" | ")
}

test "the same characters have the value that the language gives them" {
  expect numbers(swiss, "1.000") == "1"
  expect numbers(italian, "1.000") == "1000"
  expect numbers(french, "1.000") == "?1.000"
}

test "a space only joins thousands" {
  expect numbers(french, "12 500 000,50") == "12500000.5"
  expect numbers(french, "2027 500, 1 50, 1,5 100, 0 500")
    == "2027 | 500 | 1 | 50 | 1.5 | 100 | 0 | 500"
  expect numbers(french, "100\t200\n300") == "100 | 200 | 300"
  expect numbers(swiss, "1 000") == "1 | 0"
}

test "misplaced separators aren't guessed at" {
  written = each("1'00", "1'0000", "1000'000", "0'500", "1.000'5", "1,5", "31.12.2027", "1½")
  expect numbers(swiss, written) == "?{written}"
}

test "dashes are signs, ranges or missing digits" {
  expect numbers(swiss, "−10 (-5) 5-10 - 7") == "-10 | -5 | 5 | 10 | 7"
  expect numbers(swiss, "1%-2%, 3€-4€, 5.--6, (7)-8, +/-9") == "1 | 2 | 3 | 4 | 5 | 6 | 7 | 8 | 9"
  expect numbers(swiss, "500.– –.50 .5 Fr.50 Ende. 3") == "500 | 0.5 | 0.5 | 50 | 3"
  expect swiss.read(tokenize("500.-- Franken"), 0)?.end == 4
}

table Style        | decimal: Separator | grouping: Separator | written: Str {
  apostrophe       | :point             | :apostrophe         | "'"
  curly_apostrophe | :comma             | :apostrophe         | "’"
  space            | :point             | :space              | " "
  narrow_space     | :comma             | :space              | "\u{202f}"
  point            | :comma             | :point              | "."
  comma            | :point             | :comma              | ","
  ungrouped        | :comma             | :space              | ""
}

fn read_back(cents: u64, style: Style) -> Number? {
  whole = Int(cents / 100).with_commas().replace(",", style.written)
  text = "{whole}{style.decimal.text}{Int(cents % 100).zero_pad(2)}"
  notation = Notation { decimal: [style.decimal], grouping: [style.grouping] }
  notation.read(tokenize(text), 0)?.number
}

test "amounts are equal just when their values are" (a: u64, b: u64, first: Style, second: Style) {
  expect read_back(a, first) is some(:exact(_))
  expect read_back(a, first) == read_back(a, second)
  expect read_back(a, first) != read_back(a ^ 1, second)
  expect (read_back(a, first) == read_back(b, second)) == (a == b)
}

test "one number has one kind of separator between its thousands" {
  both = Notation { decimal: [:comma], grouping: [:apostrophe, :point] }
  expect numbers(both, "1'000'000, 1.000.000, 1'000.000") == "1000000 | 1000000 | ?1'000.000"
}

test "any mark that looks like an apostrophe groups digits" (number: u32) {
  for mark in "'’‘‛ʼʹ´`′＇".char_list() {
    expect numbers(swiss, Int(number).with_commas().replace(",", "{mark}")) == "{number}"
  }
}
