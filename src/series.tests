import ./helpers { errors, values_in }
import ./writing { Count, Currency, Language, Scaling, Sum, or_word, shown_in_francs }

test "the low end of a range can't lose its millions, or go missing" {
  expect errors("1 bis 2 Mio. Franken", "de CHF 1 000 000 à CHF 2 000 000") == ""
  expect errors("1 bis 2 Mio. Franken", "de CHF 1 à CHF 2 000 000")
    == "amount: “1” (1000000 CHF) became “CHF 1” (1 CHF)"
  expect errors("ein bis zwei Millionen Franken", "deux millions de francs")
    == "amount: “ein” (1000000 CHF) is missing"
  expect errors("1 bis 2 Jahre", "un à deux ans") == ""
}

test "each amount in a list has the list's unit and scale" {
  expect errors("CHF 300, 500, 1000 oder 2500", "300, 500, 1000 ou 2500 francs") == ""
  expect errors("CHF 1, 2 oder 5 Mio.", "CHF 1.–, 2 000 000 ou 5 000 000").starts_with("amount:")
}

test "the first amount in a list can't go missing because it's an article" {
  expect errors("zwei Millionen Franken", "un ou deux millions de francs")
    == "amount: “un” (1000000 CHF) was added"
  expect errors("1, 2 oder 3 Jahre", "un, deux ou trois ans") == ""
}

test "a range may rise from below zero" {
  expect errors("-10 bis 5 %", "de -10 % à 5 %") == ""
  expect errors("-30 bis -10 %", "de -30 % à -10 %") == ""
}

fn is_less(a: Count, b: Count) -> Bool {
  Sum { count: a, scaling: :unscaled }.cents() < Sum { count: b, scaling: :unscaled }.cents()
}

test "both ends of a rising range have its currency and its scale, however often they're written" (
  a: Count,
  b: Count,
  scaling: Scaling,
  currency: Currency,
) {
  if not is_less(a, b) and not is_less(b, a) { return }
  low = Sum { count: if is_less(a, b) { a } else { b }, scaling }
  high = Sum { count: if is_less(a, b) { b } else { a }, scaling }
  short = Sum { ..low, scaling: :unscaled }
  for language in Language.all {
    var ranges: List<Text> = [
      "{low.in_francs(language, currency)} {language.to} {high.in_francs(language, currency)}",
    ]

    for start in [low, short] {
      ranges.push("{start.write(language)} {language.to} {high.in_francs(language, :name)}")
      if start.count is not :word(_) and high.count is not :word(_) {
        ranges.push("CHF {start.write(language)} {language.to} {high.write(language)}")
        ranges.push("CHF {start.write(language)} – {high.write(language)}")
      }
    }

    for range in ranges {
      expect (range, values_in(range, language))
        == (range, "{shown_in_francs(low.cents())} | {shown_in_francs(high.cents())}")
    }
  }
}

type Choices = List<Count> where 2 <= it.size <= 5

test "each amount in a rising list has its currency and its scale, though they're written once" (
  choices: Choices,
  scaling: Scaling,
) {
  var sums = choices.map(count => Sum { count, scaling }).sorted_by(sum => sum.cents())
  sums.dedup_by(sum => sum.cents())
  if sums.size < 2 { return }
  last = sums[sums.size - 1]
  for language in Language.all {
    others = sums[..sums.size - 1].map(sum => Sum { ..sum, scaling: :unscaled }.write(language))
    start = "{others.join(", ")} {or_word(language)}"
    var lists: List<Text> = ["{start} {last.in_francs(language, :name)}"]
    if sums.all(sum => sum.count is not :word(_)) {
      lists.push("CHF {start} {last.write(language)}")
    }

    for list in lists {
      expect (list, values_in(list, language))
        == (list, sums.map(sum => shown_in_francs(sum.cents())).join(" | "))
    }
  }
}

test "both ends of a rising range have its unit, whatever their signs" (low: i16, high: i16) {
  if low >= high { return }
  for language in Language.all {
    expect values_in("{low} {language.to} {high} %", language) == "{low} % | {high} %"
  }
}
