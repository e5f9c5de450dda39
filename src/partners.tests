import ./helpers { swiss_guide }

type Small = Int where 1 <= it <= 3
type Durations = List<(Small, Bool)>

fn figures(durations: Durations) -> List<Figure> {
  text = durations.map(((n, in_days)) => "{n} {if in_days { "Tage" } else { "Monate" }}").join("; ")
  swiss_guide().reader("de").read(text).figures
}

test "each value is kept as often as both lists have it" (a: Durations, b: Durations) {
  before = (figures(a), figures(b))
  var expected = copy before.0, actual = copy before.1
  keep_partners(edit expected, edit actual)
  for Figure { value, .. } in before.0 + before.1 {
    counts =
      [before.0, before.1, expected, actual].map(all => all.count(each => each.value == value))
    expect counts[2] == min(counts[0], counts[1]) and counts[3] == counts[2]
  }

  expect expected == before.0.filter(figure => expected.has(figure))
  expect actual == before.1.filter(figure => actual.has(figure))
}

test "a list that only lost figures is in the order of those that are kept" (
  items: List<((Small, Bool), Bool)>,
) {
  var whole = figures(items.map(item => item.0))
  var part = figures(items.filter(item => item.1).map(item => item.0))
  if each(true, false) {
    keep_partners(edit whole, edit part)
  } else {
    keep_partners(edit part, edit whole)
  }

  for unit, own in part.group_by(figure => figure.value.unit) {
    expect whole.filter(figure => figure.value.unit == unit).map(figure => figure.value)
      == own.map(figure => figure.value)
  }
}
