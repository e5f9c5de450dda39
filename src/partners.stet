// Leaves out the figures that the other version lacks, so that the rest can be checked for swaps.
import ./figures { Figure }
import ./values { Value }

// Takes the figures in one unit. Of several that are equal, it keeps those that stand opposite
// their partners, so that losing one doesn't look like a swap.
fn align(expected: [Figure], actual: [Figure]) -> (List<Figure>, List<Figure>) {
  var surplus = Map<Value, Int>()
  for figure in expected { surplus.get_or_insert(figure.value, 0) += 1 }
  for figure in actual { surplus.get_or_insert(figure.value, 0) -= 1 }

  var kept = (List<Figure>(), List<Figure>()), i = 0, j = 0
  while i < expected.size or j < actual.size {
    differ = expected.get(i)?.value != actual.get(j)?.value
    if differ and expected.get(i) is some(figure) and surplus[figure.value] > 0 {
      surplus[figure.value] -= 1
      i += 1
    } else if differ and actual.get(j) is some(figure) and surplus[figure.value] < 0 {
      surplus[figure.value] += 1
      j += 1
    } else {
      if expected.get(i) is some(figure) { kept.0.push(figure) }
      if actual.get(j) is some(figure) { kept.1.push(figure) }
      i += 1
      j += 1
    }
  }

  kept
}

fn also_in(figures: [Figure], others: [Figure]) -> List<Figure> {
  values = Set.of(others.map(figure => figure.value))
  figures.filter(figure => values.has(figure.value))
}

// Afterward, both lists have each value equally often, and are still in the order of their texts.
pub fn keep_partners(edit expected: List<Figure>, edit actual: List<Figure>) {
  if expected.map(figure => figure.value) == actual.map(figure => figure.value) { return }

  expected_by_unit = also_in(expected, actual).group_by(figure => figure.value.unit)
  actual_by_unit = also_in(actual, expected).group_by(figure => figure.value.unit)
  kept = expected_by_unit.map((unit, figures) => align(figures, actual_by_unit[unit]))
  expected = kept.flat_map(each => each.0).sorted_by(figure => figure.span.start)
  actual = kept.flat_map(each => each.1).sorted_by(figure => figure.span.start)
}
