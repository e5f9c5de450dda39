// Finds plain numbers that gained or lost a unit of time, as in "25 ans" for "25. Altersjahr". Each
// is one error, and the two figures are then partners in the other checks.
import ./comparisons { Comparison, Counterparts, Difference, restated, tally, times, unmatched }
import ./figures { Figure }
import ./findings { Alarm, Category }
import ./passages { Passage }
import ./values { Value }

// In each pair, one figure is a duration and the other a plain number. Each has an alarm.
pub data UnitChanges { pairs: List<Counterparts>, alarms: List<Alarm> }

pub spec fn times_as_duration(figures: [Figure], value: Value) -> Int {
  figures.count(each => each.value.unit is :time(_) and each.stated == value.content)
}

pub spec fn times_in_source(pairs: [Counterparts], value: Value) -> Int {
  pairs.count(pair => pair.expected.value == value)
}

pub spec fn times_in_translation(pairs: [Counterparts], value: Value) -> Int {
  pairs.count(pair => pair.actual.value == value)
}

// Pairs the durations of one version with the plain numbers that the other has instead.
fn lost_units(expected: [Figure], actual: [Figure]) -> List<Counterparts> {
  claim every pair in result { pair.expected.value.unit is :time(_) }
  claim every value: Value {
    times_in_translation(result, value)
      <= if value.unit is :bare { times_as_duration(expected, value) } else { 0 }
  }

  plain = actual.filter(figure => figure.value.unit is :bare)
  if plain.is_empty() { return [] }
  var numbers = unmatched(plain, expected).group_by(each => each.value)
  var left = tally(expected), pairs = List<Counterparts>()
  partners = tally(actual)
  for at, duration in expected {
    invariant every value, equal in numbers {
      every number in equal { number.value == value }
    }

    invariant every value: Value {
      times_in_translation(pairs, value)
        <= if value.unit is :bare { times_as_duration(expected[..at], value) } else { 0 }
    }

    if duration.value.unit is not :time(_) { continue }
    if left[duration.value] <= (partners.get(duration.value) else 0) { continue }
    edit equal = numbers.get(Value { unit: :bare, content: duration.stated }) else continue
    if equal.is_empty() { continue }
    left[duration.value] -= 1
    pairs.push(Counterparts { expected: duration, actual: equal.remove(0) })
  }

  pairs
}

pub fn find_unit_changes(source: Passage, translation: Passage) -> UnitChanges {
  // Only plain numbers are excused, and each by a duration that the other version has.
  claim every value: Value {
    if value.unit is :bare | :named(_) | :date {
      times_in_translation(result.pairs, value)
          <= (if value.unit is :bare { times_as_duration(source.figures, value) } else { 0 })
        and times_in_source(result.pairs, value)
          <= (if value.unit is :bare { times_as_duration(translation.figures, value) } else { 0 })
    }
  }

  claim result.pairs.is_empty()
    or result.alarms.any(alarm => alarm.finding.blocks() and alarm.hidden_by.is_empty())

  (expected, actual) = (source.figures[..], translation.figures[..])
  pairs = lost_units(expected, actual) + lost_units(actual, expected).map(pair => pair.reversed())
  comparison = Comparison {
    expected,
    actual,
    differences: pairs.map(pair => Difference.changed(pair)),
  }

  UnitChanges { pairs, alarms: comparison.alarms(source, translation, :duration, :critical) }
}

// Returns both versions' amounts, or their durations, for comparing values. A figure that changed
// its unit gets a partner at the end of the other list, so that it isn't reported again.
pub fn UnitChanges.with_partners(
  self,
  source: Passage,
  translation: Passage,
  category: Category,
) -> (List<Figure>, List<Figure>) {
  claim every value: Value {
    if value.unit.category() == category {
      times(result.0, value) == times(source.figures, value) + times_in_translation(@pairs, value)
        and times(result.1, value)
          == times(translation.figures, value) + times_in_source(@pairs, value)
    }
  }

  var expected = source.figures_of(category), actual = translation.figures_of(category)
  for pair in @pairs {
    if pair.actual.value.unit.category() == category {
      expected.push(Figure { ..pair.expected, value: pair.actual.value })
    }

    if pair.expected.value.unit.category() == category {
      actual.push(Figure { ..pair.actual, value: pair.expected.value })
    }
  }

  (expected, actual)
}

// Returns the figures of one category, with those that `values` turns into it.
fn converted(passage: Passage, take values: Map<Value, Value>, category: Category) -> List<Figure> {
  values.retain((_, value) => value.unit.category() == category)
  figures = passage.figures.filter(
    figure => figure.value.unit.category() == category or values.has(figure.value)
  )
  restated(figures, values)
}

// Returns both versions' amounts, or their durations, for comparing places. A figure that changed
// its unit is among them either way, with the value of its counterpart if need be. So are those
// that equal it.
pub fn UnitChanges.in_place(
  self,
  source: Passage,
  translation: Passage,
  category: Category,
) -> (List<Figure>, List<Figure>) {
  as_translated = Map.of(@pairs, pair => (pair.expected.value, pair.actual.value))
  as_in_source = Map.of(@pairs, pair => (pair.actual.value, pair.expected.value))
  (converted(source, as_translated, category), converted(translation, as_in_source, category))
}
