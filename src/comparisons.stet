// Pairs figures of a clause with those of its translation by their values, and reports the rest.
import ./figures { Figure }
import ./findings { Alarm, Category, Finding, Severity, Span }
import ./passages { Passage }
import ./values { Value }

// A figure of the source, and the one that it became or that stands in its place.
pub data Counterparts { expected: Figure, actual: Figure }

pub fn Counterparts.differ(self) -> Bool { @expected.value != @actual.value }

pub fn Counterparts.reversed(self) -> Counterparts {
  Counterparts { expected: @actual, actual: @expected }
}

pub type Difference = changed(Counterparts) | lost(Figure) | gained(Figure)

// Some figures of each version, and how they differ.
pub data Comparison { expected: [Figure], actual: [Figure], differences: List<Difference> }

pub spec fn times(figures: [Figure], value: Value) -> Int {
  figures.count(each => each.value == value)
}

pub fn tally(figures: [Figure]) -> Map<Value, Int> {
  claim every value: Value { (result.get(value) else 0) == times(figures, value) }

  var counts = Map<Value, Int>()
  for figure in figures { counts.increment(figure.value) }
  counts
}

// Each of `others` can be the partner of one figure only. Of equal figures, the last are left over.
pub fn unmatched(figures: [Figure], others: [Figure]) -> List<Figure> {
  claim result.is_empty() == every value: Value { times(figures, value) <= times(others, value) }

  partners = tally(others)
  var seen = Map<Value, Int>(), found = List<Figure>()
  for at, figure in figures {
    invariant every value: Value { (seen.get(value) else 0) == times(figures[..at], value) }
    invariant found.is_empty()
      == every value: Value { times(figures[..at], value) <= times(others, value) }

    seen.increment(figure.value)
    if seen[figure.value] > (partners.get(figure.value) else 0) { found.push(figure) }
  }

  found
}

// A figure that turned into another is one error and not two. Those in one unit are paired first.
fn pair_up(take lost: List<Figure>, gained: [Figure]) -> List<Difference> {
  claim result.is_empty() == ((old lost).is_empty() and gained.is_empty())

  var unpaired = List.filled_by(gained.size, at => at), differences = List<Difference>()
  for expected in take lost {
    same_unit = unpaired.find_where(at => gained[at].value.unit == expected.value.unit)
    differences.push(match same_unit {
      some(i) => :changed(Counterparts { expected, actual: gained[unpaired.remove(i)] })
      none => :lost(expected)
    })
  }

  for edit difference in differences {
    if difference is :lost(expected) and not unpaired.is_empty() {
      difference = :changed(Counterparts { expected, actual: gained[unpaired.remove(0)] })
    }
  }

  differences + unpaired.map(at => Difference.gained(gained[at]))
}

pub fn compare(expected: [Figure], actual: [Figure]) -> Comparison {
  claim result.differences.is_empty()
    == every value: Value { times(expected, value) == times(actual, value) }

  differences = pair_up(unmatched(expected, actual), unmatched(actual, expected))
  Comparison { expected, actual, differences }
}

// The figures that became others.
pub fn Comparison.changes(self) -> List<Counterparts> {
  @differences.filter_map(each => if each is :changed(pair) { some(pair) } else { none })
}

fn Difference.expected(self) -> read Figure? {
  match self {
    :changed(Counterparts { expected: figure, .. }) | :lost(figure) => figure
    :gained(_) => none
  }
}

fn Difference.actual(self) -> read Figure? {
  match self {
    :changed(Counterparts { actual: figure, .. }) | :gained(figure) => figure
    :lost(_) => none
  }
}

fn Difference.has(self, test: fn(Figure) -> Bool) -> Bool {
  match self {
    :changed(pair) => test(pair.expected) or test(pair.actual)
    :lost(figure) | :gained(figure) => test(figure)
  }
}

fn show(passage: Passage, figure: Figure) -> Text {
  doubt = if figure.may_be_amount { ", or an amount" } else { "" }
  "{passage.quote(figure.span)} ({figure.value}{doubt})"
}

fn Difference.message(self, source: Passage, translation: Passage) -> Text {
  match self {
    :changed(pair) => "{show(source, pair.expected)} became {show(translation, pair.actual)}"
    :lost(figure) => "{show(source, figure)} is missing"
    :gained(figure) => "{show(translation, figure)} was added"
  }
}

// A figure has no place if the other version has its value too, since any of the equal ones could
// then be the wrong one.
fn place_of(figure: read Figure?, other_values: Map<Value, Int>) -> Span? {
  if other_values.has((try figure).value) { none } else { figure?.span }
}

// Gives an alarm for each difference.
pub fn Comparison.alarms(
  self,
  source: Passage,
  translation: Passage,
  category: Category,
  severity: Severity,
) -> List<Alarm> {
  claim result.size == @differences.size
  claim every alarm in result {
    alarm.finding.category == category
      and alarm.hidden_by.is_empty()
      and (alarm.finding.severity == severity or alarm.finding.severity is :critical)
  }

  if @differences.is_empty() { return [] }
  (in_source, in_translation) = (tally(@expected), tally(@actual))

  // Of two equal references, the one that may be an amount could be the one that changed.
  doubtful = Set.of(
    [@expected, @actual].flat_map(
      figures => figures.filter(each => each.may_be_amount).map(each => each.value)
    )
  )
  @differences.map(difference => {
    finding = Finding {
      category,
      severity: if difference.has(each => each.may_be_amount) { :critical } else { severity },
      message: difference.message(source, translation),
      source: place_of(difference.expected(), in_translation),
      translation: place_of(difference.actual(), in_source),
      is_about_date: difference.has(each => each.value.unit is :date),
    }

    Alarm { finding, may_be_amount: difference.has(each => doubtful.has(each.value)) }
  })
}

// Gives each figure the value that its own counts as, if `values` has one.
pub fn restated(take figures: List<Figure>, values: Map<Value, Value>) -> List<Figure> {
  for edit figure in figures {
    if values.get(figure.value) is some(value) { figure.value = value }
  }

  figures
}
