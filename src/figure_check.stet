// Compares the figures of a clause with those of its translation.
import ./figures { Figure, Value }
import ./findings { Alarm, Category, Finding, Severity, Span, as_alarms }
import ./ordinals { check_ordinals }
import ./passages { Passage }
import ./rubric { CheckSeverities }
import ./swaps { Change, check_places }

// A figure that the other version lacks. `place` is none if the same value is also there with a
// partner, since either could then be the wrong one.
data Unmatched { value: Value, shown: Text, place: Span?, may_be_amount: Bool }

// A difference between the versions. At least one side is there.
data Mismatch { lost: Unmatched?, gained: Unmatched? }

spec fn times(figures: [Figure], value: Value) -> Int { figures.count(each => each.value == value) }

// Each amount is in both clauses equally often.
pub spec fn has_same_amounts(source: Passage, translation: Passage) -> Bool {
  every value: Value {
    if value.unit is :bare | :named(_) | :date {
      times(source.figures, value) == times(translation.figures, value)
    }
  }
}

spec fn times_as_duration(figures: [Figure], value: Value) -> Int {
  figures.count(each => each.value.unit is :time(_) and each.stated == value.number)
}

// Each amount of one clause is in the other as often, though a plain number may be a duration
// there.
spec fn has_amounts_of(passage: Passage, other: Passage) -> Bool {
  every value: Value {
    match value.unit {
      :named(_) | :date => times(other.figures, value) <= times(passage.figures, value)
      :bare => times(other.figures, value)
        <= times(passage.figures, value) + times_as_duration(passage.figures, value)
      :time(_) | :reference(_) => true
    }
  }
}

pub spec fn has_same_amounts_but_for_time(source: Passage, translation: Passage) -> Bool {
  has_amounts_of(source, translation) and has_amounts_of(translation, source)
}

fn tally(figures: [Figure]) -> Map<Value, Int> {
  claim every value: Value { (result.get(value) else 0) == times(figures, value) }

  var counts = Map<Value, Int>()
  for figure in figures { counts.increment(figure.value) }
  counts
}

fn show(passage: Passage, figure: Figure) -> Text {
  doubt = if figure.may_be_amount { ", or an amount" } else { "" }
  "{passage.quote(figure.span)} ({figure.value}{doubt})"
}

// Each of `others` can be the partner of one figure only.
fn unmatched(passage: Passage, figures: [Figure], others: [Figure]) -> List<Unmatched> {
  claim result.is_empty() == every value: Value { times(figures, value) <= times(others, value) }

  partners = tally(others)
  var seen = Map<Value, Int>(), found = List<Unmatched>()
  for at, figure in figures {
    invariant every value: Value { (seen.get(value) else 0) == times(figures[..at], value) }
    invariant found.is_empty()
      == every value: Value { times(figures[..at], value) <= times(others, value) }

    seen.increment(figure.value)
    if seen[figure.value] > (partners.get(figure.value) else 0) {
      place = if partners.has(figure.value) { none } else { some(figure.span) }
      found.push(Unmatched {
        value: figure.value,
        shown: show(passage, figure),
        place,
        may_be_amount: figure.may_be_amount,
      })
    }
  }

  found
}

// A figure that turned into another is one error and not two. Those in one unit are paired first.
fn pair_up(lost: [Unmatched], take gained: List<Unmatched>) -> List<Mismatch> {
  claim result.is_empty() == (lost.is_empty() and (old gained).is_empty())

  var mismatches = List<Mismatch>()
  for each in lost {
    at = gained.find_where(other => other.value.unit == each.value.unit)
    mismatches.push(Mismatch {
      lost: each,
      gained: if at is some(i) { gained.remove(i) } else { none },
    })
  }

  for edit mismatch in mismatches {
    if mismatch.gained is none and not gained.is_empty() { mismatch.gained = gained.remove(0) }
  }

  mismatches + gained.map(each => Mismatch { lost: none, gained: each })
}

fn Mismatch.message(self) -> Text {
  match (@lost, @gained) {
    (some(lost), some(gained)) => "{lost.shown} became {gained.shown}"
    (some(lost), none) => "{lost.shown} is missing"
    (none, some(gained)) => "{gained.shown} was added"
    (none, none) => panic("a mismatch has a side")
  }
}

fn Mismatch.may_be_amount(self) -> Bool {
  @lost?.may_be_amount == true or @gained?.may_be_amount == true
}

fn Mismatch.has_value_in(self, values: Set<Value>) -> Bool {
  (@lost is some(lost) and values.has(lost.value))
    or (@gained is some(gained) and values.has(gained.value))
}

fn Mismatch.as_finding(self, category: Category, severity: Severity) -> Finding {
  Finding {
    category,
    severity: if @may_be_amount() { :critical } else { severity },
    message: @message(),
    source: @lost?.place,
    translation: @gained?.place,
    is_about_date: @lost?.value.unit == :date or @gained?.value.unit == :date,
  }
}

// Reports the figures of one category that the other version lacks.
fn check_values(
  source: Passage,
  expected: [Figure],
  translation: Passage,
  actual: [Figure],
  category: Category,
  severity: Severity,
) -> List<Alarm> {
  claim result.is_empty() == every value: Value { times(expected, value) == times(actual, value) }
  claim every alarm in result {
    alarm.finding.category == category and alarm.hidden_by.is_empty()
  }

  mismatches =
    pair_up(unmatched(source, expected, actual), unmatched(translation, actual, expected))
  if mismatches.is_empty() { return [] }

  // Of two equal references, the one that may be an amount could be the one that changed.
  doubtful = Set.of((expected + actual).filter(each => each.may_be_amount).map(each => each.value))
  mismatches.map(each => Alarm {
    finding: each.as_finding(category, severity),
    may_be_amount: each.has_value_in(doubtful),
  })
}

// The values that `check_values` reports as having become others.
fn changed_values(
  source: Passage,
  expected: [Figure],
  translation: Passage,
  actual: [Figure],
) -> List<Change> {
  pair_up(unmatched(source, expected, actual), unmatched(translation, actual, expected))
    .filter_map(each => Change { from: (try each.lost).value, to: (try each.gained).value })
}

fn figures_of(passage: Passage, category: Category) -> List<Figure> {
  passage.figures.filter(figure => figure.value.unit.category() == category)
}

fn without_unit(duration: Figure) -> Figure {
  Figure { ..duration, value: Value { unit: :bare, number: duration.stated } }
}

// A duration in one version, and the plain number that stands for it in the other.
data UnitChange { duration: Figure, place: Span?, number: Unmatched }

spec fn times_without_unit(changes: [UnitChange], value: Value) -> Int {
  times(changes.map(change => without_unit(change.duration)), value)
}

// Finds the durations of this version that the other only has as plain numbers.
fn unit_changes(passage: Passage, other: Passage) -> List<UnitChange> {
  claim every value: Value {
    times_without_unit(result, value)
      <= if value.unit is :bare { times_as_duration(passage.figures, value) } else { 0 }
  }

  plain = other.figures.filter(figure => figure.value.unit is :bare)
  if plain.is_empty() { return [] }
  var numbers = unmatched(other, plain, passage.figures).group_by(each => each.value)
  var left = tally(passage.figures), changes = List<UnitChange>()
  partners = tally(other.figures)
  for duration in passage.figures {
    if duration.value.unit is not :time(_) { continue }
    if left[duration.value] <= (partners.get(duration.value) else 0) { continue }
    edit equal = numbers.get(without_unit(duration).value) else continue
    if equal.is_empty() { continue }
    left[duration.value] -= 1
    place = if partners.has(duration.value) { none } else { some(duration.span) }
    changes.push(UnitChange { duration, place, number: equal.remove(0) })
  }

  changes
}

// Takes the version that has the duration.
fn UnitChange.as_unmatched(self, passage: Passage) -> Unmatched {
  shown = show(passage, @duration)
  Unmatched { value: @duration.value, shown, place: @place, may_be_amount: false }
}

// Returns both versions' amounts, or their durations. A figure that gained or lost a unit of time
// is among them either way, with the value of its counterpart if need be.
fn with_changed_units(
  source: Passage,
  translation: Passage,
  changes: [Mismatch],
  category: Category,
) -> (List<Figure>, List<Figure>) {
  pairs = changes.filter_map(change => ((try change.lost).value, (try change.gained).value))
  (
    restated(source, category, Map.of_pairs(pairs)),
    restated(translation, category, Map.of(pairs, pair => (pair.1, pair.0))),
  )
}

fn restated(passage: Passage, category: Category, counterparts: Map<Value, Value>) -> List<Figure> {
  passage.figures.filter_map(figure => {
    if figure.value.unit.category() == category { return figure }
    Figure { ..figure, value: try counterparts.get(figure.value) }
  })
}

fn findings_of(alarms: [Alarm]) -> List<Finding> { alarms.map(alarm => alarm.finding) }

// Takes the durations of each version that are plain numbers in the other.
fn check_amounts(
  source: Passage,
  lost_unit: [UnitChange],
  translation: Passage,
  gained_unit: [UnitChange],
) -> List<Alarm> {
  claim result.any(alarm => alarm.finding.category is :amount and alarm.hidden_by.is_empty())
    or every value: Value {
      if value.unit is :bare | :named(_) | :date {
        times(source.figures, value) + times_without_unit(lost_unit, value)
          == times(translation.figures, value) + times_without_unit(gained_unit, value)
      }
    }

  (expected, actual) = (figures_of(source, :amount), figures_of(translation, :amount))
  changed = check_values(
    source,
    expected + lost_unit.map(change => without_unit(change.duration)),
    translation,
    actual + gained_unit.map(change => without_unit(change.duration)),
    :amount,
    :critical,
  )
  if not changed.is_empty() { return changed }
  check_places(source, expected, translation, actual, :critical, hidden_by: [])
}

pub fn check_figures(
  source: Passage,
  translation: Passage,
  severities: CheckSeverities,
) -> List<Alarm> {
  claim has_same_amounts_but_for_time(source, translation)
    or result.any(alarm => alarm.finding.category is :amount and alarm.hidden_by.is_empty())
  claim has_same_amounts(source, translation)
    or result.any(alarm => alarm.finding.blocks() and alarm.hidden_by.is_empty())

  (lost_unit, gained_unit) = (unit_changes(source, translation), unit_changes(translation, source))
  changes = lost_unit.map(each => Mismatch { lost: each.as_unmatched(source), gained: each.number })
    + gained_unit.map(each => Mismatch {
      lost: each.number,
      gained: each.as_unmatched(translation),
    })

  of_changes = changes.map(each => each.as_finding(:duration, :critical))
  amounts = check_amounts(source, lost_unit, translation, gained_unit)

  // A duration that's a plain number in the other version has that for its partner.
  before = figures_of(source, :duration) + gained_unit.map(change => change.duration)
  after = figures_of(translation, :duration) + lost_unit.map(change => change.duration)
  durations = as_alarms(of_changes)
    + check_values(source, before, translation, after, :duration, severities.duration)

  // Such a figure has to keep its place too. If it swapped as an amount, that's the one error.
  var swaps = List<Alarm>()
  if amounts.is_empty() and not changes.is_empty() {
    (expected, actual) = with_changed_units(source, translation, changes, :amount)
    swaps = check_places(source, expected, translation, actual, :critical, hidden_by: of_changes)
  }

  unswapped = if swaps.is_empty() { changes[..] } else { [] }
  (expected, actual) = with_changed_units(source, translation, unswapped, :duration)
  swaps += check_places(
    source,
    expected,
    translation,
    actual,
    severities.duration,
    findings_of(durations),
    if durations.is_empty() { [] } else { changed_values(source, before, translation, after) },
  )

  // These hide no swap, since an ordinal isn't among the durations that keep their order.
  ordinals = check_ordinals(source, translation, severities.duration, not amounts.is_empty())

  references = check_values(
    source,
    figures_of(source, :reference),
    translation,
    figures_of(translation, :reference),
    :reference,
    severities.reference,
  )
  prove changes.is_empty()
    or durations.any(alarm => alarm.finding.blocks() and alarm.hidden_by.is_empty())
  prove if changes.is_empty() {
    has_same_amounts(source, translation)
      or amounts.any(alarm => alarm.finding.category is :amount and alarm.hidden_by.is_empty())
  }

  amounts + durations + swaps + ordinals + references
}
