// Compares the figures of a clause with those of its translation.
import ./comparisons { compare, times }
import ./findings { Alarm, Finding, Severity }
import ./ordinals { check_ordinals, ordinal_units }
import ./passages { Passage }
import ./rubric { CheckSeverities }
import ./swaps { check_places }
import ./unit_changes {
  UnitChanges, find_unit_changes, times_as_duration, times_in_source, times_in_translation,
}
import ./values { Value }

// Each amount is in both clauses equally often.
pub spec fn has_same_amounts(source: Passage, translation: Passage) -> Bool {
  every value: Value {
    if value.unit is :bare | :named(_) | :date {
      times(source.figures, value) == times(translation.figures, value)
    }
  }
}

// Each amount of one clause is in the other as often, though a plain number may be a duration
// there.
spec fn has_amounts_of(passage: Passage, other: Passage) -> Bool {
  every value: Value {
    match value.unit {
      :named(_) | :date => times(other.figures, value) <= times(passage.figures, value)
      :bare => times(other.figures, value)
        <= times(passage.figures, value) + times_as_duration(passage.figures, value)
      :time(_) | :reference(_) => true
    }
  }
}

pub spec fn has_same_amounts_but_for_time(source: Passage, translation: Passage) -> Bool {
  has_amounts_of(source, translation) and has_amounts_of(translation, source)
}

fn findings_of(alarms: [Alarm]) -> List<Finding> { alarms.map(alarm => alarm.finding) }

// The amounts' places are only checked if their values all agree.
fn check_amounts(source: Passage, translation: Passage, unit_changes: UnitChanges) -> List<Alarm> {
  claim result.any(alarm => alarm.finding.category is :amount and alarm.hidden_by.is_empty())
    or every value: Value {
      if value.unit is :bare | :named(_) | :date {
        times(source.figures, value) + times_in_translation(unit_changes.pairs, value)
          == times(translation.figures, value) + times_in_source(unit_changes.pairs, value)
      }
    }

  (expected, actual) = unit_changes.with_partners(source, translation, :amount)
  changed = compare(expected, actual).alarms(source, translation, :amount, :critical)
  if not changed.is_empty() { return changed }
  check_places(
    source,
    source.figures_of(:amount),
    translation,
    translation.figures_of(:amount),
    :critical,
    hidden_by: [],
  )
}

// A number that gained or lost a unit of time has to keep its place among the plain numbers. Such a
// swap waits behind the changes of unit, and isn't looked for if the amounts have an error already.
fn check_number_places(
  source: Passage,
  translation: Passage,
  unit_changes: UnitChanges,
  amounts: [Alarm],
) -> List<Alarm> {
  if unit_changes.pairs.is_empty() or not amounts.is_empty() { return [] }
  (expected, actual) = unit_changes.in_place(source, translation, :amount)
  check_places(source, expected, translation, actual, :critical, findings_of(unit_changes.alarms))
}

// Reports the durations that changed, and then the swaps that wait behind those: first the given
// ones of numbers, and then those of durations.
fn check_durations(
  source: Passage,
  translation: Passage,
  unit_changes: UnitChanges,
  number_swaps: [Alarm],
  severity: Severity,
) -> List<Alarm> {
  claim every alarm in unit_changes.alarms { result.has(alarm) }

  (before, after) = unit_changes.with_partners(source, translation, :duration)
  comparison = compare(before, after)
  changed = unit_changes.alarms + comparison.alarms(source, translation, :duration, severity)

  // A figure that changed its unit and swapped as a number doesn't also swap as a duration.
  (expected, actual) = if number_swaps.is_empty() {
    unit_changes.in_place(source, translation, :duration)
  } else {
    (source.figures_of(:duration), translation.figures_of(:duration))
  }

  swaps = check_places(
    source,
    expected,
    translation,
    actual,
    severity,
    findings_of(changed),
    comparison.changes(),
  )
  changed + number_swaps + swaps
}

// If ordinals only changed or traded their numbers, the amounts have the one error. These alarms
// hide no swap, since an ordinal isn't among the durations that keep their order.
fn check_ordinal_units(
  source: Passage,
  translation: Passage,
  amounts: [Alarm],
  severity: Severity,
) -> List<Alarm> {
  if not amounts.is_empty() and ordinal_units(source) == ordinal_units(translation) { return [] }
  check_ordinals(source, translation, severity)
}

fn check_references(source: Passage, translation: Passage, severity: Severity) -> List<Alarm> {
  (expected, actual) = (source.figures_of(:reference), translation.figures_of(:reference))
  compare(expected, actual).alarms(source, translation, :reference, severity)
}

pub fn check_figures(
  source: Passage,
  translation: Passage,
  severities: CheckSeverities,
) -> List<Alarm> {
  claim has_same_amounts_but_for_time(source, translation)
    or result.any(alarm => alarm.finding.category is :amount and alarm.hidden_by.is_empty())
  claim has_same_amounts(source, translation)
    or result.any(alarm => alarm.finding.blocks() and alarm.hidden_by.is_empty())

  unit_changes = find_unit_changes(source, translation)
  amounts = check_amounts(source, translation, unit_changes)
  number_swaps = check_number_places(source, translation, unit_changes, amounts)
  durations = check_durations(source, translation, unit_changes, number_swaps, severities.duration)
  ordinals = check_ordinal_units(source, translation, amounts, severities.duration)
  references = check_references(source, translation, severities.reference)
  amounts + durations + ordinals + references
}
