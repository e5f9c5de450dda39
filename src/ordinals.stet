// Checks that an ordinal keeps its unit of time, as in "ab dem 31. Tag". Its number is compared
// with the amounts.
import ./comparisons { Counterparts }
import ./figures { Figure, Value }
import ./findings { Alarm, Finding, Severity, as_alarms }
import ./passages { Passage }
import ./swaps { displaced_in_order, leave_out }

// Returns the ordinals, each with any unit of time in its value and its span.
fn ordinals_of(passage: Passage) -> List<Figure> {
  passage.figures.filter_map(figure => {
    ordinal = try figure.ordinal
    Figure { ..figure, value: Value { ..figure.value, unit: ordinal.unit }, span: ordinal.span }
  })
}

fn has_unit(ordinal: Figure) -> Bool { ordinal.value.unit is :time(_) }

// Takes equally many ordinals with one number. They keep their order, unless they moved along with
// their terms or conditions.
fn changed_in_place(
  source: Passage,
  take expected: List<Figure>,
  translation: Passage,
  take actual: List<Figure>,
) -> List<Counterparts> {
  var changed = List<Counterparts>()
  loop {
    pairs = displaced_in_order(source, expected, translation, actual)
    if pairs.is_empty() { return changed }
    changed.extend(pairs.filter(pair => has_unit(pair.expected) and has_unit(pair.actual)))
    leave_out(pairs, edit expected, edit actual)
  }
}

// Where one version has more ordinals with a number, their places don't say which go together.
fn changed_anywhere(expected: [Figure], actual: [Figure]) -> List<Counterparts> {
  var lost = List<Figure>(), gained = actual.filter(has_unit)
  for ordinal in expected.filter(has_unit) {
    if gained.find_where(other => other.value == ordinal.value) is some(at) {
      _ = gained.remove(at)
    } else {
      lost.push(ordinal)
    }
  }

  List.filled_by(min(lost.size, gained.size), at => Counterparts {
    expected: lost[at],
    actual: gained[at],
  })
}

pub fn check_ordinals(
  source: Passage,
  translation: Passage,
  severity: Severity,
  has_amount_error: Bool,
) -> List<Alarm> {
  (expected, actual) = (ordinals_of(source), ordinals_of(translation))

  // If just the numbers changed or traded places, that's the one error.
  keeps_units = expected.map(each => each.value.unit) == actual.map(each => each.value.unit)
  if has_amount_error and keeps_units { return [] }

  by_number = actual.group_by(ordinal => ordinal.value.number)
  var changed = List<Counterparts>()
  for number, own in expected.group_by(ordinal => ordinal.value.number) {
    others = by_number.get(number) else continue
    changed += if own.size == others.size {
      changed_in_place(source, own, translation, others)
    } else {
      changed_anywhere(own, others)
    }
  }

  as_alarms(changed.map(pair => Finding {
    category: :duration,
    severity,
    message: "{source.quote(pair.expected.span)} became {translation.quote(pair.actual.span)}",
    source: pair.expected.span,
    translation: pair.actual.span,
  }))
}
