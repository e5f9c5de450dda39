// Checks that an ordinal keeps its unit of time, as in "ab dem 31. Tag". Its number is compared
// with the amounts.
import ./comparisons { Counterparts, compare }
import ./figures { Figure }
import ./findings { Alarm, Finding, Severity, as_alarms }
import ./passages { Passage }
import ./swaps { displaced_in_order, leave_out }
import ./values { Unit, Value }

// Returns the ordinals, each with any unit of time in its value and its span.
fn ordinals_of(passage: Passage) -> List<Figure> {
  passage.figures.filter_map(figure => {
    ordinal = try figure.ordinal
    Figure { ..figure, value: Value { ..figure.value, unit: ordinal.unit }, span: ordinal.span }
  })
}

// The unit of each ordinal, in the order of the text.
pub fn ordinal_units(passage: Passage) -> List<Unit> {
  passage.figures.filter_map(figure => figure.ordinal?.unit)
}

fn has_unit(ordinal: Figure) -> Bool { ordinal.value.unit is :time(_) }

// Takes equally many ordinals with one number. They keep their order, unless they moved along with
// their terms or conditions.
fn changed_in_place(
  source: Passage,
  take expected: List<Figure>,
  translation: Passage,
  take actual: List<Figure>,
) -> List<Counterparts> {
  var changed = List<Counterparts>()
  loop {
    pairs = displaced_in_order(source, expected, translation, actual)
    if pairs.is_empty() { return changed }
    changed.extend(pairs.filter(pair => has_unit(pair.expected) and has_unit(pair.actual)))
    leave_out(pairs, edit expected, edit actual)
  }
}

pub fn check_ordinals(source: Passage, translation: Passage, severity: Severity) -> List<Alarm> {
  (expected, actual) = (ordinals_of(source), ordinals_of(translation))
  by_number = actual.group_by(ordinal => ordinal.value.content)
  var changed = List<Counterparts>()
  for number, own in expected.group_by(ordinal => ordinal.value.content) {
    others = by_number.get(number) else continue
    changed += if own.size == others.size {
      changed_in_place(source, own, translation, others)
    } else {
      // Their places then don't say which go together.
      compare(own.filter(has_unit), others.filter(has_unit)).changes()
    }
  }

  as_alarms(changed.map(pair => Finding {
    category: :duration,
    severity,
    message: "{source.quote(pair.expected.span)} became {translation.quote(pair.actual.span)}",
    source: pair.expected.span,
    translation: pair.actual.span,
  }))
}
