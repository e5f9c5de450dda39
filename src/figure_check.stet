// Compares the figures of a clause with those of its translation.
import ./figures { Figure, Value }
import ./findings { Alarm, Category, Finding, Severity, Span }
import ./guide { Passage }
import ./swaps { check_places }

// A figure that the other version lacks. `place` is none if the same value is also there with a
// partner, since either could then be the wrong one.
data Unmatched { value: Value, shown: Text, place: Span?, may_be_amount: Bool }

// A difference between the versions. At least one side is there.
data Mismatch { lost: Unmatched?, gained: Unmatched? }

spec fn times(figures: [Figure], value: Value) -> Int { figures.count(each => each.value == value) }

// Each amount is in both clauses equally often.
pub spec fn has_same_amounts(source: Passage, translation: Passage) -> Bool {
  every value: Value {
    if value.unit is :bare | :named(_) | :date {
      times(source.figures, value) == times(translation.figures, value)
    }
  }
}

fn tally(figures: [Figure]) -> Map<Value, Int> {
  claim every value: Value { (result.get(value) else 0) == times(figures, value) }

  var counts = Map<Value, Int>()
  for figure in figures { counts.increment(figure.value) }
  counts
}

fn show(passage: Passage, figure: Figure) -> Text {
  doubt = if figure.may_be_amount { ", or an amount" } else { "" }
  "{passage.quote(figure.span)} ({figure.value}{doubt})"
}

// Each of `others` can be the partner of one figure only.
fn unmatched(passage: Passage, figures: [Figure], others: [Figure]) -> List<Unmatched> {
  claim result.is_empty() == every value: Value { times(figures, value) <= times(others, value) }

  partners = tally(others)
  var seen = Map<Value, Int>(), found = List<Unmatched>()
  for at, figure in figures {
    invariant every value: Value { (seen.get(value) else 0) == times(figures[..at], value) }
    invariant found.is_empty()
      == every value: Value { times(figures[..at], value) <= times(others, value) }

    seen.increment(figure.value)
    if seen[figure.value] > (partners.get(figure.value) else 0) {
      place = if partners.has(figure.value) { none } else { some(figure.span) }
      found.push(Unmatched {
        value: figure.value,
        shown: show(passage, figure),
        place,
        may_be_amount: figure.may_be_amount,
      })
    }
  }

  found
}

// A figure that turned into another is one error and not two. Those in one unit are paired first.
fn pair_up(lost: [Unmatched], take gained: List<Unmatched>) -> List<Mismatch> {
  claim result.is_empty() == (lost.is_empty() and (old gained).is_empty())

  var mismatches = List<Mismatch>()
  for each in lost {
    at = gained.find_where(other => other.value.unit == each.value.unit)
    mismatches.push(Mismatch {
      lost: each,
      gained: if at is some(i) { gained.remove(i) } else { none },
    })
  }

  for edit mismatch in mismatches {
    if mismatch.gained is none and not gained.is_empty() { mismatch.gained = gained.remove(0) }
  }

  mismatches + gained.map(each => Mismatch { lost: none, gained: each })
}

fn Mismatch.message(self) -> Text {
  match (@lost, @gained) {
    (some(lost), some(gained)) => "{lost.shown} became {gained.shown}"
    (some(lost), none) => "{lost.shown} is missing"
    (none, some(gained)) => "{gained.shown} was added"
    (none, none) => panic("a mismatch has a side")
  }
}

fn Mismatch.may_be_amount(self) -> Bool {
  @lost?.may_be_amount == true or @gained?.may_be_amount == true
}

fn Mismatch.has_value_in(self, values: Set<Value>) -> Bool {
  (@lost is some(lost) and values.has(lost.value))
    or (@gained is some(gained) and values.has(gained.value))
}

fn Mismatch.as_finding(self, category: Category, severity: Severity) -> Finding {
  Finding {
    category,
    severity: if @may_be_amount() { :critical } else { severity },
    message: @message(),
    source: @lost?.place,
    translation: @gained?.place,
    is_about_date: @lost?.value.unit == :date or @gained?.value.unit == :date,
  }
}

// Checks the figures of one category.
pub fn check_figures(
  source: Passage,
  translation: Passage,
  category: Category,
  severity: Severity,
) -> List<Alarm> {
  claim if category is :amount and not has_same_amounts(source, translation) {
    result.any(alarm => alarm.finding.category is :amount)
  }

  expected = source.figures.filter(figure => figure.value.unit.category() == category)
  actual = translation.figures.filter(figure => figure.value.unit.category() == category)
  mismatches =
    pair_up(unmatched(source, expected, actual), unmatched(translation, actual, expected))

  // Of two equal references, the one that may be an amount could be the one that changed.
  doubtful = Set.of((expected + actual).filter(each => each.may_be_amount).map(each => each.value))
  alarms = mismatches.map(each => Alarm {
    finding: each.as_finding(category, severity),
    may_be_amount: each.has_value_in(doubtful),
  })

  if category is :reference { return alarms }
  hidden_by = alarms.map(alarm => alarm.finding)
  alarms + check_places(source, expected, translation, actual, severity, hidden_by)
}
