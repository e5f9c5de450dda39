// Finds figures that are all there, but have traded places, as a deductible might with a limit.
import graph { UnionFind }
import ./comparisons { Counterparts, restated }
import ./figures { Figure }
import ./findings { Alarm, Finding, Severity, Span, as_alarms }
import ./labels {
  Label, Tie, condition_labels, term_labels, ties_to_label_after, ties_to_label_before,
  ties_to_labels_in_segment,
}
import ./partners { keep_partners }
import ./passages { Passage }
import ./values { Value }

// Whether these figures have changed places among themselves.
fn have_traded(moved: [Counterparts]) -> Bool {
  lost = Set.of(moved.map(pair => pair.expected.value))
  gained = Set.of(moved.map(pair => pair.actual.value))
  not moved.is_empty() and lost == gained
}

// Returns the figures that their labels show to be displaced, or none if the labels don't settle
// it. They do if all `count` figures have one, or if some have traded their figures among
// themselves. Labels that only seem to have shifted may be ones that follow their figures.
fn displaced_by_label_before(expected: [Tie], actual: [Tie], count: Size) -> List<Counterparts>? {
  by_label = Map.of(actual, tie => (tie.label, tie))
  pairs = expected.filter_map(tie => Counterparts {
    expected: tie.figure,
    actual: (try by_label.get(tie.label)).figure,
  })

  moved = pairs.filter(pair => pair.differ())
  if pairs.size == count or have_traded(moved) { moved } else { none }
}

// Takes figures that have to keep their order. A translator may reorder them along with the terms
// or conditions that they follow. With no such evidence, a new order can't be told from a swap, and
// counts as one.
pub fn displaced_in_order(
  source: Passage,
  expected: [Figure],
  translation: Passage,
  actual: [Figure],
) -> List<Counterparts> {
  require expected.size == actual.size

  displaced_by_label_before(
    ties_to_label_before(expected, term_labels(source)),
    ties_to_label_before(actual, term_labels(translation)),
    expected.size,
  )
    else displaced_by_label_before(
      ties_to_label_before(expected, condition_labels(source)),
      ties_to_label_before(actual, condition_labels(translation)),
      expected.size,
    )
    else List
      .filled_by(expected.size, at => Counterparts { expected: expected[at], actual: actual[at] })
      .filter(pair => pair.differ())
}

// Returns the figures of those ties that `others` has no partner for.
fn broken(own: [Tie], others: [Tie]) -> Map<Label, List<Figure>> {
  var partners = Map<(Label, Value), Int>(), figures = Map<Label, List<Figure>>()
  for tie in others { partners.increment((tie.label, tie.figure.value)) }
  for tie in own {
    edit left = partners.get_or_insert((tie.label, tie.figure.value), 0)
    if left > 0 { left -= 1 } else { figures.get_or_insert(tie.label, []).push(tie.figure) }
  }

  figures
}

// The figures that one label lost in the translation, and those that it has instead.
data Exchange { lost: List<Figure>, gained: List<Figure> }

fn find_exchanges(expected: [Tie], actual: [Tie]) -> List<Exchange> {
  gained = broken(actual, expected)
  broken(expected, actual)
    .filter_map((label, lost) => Exchange { lost, gained: try gained.get(label) })
}

fn Exchange.pairs(self) -> List<Counterparts> {
  List.filled_by(min(@lost.size, @gained.size), at => Counterparts {
    expected: @lost[at],
    actual: @gained[at],
  })
}

// Leaves out figures until the rest have traded among themselves, or none is left, and pairs those.
fn trades_among(take exchanges: List<Exchange>) -> List<Counterparts> {
  loop {
    lost = Set.of(exchanges.flat_map(each => each.lost.map(figure => figure.value)))
    gained = Set.of(exchanges.flat_map(each => each.gained.map(figure => figure.value)))
    if lost == gained { return exchanges.flat_map(each => each.pairs()) }
    for edit each in exchanges {
      each.lost.retain(figure => gained.has(figure.value))
      each.gained.retain(figure => lost.has(figure.value))
    }

    exchanges.retain(each => not each.lost.is_empty() and not each.gained.is_empty())
  }
}

// A segment ties a label to its figure on either side and in any unit. But a translator may cut the
// segments differently, so only a trade counts.
fn displaced_in_segments(
  source: Passage,
  expected: [Figure],
  translation: Passage,
  actual: [Figure],
) -> List<Counterparts> {
  by_terms = find_exchanges(
    ties_to_labels_in_segment(source, expected, term_labels(source)),
    ties_to_labels_in_segment(translation, actual, term_labels(translation)),
  ).flat_map(each => each.pairs())
  if have_traded(by_terms) { return by_terms }

  // A figure often has several conditions, as in "höchstens CHF 500 pro Jahr", and one that's kept
  // or merely moved mustn't hide a trade of the others. Here figures are left out in pairs.
  by_conditions = find_exchanges(
    ties_to_labels_in_segment(source, expected, condition_labels(source)),
    ties_to_labels_in_segment(translation, actual, condition_labels(translation)),
  ).flat_map(each => each.pairs())
  trades_among(by_conditions.map(pair => Exchange { lost: [pair.expected], gained: [pair.actual] }))
}

// Finds figures that traded what follows them, which they may do inside one segment. A label that
// only went to its figure's other side is left out before any are paired, so that it hides no
// trade.
fn displaced_by_label_after(
  source: Passage,
  expected: [Figure],
  translation: Passage,
  actual: [Figure],
) -> List<Counterparts> {
  trades_among(
    find_exchanges(ties_to_label_after(source, expected), ties_to_label_after(translation, actual))
  )
}

fn span_around(spans: [Span]) -> Span? {
  Span {
    start: try spans.map(span => span.start).min(),
    end: try spans.map(span => span.end).max(),
  }
}

// The figures that traded places in one error.
type Swap = List<Counterparts>

// The swaps that are found together.
type Round = List<Swap>

// Takes two lists with the same values, and gives a swap for each unit that has one. If none has,
// there may still be one that only the segments show, or else the words that follow the figures.
//
// Saved dismissals depend on that order, and on the order of a swap's pairs. Each search may pair
// the figures differently, and a finding's id comes from its first pair and its places. So a new
// search has to come last.
fn find_swaps(
  source: Passage,
  expected: [Figure],
  translation: Passage,
  actual: [Figure],
) -> Round {
  by_unit = actual.group_by(figure => figure.value.unit)
  var swaps = expected
    .group_by(figure => figure.value.unit)
    .map((unit, figures) => displaced_in_order(source, figures, translation, by_unit[unit]))
  if swaps.all(pairs => pairs.is_empty()) {
    swaps = [displaced_in_segments(source, expected, translation, actual)]
  }

  if swaps.all(pairs => pairs.is_empty()) {
    swaps = [displaced_by_label_after(source, expected, translation, actual)]
  }

  swaps.filter(pairs => not pairs.is_empty())
}

fn swap_finding(
  source: Passage,
  translation: Passage,
  pairs: [Counterparts],
  severity: Severity,
) -> Finding {
  require pairs.size > 0

  first = pairs[0]
  intruder = translation.quote(first.actual.span)
  Finding {
    category: first.expected.value.unit.category(),
    severity,
    message: "{intruder} stands in the place of {source.quote(first.expected.span)}",
    source: span_around(pairs.map(pair => pair.expected.span)),
    translation: span_around(pairs.map(pair => pair.actual.span)),
    is_about_date: pairs.any(pair => pair.expected.value.unit is :date),
  }
}

// Where some displaced figures stand in each version.
data Places { expected: Set<Span>, actual: Set<Span> }

fn places_of(moved: [Counterparts]) -> Places {
  Places {
    expected: Set.of(moved.map(pair => pair.expected.span)),
    actual: Set.of(moved.map(pair => pair.actual.span)),
  }
}

fn Places.has_both(self, pair: Counterparts) -> Bool {
  @expected.has(pair.expected.span) and @actual.has(pair.actual.span)
}

pub fn leave_out(moved: [Counterparts], edit expected: List<Figure>, edit actual: List<Figure>) {
  places = places_of(moved)
  expected.retain(figure => not places.expected.has(figure.span))
  actual.retain(figure => not places.actual.has(figure.span))
}

// Checks those of the figures that both versions have. Behind each swap, it checks the rest again.
fn find_rounds(
  source: Passage,
  take expected: List<Figure>,
  translation: Passage,
  take actual: List<Figure>,
) -> List<Round> {
  expected.retain(figure => figure.value.content is not :no_number)
  actual.retain(figure => figure.value.content is not :no_number)
  var rounds = List<Round>()
  while expected.size >= 2 {
    keep_partners(edit expected, edit actual)
    swaps = find_swaps(source, expected, translation, actual)
    if swaps.is_empty() { break }
    leave_out(swaps.flat_map(pairs => pairs), edit expected, edit actual)
    rounds.push(swaps)
  }

  rounds
}

// A figure that became another can only be placed once both versions give it the same value.
// Returns the ways to do that: by the source's values, which place it in its old unit, and by the
// translation's, which place it in its new one. There's no telling which of several equal figures
// changed, so changes that share a value count as one.
fn restatements(changes: [Counterparts]) -> List<Map<Value, Value>> {
  if changes.is_empty() { return [] }
  var first_changes = Map<Value, Size>(), linked = UnionFind.new()
  for at, change in changes {
    for value in [change.expected.value, change.actual.value] {
      _ = linked.union(first_changes.get_or_insert(value, at), at)
    }
  }

  var as_in_source = Map<Value, Value>(), as_translated = Map<Value, Value>()
  for value, at in first_changes {
    change = changes[linked.find(at)]
    as_in_source[value] = change.expected.value
    as_translated[value] = change.actual.value
  }

  [as_in_source, as_translated]
}

// Keeps of these rounds just the pairs that have a restated figure, and that no earlier round
// reports.
fn further_rounds(
  take rounds: List<Round>,
  values: Map<Value, Value>,
  earlier: [Round],
) -> List<Round> {
  reported = places_of(earlier.flat_map(round => round.flat_map(swap => swap)))
  for edit round in rounds {
    for edit swap in round {
      swap.retain(
        pair => (values.has(pair.expected.value) or values.has(pair.actual.value))
          and not reported.has_both(pair)
      )
    }

    round.retain(swap => not swap.is_empty())
  }

  rounds.retain(round => not round.is_empty())
  rounds
}

// Each swap waits behind those that were found before it. `changes` has the figures that became
// others. Their swaps come last, in rounds of their own, so that a dismissal of another swap
// neither lapses nor covers them.
pub fn check_places(
  source: Passage,
  expected: [Figure],
  translation: Passage,
  actual: [Figure],
  severity: Severity,
  hidden_by: [Finding],
  changes: [Counterparts] = [],
) -> List<Alarm> {
  var rounds = find_rounds(source, copy expected, translation, copy actual)
  for values in restatements(changes) {
    (before, after) = (restated(copy expected, values), restated(copy actual, values))
    rounds += further_rounds(find_rounds(source, before, translation, after), values, rounds)
  }

  var alarms = List<Alarm>(), earlier = copy hidden_by
  for swaps in rounds {
    findings = swaps.map(pairs => swap_finding(source, translation, pairs, severity))
    alarms.append(as_alarms(findings, earlier))
    earlier = findings
  }

  alarms
}
