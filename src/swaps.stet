// Finds figures that are all there, but have traded places, as a deductible might with a limit.
import ./figures { Figure, Unit }
import ./findings { Finding, Severity, Span }
import ./guide { Passage }
import ./phrases { Mention }

// A figure of the source, and the one that stands in its place in the translation.
data Counterparts { expected: Figure, actual: Figure }

// Names each figure by the last mention between it and the figure before. It leaves out those that
// this gives no name of their own.
fn by_label(figures: [Figure], mentions: [Mention<Text>]) -> Map<Text, Figure> {
  var labeled = Map<Text, Figure>(), shared = Set<Text>(), previous_end = 0
  for figure in figures {
    earlier = mentions[..mentions.partition_point(each => each.span.end <= figure.span.start)]
    if earlier.last() is some(label) and label.span.start >= previous_end {
      if labeled.has(label.meaning) { shared.add(label.meaning) }
      labeled[label.meaning] = figure
    }

    previous_end = figure.span.end
  }

  labeled.retain((label, _) => not shared.has(label))
  labeled
}

fn Counterparts.differ(self) -> Bool { @expected.value != @actual.value }

// Returns the figures that their labels show to be displaced, or none if the labels don't settle
// it. They do if all `count` figures have one, or if some have traded their figures among
// themselves. Labels that only seem to have shifted may be ones that follow their figures.
fn displaced_by_label(
  expected: Map<Text, Figure>,
  actual: Map<Text, Figure>,
  count: Size,
) -> List<Counterparts>? {
  pairs = expected.filter_map((label, figure) => Counterparts {
    expected: figure,
    actual: try actual.get(label),
  })

  moved = pairs.filter(pair => pair.differ())
  lost = Set.of(moved.map(pair => pair.expected.value))
  gained = Set.of(moved.map(pair => pair.actual.value))
  if pairs.size == count or (not moved.is_empty() and lost == gained) { moved } else { none }
}

fn term_labels(passage: Passage) -> List<Mention<Text>> {
  passage.terms.map(each => Mention { meaning: each.meaning.term, span: each.span })
}

// Takes the figures in one unit. A translator may reorder them along with the terms or conditions
// that they follow. With no such evidence, a new order can't be told from a swap, and counts as
// one.
fn displaced(
  source: Passage,
  expected: [Figure],
  translation: Passage,
  actual: [Figure],
) -> List<Counterparts> {
  require expected.size == actual.size

  displaced_by_label(
    by_label(expected, term_labels(source)),
    by_label(actual, term_labels(translation)),
    expected.size,
  )
    else displaced_by_label(
      by_label(expected, source.conditions),
      by_label(actual, translation.conditions),
      expected.size,
    )
    else List
      .filled_by(expected.size, at => Counterparts { expected: expected[at], actual: actual[at] })
      .filter(pair => pair.differ())
}

fn group_by_unit(figures: [Figure]) -> Map<Unit, List<Figure>> {
  figures.filter(figure => figure.value.number is not none).group_by(figure => figure.value.unit)
}

fn span_around(spans: [Span]) -> Span? {
  Span {
    start: try spans.map(span => span.start).min(),
    end: try spans.map(span => span.end).max(),
  }
}

// Takes two lists with the same values, and gives one finding for each unit that has a swap.
pub fn check_places(
  source: Passage,
  expected: [Figure],
  translation: Passage,
  actual: [Figure],
  severity: Severity,
) -> List<Finding> {
  translated = group_by_unit(actual)
  var findings = List<Finding>()
  for unit, figures in group_by_unit(expected) {
    pairs = displaced(source, figures, translation, translated[unit])
    first = pairs.first() else continue
    intruder = translation.quote(first.actual.span)
    findings.push(Finding {
      category: unit.category(),
      severity,
      message: "{intruder} stands in the place of {source.quote(first.expected.span)}",
      source: span_around(pairs.map(pair => pair.expected.span)),
      translation: span_around(pairs.map(pair => pair.actual.span)),
    })
  }

  findings
}
