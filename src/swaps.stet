// Finds figures that are all there, but have traded places, as a deductible might with a limit.
import ./figures { Figure, Unit }
import ./findings { Finding, Severity, Span }
import ./guide { Passage }
import ./phrases { Mention }

// A figure of the source, and the one that stands in its place in the translation.
data Counterparts { expected: Figure, actual: Figure }

// Names each figure by the last mention between it and the figure before. Returns none unless that
// gives each a name of its own.
fn by_label(figures: [Figure], mentions: [Mention<Text>]) -> Map<Text, Figure>? {
  var labeled = Map<Text, Figure>(), previous_end = 0
  for figure in figures {
    earlier = mentions[..mentions.partition_point(each => each.span.end <= figure.span.start)]
    label = try earlier.last()
    if label.span.start < previous_end or labeled.has(label.meaning) { return none }
    labeled[label.meaning] = figure
    previous_end = figure.span.end
  }

  labeled
}

fn pair_by_label(expected: Map<Text, Figure>?, actual: Map<Text, Figure>?) -> List<Counterparts>? {
  candidates = try actual
  var pairs = List<Counterparts>()
  for label, figure in try expected {
    pairs.push(Counterparts { expected: figure, actual: try candidates.get(label) })
  }

  pairs
}

fn term_labels(passage: Passage) -> List<Mention<Text>> {
  passage.terms.map(each => Mention { meaning: each.meaning.term, span: each.span })
}

// Takes the figures in one unit. A translator may reorder them along with the terms or conditions
// that they follow. With no such evidence, a new order can't be told from a swap, and counts as
// one.
fn displaced(
  source: Passage,
  expected: [Figure],
  translation: Passage,
  actual: [Figure],
) -> List<Counterparts> {
  require expected.size == actual.size

  pairs = pair_by_label(
    by_label(expected, term_labels(source)),
    by_label(actual, term_labels(translation)),
  )
    else pair_by_label(
      by_label(expected, source.conditions),
      by_label(actual, translation.conditions),
    )
    else List.filled_by(expected.size, at => Counterparts {
      expected: expected[at],
      actual: actual[at],
    })

  pairs.filter(pair => pair.expected.value != pair.actual.value)
}

fn group_by_unit(figures: [Figure]) -> Map<Unit, List<Figure>> {
  figures.filter(figure => figure.value.number is not none).group_by(figure => figure.value.unit)
}

fn span_around(spans: [Span]) -> Span? {
  Span {
    start: try spans.map(span => span.start).min(),
    end: try spans.map(span => span.end).max(),
  }
}

// Takes two lists with the same values, and gives one finding for each unit that has a swap.
pub fn check_places(
  source: Passage,
  expected: [Figure],
  translation: Passage,
  actual: [Figure],
  severity: Severity,
) -> List<Finding> {
  translated = group_by_unit(actual)
  var findings = List<Finding>()
  for unit, figures in group_by_unit(expected) {
    pairs = displaced(source, figures, translation, translated[unit])
    first = pairs.first() else continue
    intruder = translation.quote(first.actual.span)
    findings.push(Finding {
      category: unit.category(),
      severity,
      message: "{intruder} stands in the place of {source.quote(first.expected.span)}",
      source: span_around(pairs.map(pair => pair.expected.span)),
      translation: span_around(pairs.map(pair => pair.actual.span)),
    })
  }

  findings
}
