// Says which term or condition each figure is for. A label may come before its figure, share a
// segment with it or follow it, and each of those gives its own ties.
import ./figures { Figure }
import ./findings { Span }
import ./passages { Passage }
import ./phrases { Mention }

// The guide may give a term and a condition the same name.
pub type Label = term(Str) | condition(Str)

// A figure, and one of the labels that are for it.
pub data Tie { label: Label, figure: read Figure }

pub fn term_labels(passage: Passage) -> List<Mention<Label>> {
  passage.terms.map(each => Mention { meaning: Label.term(each.meaning.term), span: each.span })
}

pub fn condition_labels(passage: Passage) -> List<Mention<Label>> {
  passage.conditions.map(each => Mention {
    meaning: Label.condition(each.meaning),
    span: each.span,
  })
}

// Ties each figure to the last label between it and the figure before. A label that this gives to
// several figures is for none of them.
pub fn ties_to_label_before(figures: [Figure], labels: [Mention<Label>]) -> List<Tie> {
  var ties = List<Tie>(), uses = Map<Label, Int>(), previous_end = 0
  for figure in figures {
    earlier = labels[..labels.partition_point(each => each.span.end <= figure.span.start)]
    if earlier.last() is some(label) and label.span.start >= previous_end {
      uses.increment(label.meaning)
      ties.push(Tie { label: label.meaning, figure })
    }

    previous_end = figure.span.end
  }

  ties.retain(tie => uses[tie.label] == 1)
  ties
}

// Ties each figure that's alone in its segment to the labels there. It may have several conditions,
// but of two terms there's no telling which one it's for.
pub fn ties_to_labels_in_segment(
  passage: Passage,
  figures: [Figure],
  labels: [Mention<Label>],
) -> List<Tie> {
  by_segment = labels.group_by(label => passage.segment_of(label.span))
  segments = figures.map(figure => passage.segment_of(figure.span))
  var sizes = Map<Int, Int>(), ties = List<Tie>()
  for segment in segments { sizes.increment(segment) }
  for at, figure in figures {
    if sizes[segments[at]] > 1 { continue }
    own = by_segment.get(segments[at]) else continue
    for label in own {
      if label.meaning is :condition(_) or own.size == 1 {
        ties.push(Tie { label: label.meaning, figure })
      }
    }
  }

  ties
}

fn following(figure: Figure, labels: [Mention<Label>]) -> [Mention<Label>] {
  first = labels.partition_point(label => label.span.start < figure.span.end)
  labels[first..labels.partition_point(label => label.span.start <= figure.reach)]
}

// A label that begins a line may be for the next figure, as in a table. It's taken to be, unless
// that one is followed by a label of its own.
fn heads_row(passage: Passage, figure: Figure, label: Span, labels: [Mention<Label>]) -> Bool {
  row = passage.segment_of(label)
  figures = passage.figures
  row != passage.segment_of(figure.span)
    and figures.get(figures.partition_point(each => each.span.start < label.end)) is some(next)
    and passage.segment_of(next.span) == row
    and following(next, labels).all(each => passage.segment_of(each.span) != row)
}

// Ties each figure to the term or the condition that follows it directly.
pub fn ties_to_label_after(passage: Passage, figures: [Figure]) -> List<Tie> {
  var labels = term_labels(passage) + condition_labels(passage), ties = List<Tie>()
  labels.sort_by(label => label.span.start)
  for figure in figures {
    for label in following(figure, labels) {
      if not heads_row(passage, figure, label.span, labels) {
        ties.push(Tie { label: label.meaning, figure })
      }
    }
  }

  ties
}
