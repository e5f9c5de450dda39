// Finds the figures in a clause: its amounts, dates, durations and references.
import ./conventions { Vocabulary }
import ./dates { join_dates, plain_time_at }
import ./findings { Span }
import ./phrases { Hit }
import ./readings { Reading }
import ./references { references_at }
import ./series { complete_series }
import ./tokens { Token, is_kind, is_ordinal_sign, span_of }
import ./units { lone_unit_at, quantity_at, unit_after }
import ./values { Content, Unit, Value }

// A plain number that's written like an ordinal. Its unit is bare unless a unit of time follows, as
// in "31. Tag", and the span then includes that.
pub data Ordinal { unit: Unit, span: Span }

// `may_be_amount` marks a reference whose target could also be read as an amount. `stated` is a
// duration's number before any change of unit, so it's 2 for "2 Wochen". A word follows the figure
// directly if it begins by the byte `reach`, which allows for one filler.
pub data Figure {
  value: Value,
  span: Span,
  may_be_amount: Bool,
  stated: Content,
  reach: Size,
  ordinal: Ordinal?,
}

// Reads what begins at this token, which is several figures for a list of references.
fn readings_at(vocabulary: Vocabulary, tokens: [Token], start: Int) -> List<Reading> {
  references = references_at(vocabulary, tokens, start)
  if not references.is_empty() { return references }

  reading = plain_time_at(vocabulary, tokens, start)
    else quantity_at(vocabulary, tokens, start)
    else lone_unit_at(vocabulary, tokens, start)
  if reading is some(found) { [found.with_half(vocabulary, tokens)] } else { [] }
}

// Where to look next, if no figure begins here. A lead-in is passed over whole, so that the guide
// can keep the "neuf" of "valeur à neuf" from being read.
fn next_start(vocabulary: Vocabulary, tokens: [Token], at: Int) -> Int {
  if vocabulary.words.find(tokens, at) is some(Hit { meaning: :lead_in, end }) {
    end
  } else {
    at + 1
  }
}

fn ordinal_of(vocabulary: Vocabulary, tokens: [Token], reading: Reading) -> Ordinal? {
  Reading { start, end, .. } = reading
  if not (reading.is_plain()
      and is_kind(tokens, end - 1, :digits)
      and is_ordinal_sign(tokens, end)) {
    return none
  }

  if unit_after(vocabulary, tokens, end + 1) is some(unit) and unit.meaning is :time(_) {
    return Ordinal { unit: unit.meaning, span: span_of(tokens, start, unit.end) }
  }

  Ordinal { unit: :bare, span: span_of(tokens, start, end) }
}

fn reach_of(vocabulary: Vocabulary, tokens: [Token], reading: Reading) -> Size {
  next = vocabulary.filler_end(tokens, reading.end) else reading.end
  tokens.get(next)?.span.start else tokens[next - 1].span.end
}

pub fn find_figures(vocabulary: Vocabulary, tokens: [Token]) -> List<Figure> {
  var readings = List<Reading>(), at = 0
  while at < tokens.size {
    found = readings_at(vocabulary, tokens, at)
    at = found.last()?.end else next_start(vocabulary, tokens, at)
    readings.append(found)
  }

  complete_series(vocabulary, tokens, edit readings)
  readings = join_dates(vocabulary, tokens, readings)
  readings.retain(each => not each.is_article())
  for edit each in readings {
    if each.value.content is :number(:undecided(value)) and each.is_ratio(vocabulary, tokens) {
      each.value.content = :number(:exact(value))
    }
  }

  readings.map(each => Figure {
    value: each.value.in_smallest_unit(),
    span: span_of(tokens, each.start, each.end),
    may_be_amount: each.may_be_amount,
    stated: if each.value.unit is :time(_) { each.value.content } else { :no_number },
    reach: reach_of(vocabulary, tokens, each),
    ordinal: ordinal_of(vocabulary, tokens, each),
  })
}

// Finds the figure that this byte of the text is in.
pub fn figure_at(figures: [Figure], at: Size) -> read Figure? {
  next = try figures.get(figures.partition_point(figure => figure.span.end <= at))
  if next.span.start <= at { next } else { none }
}
