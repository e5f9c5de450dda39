// Finds the figures in a clause: its amounts, dates, durations and references.
import ./conventions { Joiner, Vocabulary }
import ./counts { unscaled_number_at }
import ./dates { date_at, time_of_day_at }
import ./findings { Span }
import ./numerals { Number }
import ./phrases { Hit }
import ./readings { Reading }
import ./references { Quantity, references_at }
import ./tokens { Token, is_at, is_kind, is_ordinal_sign, span_of, spelling }
import ./units { lone_unit_at, quantity_at, unit_after, unprefixed_at }
import ./values { Content, Unit, Value }

// A plain number that's written like an ordinal. Its unit is bare unless a unit of time follows, as
// in "31. Tag", and the span then includes that.
pub data Ordinal { unit: Unit, span: Span }

// `may_be_amount` marks a reference whose target could also be read as an amount. `stated` is a
// duration's number before any change of unit, so it's 2 for "2 Wochen". A word follows the figure
// directly if it begins by the byte `reach`, which allows for one filler.
pub data Figure {
  value: Value,
  span: Span,
  may_be_amount: Bool,
  stated: Content,
  reach: Size,
  ordinal: Ordinal?,
}

fn is_smaller(low: read Number?, high: read Number?) -> Bool {
  low is some(:exact(from) | :undecided(from))
    and high is some(:exact(to) | :undecided(to))
    and from.is_smaller_than(to)
}

// Gives a number each larger scale of the next one in its series, before which that's already the
// greater. So "1 bis 2 Mio." begins at a million, and "500 bis 2 Mio." at 500.
fn share_scales(vocabulary: Vocabulary, tokens: [Token], edit low: Reading, high: Reading) {
  units = (low.value.unit, high.value.unit)
  if units.0 != units.1 and units.0 is not :bare and units.1 is not :bare { return }

  unscaled = unscaled_number_at(vocabulary, tokens, high.start) else panic("it was read before")

  // Nobody writes a million as the 1.000 of "1.000 bis 2 Mio.".
  is_round = low.value.content is :number(:undecided(value)) and value.is_whole()
  if is_round and unscaled.number is not :undecided(_) { return }

  var so_far = unscaled.number.as_decimal()
  for factor in high.form.scales {
    if factor > low.form.last_scale
        and low.value.content is :number(number)
        and is_smaller(number, so_far) {
      low.value.content = :number(number.as_decimal().scaled(factor))
      low.form.scales.push(factor)
    }

    so_far = so_far.scaled(factor)
  }
}

// Gives a series' bare numbers the unit that stands before its first number, or after its last.
fn share_unit(edit series: [Reading]) {
  require series.size > 0

  has_prefix = series[0].has_prefix
  unit = copy series[if has_prefix { 0 } else { series.size - 1 }].value.unit
  for edit each in series {
    // "CHF 0.50 und eine Gebühr" has only one amount.
    if each.value.unit is :bare and not (has_prefix and each.form.needs_unit) {
      each.value.unit = unit
    }
  }
}

// Whether two numbers can share a unit. They have to rise, in size or from below zero, which keeps
// the day in "CHF 500 bis 31. Mai" from becoming money.
fn can_share_unit(low: Reading, high: Reading) -> Bool {
  has_unit_between = high.has_prefix or not (low.has_prefix or low.value.unit is :bare)
  is_below_zero = low.value.content is :number(:exact(from) | :undecided(from)) and from.is_negative
  not has_unit_between
    and high.value.content is :number(:exact(_) | :undecided(_))
    and (is_below_zero or is_smaller(low.value.number(), high.value.number()))
}

// Gives each number in a range or a list, such as "1–2 Mio. Franken" or "CHF 300, 500 oder 1000",
// the unit and the scales that are only written once. It works backward, since a scale comes last.
fn complete_series(vocabulary: Vocabulary, tokens: [Token], edit readings: [Reading]) {
  var end = readings.size, is_list = false
  for at in reverse 1..readings.size {
    low = readings[at - 1]

    // A comma may also end a segment. So it only counts in a list that goes on to a word such as
    // "oder", and not between two units, as in "CHF 20, 30 oder 60 Tage".
    has_two_units = low.has_prefix and readings[end - 1].value.unit is not :bare
    link: Hit<Joiner>? = if is_list and not has_two_units and is_at(tokens, low.end, ",") {
      Hit { meaning: :list, end: low.end + 1 }
    } else {
      vocabulary.joiners.find(tokens, low.end)
    }

    is_linked = link?.end == readings[at].start and can_share_unit(low, readings[at])
    is_list = is_linked and link?.meaning == :list
    if is_linked {
      share_scales(vocabulary, tokens, edit readings[at - 1], readings[at])
    } else {
      share_unit(edit readings[at..end])
      end = at
    }
  }

  if end > 0 { share_unit(edit readings[..end]) }
}

// A number that's only digits, points and commas could be a reference's target, or a list of them.
fn sure_quantity_at(vocabulary: Vocabulary, tokens: [Token], start: Int) -> Quantity? {
  reading = try quantity_at(vocabulary, tokens, start)
  if reading.value.unit is not :bare { return :with_unit }
  written = spelling(tokens[start..reading.end])
  is_like_target = written.bytes.all(byte => byte is '0'..='9' | '.' | ',')
  if is_like_target or not is_kind(tokens, start, :digits) { return none }
  if reading.form.scales.is_empty() { :bare } else { :scaled }
}

// Whether a number gets a unit or a scale from its series, as the 1 of "1 bis 2 Mio." does.
fn takes_unit_at(vocabulary: Vocabulary, tokens: [Token], start: Int) -> Bool {
  var series = List<Reading>(), at = start
  while quantity_at(vocabulary, tokens, at) is some(reading) {
    series.push(reading)
    joiner = vocabulary.joiners.find(tokens, reading.end)
    at = if is_at(tokens, reading.end, ",") { reading.end + 1 } else { joiner?.end else break }
  }

  complete_series(vocabulary, tokens, edit series)
  series.first() is some(first) and not first.is_plain()
}

// Reads a time of day whose minutes have no unit or scale.
fn plain_time_at(vocabulary: Vocabulary, tokens: [Token], start: Int) -> Reading? {
  time = try time_of_day_at(vocabulary, tokens, start)
  if unprefixed_at(vocabulary, tokens, time.end - 1)?.end != time.end { return none }
  Reading { value: Value { unit: :bare, content: :number(time.number) }, start, end: time.end }
}

// Reads what begins at this token, which is several figures for a list of references.
fn readings_at(vocabulary: Vocabulary, tokens: [Token], start: Int) -> List<Reading> {
  references = references_at(
    vocabulary,
    tokens,
    start,
    at => sure_quantity_at(vocabulary, tokens, at),
    at => takes_unit_at(vocabulary, tokens, at),
  )
  if not references.is_empty() {
    return references.map(each => Reading {
      value: Value { unit: :reference(each.kind), content: :target(each.target) },
      start: each.start,
      end: each.end,
      may_be_amount: each.may_be_amount,
    })
  }

  reading = plain_time_at(vocabulary, tokens, start)
    else quantity_at(vocabulary, tokens, start)
    else lone_unit_at(vocabulary, tokens, start)
  if reading is some(found) { [found.with_half(vocabulary, tokens)] } else { [] }
}

// Where to look next, if no figure begins here. A lead-in is passed over whole, so that the guide
// can keep the "neuf" of "valeur à neuf" from being read.
fn next_start(vocabulary: Vocabulary, tokens: [Token], at: Int) -> Int {
  if vocabulary.words.find(tokens, at) is some(Hit { meaning: :lead_in, end }) {
    end
  } else {
    at + 1
  }
}

// Reads the date that begins with the first of these readings, if it has only plain numbers.
fn date_from(vocabulary: Vocabulary, tokens: [Token], readings: [Reading]) -> Reading? {
  Reading { start, value, .. } = try readings.first()
  Hit { meaning: date, end } = try date_at(vocabulary, tokens, start)
  parts = readings[..readings.partition_point(each => each.start < end)]

  // The day is read again, since the unit of a series doesn't count for it. In "CHF 10 bis 31. Mai
  // 2027" nobody reads 31 francs, but in "1. Mai 2000 bis 3000 Franken" they may well read 2000.
  is_free = value.unit is not :reference(_)
    and (try quantity_at(vocabulary, tokens, start)).is_plain()
    and parts[1..].all(each => each.is_plain() and each.value.content is :number(:exact(_)))
    and parts.last()?.end == end
  is_fragment = is_kind(tokens, start, :word) and value.content is :number(:unreadable(_))
  if not is_free or is_fragment { return none }
  Reading { value: Value { unit: :date, content: :day(date) }, start, end }
}

// Makes one reading of the numbers in each full date.
fn join_dates(vocabulary: Vocabulary, tokens: [Token], readings: [Reading]) -> List<Reading> {
  var joined = List<Reading>(), date_end = 0
  for at, reading in readings {
    if reading.start < date_end { continue }
    if date_from(vocabulary, tokens, readings[at..]) is some(date) {
      date_end = date.end
      joined.push(date)
    } else {
      joined.push(reading)
    }
  }

  joined
}

fn ordinal_of(vocabulary: Vocabulary, tokens: [Token], reading: Reading) -> Ordinal? {
  Reading { start, end, .. } = reading
  if not (reading.is_plain()
      and is_kind(tokens, end - 1, :digits)
      and is_ordinal_sign(tokens, end)) {
    return none
  }

  if unit_after(vocabulary, tokens, end + 1) is some(unit) and unit.meaning is :time(_) {
    return Ordinal { unit: unit.meaning, span: span_of(tokens, start, unit.end) }
  }

  Ordinal { unit: :bare, span: span_of(tokens, start, end) }
}

fn reach_of(vocabulary: Vocabulary, tokens: [Token], reading: Reading) -> Size {
  next = vocabulary.filler_end(tokens, reading.end) else reading.end
  tokens.get(next)?.span.start else tokens[next - 1].span.end
}

pub fn find_figures(vocabulary: Vocabulary, tokens: [Token]) -> List<Figure> {
  var readings = List<Reading>(), at = 0
  while at < tokens.size {
    found = readings_at(vocabulary, tokens, at)
    at = found.last()?.end else next_start(vocabulary, tokens, at)
    readings.append(found)
  }

  complete_series(vocabulary, tokens, edit readings)
  readings = join_dates(vocabulary, tokens, readings)
  readings.retain(each => not each.is_article())
  for edit each in readings {
    if each.value.content is :number(:undecided(value)) and each.is_ratio(vocabulary, tokens) {
      each.value.content = :number(:exact(value))
    }
  }

  readings.map(each => Figure {
    value: each.value.in_smallest_unit(),
    span: span_of(tokens, each.start, each.end),
    may_be_amount: each.may_be_amount,
    stated: if each.value.unit is :time(_) { each.value.content } else { :no_number },
    reach: reach_of(vocabulary, tokens, each),
    ordinal: ordinal_of(vocabulary, tokens, each),
  })
}

// Finds the figure that this byte of the text is in.
pub fn figure_at(figures: [Figure], at: Size) -> read Figure? {
  next = try figures.get(figures.partition_point(figure => figure.span.end <= at))
  if next.span.start <= at { next } else { none }
}
