// Shares units and scales among the numbers of a series, which is a range or a list.
import ./conventions { Joiner, Vocabulary }
import ./counts { unscaled_number_at }
import ./numerals { Number }
import ./phrases { Hit }
import ./readings { Reading }
import ./tokens { Token, is_at }
import ./units { quantity_at }

fn is_smaller(low: read Number?, high: read Number?) -> Bool {
  low is some(:exact(from) | :undecided(from))
    and high is some(:exact(to) | :undecided(to))
    and from.is_smaller_than(to)
}

// Gives a number each larger scale of the next one in its series, before which that's already the
// greater. So "1 bis 2 Mio." begins at a million, and "500 bis 2 Mio." at 500.
fn share_scales(vocabulary: Vocabulary, tokens: [Token], edit low: Reading, high: Reading) {
  units = (low.value.unit, high.value.unit)
  if units.0 != units.1 and units.0 is not :bare and units.1 is not :bare { return }

  unscaled = unscaled_number_at(vocabulary, tokens, high.start) else panic("it was read before")

  // Nobody writes a million as the 1.000 of "1.000 bis 2 Mio.".
  is_round = low.value.content is :number(:undecided(value)) and value.is_whole()
  if is_round and unscaled.number is not :undecided(_) { return }

  var so_far = unscaled.number.as_decimal()
  for factor in high.form.scales {
    if factor > low.form.last_scale
        and low.value.content is :number(number)
        and is_smaller(number, so_far) {
      low.value.content = :number(number.as_decimal().scaled(factor))
      low.form.scales.push(factor)
    }

    so_far = so_far.scaled(factor)
  }
}

// Gives a series' bare numbers the unit that stands before its first number, or after its last.
fn share_unit(edit series: [Reading]) {
  require series.size > 0

  has_prefix = series[0].has_prefix
  unit = copy series[if has_prefix { 0 } else { series.size - 1 }].value.unit
  for edit each in series {
    // "CHF 0.50 und eine Gebühr" has only one amount.
    if each.value.unit is :bare and not (has_prefix and each.form.needs_unit) {
      each.value.unit = unit
    }
  }
}

// Whether two numbers can share a unit. They have to rise, in size or from below zero, which keeps
// the day in "CHF 500 bis 31. Mai" from becoming money.
fn can_share_unit(low: Reading, high: Reading) -> Bool {
  has_unit_between = high.has_prefix or not (low.has_prefix or low.value.unit is :bare)
  is_below_zero = low.value.content is :number(:exact(from) | :undecided(from)) and from.is_negative
  not has_unit_between
    and high.value.content is :number(:exact(_) | :undecided(_))
    and (is_below_zero or is_smaller(low.value.number(), high.value.number()))
}

// Gives each number in a range or a list, such as "1–2 Mio. Franken" or "CHF 300, 500 oder 1000",
// the unit and the scales that are only written once. It works backward, since a scale comes last.
pub fn complete_series(vocabulary: Vocabulary, tokens: [Token], edit readings: [Reading]) {
  var end = readings.size, is_list = false
  for at in reverse 1..readings.size {
    low = readings[at - 1]

    // A comma may also end a segment. So it only counts in a list that goes on to a word such as
    // "oder", and not between two units, as in "CHF 20, 30 oder 60 Tage".
    has_two_units = low.has_prefix and readings[end - 1].value.unit is not :bare
    link: Hit<Joiner>? = if is_list and not has_two_units and is_at(tokens, low.end, ",") {
      Hit { meaning: :list, end: low.end + 1 }
    } else {
      vocabulary.joiners.find(tokens, low.end)
    }

    is_linked = link?.end == readings[at].start and can_share_unit(low, readings[at])
    is_list = is_linked and link?.meaning == :list
    if is_linked {
      share_scales(vocabulary, tokens, edit readings[at - 1], readings[at])
    } else {
      share_unit(edit readings[at..end])
      end = at
    }
  }

  if end > 0 { share_unit(edit readings[..end]) }
}

// Whether a number gets a unit or a scale from its series, as the 1 of "1 bis 2 Mio." does.
pub fn takes_unit_at(vocabulary: Vocabulary, tokens: [Token], start: Int) -> Bool {
  var series = List<Reading>(), at = start
  while quantity_at(vocabulary, tokens, at) is some(reading) {
    series.push(reading)
    joiner = vocabulary.joiners.find(tokens, reading.end)
    at = if is_at(tokens, reading.end, ",") { reading.end + 1 } else { joiner?.end else break }
  }

  complete_series(vocabulary, tokens, edit series)
  series.first() is some(first) and not first.is_plain()
}
