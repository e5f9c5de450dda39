// Reads full dates, such as "1.1.2027" and "1er janvier 2027", and times of day.
import time { Date }
import ./conventions { Vocabulary }
import ./numerals { Numeral, is_minus_sign }
import ./phrases { Hit }
import ./readings { Reading }
import ./tokens { Token, is_kind, is_ordinal_sign, spelling, tokenize, touches }
import ./units { quantity_at, unprefixed_at }
import ./values { Value }

fn digits_at(tokens: [Token], at: Int, min_size: Int, max_size: Int) -> Int? {
  token = try tokens.get(at)
  if min_size <= token.text.size <= max_size { token.text.parse_digits(10) } else { none }
}

fn year_at(tokens: [Token], at: Int) -> Int? { digits_at(tokens, at, 4, 4) }

fn day_or_month_at(tokens: [Token], at: Int) -> Int? { digits_at(tokens, at, 1, 2) }

// Reads 1.2.2027, 1. 2. 2027, 1/2/2027 or 2027-02-01.
fn date_in_digits(tokens: [Token], start: Int) -> Hit<Date>? {
  end = start + 5
  if end > tokens.size { return none }
  [_, mark, middle, next_mark, last] = tokens[start..end] else panic("it has five tokens")

  // The gaps have to match, since "Faktor 1.5. 2027 gilt …" has a number and a new sentence.
  is_regular = mark.text == next_mark.text
    and mark.gap is :touching
    and next_mark.gap is :touching
    and middle.gap == last.gap
    and (last.gap is :touching or (last.gap is :space and mark.text == "."))
  if not is_regular { return none }

  (day, year) = match mark.text[..] {
    "." | "/" => (day_or_month_at(tokens, start), year_at(tokens, end - 1))
    "-" => (day_or_month_at(tokens, end - 1), year_at(tokens, start))
    else => return none
  }

  Hit { meaning: try Date.of(try year, try day_or_month_at(tokens, start + 2), try day), end }
}

// Reads a number word, or digits with any sign of an ordinal, as in "1.", "1°" and "1er".
fn day_at(vocabulary: Vocabulary, tokens: [Token], at: Int) -> Hit<Int>? {
  if vocabulary.words.find(tokens, at) is some(hit) {
    (:number(day) | :number_before_unit(day)) = hit.meaning else return none
    return Hit { meaning: day, end: hit.end }
  }

  day = try day_or_month_at(tokens, at)
  is_ordinal = is_ordinal_sign(tokens, at + 1) and vocabulary.months.find(tokens, at + 1) is none
  Hit { meaning: day, end: if is_ordinal { at + 2 } else { at + 1 } }
}

fn skip_filler(vocabulary: Vocabulary, tokens: [Token], at: Int) -> Int {
  vocabulary.filler_end(tokens, at) else vocabulary.date_fillers.find(tokens, at)?.end else at
}

fn date_with_month_name(vocabulary: Vocabulary, tokens: [Token], start: Int) -> Hit<Date>? {
  day = try day_at(vocabulary, tokens, start)
  month = try vocabulary.months.find(tokens, skip_filler(vocabulary, tokens, day.end))
  at = skip_filler(vocabulary, tokens, month.end)
  Hit { meaning: try Date.of(try year_at(tokens, at), month.meaning, day.meaning), end: at + 1 }
}

// Finds what's written like a day of the calendar. Whether its numbers are free to be one is for
// the caller to say.
pub fn date_at(vocabulary: Vocabulary, tokens: [Token], start: Int) -> Hit<Date>? {
  hit = try (date_in_digits(tokens, start) else date_with_month_name(vocabulary, tokens, start))

  // Unknown letters, as in "2000k", may be a scale.
  if touches(tokens, hit.end) and is_kind(tokens, hit.end, :word) { none } else { hit }
}

// Reads the date that begins with the first of these readings, if it has only plain numbers.
fn date_from(vocabulary: Vocabulary, tokens: [Token], readings: [Reading]) -> Reading? {
  Reading { start, value, .. } = try readings.first()
  Hit { meaning: date, end } = try date_at(vocabulary, tokens, start)
  parts = readings[..readings.partition_point(each => each.start < end)]

  // The day is read again, since the unit of a series doesn't count for it. In "CHF 10 bis 31. Mai
  // 2027" nobody reads 31 francs, but in "1. Mai 2000 bis 3000 Franken" they may well read 2000.
  is_free = value.unit is not :reference(_)
    and (try quantity_at(vocabulary, tokens, start)).is_plain()
    and parts[1..].all(each => each.is_plain() and each.value.content is :number(:exact(_)))
    and parts.last()?.end == end
  is_fragment = is_kind(tokens, start, :word) and value.content is :number(:unreadable(_))
  if not is_free or is_fragment { return none }
  Reading { value: Value { unit: :date, content: :day(date) }, start, end }
}

// Makes one reading of the numbers in each full date.
pub fn join_dates(vocabulary: Vocabulary, tokens: [Token], readings: [Reading]) -> List<Reading> {
  var joined = List<Reading>(), date_end = 0
  for at, reading in readings {
    if reading.start < date_end { continue }
    if date_from(vocabulary, tokens, readings[at..]) is some(date) {
      date_end = date.end
      joined.push(date)
    } else {
      joined.push(reading)
    }
  }

  joined
}

// Reads 12:30, 12h30 or 12 h 30 as the language would read 12.30. Whether a unit rules that out is
// for the caller to say.
pub fn time_of_day_at(vocabulary: Vocabulary, tokens: [Token], start: Int) -> Numeral? {
  at = if is_minus_sign(tokens, start) { start + 1 } else { start }
  hour = try digits_at(tokens, at, 1, 2)
  minute = try digits_at(tokens, at + 2, 2, 2)
  joint = tokens[at + 1].text
  is_joined = [tokens[at + 1].gap, tokens[at + 2].gap].all(
    gap => gap is :touching or (gap is :space and joint == "h")
  )
  if not (joint[..] is ":" | "h" and is_joined and hour <= 24 and minute < 60) { return none }

  // The digits may go on, as in "1:10'000", or begin a date.
  end = at + 3
  if vocabulary.notation.read(tokens, at + 2)?.end != end { return none }
  if date_at(vocabulary, tokens, at + 2) is not none { return none }

  with_point = tokenize("{spelling(tokens[start..=at])}.{tokens[at + 2].text}")
  Numeral { number: (try vocabulary.notation.read(with_point, 0)).number, end }
}

// Reads a time of day whose minutes have no unit or scale.
pub fn plain_time_at(vocabulary: Vocabulary, tokens: [Token], start: Int) -> Reading? {
  time = try time_of_day_at(vocabulary, tokens, start)
  if unprefixed_at(vocabulary, tokens, time.end - 1)?.end != time.end { return none }
  Reading { value: Value { unit: :bare, content: :number(time.number) }, start, end: time.end }
}
