// Reads a number with its unit, which is a currency, percent or a unit of time, or a currency
// alone.
import unicode
import ./conventions { Vocabulary }
import ./counts { number_at, unknown_words }
import ./numerals { Number, is_minus_sign }
import ./phrases { Hit }
import ./readings { Reading }
import ./tokens { Token, is_at, is_kind, spelling, touches }
import ./values { Unit, Value }

// Finds the unit of a number that ends at this token.
pub fn unit_after(vocabulary: Vocabulary, tokens: [Token], number_end: Int) -> Hit<Unit>? {
  var at = number_end
  if touches(tokens, at) and (is_at(tokens, at, "-") or is_at(tokens, at, ")")) { at += 1 }
  loop {
    hit = try vocabulary.words.find(tokens, at)
    match hit.meaning {
      :unit(name) => return Hit { meaning: :named(name), end: hit.end }
      :time(unit) => return Hit { meaning: :time(unit), end: hit.end }
      :filler => at = hit.end
      :number(_) | :number_before_unit(_) | :scale(_) | :lead_in => return none
    }
  }
}

// In "ab 2027 CHF 500" the currency belongs to the next number. It doesn't in "500 CHF 10 %", or if
// it ends a line or a sentence, as in "500 Fr. Zwei Personen".
fn is_prefix_of_next(vocabulary: Vocabulary, tokens: [Token], at: Int) -> Bool {
  prefix = vocabulary.prefixes.find(tokens, at) else return false
  next = number_at(vocabulary, tokens, prefix.end) else return false
  ends_line = tokens[prefix.end].gap is :line and tokens[at].gap is not :line
  ends_sentence = is_at(tokens, prefix.end - 1, ".") and is_kind(tokens, prefix.end, :word)
  not (ends_line or ends_sentence or next.form.needs_unit)
    and unit_after(vocabulary, tokens, next.end) is none
}

fn prefixed_at(vocabulary: Vocabulary, tokens: [Token], start: Int) -> Reading? {
  is_negative = is_minus_sign(tokens, start)
  prefix = try vocabulary.prefixes.find(tokens, if is_negative { start + 1 } else { start })
  count = try number_at(vocabulary, tokens, prefix.end)
  if count.form.needs_unit { return none }
  if touches(tokens, count.end)
      and is_kind(tokens, count.end, :word)
      and is_kind(tokens, count.end - 1, :digits) {
    // Unknown letters, as in "CHF 500k", may change the value.
    number = Number.unreadable(spelling(tokens[start..=count.end]))
    return Reading {
      value: Value { unit: :named(prefix.meaning), content: :number(number) },
      start,
      end: count.end + 1,
    }
  }

  number = if is_negative { count.number.negated() } else { count.number }
  value = Value { unit: :named(prefix.meaning), content: :number(number) }
  Reading { value, start, end: count.end, form: count.form, has_prefix: true }
}

pub fn unprefixed_at(vocabulary: Vocabulary, tokens: [Token], start: Int) -> Reading? {
  count = try number_at(vocabulary, tokens, start)
  reading = Reading {
    value: Value { unit: :bare, content: :number(count.number) },
    start,
    end: count.end,
    form: count.form,
  }

  if unit_after(vocabulary, tokens, count.end) is some(unit)
      and not is_prefix_of_next(vocabulary, tokens, count.end) {
    value = Value { unit: unit.meaning, content: :number(count.number) }
    return Reading { ..reading, value, end: unit.end }
  }

  reading
}

// Reads a number with any unit that stands before it or after it.
pub fn quantity_at(vocabulary: Vocabulary, tokens: [Token], start: Int) -> Reading? {
  prefixed_at(vocabulary, tokens, start) else unprefixed_at(vocabulary, tokens, start)
}

// A sign that the guide doesn't list still has to be kept, or $5 could become £5.
fn currency_sign_at(tokens: [Token], at: Int) -> Hit<Text>? {
  sign = tokens[at].text
  if not sign.char_list().all(c => unicode.category(c) is :currency_symbol) { return none }
  Hit { meaning: sign, end: at + 1 }
}

// Reads a currency that has no number, as in "in Franken". After any word but a lead-in it may end
// an amount that's spelled out in unknown words, which mustn't pass unchecked.
pub fn lone_unit_at(vocabulary: Vocabulary, tokens: [Token], start: Int) -> Reading? {
  if vocabulary.words.find(tokens, start) is some(Hit { meaning: :unit(name), end }) {
    may_be_amount = is_kind(tokens, start - 1, :word)
      and vocabulary.words.find(tokens, start - 1)?.meaning != :lead_in
    if may_be_amount {
      value = Value { unit: :named(name), content: :number(unknown_words(tokens, start, end)) }
      return Reading { value, start: start - 1, end }
    }

    return Reading { value: Value { unit: :named(name), content: :no_number }, start, end }
  }

  prefix = try (vocabulary.prefixes.find(tokens, start) else currency_sign_at(tokens, start))
  Reading {
    value: Value { unit: :named(prefix.meaning), content: :no_number },
    start,
    end: prefix.end,
  }
}
