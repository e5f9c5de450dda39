// Reads a number without its unit: in digits or in words, and with the scales that follow it.
import ./conventions { Vocabulary }
import ./exact { Exact, Factor }
import ./number_words { continues_number, is_compound_number }
import ./numerals { Number }
import ./phrases { Hit }
import ./tokens { Token, is_at, is_kind, spelling, touches }

// How a number was worded. `needs_unit` marks a word such as "un", which is mostly an article.
// `scales` has the factors that were applied to it. `last_scale` is the factor of its last word
// such as "mille", which may be the number itself, or 0.
pub data NumberForm { needs_unit: Bool = false, scales: List<Factor> = [], last_scale: Int = 0 }

// A number without its unit. `end` is the position of the token after it.
pub data Count { number: Number, end: Int, form: NumberForm = NumberForm {} }

// A number that the guide can't spell out, with the words before it that may be part of it.
pub fn unknown_words(tokens: [Token], start: Int, end: Int) -> Number {
  :unreadable(spelling(tokens[max(start - 2, 0)..end]))
}

fn follows_unknown_word(vocabulary: Vocabulary, tokens: [Token], at: Int) -> Bool {
  is_kind(tokens, at - 1, :word)
    and vocabulary.words.find(tokens, at - 1) is none
    and vocabulary.prefixes.find(tokens, at - 1) is none
    and vocabulary.joiners.find(tokens, at - 1) is none
}

fn number_word_at(vocabulary: Vocabulary, tokens: [Token], start: Int) -> Count? {
  hit = vocabulary.words.find(tokens, start) else {
    word = (try tokens.get(start)).text
    if not is_compound_number(vocabulary, word) { return none }
    return Count { number: :unreadable(word), end: start + 1 }
  }

  value = match hit.meaning {
    :number(n) | :number_before_unit(n) | :scale(n) => n
    :unit(_) | :time(_) | :filler | :lead_in => return none
  }

  // "mille" is a number by itself. The ends of "septante-cinq" and "eine halbe Million" aren't, and
  // nor is that of "octante mille", where the guide lacks "octante".
  is_fragment = (touches(tokens, start) and is_at(tokens, start - 1, "-"))
    or (hit.meaning is :scale(_)
      and (value > 1000 or follows_unknown_word(vocabulary, tokens, start)))
  Count {
    number: if is_fragment {
      unknown_words(tokens, start, hit.end)
    } else {
      :exact(Exact.of(value))
    },
    end: hit.end,
    form: NumberForm {
      needs_unit: hit.meaning is :number_before_unit(_)
        and not continues_number(vocabulary, tokens, start),
      last_scale: if hit.meaning is :scale(_) { value } else { 0 },
    },
  }
}

// Finds a scale at this token, for the number that begins at `start`.
fn scale_at(vocabulary: Vocabulary, tokens: [Token], start: Int, at: Int) -> Hit<Factor>? {
  if vocabulary.words.find(tokens, at) is some(Hit { meaning: :scale(factor), end }) {
    return Hit { meaning: factor, end }
  }

  hit = try vocabulary.scales_after_digits.find(tokens, at)
  if vocabulary.notation.read(tokens, start)?.end == at { hit } else { none }
}

pub fn unscaled_number_at(vocabulary: Vocabulary, tokens: [Token], start: Int) -> Count? {
  in_digits = vocabulary.notation.read(tokens, start)
  in_digits.map(each => Count { number: each.number, end: each.end })
    else number_word_at(vocabulary, tokens, start)
}

// A half isn't worked out, so it makes the number before it unreadable.
fn Count.with_half(take self, vocabulary: Vocabulary, tokens: [Token], start: Int) -> Count {
  Hit { end, .. } = vocabulary.halves.find(tokens, @end) else return self
  form = NumberForm { ..@form, needs_unit: false }
  Count { number: :unreadable(spelling(tokens[start..end])), end, form }
}

// Reads a number in digits or in words, with any words that scale it, as in "1.5 Mio.".
pub fn number_at(vocabulary: Vocabulary, tokens: [Token], start: Int) -> Count? {
  var count =
    (try unscaled_number_at(vocabulary, tokens, start)).with_half(vocabulary, tokens, start)
  while scale_at(vocabulary, tokens, start, count.end) is some(Hit { meaning: factor, end }) {
    // Only rising scales multiply: "cent mille" is 100,000, but "mille cent" is 1,100.
    number = if factor > count.form.last_scale {
      count.number.as_decimal().scaled(factor)
    } else {
      unknown_words(tokens, start, end)
    }

    form = NumberForm { scales: count.form.scales + [factor], last_scale: factor }
    count = Count { number, end, form }
  }

  // "dreissig (30)" is one number.
  if is_at(tokens, count.end, "(")
      and vocabulary.notation.read(tokens, count.end + 1) is some(again)
      and again.number == count.number
      and is_at(tokens, again.end, ")") {
    count.end = again.end + 1
    count.form.needs_unit = false
  }

  count.with_half(vocabulary, tokens, start)
}
