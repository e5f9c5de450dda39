// A figure while it's being read, and may still get a unit from its series or become part of a
// date.
import ./conventions { Vocabulary }
import ./counts { NumberForm }
import ./phrases { Hit }
import ./tokens { Token, is_at, spelling }
import ./values { Value }

// `start` and `end` count tokens.
pub data Reading {
  value: Value,
  start: Int,
  end: Int,
  form: NumberForm = NumberForm {},
  has_prefix: Bool = false,
  may_be_amount: Bool = false,
}

pub fn Reading.is_plain(self) -> Bool { @value.unit is :bare and @form.scales.is_empty() }

// A word such as "un" is only a number if it has a unit or a scale, its own or that of its series.
pub fn Reading.is_article(self) -> Bool {
  @form.needs_unit and @value.unit is :bare and @form.scales.is_empty()
}

// Whether it's in percent or per mille. The sign counts even if the guide has no such unit.
pub fn Reading.is_ratio(self, vocabulary: Vocabulary, tokens: [Token]) -> Bool {
  if @value.unit is :named(name) { return vocabulary.ratios.has(name) }
  is_at(tokens, @end, "%") or is_at(tokens, @end, "‰")
}

// A half may also follow the unit, or a word that stands for it or goes with it, as in "deux fois
// et demie" and "deux jours entiers et demi".
pub fn Reading.with_half(take self, vocabulary: Vocabulary, tokens: [Token]) -> Reading {
  may_skip = tokens.get(@end) is some(next)
    and (next.text[..] is "," | "(" | "-" or (next.kind is :word and @value.unit is not :named(_)))
    and not @is_article()
  var half = vocabulary.halves.find(tokens, @end)
  if half is none and may_skip { half = vocabulary.halves.find(tokens, @end + 1) }

  Hit { end, .. } = half else return self
  value = Value { ..@value, content: :number(:unreadable(spelling(tokens[@start..end]))) }
  Reading { ..self, value, end }
}
