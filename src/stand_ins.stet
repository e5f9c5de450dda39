// Recognizes text that stands where a clause should be, and isn't one.
import ./figures { figure_at }
import ./passages { Passage }

pub table StandIn | message: Str {
  placeholder     | "the clause is only a placeholder"
  untranslated    | "the clause repeats the source"
}

// A shorter clause, such as "Assistance", may well be the same in two languages.
const min_untranslated_words = 3

// As in the policy's length, what has no space in it is one word.
fn words_outside_figures(passage: Passage) -> Int {
  var words = 0, is_counted = false
  for token in passage.tokens {
    if token.gap is not :touching { is_counted = false }

    // A month's name needs translating, even in a date.
    is_in_figure = figure_at(passage.figures, token.span.start) is some(figure)
      and figure.value.unit is not :date
    if token.kind is :word and not is_in_figure and not is_counted {
      words += 1
      is_counted = true
    }
  }

  words
}

pub fn is_kept_verbatim(source: Passage, translation: Passage) -> Bool {
  source.is_verbatim and translation.letters == source.letters
}

// A copy is in the source's language, so it's the source that says where its figures are.
pub fn stand_in(source: Passage, translation: Passage) -> StandIn? {
  if translation.is_placeholder { return :placeholder }
  is_untranslated = translation.letters == source.letters
    and not source.is_verbatim
    and words_outside_figures(source) >= min_untranslated_words
  if is_untranslated { :untranslated } else { none }
}
