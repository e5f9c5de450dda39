// Reviewers' error marks, and how their quotes are found in the text.
import json { Json }
import ./findings { Category, Finding, Severity, Span }
import ./passages { Passage }
import ./phrases { has_words_at, words_of }
import ./refusal { Refusal }
import ./tokens { span_of }

pub type Occurrence = Int where it >= 1

// `quote` has the wrong words from the translation, and `source_quote` the words that they should
// render. If a clause has those words more than once, the occurrence says which are meant.
pub data Mark {
  reviewer: Text,
  language: Text,
  clause: Text,
  category: Category,
  severity: Severity,
  quote: Text? = none,
  occurrence: Occurrence? = none,
  source_quote: Text? = none,
  source_occurrence: Occurrence? = none,
  note: Text = "",
}

pub Mark is Json

// A mark that can't be placed is refused. Dropping it would lose an error, and keeping it could
// penalize one twice.
pub type BadMark =
  | not_a_translation
  | unknown_clause
  | needs_quote
  | quote_not_found(Text)
  | ambiguous_quote(Text)

pub BadMark is Shown {
  fn text(self) -> Text {
    match self {
      :not_a_translation => "the policy has no such translation"
      :unknown_clause => "neither version has that clause"
      :needs_quote => "it needs a quote or a source_quote"
      :quote_not_found(quote) => "“{quote}” isn't there as whole words, or not that often"
      :ambiguous_quote(quote) => "“{quote}” is there more than once, so it needs an occurrence"
    }
  }
}

pub fn Mark.refusal(self, take problem: BadMark) -> Refusal {
  :bad_mark(@reviewer, @language, @clause, problem)
}

fn find_quote(passage: Passage, quote: Str) -> List<Span> {
  words = words_of(quote)
  var spans = List<Span>()
  if words.is_empty() { return spans }
  for at in 0..passage.tokens.size {
    if has_words_at(passage.tokens, at, words) {
      spans.push(span_of(passage.tokens, at, at + words.size))
    }
  }

  spans
}

fn Mark.locate(self, passage: read Passage?, quote: Text?, occurrence: Occurrence?) -> Span? {
  wanted = try quote
  spans = find_quote(passage else fail @refusal(:quote_not_found(wanted)), wanted)
  if occurrence is none and spans.size > 1 { fail @refusal(:ambiguous_quote(wanted)) }
  span = spans.get((occurrence else 1) - 1) else fail @refusal(:quote_not_found(wanted))
  span
}

// Takes the mark's clause from each version that has it.
pub fn Mark.as_finding(self, source: read Passage?, translation: read Passage?) -> Finding {
  if @quote is none and @source_quote is none and not @category.is_about_whole_clause() {
    fail @refusal(:needs_quote)
  }

  quoted = (@quote else @source_quote).map(quote => "“{quote}”") else ""
  Finding {
    category: @category,
    severity: @severity,
    message: "{quoted} {@note}".trim(),
    reviewer: @reviewer,
    source: @locate(source, @source_quote, @source_occurrence),
    translation: @locate(translation, @quote, @occurrence),
  }
}
