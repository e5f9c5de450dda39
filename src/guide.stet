// What the insurer settles once for all its policies.
import json { Json }
import ./conventions { Conventions, Vocabulary }
import ./figures { Figure, find_figures }
import ./findings { Span }
import ./phrases { BadPhrase }
import ./refusal { Refusal }
import ./rubric { Rubric }
import ./tokens { Token, tokenize }

pub data Guide { languages: Map<Text, Conventions>, rubric: Rubric = Rubric {} }

pub Guide is Json

// Reads clauses in one language.
pub type Reader { vocabulary: Vocabulary }

// A clause in one language, and all that was recognized in it.
pub data Passage { text: Text, tokens: List<Token>, figures: List<Figure> }

pub fn Guide.reader(self, language: Str) -> Reader {
  conventions = @languages.get(language) else fail Refusal.unknown_language(language)
  Reader { vocabulary: Vocabulary(conventions) } catch BadPhrase(problem) {
    fail Refusal.bad_phrase(language, problem)
  }
}

pub fn Reader.read(self, text: Str) -> Passage {
  tokens = tokenize(text)
  figures = find_figures(@vocabulary, tokens)
  Passage { text, tokens, figures }
}

pub fn Passage.quote(self, span: Span) -> Text { "“{@text[span.start..span.end]}”" }
