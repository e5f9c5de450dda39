// Reads a clause, and keeps all that was recognized in it for the checks.
import ./conventions { Vocabulary }
import ./figures { Figure, figure_at, find_figures }
import ./findings { Span }
import ./glossary { TermForm }
import ./phrases { Mention, Phrasebook }
import ./tokens { Token, ends_phrase, letters_of, tokenize }

// Reads clauses in one language. `Guide.reader` makes one.
pub data Reader {
  vocabulary: Vocabulary,
  terms: Phrasebook<TermForm>,
  conditions: Phrasebook<Text>,
  never_added: List<Text>,
  placeholders: Set<Text>,  // These two hold each clause's letters.
  verbatim: Set<Text>,
}

// A clause in one language, and all that was recognized in it.
pub data Passage {
  text: Text,
  tokens: List<Token>,
  figures: List<Figure>,
  terms: List<Mention<TermForm>>,
  conditions: List<Mention<Text>>,
  never_added: List<Mention<Text>>,  // those of its conditions that the source has to have too
  breaks: List<Size>,                // where each phrase but the first begins
  letters: Text,
  is_placeholder: Bool,
  is_verbatim: Bool,
}

// Returns where each phrase but the first begins: at punctuation, a line break or a word such as
// "und", outside any figure.
fn find_breaks(vocabulary: Vocabulary, tokens: [Token], figures: [Figure]) -> List<Size> {
  var breaks = List<Size>()
  for at in 1..tokens.size {
    start = tokens[at].span.start
    is_break = ends_phrase(tokens, at)
      or tokens[at].gap is :line
      or vocabulary.joiners.find(tokens, at)?.meaning == :list
    if not is_break { continue }
    next = figures.get(figures.partition_point(figure => figure.span.end <= start))
    if next is some(figure) and figure.span.start < start { continue }
    breaks.push(start)
  }

  breaks
}

pub fn Reader.read(self, text: Str) -> Passage {
  tokens = tokenize(text)
  figures = find_figures(@vocabulary, tokens)
  terms = @terms.find_all(tokens)
  conditions = @conditions.find_all(tokens)
    .filter(mention => figure_at(figures, mention.span.start)?.value.unit is not some(:date))
  never_added = conditions.filter(mention => @never_added.has(mention.meaning))
  breaks = find_breaks(@vocabulary, tokens, figures)
  letters = letters_of(tokens)
  is_placeholder = @placeholders.has(letters)
  is_verbatim = @verbatim.has(letters)
  Passage {
    text,
    tokens,
    figures,
    terms,
    conditions,
    never_added,
    breaks,
    letters,
    is_placeholder,
    is_verbatim,
  }
}

pub fn Passage.quote(self, span: Span) -> Text { "“{@text[span.start..span.end]}”" }

// Counts the phrases before the one in which this span begins.
pub fn Passage.phrase_of(self, span: Span) -> Int {
  @breaks.partition_point(at => at <= span.start)
}
