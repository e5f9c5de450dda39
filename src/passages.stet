// Reads a clause, and keeps all that was recognized in it for the checks.
import ./conventions { Vocabulary }
import ./figures { Figure, figure_at, find_figures }
import ./findings { Category, Span }
import ./glossary { TermForm }
import ./phrases { Mention, Phrasebook }
import ./tokens { Token, ends_segment, letters_of, tokenize }

// Reads clauses in one language. `Guide.reader` makes one.
pub data Reader {
  vocabulary: Vocabulary,
  terms: Phrasebook<TermForm>,
  conditions: Phrasebook<Text>,
  never_added: List<Text>,
  placeholders: Set<Text>,  // These two hold each clause's letters.
  verbatim: Set<Text>,
}

// A clause in one language, and all that was recognized in it.
pub data Passage {
  text: Text,
  tokens: List<Token>,
  figures: List<Figure>,
  terms: List<Mention<TermForm>>,
  conditions: List<Mention<Text>>,
  never_added: List<Mention<Text>>,  // those of its conditions that the source has to have too
  segment_starts: List<Size>,        // of each segment but the first
  letters: Text,
  is_placeholder: Bool,
  is_verbatim: Bool,
}

// A segment is a stretch of a sentence. Returns where each but the first begins: at a comma, a
// semicolon, a full stop, a line break or a word such as "und", outside any figure.
fn find_segment_starts(vocabulary: Vocabulary, tokens: [Token], figures: [Figure]) -> List<Size> {
  var starts = List<Size>()
  for at in 1..tokens.size {
    start = tokens[at].span.start
    is_break = ends_segment(tokens, at)
      or tokens[at].gap is :line
      or vocabulary.joiners.find(tokens, at)?.meaning == :list
    if not is_break { continue }
    next = figures.get(figures.partition_point(figure => figure.span.end <= start))
    if next is some(figure) and figure.span.start < start { continue }
    starts.push(start)
  }

  starts
}

pub fn Reader.read(self, text: Str) -> Passage {
  tokens = tokenize(text)
  figures = find_figures(@vocabulary, tokens)
  terms = @terms.find_all(tokens)
  conditions = @conditions.find_all(tokens)
    .filter(mention => figure_at(figures, mention.span.start)?.value.unit is not some(:date))
  never_added = conditions.filter(mention => @never_added.has(mention.meaning))
  segment_starts = find_segment_starts(@vocabulary, tokens, figures)
  letters = letters_of(tokens)
  is_placeholder = @placeholders.has(letters)
  is_verbatim = @verbatim.has(letters)
  Passage {
    text,
    tokens,
    figures,
    terms,
    conditions,
    never_added,
    segment_starts,
    letters,
    is_placeholder,
    is_verbatim,
  }
}

pub fn Passage.quote(self, span: Span) -> Text { "“{@text[span.start..span.end]}”" }

pub fn Passage.figures_of(self, category: Category) -> List<Figure> {
  @figures.filter(figure => figure.value.unit.category() == category)
}

// Counts the segments before the one in which this span begins.
pub fn Passage.segment_of(self, span: Span) -> Int {
  @segment_starts.partition_point(at => at <= span.start)
}
