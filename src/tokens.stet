// Splits text into words, runs of digits and symbols, and evens out the typography.
import unicode
import ./findings { Span }

pub type Kind = word | digits | symbol

// What separates a token from the one before. `wide` is a tab, several spaces or the start of the
// text, and `line` has a line break.
pub type Gap = touching | space | wide | line

// `text` is in lower case, with one spelling for all dashes, all apostrophes and per mille.
// `is_capital` says that it's one letter, which was written in upper case.
pub data Token { kind: Kind, text: Text, gap: Gap, span: Span, is_capital: Bool = false }

fn kind_of(c: Char) -> Kind {
  // A fraction sign counts as a digit, so that 1½ can't be taken for 1.
  if unicode.is_digit(c) or c is '¼'..='¾' | '⅐'..='⅞' { return :digits }
  if plain(c) == '\'' { return :symbol }
  if unicode.is_letter(c) or unicode.category(c) is :nonspacing_mark { :word } else { :symbol }
}

table plain(c: Char) -> Char {
  '’' or '‘' or '‛' or 'ʼ' or 'ʹ' or '´' or '`' or '′' or '＇' => '\''
  '‐'..='―' or '−' => '-'
  else             => c
}

fn widened(gap: Gap, space: Char) -> Gap {
  if gap is :line or space is '\n' | '\r' | '\u{2028}' | '\u{2029}' { return :line }
  if gap is :touching and unicode.category(space) is :space_separator { :space } else { :wide }
}

// Makes one sign of "%o", which is how "‰" is typed. In "2 % o di" the "o" stays a word.
fn join_per_mille(edit tokens: List<Token>) {
  for at in 1..tokens.size {
    if touches(tokens, at) and is_at(tokens, at, "o") and is_at(tokens, at - 1, "%") {
      tokens[at - 1].text = "‰"
      tokens[at - 1].span.end = tokens[at].span.end
      tokens[at].text = ""
    }
  }

  tokens.retain(token => not token.text.is_empty())
}

pub fn tokenize(text: Str) -> List<Token> {
  var tokens = List<Token>(), gap = Gap.wide
  for (start, c) in unicode.char_indices(text) {
    // Soft hyphens and the like can't be seen, so they mustn't split a word or a number.
    if unicode.is_default_ignorable(c) { continue }
    if c.is_space() {
      gap = widened(gap, c)
      continue
    }

    kind = kind_of(c)
    continues = gap is :touching and kind is not :symbol and tokens.last()?.kind == kind
    end = start + c.utf8_size()
    if not continues {
      tokens.push(Token { kind, text: "", gap, span: Span { start, end } })
    }

    edit token = tokens[tokens.size - 1]
    if unicode.digit_value(c) is some(digit) {
      token.text.add_int(digit)
    } else {
      token.text.push_char(plain(c))
    }

    token.is_capital = not continues and unicode.is_upper(c)
    token.span.end = end
    gap = :touching
  }

  for edit token in tokens {
    if token.kind is :word { token.text = unicode.name_key(token.text) }
  }

  join_per_mille(edit tokens)
  tokens
}

// Whether there's a token at this position with this text.
pub fn is_at(tokens: [Token], at: Int, text: Str) -> Bool {
  tokens.get(at) is some(token) and token.text == text
}

// Whether there's a token at this position with no space before it.
pub fn touches(tokens: [Token], at: Int) -> Bool { tokens.get(at)?.gap == :touching }

pub fn is_kind(tokens: [Token], at: Int, kind: Kind) -> Bool { tokens.get(at)?.kind == kind }

// Whether this token could make an ordinal of the digits before it, as in "1.", "1°" and "1er".
pub fn is_ordinal_sign(tokens: [Token], at: Int) -> Bool {
  is_at(tokens, at, ".")
    or is_at(tokens, at, "°")
    or (is_kind(tokens, at, :word) and touches(tokens, at))
}

// Whether this token is punctuation that ends a segment, unlike the comma in "1,5".
pub fn ends_segment(tokens: [Token], at: Int) -> Bool {
  tokens.get(at) is some(token)
    and token.text[..] is "," | ";" | "."
    and not touches(tokens, at + 1)
}

// The stretch of text from the token at `start` up to the one at `end`.
pub fn span_of(tokens: [Token], start: Int, end: Int) -> Span {
  require 0 <= start < end <= tokens.size

  Span { start: tokens[start].span.start, end: tokens[end - 1].span.end }
}

// Spells tokens out again, in their evened-out form.
pub fn spelling(tokens: [Token]) -> Text {
  var text = ""
  for at, token in tokens {
    if at > 0 and token.gap is not :touching { text.add(" ") }
    text.add(token.text)
  }

  text
}

// The letters and digits alone, for comparing texts whatever their case, spacing and punctuation.
pub fn letters_of(tokens: [Token]) -> Text {
  var letters = ""
  for token in tokens {
    if token.kind is not :symbol { letters.add(token.text) }
  }

  letters
}
