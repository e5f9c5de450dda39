// Looks up the guide's phrases in a text, as whole words and in any case. A phrase is one entry in
// a list of the guide, such as "Fr." or "somme d'assurance".
import ./findings { Span }
import ./tokens { Token, is_at, span_of, tokenize }

data Entry<T> { words: List<Text>, meaning: T }

pub type Phrasebook<T> { by_first_word: Map<Text, List<Entry<T>>> }

// `end` is the position of the token after the phrase.
pub data Hit<T> { meaning: T, end: Int }

pub data Mention<T> { meaning: T, span: Span }

pub type BadPhrase = blank | has_two_meanings(Text)

pub fn Phrasebook.new() -> Phrasebook<T> { Phrasebook { by_first_word: Map() } }

pub fn words_of(phrase: Str) -> List<Text> { tokenize(phrase).map(token => token.text) }

pub fn has_words_at(tokens: [Token], start: Int, words: [Text]) -> Bool {
  for offset, word in words {
    if not is_at(tokens, start + offset, word) { return false }
  }

  true
}

// A second meaning is refused, since the order of the guide's lists would then decide between them.
pub fn Phrasebook.add<T: Equal + Copy + Owned>(edit self, phrase: Str, meaning: T) {
  words = words_of(phrase)
  first = words.first() else fail BadPhrase.blank
  edit entries = @by_first_word.get_or_insert(first, [])
  if entries.any(entry => entry.words == words and entry.meaning != meaning) {
    fail BadPhrase.has_two_meanings(phrase)
  }

  entries.push(Entry { words, meaning })
}

pub fn Phrasebook.add_all<T: Equal + Copy + Owned>(edit self, phrases: [Text], meaning: T) {
  for phrase in phrases { @add(phrase, meaning) }
}

// Finds the longest phrase that begins at this token.
pub fn Phrasebook.find<T: Copy>(self, tokens: [Token], start: Int) -> Hit<T>? {
  first = try tokens.get(start)
  var best: Hit<T>? = none
  for entry in try @by_first_word.get(first.text) {
    end = start + entry.words.size
    if end > (best?.end else start) and has_words_at(tokens, start, entry.words) {
      best = Hit { meaning: entry.meaning, end }
    }
  }

  best
}

// Finds phrases from left to right. One that's inside a longer phrase doesn't count.
pub fn Phrasebook.find_all<T: Copy + Owned>(self, tokens: [Token]) -> List<Mention<T>> {
  var mentions = List<Mention<T>>(), at = 0
  while at < tokens.size {
    if @find(tokens, at) is some(hit) {
      mentions.push(Mention { meaning: hit.meaning, span: span_of(tokens, at, hit.end) })
      at = hit.end
    } else {
      at += 1
    }
  }

  mentions
}

test "the longest whole phrase is found, in any case" {
  var book = Phrasebook<Int>.new()
  book.add("somme d'assurance", 2)
  book.add("somme", 1)
  expect book.find(tokenize("la SOMME\nd’assurance"), 1) == Hit { meaning: 2, end: 5 }
  expect book.find(tokenize("somme d'argent"), 0) == Hit { meaning: 1, end: 1 }
  expect book.find(tokenize("sommes"), 0) is none
}

test "a phrase has one meaning, and isn't blank" {
  var book = Phrasebook<Int>.new()
  book.add_all(["Fr.", "fr."], 1)
  expect book.add("FR.", 2) fails :has_two_meanings("FR.")
  expect book.add(" ", 2) fails :blank
}
