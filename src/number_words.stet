// Notices numbers in words that the guide doesn't list whole, so that they aren't skipped.
import ./conventions { Vocabulary }
import ./tokens { Token, is_at, touches }

// Whether a word is put together from number words, as "fünfhundert" and "einundzwanzig" are.
pub fn is_compound_number(vocabulary: Vocabulary, word: Str) -> Bool {
  numbers = vocabulary.number_words
  if not numbers.any(number => word.starts_with(number)) { return false }
  if not numbers.any(number => word.ends_with(number)) { return false }

  parts = numbers + vocabulary.list_words
  var is_joint = List.filled(word.size + 1, false)
  is_joint[0] = true
  for at in 0..word.size {
    if not is_joint[at] { continue }
    for part in parts {
      if word.bytes[at..].starts_with(part) { is_joint[at + part.size] = true }
    }
  }

  is_joint[word.size]
}

// Whether the word at this token carries on from a round number, as in "dix-neuf", "cent un" and
// "vingt et un". It doesn't in "pour cent un" or "deux millions et un".
pub fn continues_number(vocabulary: Vocabulary, tokens: [Token], at: Int) -> Bool {
  has_link = (is_at(tokens, at - 1, "-") and touches(tokens, at))
    or vocabulary.joiners.find(tokens, at - 1)?.meaning == :list
  before = if has_link { at - 2 } else { at - 1 }
  vocabulary.words.find(tokens, before)?.meaning is some(:number(n) | :scale(n))
    and n % 10 == 0
    and n <= 1000
    and vocabulary.words.find(tokens, before - 1)?.end != before + 1
}
