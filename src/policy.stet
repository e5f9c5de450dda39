// The wording that's to be judged.
import json { Json }
import unicode
import ./clause_numbers { is_same_number, plain_number }
import ./refusal { Refusal }

// One language's text of each clause, by the clause's number.
pub type Version = Map<Text, Text>

// `versions` is keyed by language. `source` names the one that the others are translations of.
pub data Policy { source: Text, versions: Map<Text, Version> }

pub Policy is Json

fn is_visible_letter_or_digit(c: Char) -> Bool {
  (unicode.is_letter(c) or unicode.is_digit(c)) and not unicode.is_default_ignorable(c)
}

// A clause that's only punctuation, such as "…" or "—", counts as absent.
pub fn has_wording(text: Str) -> Bool { text.chars.any(is_visible_letter_or_digit) }

pub fn word_count(version: Version) -> Size {
  version.values().sum(text => unicode.words(text).count(has_wording))
}

table runs_right_to_left(c: Char) -> Bool {
  // The mark, the embedding, the override and the isolate.
  '\u{200f}' or '\u{202b}' or '\u{202e}' or '\u{2067}' => true
  // The blocks that Unicode keeps for Hebrew, Arabic and other such scripts.
  '\u{590}'..='\u{8ff}' or '\u{fb1d}'..='\u{fdff}' or '\u{fe70}'..='\u{fefc}' => true
  '\u{10800}'..='\u{10fff}' or '\u{1e800}'..='\u{1efff}' => true
  else => false
}

// No clause has one of the invisible characters that make text run from right to left.
pub spec fn Policy.has_no_hidden_turn(self) -> Bool {
  opaque
  every _, version in @versions {
    every _, text in version {
      every c in text.char_list() {
        c is not '\u{61c}' | '\u{200f}' | '\u{202b}' | '\u{202e}' | '\u{2067}'
      }
    }
  }
}

// The checks read characters in the order they're stored, so that has to be the order they're shown
// in.
pub fn Policy.check_direction(self) {
  claim if succeeds { @has_no_hidden_turn() }

  for language, version in @versions {
    for number, text in version {
      if text.char_list().first_where(runs_right_to_left) is some(c) {
        fail Refusal.right_to_left(language, number, c)
      }
    }
  }
}

// The version has wording under this number, however it writes it.
pub spec fn has_clause(version: Version, number: Str) -> Bool {
  any written, text in version { is_same_number(written, number) and has_wording(text) }
}

// No two clauses with wording have the same number, however they write it.
pub spec fn has_distinct_numbers(version: Version) -> Bool {
  every number, text in version {
    every other, other_text in version {
      if has_wording(text) and has_wording(other_text) and is_same_number(number, other) {
        number == other
      }
    }
  }
}

// Returns the first two numbers that are the same.
fn repeated_number(version: Version) -> (Text, Text)? {
  claim (result is none) == has_distinct_numbers(version)

  var seen = Map<Text, Text>()
  for number, text in version {
    invariant every done, wording in version {
      _rest.has(done) or not has_wording(wording) or seen.get(plain_number(done)) == done
    }

    invariant every plain, done in seen {
      plain_number(done) == plain
        and not _rest.has(done)
        and version.get(done) is some(wording)
        and has_wording(wording)
    }

    if not has_wording(text) { continue }
    plain = plain_number(number)
    if seen.get(plain) is some(first) { return (first, number) }
    seen[plain] = number
  }

  none
}

// If two clauses had one number, there'd be no telling which of them is meant.
pub fn Policy.check_numbers(self) {
  claim succeeds == every _, version in @versions { has_distinct_numbers(version) }

  for language, version in @versions {
    if repeated_number(version) is some((first, second)) {
      fail Refusal.repeated_number(language, first, second)
    }
  }
}

expect not has_wording(each("", " \n", "…", "...", "[ – ]", "\u{a0}"))
expect has_wording(each("a", "é", "– 5 –"))
expect word_count(Map.of_pairs([("1", "L'assuré paie – CHF\u{a0}200."), ("2", "Fin")])) == 5
