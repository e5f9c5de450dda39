// The wording that's to be judged.
import json { Json }
import unicode

// One language's text of each clause, by the clause's number.
pub type Version = Map<Text, Text>

// `versions` is keyed by language. `source` names the one that the others are translations of.
pub data Policy { source: Text, versions: Map<Text, Version> }

pub Policy is Json

fn is_visible_letter_or_digit(c: Char) -> Bool {
  (unicode.is_letter(c) or unicode.is_digit(c)) and not unicode.is_default_ignorable(c)
}

// A placeholder such as "…" or "—" doesn't stand in for a clause.
pub fn has_wording(text: Str) -> Bool { text.char_list().any(is_visible_letter_or_digit) }

pub fn word_count(version: Version) -> Size {
  version.values().sum(text => unicode.words(text).count(has_wording))
}

expect not has_wording(each("", " \n", "…", "...", "[ – ]", "\u{a0}"))
expect has_wording(each("a", "é", "– 5 –"))
expect word_count(Map.of_pairs([("1", "L'assuré paie – CHF\u{a0}200."), ("2", "Fin")])) == 5
