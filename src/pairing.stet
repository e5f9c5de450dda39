// Pairs a translation's clauses with the source's, however each version writes their numbers.
import ./clause_numbers { plain_number }
import ./marks { Mark }
import ./policy { Policy, Version, has_wording }

// Each clause's name, by its plain number. That's the number as the source writes it, or else as
// the translation does.
type Names = Map<Text, Text>

// A translation and its source, with each clause under its name.
pub type Pairing {
  pub readonly source_language: Text,
  pub readonly language: Text,
  pub readonly original: Version,
  pub readonly translation: Version,
  names: Names,
}

// Names each clause with wording that has no name yet.
fn add_names(edit names: Names, version: Version) {
  for number, text in version {
    if has_wording(text) { _ = names.get_or_insert(plain_number(number), number) }
  }
}

// A number that no clause has is left as it is.
fn name_in(names: Names, number: Str) -> Text { names.get(plain_number(number)) else Text(number) }

fn renumbered(version: Version, names: Names) -> Version {
  var named = Version()
  for number, text in version {
    name = name_in(names, number)
    if not named.has(name) or has_wording(text) { named[name] = text }
  }

  named
}

pub fn Pairing.new(policy: Policy, language: Str) -> Pairing {
  original = policy.versions[policy.source]
  translation = policy.versions[language]
  var names = Names()
  add_names(edit names, original)
  add_names(edit names, translation)
  Pairing {
    source_language: policy.source,
    language,
    original: renumbered(original, names),
    translation: renumbered(translation, names),
    names,
  }
}

// The marks on this translation, each with its clause's name.
pub fn Pairing.own_marks(self, marks: [Mark]) -> List<Mark> {
  marks
    .filter(mark => mark.language == @language)
    .map(mark => Mark { ..mark, clause: name_in(@names, mark.clause) })
}
