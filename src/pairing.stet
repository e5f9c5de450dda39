// Pairs a translation's clauses with the source's, however each version writes their numbers.
import ./clause_numbers { is_same_number, plain_number }
import ./marks { Mark }
import ./policy { Policy, Version, has_clause, has_distinct_numbers, has_wording }

// Each clause's name, by its plain number. That's the number as the source writes it, or else as
// the translation does.
type Names = Map<Text, Text>

// A translation and its source, with each clause under its name.
pub type Pairing {
  pub readonly source_language: Text,
  pub readonly language: Text,
  pub readonly original: Version,
  pub readonly translation: Version,
  names: Names,
}
  claim are_names(@names)

spec fn are_names(names: Names) -> Bool {
  every plain, name in names { plain_number(name) == plain }
}

// The original writes a clause's number just so, or else it lacks that clause and the translation
// does.
pub spec fn is_name(name: Str, original: Version, translation: Version) -> Bool {
  (original.get(name) is some(text) and has_wording(text))
    or (not has_clause(original, name)
      and translation.get(name) is some(added)
      and has_wording(added))
}

// `named` has each of the translation's clauses with wording, under its name, and no others.
pub spec fn is_paired(named: Version, original: Version, translation: Version) -> Bool {
  opaque
  (every written, text in translation {
    if has_wording(text) {
      (has_clause(original, written) or named.get(written) == text)
        and every number, wording in original {
          if has_wording(wording) and is_same_number(number, written) { named.get(number) == text }
        }
    }
  })
    and (every name, text in named {
      if has_wording(text) {
        has_clause(translation, name) and is_name(name, original, translation)
      }
    })
    and has_distinct_numbers(named)
}

// Names each clause with wording that has no name yet.
fn add_names(edit names: Names, version: Version) {
  claim every plain, name in old names { names.get(plain) == name }
  claim every number, text in version { not has_wording(text) or names.has(plain_number(number)) }
  claim every plain, name in names {
    (old names).has(plain)
      or (plain_number(name) == plain and version.get(name) is some(text) and has_wording(text))
  }

  for number, text in version {
    if has_wording(text) { _ = names.get_or_insert(plain_number(number), number) }
  }
}

// A number that no clause has is left as it is.
fn name_in(names: Names, number: Str) -> Text {
  claim if are_names(names) { is_same_number(result, number) }

  names.get(plain_number(number)) else Text(number)
}

fn renumbered(version: Version, names: Names) -> Version {
  proved require are_names(names), has_distinct_numbers(version)
  proved require every number, text in version {
    not has_wording(text) or names.has(plain_number(number))
  }

  claim every number, text in version {
    if has_wording(text) { result.get(names[plain_number(number)]) == text }
  }

  claim every name, text in result {
    if has_wording(text) {
      has_clause(version, name) and names.get(plain_number(name)) == name
    }
  }

  var named = Version()
  for number, text in version {
    invariant every done, wording in version {
      _rest.has(done) or not has_wording(wording) or named.get(names[plain_number(done)]) == wording
    }

    invariant every name, wording in named {
      if has_wording(wording) {
        has_clause(version, name) and names.get(plain_number(name)) == name
      }
    }

    name = name_in(names, number)
    if not named.has(name) or has_wording(text) { named[name] = text }
  }

  named
}

pub fn Pairing.new(policy: Policy, language: Str) -> Pairing {
  require policy.versions.has(language), policy.versions.has(policy.source)
  proved require every _, version in policy.versions { has_distinct_numbers(version) }
  claim result.language == language
  claim is_paired(result.translation, policy.versions[policy.source], policy.versions[language])

  original = policy.versions[policy.source]
  translation = policy.versions[language]
  var names = Names()
  add_names(edit names, original)
  add_names(edit names, translation)
  prove every number, text in original {
    if has_wording(text) { names.get(plain_number(number)) == number }
  }

  prove every written, text in translation {
    if has_wording(text) {
      has_clause(original, written) or names.get(plain_number(written)) == written
    }
  }

  Pairing {
    source_language: policy.source,
    language,
    original: renumbered(original, names),
    translation: renumbered(translation, names),
    names,
  }
}

// The marks on this translation, each with its clause's name.
pub fn Pairing.own_marks(self, marks: [Mark]) -> List<Mark> {
  claim result.size == marks.count(mark => mark.language == @language)
  claim every at, mark in marks.filter(mark => mark.language == @language) {
    result[at] == Mark { ..mark, clause: result[at].clause }
      and is_same_number(result[at].clause, mark.clause)
  }

  marks
    .filter(mark => mark.language == @language)
    .map(mark => Mark { ..mark, clause: name_in(@names, mark.clause) })
}
