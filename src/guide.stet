// What the insurer settles once for all its policies.
import json { Json }
import ./conventions { Conventions, Vocabulary }
import ./glossary { Forms, Term, TermForm }
import ./passages { Reader }
import ./phrases { BadPhrase, Phrasebook }
import ./refusal { Refusal }
import ./rubric { Rubric }
import ./tokens { letters_of, tokenize }

// `terms` and `conditions` are keyed by names that all languages share.
pub data Guide {
  languages: Map<Text, Conventions>,
  terms: Map<Text, Term> = Map(),
  conditions: Map<Text, Forms> = Map(),
  never_added: List<Text> = [],   // the conditions that a clause mustn't gain, such as "not"
  placeholders: List<Text> = [],  // whole clauses such as "TODO", in any language
  verbatim: List<Text> = [],      // whole clauses that need no translating, such as an address
  rubric: Rubric = Rubric {},
}

pub Guide is Json

spec fn Guide.has_languages_of(self, forms: Forms) -> Bool {
  every language, _ in forms { @languages.has(language) }
}

pub spec fn Guide.names_only_what_it_has(self) -> Bool {
  opaque
  (every _, term in @terms {
    @has_languages_of(term.forms) and @has_languages_of(term.avoid)
  })
    and (every _, forms in @conditions { @has_languages_of(forms) })
    and (every name in @never_added { @conditions.has(name) })
}

fn Guide.check_languages(self, forms: Forms, place: Str) {
  claim succeeds == @has_languages_of(forms)

  for language, _ in forms {
    if not @languages.has(language) { fail Refusal.stray_language(language, place) }
  }
}

// A misspelled name would silently turn a check off.
pub fn Guide.check_names(self) {
  claim succeeds == @names_only_what_it_has()

  for name, term in @terms {
    @check_languages(term.forms, "terms.{name}.forms")
    @check_languages(term.avoid, "terms.{name}.avoid")
  }

  for name, forms in @conditions { @check_languages(forms, "conditions.{name}") }
  for name in @never_added {
    if not @conditions.has(name) { fail Refusal.stray_condition(name) }
  }
}

// With no forms, a term would never be checked in a source, and never be found in a translation.
fn forms_in(forms: Forms, language: Str, name: Str) -> List<Text> {
  if forms.get(language) is some(listed) and not listed.is_empty() { return listed }
  fail Refusal.no_forms(language, name)
}

fn Guide.terms_in(self, language: Str) -> Phrasebook<TermForm> {
  var book = Phrasebook<TermForm>.new()
  for name, term in @terms {
    book.add_all(forms_in(term.forms, language, name), TermForm { term: name, is_approved: true })
    if term.avoid.get(language) is some(synonyms) {
      book.add_all(synonyms, TermForm { term: name, is_approved: false })
    }
  }

  book
}

fn Guide.conditions_in(self, language: Str) -> Phrasebook<Text> {
  var book = Phrasebook<Text>.new()
  for name, forms in @conditions { book.add_all(forms_in(forms, language, name), name) }
  book
}

const month_names: List<Text> = [
  "January", "February", "March", "April", "May", "June", "July", "August", "September", "October",
  "November", "December",
]

// The months of dates are worded by the conditions that have their names.
fn Guide.months_in(self, language: Str) -> Phrasebook<Int> {
  var book = Phrasebook<Int>.new()
  for at, name in month_names {
    if @conditions.get(name)?.get(language) is some(forms) { book.add_all(forms, at + 1) }
  }

  book
}

fn letters_of_each(clauses: [Text]) -> Set<Text> {
  Set.of(clauses.map(clause => letters_of(tokenize(clause))))
}

pub fn Guide.reader(self, language: Str) -> Reader {
  conventions = @languages.get(language) else fail Refusal.unknown_language(language)
  {
    Reader {
      vocabulary: Vocabulary(conventions, @months_in(language)),
      terms: @terms_in(language),
      conditions: @conditions_in(language),
      never_added: @never_added,
      placeholders: letters_of_each(@placeholders),
      verbatim: letters_of_each(@verbatim),
    }
  } catch BadPhrase(problem) {
    fail Refusal.bad_phrase(language, problem)
  }
}
