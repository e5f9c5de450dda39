// Why input can't be judged. Any verdict on such input would rest on a guess.
import ./dismissals { BadDismissal, Dismissal }
import ./marks { BadMark }
import ./phrases { BadPhrase }

pub type Refusal =
  | no_source(language: Text)
  | no_translations
  | unknown_language(language: Text)
  | stray_language(language: Text, place: Text)
  | stray_condition(name: Text)
  | right_to_left(language: Text, clause: Text, character: Char)
  | repeated_number(language: Text, first: Text, second: Text)
  | no_forms(language: Text, name: Text)
  | bad_phrase(language: Text, problem: BadPhrase)
  | bad_mark(reviewer: Text, language: Text, clause: Text, problem: BadMark)
  | bad_dismissal(position: Int, dismissal: Dismissal, problem: BadDismissal)  // The first is 1.

pub Refusal is Shown {
  fn text(self) -> Text {
    match self {
      :no_source(language) => "the policy has no wording in its source language, {language}"
      :no_translations => "the policy has no translations"
      :unknown_language(language) => "the guide has no conventions for {language}"
      :stray_language(language, place) =>
        "the guide names “{language}” under {place}, but not among its languages"
      :stray_condition(name) =>
        "the guide names “{name}” under never_added, but not among its conditions"
      :right_to_left(language, clause, character) => {
        code = Int(character).hex(4).upper_ascii()
        "clause {clause} in {language} has U+{code}, which makes text run from right to left"
      }
      :repeated_number(language, first, second) =>
        "clauses “{first}” and “{second}” in {language} have the same number"
      :no_forms(language, name) => "the guide has no forms of “{name}” in {language}"
      :bad_phrase(language, :blank) => "the guide has a blank phrase in {language}"
      :bad_phrase(language, :has_two_meanings(phrase)) =>
        "the guide gives “{phrase}” two meanings in {language}"
      :bad_mark(reviewer, language, clause, problem) =>
        "{reviewer}'s mark on clause {clause} in {language} can't be placed: {problem}"
      :bad_dismissal(position, Dismissal { reviewer, language, clause, id, .. }, problem) => {
        named = "of {id} in clause {clause} in {language}, by “{reviewer}”"
        "dismissal {position} ({named}) is refused: {problem.message}"
      }
    }
  }
}
