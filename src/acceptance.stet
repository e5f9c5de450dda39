// The library's entry point: `judge` grades each translation of a policy.
import json { Json }
import ./conditions { check_conditions }
import ./figure_check { check_figures }
import ./findings { Category, Finding }
import ./glossary { check_terms }
import ./guide { Guide, Passage, Reader }
import ./marks { Mark }
import ./merge { merge }
import ./policy { Policy, Version, has_wording, word_count }
import ./refusal { Refusal }
import ./rubric { CheckSeverities, Defect, Grade, Rubric }

pub data Assessment { language: Text, grade: Grade, source_words: Size, defects: List<Defect> }

pub Assessment is Json

// A version's clauses by their numbers, without the blank ones.
type Passages = Map<Text, Passage>

fn read_version(reader: Reader, version: Version) -> Passages {
  var passages = Passages()
  for number, text in version {
    if has_wording(text) { passages[number] = reader.read(text) }
  }

  passages
}

fn whole_clause(category: Category, message: Str) -> Finding {
  Finding { category, severity: :critical, message }
}

// Runs all the checks on one clause number.
fn check_clause(
  severities: CheckSeverities,
  source: Passages,
  translation: Passages,
  number: Str,
) -> List<Finding> {
  expected =
    source.get(number) else return [whole_clause(:added_clause, "the source has no such clause")]
  actual =
    translation.get(number) else return [whole_clause(:missing_clause, "the clause is missing")]

  check_figures(expected, actual, :amount, :critical)
    + check_figures(expected, actual, :duration, severities.duration)
    + check_figures(expected, actual, :reference, severities.reference)
    + check_conditions(expected, actual, severities.condition)
    + check_terms(expected, actual, severities.term)
}

// Turns one translation's marks into findings, by clause number.
fn place_marks(marks: [Mark], source: Passages, translation: Passages) -> Map<Text, List<Finding>> {
  var placed = Map<Text, List<Finding>>()
  for mark in marks {
    if not source.has(mark.clause) and not translation.has(mark.clause) {
      fail mark.refusal(:unknown_clause)
    }

    finding = mark.as_finding(source.get(mark.clause), translation.get(mark.clause))
    placed.get_or_insert(mark.clause, []).push(finding)
  }

  placed
}

fn find_defects(
  rubric: Rubric,
  source: Passages,
  translation: Passages,
  marks: [Mark],
) -> List<Defect> {
  placed = place_marks(marks, source, translation)
  var defects = List<Defect>()
  for number in source.keys() + translation.keys().filter(number => not source.has(number)) {
    checks = check_clause(rubric.checks, source, translation, number)
    for error in merge(checks, placed.get(number) else []) {
      defects.push(rubric.price(number, error))
    }
  }

  defects
}

// Returns an assessment for each version but the source, in the policy's order.
pub fn judge(guide: Guide, policy: Policy, marks: [Mark] = []) -> List<Assessment> {
  original = policy.versions.get(policy.source) else fail Refusal.no_source(policy.source)
  source_words = word_count(original)
  if source_words == 0 { fail Refusal.no_source(policy.source) }
  if policy.versions.size == 1 { fail Refusal.no_translations }
  for mark in marks {
    if mark.language == policy.source or not policy.versions.has(mark.language) {
      fail mark.refusal(:not_a_translation)
    }
  }

  source = read_version(guide.reader(policy.source), original)
  var assessments = List<Assessment>()
  for language, version in policy.versions {
    if language == policy.source { continue }
    translation = read_version(guide.reader(language), version)
    own_marks = marks.filter(mark => mark.language == language)
    defects = find_defects(guide.rubric, source, translation, own_marks)
    grade = guide.rubric.grade(defects, source_words)
    assessments.push(Assessment { language, grade, source_words, defects })
  }

  assessments
}
