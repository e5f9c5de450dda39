// The library's entry point: `judge` grades each translation of a policy.
import json { Json }
import ./conditions { check_conditions }
import ./figure_check { check_figures, has_same_amounts }
import ./findings { Category, Finding }
import ./glossary { check_terms }
import ./guide { Guide, Passage, Reader }
import ./marks { Mark }
import ./merge { merge }
import ./policy { Policy, Version, has_wording, word_count }
import ./refusal { Refusal }
import ./rubric { CheckSeverities, Defect, Grade, Rubric }

pub data Assessment { language: Text, grade: Grade, source_words: Size, defects: List<Defect> }

pub Assessment is Json

// A version's clauses by their numbers, without the blank ones.
type Passages = Map<Text, Passage>

fn read_version(reader: Reader, version: Version) -> Passages {
  claim every number, text in version {
    if has_wording(text) { result.has(number) }
  }

  claim every number, passage in result {
    version.get(number) is some(text) and has_wording(text) and passage == reader.read(text)
  }

  var passages = Passages()
  for number, text in version {
    if has_wording(text) { passages[number] = reader.read(text) }
  }

  passages
}

fn whole_clause(category: Category, message: Str) -> Finding {
  Finding { category, severity: :critical, message }
}

// The translation has this clause of the source, with the same amounts.
spec fn is_kept(source: Passages, translation: Passages, number: Str) -> Bool {
  source.get(number) is some(expected)
    and translation.get(number) is some(actual)
    and has_same_amounts(expected, actual)
}

// Runs all the checks on one clause number.
fn check_clause(
  severities: CheckSeverities,
  source: Passages,
  translation: Passages,
  number: Str,
) -> List<Finding> {
  claim is_kept(source, translation, number) or result.any(finding => finding.blocks())

  expected =
    source.get(number) else return [whole_clause(:added_clause, "the source has no such clause")]
  actual =
    translation.get(number) else return [whole_clause(:missing_clause, "the clause is missing")]

  check_figures(expected, actual, :amount, :critical)
    + check_figures(expected, actual, :duration, severities.duration)
    + check_figures(expected, actual, :reference, severities.reference)
    + check_conditions(expected, actual, severities.condition)
    + check_terms(expected, actual, severities.term)
}

// Turns one translation's marks into findings, by clause number.
fn place_marks(marks: [Mark], source: Passages, translation: Passages) -> Map<Text, List<Finding>> {
  var placed = Map<Text, List<Finding>>()
  for mark in marks {
    if not source.has(mark.clause) and not translation.has(mark.clause) {
      fail mark.refusal(:unknown_clause)
    }

    finding = mark.as_finding(source.get(mark.clause), translation.get(mark.clause))
    placed.get_or_insert(mark.clause, []).push(finding)
  }

  placed
}

fn find_defects(
  rubric: Rubric,
  source: Passages,
  translation: Passages,
  marks: [Mark],
) -> List<Defect> {
  claim if succeeds {
    every number, _ in source {
      is_kept(source, translation, number)
        or result.any(each => each.clause == number and each.blocks())
    }
  }

  claim if succeeds {
    every defect in result { rubric.has_priced(defect) }
  }

  placed = place_marks(marks, source, translation)
  var defects = List<Defect>()
  for number in source.keys() + translation.keys().filter(number => not source.has(number)) {
    checks = check_clause(rubric.checks, source, translation, number)
    for error in merge(rubric, checks, placed.get(number) else []) {
      defects.push(rubric.price(number, error))
    }
  }

  defects
}

// The translation has wording for each clause that the original has, with the same amounts.
spec fn keeps_clauses_and_amounts(
  original: Version,
  original_reader: Reader,
  translation: Version,
  reader: Reader,
) -> Bool {
  every number, text in original {
    if has_wording(text) {
      translation.get(number) is some(translated)
        and has_wording(translated)
        and has_same_amounts(original_reader.read(text), reader.read(translated))
    }
  }
}

// Returns an assessment for each version but the source, in the policy's order.
pub fn judge(guide: Guide, policy: Policy, marks: [Mark] = []) -> List<Assessment> {
  // No translation is skipped, and nothing else is judged.
  claim if succeeds {
    every language, _ in policy.versions {
      language == policy.source or result.any(assessment => assessment.language == language)
    }
  }

  claim if succeeds {
    result.map(assessment => assessment.language)
      == policy.versions.keys().filter(language => language != policy.source)
  }

  // Each grade is that of the assessment's own errors, by the guide's rubric and the source's
  // length.
  claim if succeeds {
    every assessment in result {
      assessment.source_words == word_count(policy.versions[policy.source])
        and assessment.grade == guide.rubric.grade(assessment.defects, assessment.source_words)
        and every defect in assessment.defects { guide.rubric.has_priced(defect) }
    }
  }

  // Whatever the rubric and the marks say, what's accepted has lost no clause and changed no
  // amount.
  claim if succeeds {
    every assessment in result {
      if assessment.grade.verdict is :accepted {
        keeps_clauses_and_amounts(
          policy.versions[policy.source],
          guide.reader(policy.source),
          policy.versions[assessment.language],
          guide.reader(assessment.language),
        )
      }
    }
  }

  original = policy.versions.get(policy.source) else fail Refusal.no_source(policy.source)
  source_words = word_count(original)
  if source_words == 0 { fail Refusal.no_source(policy.source) }
  if policy.versions.size == 1 { fail Refusal.no_translations }
  for mark in marks {
    if mark.language == policy.source or not policy.versions.has(mark.language) {
      fail mark.refusal(:not_a_translation)
    }
  }

  source_reader = guide.reader(policy.source)
  source = read_version(source_reader, original)
  var assessments = List<Assessment>()
  for language, version in policy.versions {
    invariant every done in assessments {
      policy.versions.has(done.language) and guide.reader(done.language) succeeds
    }

    // The claim about what's accepted, for the translations so far. Its proof is slow without this.
    invariant every done in assessments {
      if done.grade.verdict is :accepted {
        keeps_clauses_and_amounts(
          original,
          source_reader,
          policy.versions[done.language],
          guide.reader(done.language),
        )
      }
    }

    if language == policy.source { continue }
    reader = guide.reader(language)
    translation = read_version(reader, version)
    own_marks = marks.filter(mark => mark.language == language)
    defects = find_defects(guide.rubric, source, translation, own_marks)
    grade = guide.rubric.grade(defects, source_words)
    prove if grade.verdict is :accepted {
      every number, _ in source { is_kept(source, translation, number) }
    }

    prove if grade.verdict is :accepted {
      keeps_clauses_and_amounts(original, source_reader, version, reader)
    }

    assessments.push(Assessment { language, grade, source_words, defects })
  }

  assessments
}
