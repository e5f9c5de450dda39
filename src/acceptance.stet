// The library's entry point: `judge` grades each translation of a policy.
import json { Json }
import ./accounting {
  accounts_for, accounts_for_all, are_reports, has_mark, in_clause, keeps_block, keeps_mark,
  marks_on,
}
import ./conditions { check_conditions }
import ./figure_check { check_figures, has_same_amounts }
import ./findings { ByClause, Category, Finding }
import ./glossary { check_terms }
import ./guide { Guide, Passage, Reader }
import ./marks { Mark }
import ./merge { merge }
import ./policy { Policy, Version, has_wording, word_count }
import ./refusal { Refusal }
import ./rubric { CheckSeverities, Defect, Grade, Rubric }

pub data Assessment { language: Text, grade: Grade, source_words: Size, defects: List<Defect> }

pub Assessment is Json

// A version's clauses by their numbers, without the blank ones.
type Passages = Map<Text, Passage>

// These are the version's clauses that have wording, as the reader reads them.
spec fn is_read(passages: Passages, reader: Reader, version: Version) -> Bool {
  (every number, text in version {
    if has_wording(text) { passages.has(number) }
  })
    and every number, passage in passages {
      version.get(number) is some(text) and has_wording(text) and passage == reader.read(text)
    }
}

fn read_version(reader: Reader, version: Version) -> Passages {
  claim is_read(result, reader, version)

  var passages = Passages()
  for number, text in version {
    invariant every done, wording in version {
      _rest.has(done) or not has_wording(wording) or passages.has(done)
    }

    invariant every done, passage in passages {
      version.get(done) is some(wording)
        and has_wording(wording)
        and passage == reader.read(wording)
    }

    if has_wording(text) { passages[number] = reader.read(text) }
  }

  passages
}

fn whole_clause(category: Category, message: Str) -> Finding {
  Finding { category, severity: :critical, message }
}

// The translation has this clause of the source, with the same amounts.
spec fn is_kept(source: Passages, translation: Passages, number: Str) -> Bool {
  source.get(number) is some(expected)
    and translation.get(number) is some(actual)
    and has_same_amounts(expected, actual)
}

// Runs all the checks on one clause number.
fn check_clause(
  severities: CheckSeverities,
  source: Passages,
  translation: Passages,
  number: Str,
) -> List<Finding> {
  claim is_kept(source, translation, number) or result.any(finding => finding.blocks())

  expected =
    source.get(number) else return [whole_clause(:added_clause, "the source has no such clause")]
  actual =
    translation.get(number) else return [whole_clause(:missing_clause, "the clause is missing")]

  check_figures(expected, actual, :amount, :critical)
    + check_figures(expected, actual, :duration, severities.duration)
    + check_figures(expected, actual, :reference, severities.reference)
    + check_conditions(expected, actual, severities.condition)
    + check_terms(expected, actual, severities.term)
}

// Runs all the checks on each clause that either version has.
fn run_checks(severities: CheckSeverities, source: Passages, translation: Passages) -> ByClause {
  claim every number: Text {
    result.has(number) == (source.has(number) or translation.has(number))
  }

  claim every number, findings in result {
    findings == check_clause(severities, source, translation, number)
  }

  claim every number, findings in result {
    is_kept(source, translation, number) or findings.any(finding => finding.blocks())
  }

  var checks = ByClause()
  for number in source.keys() + translation.keys().filter(number => not source.has(number)) {
    checks[number] = check_clause(severities, source, translation, number)
  }

  checks
}

// Turns one translation's marks into findings.
fn place_marks(marks: [Mark], source: Passages, translation: Passages) -> ByClause {
  claim if succeeds {
    every number: Text {
      are_reports(result.get(number) else [], marks_on(marks, number))
    }
  }

  claim if succeeds {
    every mark in marks { source.has(mark.clause) or translation.has(mark.clause) }
  }

  var placed = ByClause()
  for done, mark in marks {
    invariant every number: Text {
      are_reports(placed.get(number) else [], marks_on(marks[..done], number))
    }

    if not source.has(mark.clause) and not translation.has(mark.clause) {
      fail mark.refusal(:unknown_clause)
    }

    finding = mark.as_finding(source.get(mark.clause), translation.get(mark.clause))
    placed.get_or_insert(mark.clause, []).push(finding)
  }

  placed
}

// Merges one clause's findings into errors, and prices those.
fn price_clause(rubric: Rubric, number: Str, checks: [Finding], marks: [Finding]) -> List<Defect> {
  claim every defect in result { defect.clause == number and rubric.has_priced(defect) }
  claim every written: List<Mark> {
    if are_reports(marks, written) { accounts_for(result, checks, written) }
  }

  merge(rubric, checks, marks).map(error => rubric.price(number, error))
}

fn find_defects(
  rubric: Rubric,
  source: Passages,
  translation: Passages,
  marks: [Mark],
) -> List<Defect> {
  claim if succeeds {
    every number, _ in source {
      is_kept(source, translation, number)
        or result.any(each => each.clause == number and each.blocks())
    }
  }

  claim if succeeds {
    every defect in result { rubric.has_priced(defect) }
  }

  claim if succeeds {
    every mark in marks { has_mark(result, mark) }
  }

  claim if succeeds {
    accounts_for_all(result, run_checks(rubric.checks, source, translation), marks)
  }

  placed = place_marks(marks, source, translation)
  checked = run_checks(rubric.checks, source, translation)
  var defects = List<Defect>()
  for number, checks in checked {
    invariant every other: Text {
      if checked.has(other) and not _rest.has(other) {
        accounts_for(in_clause(defects, other), checked[other], marks_on(marks, other))
      } else {
        in_clause(defects, other).is_empty()
      }
    }

    defects.append(price_clause(rubric, number, checks, placed.get(number) else []))
  }

  prove accounts_for_all(defects, checked, marks)
  prove every mark in marks { has_mark(defects, mark) } by {
    keeps_mark(defects, checked, marks, mark)
  }

  prove every number, _ in source {
    is_kept(source, translation, number)
      or defects.any(each => each.clause == number and each.blocks())
  } by {
    keeps_block(defects, checked, marks, number)
  }

  defects
}

// The translation has wording for each clause that the original has, with the same amounts.
spec fn keeps_clauses_and_amounts(
  original: Version,
  original_reader: Reader,
  translation: Version,
  reader: Reader,
) -> Bool {
  opaque
  every number, text in original {
    if has_wording(text) {
      translation.get(number) is some(translated)
        and has_wording(translated)
        and has_same_amounts(original_reader.read(text), reader.read(translated))
    }
  }
}

// Takes the source's clauses and length, which are worked out once for all its translations.
fn assess(
  guide: Guide,
  policy: Policy,
  source: Passages,
  source_words: Size,
  marks: [Mark],
  language: Str,
) -> Assessment {
  require policy.versions.has(language), policy.versions.has(policy.source)
  proved require guide.reader(policy.source) succeeds
  proved require is_read(source, guide.reader(policy.source), policy.versions[policy.source])
  claim if succeeds { guide.reader(language) succeeds }
  claim if succeeds {
    result.language == language
      and result.source_words == source_words
      and result.grade == guide.rubric.grade(result.defects, source_words)
      and every defect in result.defects { guide.rubric.has_priced(defect) }
  }

  claim if succeeds {
    every mark in marks { mark.language != language or has_mark(result.defects, mark) }
  }

  claim if succeeds
      and read_version(guide.reader(language), policy.versions[language]) returns translation
      and run_checks(guide.rubric.checks, source, translation) returns checks {
    accounts_for_all(result.defects, checks, marks.filter(mark => mark.language == language))
  }

  claim if succeeds and result.grade.verdict is :accepted {
    keeps_clauses_and_amounts(
      policy.versions[policy.source],
      guide.reader(policy.source),
      policy.versions[language],
      guide.reader(language),
    )
  }

  reader = guide.reader(language)
  translation = read_version(reader, policy.versions[language])
  own_marks = marks.filter(mark => mark.language == language)
  defects = find_defects(guide.rubric, source, translation, own_marks)
  grade = guide.rubric.grade(defects, source_words)
  prove if grade.verdict is :accepted {
    every number, _ in source { is_kept(source, translation, number) }
  }

  prove if grade.verdict is :accepted {
    keeps_clauses_and_amounts(
      policy.versions[policy.source],
      guide.reader(policy.source),
      policy.versions[language],
      reader,
    )
  }

  Assessment { language, grade, source_words, defects }
}

// Returns an assessment for each version but the source, in the policy's order.
pub fn judge(guide: Guide, policy: Policy, marks: [Mark] = []) -> List<Assessment> {
  // No translation is skipped, and nothing else is judged.
  claim if succeeds {
    every language, _ in policy.versions {
      language == policy.source or result.any(assessment => assessment.language == language)
    }
  }

  claim if succeeds {
    result.map(assessment => assessment.language)
      == policy.versions.keys().filter(language => language != policy.source)
  }

  // Each grade is that of the assessment's own errors, by the guide's rubric and the source's
  // length.
  claim if succeeds {
    every assessment in result {
      assessment.source_words == word_count(policy.versions[policy.source])
        and assessment.grade == guide.rubric.grade(assessment.defects, assessment.source_words)
        and every defect in assessment.defects { guide.rubric.has_priced(defect) }
    }
  }

  // Whatever the rubric and the marks say, what's accepted has lost no clause and changed no
  // amount.
  claim if succeeds {
    every assessment in result {
      if assessment.grade.verdict is :accepted {
        keeps_clauses_and_amounts(
          policy.versions[policy.source],
          guide.reader(policy.source),
          policy.versions[assessment.language],
          guide.reader(assessment.language),
        )
      }
    }
  }

  // Each mark reaches the assessment of its language, in an error of its clause.
  claim if succeeds {
    every mark in marks {
      any assessment in result {
        assessment.language == mark.language and has_mark(assessment.defects, mark)
      }
    }
  }

  // Each clause's errors hold its checks' findings and its marks, and no more. An error that both
  // found is there once, and separate errors stay separate.
  claim if succeeds {
    every assessment in result {
      if read_version(guide.reader(policy.source), policy.versions[policy.source]) returns source
          and read_version(
            guide.reader(assessment.language),
            policy.versions[assessment.language],
          ) returns translation
          and run_checks(guide.rubric.checks, source, translation) returns checks {
        accounts_for_all(
          assessment.defects,
          checks,
          marks.filter(mark => mark.language == assessment.language),
        )
      }
    }
  }

  original = policy.versions.get(policy.source) else fail Refusal.no_source(policy.source)
  source_words = word_count(original)
  if source_words == 0 { fail Refusal.no_source(policy.source) }
  if policy.versions.size == 1 { fail Refusal.no_translations }
  for mark in marks {
    if mark.language == policy.source or not policy.versions.has(mark.language) {
      fail mark.refusal(:not_a_translation)
    }
  }

  source = read_version(guide.reader(policy.source), original)
  languages = policy.versions.keys().filter(language => language != policy.source)
  assessments =
    languages.map(language => assess(guide, policy, source, source_words, marks, language))
  prove every mark in marks { languages.has(mark.language) }
  prove every at, language in languages {
    assessments[at].language == language and every mark in marks {
      mark.language != language or has_mark(assessments[at].defects, mark)
    }
  }

  assessments
}
