// What `judge` claims of a translation's errors, given the checks' findings and the reviewers'
// marks. None of it is built.
import ./clause_numbers { is_same_number }
import ./findings { ByClause, Finding }
import ./marks { Mark }
import ./rubric { Defect, Rubric }
import ./same_error { all_agree, is_open_to, is_repeat, keeps_to_one_place, may_be_called }

pub spec fn in_clause(defects: [Defect], number: Str) -> [Defect] {
  defects.filter(defect => defect.clause == number)
}

pub spec fn marks_on(marks: [Mark], number: Str) -> [Mark] {
  marks.filter(mark => mark.clause == number)
}

// The finding says what the mark does, and has a place in each text that the mark quotes.
spec fn reports(finding: Finding, mark: Mark) -> Bool {
  finding.reviewer == mark.reviewer
    and finding.category == mark.category
    and finding.severity == mark.severity
    and (finding.source is none) == (mark.source_quote is none)
    and (finding.translation is none) == (mark.quote is none)
}

pub spec fn are_reports(findings: [Finding], marks: [Mark]) -> Bool {
  findings.size == marks.size and every at, mark in marks { reports(findings[at], mark) }
}

pub spec fn has_mark(defects: [Defect], mark: Mark) -> Bool {
  opaque
  any defect in defects {
    is_same_number(defect.clause, mark.clause)
      and defect.findings.any(finding => reports(finding, mark))
  }
}

// Each check leads an error of its own, each mark is in an error, and there are no more findings
// than those.
spec fn lists_each_finding(defects: [Defect], checks: [Finding], marks: [Mark]) -> Bool {
  defects.size >= checks.size
    and (every defect in defects { defect.findings.size > 0 })
    and (every at, check in checks { defects[at].findings.first() == check })
    and (every mark in marks {
      any defect in defects { defect.findings.any(finding => reports(finding, mark)) }
    })
    and defects.sum(defect => defect.findings.size) == checks.size + marks.size
}

// No further error has a mark that repeats a check, or begins with one that a check is open to.
spec fn penalizes_once(rubric: Rubric, defects: [Defect], checks: [Finding]) -> Bool {
  every further in checks.size..defects.size {
    every at, check in checks {
      (every mark in defects[further].findings { not is_repeat(check, mark) })
        and defects[further].findings.first() is some(first)
        and not is_open_to(rubric, check, defects[at].findings, first)
    }
  }
}

// Marks about something else, or somewhere else, aren't let off as part of another error.
spec fn keeps_errors_apart(defects: [Defect], checks: [Finding]) -> Bool {
  every at, defect in defects {
    if checks.get(at) is some(check) {
      keeps_to_one_place(check, defect.findings) and every each in defect.findings {
        check.category is :missing_clause or may_be_called(check, each.category)
      }
    } else {
      all_agree(defect.findings)
    }
  }
}

// Takes the errors, checks and marks of one clause.
pub spec fn accounts_for(
  rubric: Rubric,
  defects: [Defect],
  checks: [Finding],
  marks: [Mark],
) -> Bool {
  opaque
  lists_each_finding(defects, checks, marks)
    and penalizes_once(rubric, defects, checks)
    and keeps_errors_apart(defects, checks)
}

// Under each clause number, the errors are those of the checks and the marks.
pub spec fn accounts_for_all(
  rubric: Rubric,
  defects: [Defect],
  checks: ByClause,
  marks: [Mark],
) -> Bool {
  opaque
  every number: Text {
    accounts_for(
      rubric,
      in_clause(defects, number),
      checks.get(number) else [],
      marks_on(marks, number),
    )
  }
}

pub proof fn keeps_mark(
  rubric: Rubric,
  defects: [Defect],
  checks: ByClause,
  marks: [Mark],
  mark: Mark,
) {
  require accounts_for_all(rubric, defects, checks, marks), marks.has(mark)
  claim has_mark(defects, mark)

  prove accounts_for(
    rubric,
    in_clause(defects, mark.clause),
    checks.get(mark.clause) else [],
    marks_on(marks, mark.clause),
  )
}

pub proof fn keeps_respelled_mark(defects: [Defect], named: Mark, written: Mark) {
  require has_mark(defects, named), is_same_number(named.clause, written.clause)
  require named == Mark { ..written, clause: named.clause }
  claim has_mark(defects, written)
}

pub proof fn keeps_block(
  rubric: Rubric,
  defects: [Defect],
  checks: ByClause,
  marks: [Mark],
  number: Str,
) {
  require accounts_for_all(rubric, defects, checks, marks)
  claim if checks.get(number) is some(found) and found.any(finding => finding.blocks()) {
    defects.any(each => each.clause == number and each.blocks())
  }
}
