// The weighted rubric: what each error costs, and what verdict the errors add up to.
import ./findings { Category, Finding, Severity }

pub data SeverityPoints { minor: u16 = 1, major: u16 = 5, critical: u16 = 10 }

pub data Weights {
  amount: u16 = 3,
  missing_clause: u16 = 3,
  added_clause: u16 = 2,
  duration: u16 = 2,
  reference: u16 = 1,
  condition: u16 = 2,
  term: u16 = 1,
  meaning: u16 = 2,
  language: u16 = 1,
  style: u16 = 1,
}

// How severe each check's findings are. Those about amounts and whole clauses are always critical.
pub data CheckSeverities {
  duration: Severity = :critical,
  reference: Severity = :major,
  condition: Severity = :critical,
  term: Severity = :major,
}

// Both limits are in points for each 1,000 words of the source.
pub data Rubric {
  points: SeverityPoints = SeverityPoints {},
  weights: Weights = Weights {},
  checks: CheckSeverities = CheckSeverities {},
  accept_up_to: u32 = 10,
  reject_above: u32 = 100,
} where accept_up_to <= reject_above, "accept_up_to can't be more than reject_above"

pub type Verdict = accepted | returned | rejected

// One error in a translation, with each finding that reported it.
pub data Defect { clause: Text, points: u32, findings: List<Finding> }

pub data Grade { verdict: Verdict, points: Int, responsible_clauses: List<Text> }

fn SeverityPoints.of(self, severity: Severity) -> u16 {
  match severity {
    :minor => @minor
    :major => @major
    :critical => @critical
  }
}

fn Weights.of(self, category: Category) -> u16 {
  match category {
    :amount => @amount
    :missing_clause => @missing_clause
    :added_clause => @added_clause
    :duration => @duration
    :reference => @reference
    :condition => @condition
    :term => @term
    :meaning => @meaning
    :language => @language
    :style => @style
  }
}

pub fn Rubric.cost(self, finding: Finding) -> u32 {
  u32(@points.of(finding.severity)) * u32(@weights.of(finding.category))
}

// The error costs exactly as much as its dearest finding.
pub spec fn Rubric.has_priced(self, defect: Defect) -> Bool {
  (every finding in defect.findings { @cost(finding) <= defect.points })
    and (any finding in defect.findings { @cost(finding) == defect.points })
}

// Prices one error. It costs as much as its dearest finding, however many others there are.
pub fn Rubric.price(self, clause: Str, take findings: List<Finding>) -> Defect {
  require findings.size > 0
  claim result.clause == clause and result.findings == old findings
  claim @has_priced(result)

  dearest = findings.max_by(finding => @cost(finding)) else panic("there's a finding")
  points = @cost(dearest)
  Defect { clause, points, findings }
}

pub fn Defect.blocks(self) -> Bool { @findings.any(finding => finding.blocks()) }

// Nothing is divided, so a score just over a limit isn't rounded down to it.
fn exceeds(points: Int, limit: u32, words: Size) -> Bool {
  i128(points) * 1000 > i128(limit) * i128(words)
}

// Grades a translation of a source that has this many words.
pub fn Rubric.grade(self, defects: [Defect], words: Size) -> Grade {
  claim result.points == defects.sum(defect => Int(defect.points))
  claim (result.verdict is :rejected) == (result.points * 1000 > @reject_above * words)
  claim (result.verdict is :accepted)
    == (result.points * 1000 <= @accept_up_to * words and not defects.any(each => each.blocks()))

  // No rubric, and no length of policy, lets a changed amount or a missing clause through.
  claim if result.verdict is :accepted {
    every defect in defects {
      every finding in defect.findings { finding.category is not :amount | :missing_clause }
    }
  }

  // Nor does any let a critical error through.
  claim if result.verdict is :accepted {
    every defect in defects {
      every finding in defect.findings { finding.severity is not :critical }
    }
  }

  // A refusal always names a clause, and never a clean one.
  claim result.responsible_clauses.is_empty() == (result.verdict is :accepted)
  claim every clause in result.responsible_clauses { defects.any(each => each.clause == clause) }
  claim every defect in defects {
    if defect.blocks() { result.responsible_clauses.has(defect.clause) }
  }

  // Over a limit it also names each clause that cost points. It names no others.
  claim every defect in defects {
    if result.points * 1000 > @accept_up_to * words and defect.points > 0 {
      result.responsible_clauses.has(defect.clause)
    }
  }

  claim every clause in result.responsible_clauses {
    defects.any(
      each => each.clause == clause
        and (each.blocks() or (result.points * 1000 > @accept_up_to * words and each.points > 0))
    )
  }

  points = defects.sum(defect => Int(defect.points))
  is_over_limit = exceeds(points, @accept_up_to, words)
  responsible = defects.filter(defect => defect.blocks() or (is_over_limit and defect.points > 0))
  verdict: Verdict = if exceeds(points, @reject_above, words) {
    :rejected
  } else if responsible.is_empty() {
    :accepted
  } else {
    :returned
  }

  clauses = Set.of(responsible.map(defect => defect.clause))
  Grade { verdict, points, responsible_clauses: clauses.keys() }
}
