fn defect(clause: Str, category: Category, severity: Severity) -> Defect {
  Rubric {}.price(clause, [Finding { category, severity, message: "" }])
}

test "an error costs its severity's points times its category's weight" {
  expect defect("1", :style, :minor).points == 1
  expect defect("1", :meaning, :major).points == 10
  expect defect("1", :amount, :critical).points == 30
}

test "an error with several findings costs as much as the dearest" {
  minor = Finding { category: :term, severity: :minor, message: "" }
  major = Finding { ..minor, severity: :major }
  expect Rubric {}.price("1", [minor, major, minor]).points == 5
}

test "a score on a limit is within it, and one word fewer is over it" {
  defects = [defect("1", :meaning, :major)]
  expect Rubric {}.grade(defects, 1000).verdict == :accepted
  expect Rubric {}.grade(defects, 999).verdict == :returned
  expect Rubric {}.grade(defects, 100).verdict == :returned
  expect Rubric {}.grade(defects, 99).verdict == :rejected
}

test "a blocking error is returned from the longest policy, and only its clause is blamed" {
  blocker = each(
    defect("2", :amount, :minor),
    defect("2", :missing_clause, :minor),
    defect("2", :style, :critical),
  )
  grade = Rubric {}.grade([defect("1", :style, :minor), blocker], 1 << 50)
  expect grade.verdict == :returned
  expect grade.responsible_clauses == ["2"]
}

test "over the limit, each clause that cost points is blamed once" {
  free = Defect { ..defect("2", :style, :minor), points: 0 }
  defects = [
    defect("1", :term, :major),
    defect("1", :term, :major),
    free,
    defect("3", :term, :minor),
  ]
  expect Rubric {}.grade(defects, 500)
    == Grade { verdict: :returned, points: 11, responsible_clauses: ["1", "3"] }
}
