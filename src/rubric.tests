import json
import ./guide { Guide }

fn rubric_from(text: Str) -> Rubric {
  json.decode_strict<Guide>(`{"languages": {}, "rubric": ` + text + `}`).rubric
}

fn defect(clause: Str, category: Category, severity: Severity) -> Defect {
  Rubric {}.price(clause, [Finding { category, severity, message: "" }])
}

test "an error costs its severity's points times its category's weight" {
  expect defect("1", :style, :minor).points == 1
  expect defect("1", :meaning, :major).points == 10
  expect defect("1", :amount, :critical).points == 30
}

test "an error with several findings costs as much as the dearest" {
  minor = Finding { category: :term, severity: :minor, message: "" }
  major = Finding { ..minor, severity: :major }
  expect Rubric {}.price("1", [minor, major, minor]).points == 5
}

test "a score on a limit is within it, and one word fewer is over it" {
  defects = [defect("1", :meaning, :major)]
  expect Rubric {}.grade(defects, 1000).verdict == :accepted
  expect Rubric {}.grade(defects, 999).verdict == :returned
  expect Rubric {}.grade(defects, 100).verdict == :returned
  expect Rubric {}.grade(defects, 99).verdict == :rejected
}

test "a blocking error is returned from the longest policy, and only its clause is blamed" {
  blocker = each(
    defect("2", :amount, :minor),
    defect("2", :missing_clause, :minor),
    defect("2", :style, :critical),
  )
  grade = Rubric {}.grade([defect("1", :style, :minor), blocker], 1 << 50)
  expect grade.verdict == :returned
  expect grade.responsible_clauses == ["2"]
}

test "over the limit, each clause that cost points is blamed once" {
  free = Defect { ..defect("2", :style, :minor), points: 0 }
  defects = [
    defect("1", :term, :major),
    defect("1", :term, :major),
    free,
    defect("3", :term, :minor),
  ]
  expect Rubric {}.grade(defects, 500)
    == Grade { verdict: :returned, points: 11, responsible_clauses: ["1", "3"] }
}

test "each category and severity is looked up under its own name" {
  category = each(Category.all)
  severity = each(Severity.all)
  rubric = rubric_from(
    `{"weights": {"` + category.name + `": 101}, "points": {"` + severity.name + `": 103}}`
  )
  expect rubric.cost(Finding { category, severity, message: "" }) == 101 * 103
}

test "the default rubric is the one in README.md" {
  expect Rubric {} == rubric_from(`
    {
      "points": {"minor": 1, "major": 5, "critical": 10},
      "weights": {
        "amount": 3, "missing_clause": 3, "added_clause": 2, "duration": 2, "condition": 2,
        "reference": 1, "term": 1, "meaning": 2, "language": 1, "style": 1
      },
      "checks": {
        "duration": "critical", "condition": "critical", "reference": "major", "term": "major"
      },
      "accept_up_to": 10,
      "reject_above": 100
    }
    `)
}
