import ./acceptance { Assessment, judge }
import ./helpers { bijoux, french_mark, ids, jewels, judge_french, outcome, policy_of, swiss_guide }
import ./marks { Mark }

const german = "Der Selbstbehalt beträgt CHF 500."
const right = "La franchise est de CHF 500."
const wrong = "La franchise est de CHF 50."

fn errors_by_clause(assessment: Assessment) -> Text {
  assessment.defects.map(each => "{each.clause}: {each.findings[0].category.name}").join(", ")
}

test "a number that's only written differently costs nothing" {
  (original, translated) = each(
    ("A1", "a1"),
    ("A1", "A 1"),
    ("A1", "A 1."),
    ("A1", "A1)"),
    ("A1", "A\u{a0}1"),
    ("A 1.", "A1"),
    ("4.1", "4.1."),
  )
  expect outcome(judge_french([(original, german)], [(translated, right)])) == "clean"
}

test "an error is in the clause as the source names it" {
  (translated, error) = each((wrong, "A1: amount"), ("TODO", "A1: missing_clause"))
  assessment = judge_french([("A1", german)], [("a 1.", translated)])
  expect errors_by_clause(assessment) == error
  expect assessment.grade.points == 30 and assessment.grade.responsible_clauses == ["A1"]
}

test "any other number is another clause, and keeps its own spelling" {
  number = each("4.10", "41", "04.1", "4.1..")
  assessment = judge_french([("4.1", german)], [(number, right)])
  expect errors_by_clause(assessment) == "4.1: missing_clause, {number}: added_clause"
  expect assessment.grade.points == 50
}

test "a clause with no wording neither replaces nor names another" {
  expect outcome(judge_french([("A1", german)], [("A1", ""), ("a1", wrong), ("A 1", "—")]))
    == "amount 30 blocks"
  expect errors_by_clause(judge_french([("a1", ""), ("A1", german)], [("a1", wrong)]))
    == "A1: amount"
  expect errors_by_clause(judge_french([("1", german), ("2", "—")], [("1", right), ("2.", "Fin")]))
    == "2.: added_clause"
}

test "a finding has the id that it has under the source's number" {
  (original, translated, id) = each(("1", "1.", "14d60b5a5ffb"), ("A 1.", "a1", "0e8db829f9bc"))
  assessment = judge_french([(original, jewels)], [(translated, bijoux)])
  expect assessment == judge_french([(original, jewels)], [(original, bijoux)])
  expect ids(assessment) == [id]
}

fn judge_marked(french: [(Text, Text)], clause: Str) -> Assessment {
  mark = Mark { ..french_mark(:amount, :major, "CHF 50"), clause }
  judge(swiss_guide(), policy_of([("A1", german)], french), [mark])[0]
}

test "a mark may write its clause's number in any way" {
  assessment = judge_marked([("a 1.", wrong)], each("A1", "a 1.", "A1)"))
  expect outcome(assessment) == "amount 30 blocks" and assessment.defects[0].findings.size == 2
  expect judge_marked([("a 1.", wrong)], "A2") fails :bad_mark(_, _, "A2", :unknown_clause)
}

test "so may a mark on an added or a missing clause" {
  expect errors_by_clause(judge_marked([("A1", right), ("A 2.", wrong)], "a2"))
    == "A 2.: added_clause, A 2.: amount"
  mark = Mark { ..french_mark(:missing_clause, :major, none), clause: "a 1)" }
  assessment = judge(swiss_guide(), policy_of([("A1", german)], []), [mark])[0]
  expect outcome(assessment) == "missing_clause 30 blocks"
}
