import ./helpers { french_mark, judge_clause, outcome }

const fire = "Schäden durch Feuer sind versichert."

test "a placeholder, an invisible letter or the source itself is a missing clause" {
  french = each("TODO", "[todo]", "\u{3164}", "Schäden durch Feuer sind versichert")
  expect outcome(judge_clause(fire, french)) == "missing_clause 30 blocks"
}

test "a mark on a placeholder is part of the missing clause" {
  marks = [french_mark(:meaning, :critical, "TODO")]
  expect outcome(judge_clause(fire, "TODO", marks: marks)) == "missing_clause 30 blocks"
}

test "figures and up to two words may be repeated" {
  clause = each("Assistance", "CHF 500, CHF 1000, CHF 2000")
  expect outcome(judge_clause(clause, clause)) == "clean"
}
