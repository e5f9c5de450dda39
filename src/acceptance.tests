import ./helpers { categories, judge_french, policy_of, swiss_guide }

test "a translation with each clause is accepted, in any order" {
  french = judge_french([("1", "Anfang"), ("2", "Ende")], [("2", "Fin"), ("1", "Début")])
  expect french.grade == Grade { verdict: :accepted, points: 0, responsible_clauses: [] }
}

test "a missing clause blocks a long and clean translation" {
  german: List<(Text, Text)> = [("1", "Wort ".repeat(50_000)), ("2", "Ende")]
  var french: List<(Text, Text)> = [("1", "mot ".repeat(50_000))]
  if each(true, false) { french.push(("2", " … ")) }
  assessment = judge_french(german, french)
  expect categories(assessment) == [:missing_clause]
  expect assessment.grade == Grade { verdict: :returned, points: 30, responsible_clauses: ["2"] }
}

test "a clause that the source lacks is an error" {
  assessment = judge_french([("1", "Anfang"), ("2", "")], [("1", "Début"), ("2", "a"), ("3", "b")])
  expect categories(assessment) == [:added_clause, :added_clause]
  expect assessment.grade.responsible_clauses == ["2", "3"]
}

test "a clause that's blank in the source needs no translation" {
  expect judge_french([("1", "Anfang"), ("2", "—")], [("1", "Début")]).defects.is_empty()
}

test "a policy needs a source and a translation" {
  var policy = policy_of([("1", "Anfang")], [])
  expect judge(swiss_guide(), Policy { ..policy, source: "it" }) fails :no_source("it")
  expect judge(swiss_guide(), Policy { ..policy, source: "fr" }) fails :no_source("fr")
  _ = policy.versions.swap_remove("fr")
  expect judge(swiss_guide(), policy) fails :no_translations
}

test "a language needs conventions that say one thing" {
  var guide = swiss_guide(), policy = policy_of([("1", "Anfang")], [])
  policy.versions["en"] = Map()
  expect judge(guide, policy) fails :unknown_language("en")
  guide.languages["fr"].fillers.push("francs")
  expect judge(guide, policy) fails :bad_phrase("fr", :has_two_meanings("francs"))
}

test "the rubric says whether a changed duration blocks" {
  var guide = swiss_guide()
  policy = policy_of([("1", "Wort ".repeat(1000) + "14 Tage")], [("1", "30 jours")])
  expect judge(guide, policy)[0].grade.verdict == :returned
  guide.rubric.checks.duration = :major
  expect judge(guide, policy)[0].grade.verdict == :accepted
}
