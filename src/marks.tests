import ./acceptance { Assessment, judge }
import ./helpers { french_mark, policy_of, swiss_guide }

fn review(german: Str, french: Str, marks: [Mark]) -> Assessment {
  policy = policy_of([("1", german), ("2", "Wort ".repeat(5000))], [("1", french), ("2", "mot")])
  judge(swiss_guide(), policy, marks)[0]
}

fn costs(german: Str, french: Str, marks: [Mark]) -> List<u32> {
  review(german, french, marks).defects.map(defect => defect.points)
}

test "an amount that a check and two reviewers found is penalized once, and still blocks" {
  marks = [
    french_mark(:amount, :minor, "2 000 francs"),
    Mark { ..french_mark(:meaning, :major, none), reviewer: "Ben", source_quote: "200" },
  ]
  assessment = review("CHF 200", "2\u{202f}000 Francs", marks)
  expect assessment.defects.map(defect => defect.findings.size) == [3]
  expect assessment.grade.points == 30
  expect assessment.grade.verdict == :returned
}

test "each kind of check merges with the mark that a reviewer would make" {
  expect costs("14 Tage", "30 jours", [french_mark(:duration, :major, "30")]) == [20]
  expect costs("Ziffer 3", "ch. 4", [french_mark(:reference, :major, "ch. 4")]) == [5]
  expect costs("Selbstbehalt", "la retenue", [french_mark(:term, :major, "retenue")]) == [5]
  expect costs("Anfang", "", [french_mark(:missing_clause, :major, none)]) == [30]
  lost = Mark { ..french_mark(:condition, :major, none), source_quote: "er zahlt" }
  expect costs("gilt, wenn er zahlt", "vaut", [lost]) == [20]
}

fn review_deadline(marks: [Mark]) -> Assessment {
  review("Melden Sie innert 14 Tagen.", "Annoncez dans les 30 jours.", marks)
}

// Each error's points, and the categories of its findings.
fn summary(assessment: Assessment) -> List<Text> {
  assessment.defects.map(defect => {
    "{defect.points}: {defect.findings.map(finding => finding.category.name).join(", ")}"
  })
}

test "a changed deadline that's marked as a wrong amount is one error" {
  major = review_deadline([french_mark(:amount, :major, "30 jours")])
  expect summary(major) == ["20: duration, amount"]
  expect major.defects[0].blocks()
  expect summary(review_deadline([french_mark(:amount, :critical, "30 jours")]))
    == ["30: duration, amount"]
}

test "a mark of language on a changed deadline is an error of its own" {
  expect summary(review_deadline([french_mark(:language, :minor, "30 jours")]))
    == ["20: duration", "1: language"]
}

test "a mark of amount still blocks as part of a changed reference" {
  assessment = review("Ziffer 3", "ch. 4", [french_mark(:amount, :minor, "4")])
  expect summary(assessment) == ["5: reference, amount"]
  expect assessment.grade.verdict == :returned
}

test "a mark on two changed figures goes with the one of its own category" {
  marks = [french_mark(:reference, :critical, "CHF 3 selon ch. 4")]
  expect summary(review("CHF 2 nach Ziffer 3", "CHF 3 selon ch. 4", marks))
    == ["30: amount", "10: reference, reference"]
}

test "two marks on one figure stay together, though only one overlaps the check" {
  plain = french_mark(:amount, :major, "bientôt")
  exact = Mark { ..plain, reviewer: "Ben", source_quote: "14 Tagen" }
  expect costs("innert 14 Tagen", "bientôt", [plain, exact]) == [20]
  expect costs("innert 14 Tagen", "bientôt", [plain]) == [20, 15]
}

test "a repeated amount merges, whichever one the check took for wrong" {
  wrong = Mark { ..french_mark(:amount, :major, "CHF 5"), occurrence: each(1, 2) }
  expect costs("CHF 2, CHF 5", "CHF 5, CHF 5", [wrong]) == [30]
}

test "an unknown word is one error, though a second mark calls it a change of meaning" {
  broad = Mark {
    ..french_mark(:meaning, :major, each(none, some("retenue"))),
    source_quote: "Selbstbehalt",
  }

  expect costs("Selbstbehalt", "la retenue", [broad, french_mark(:term, :major, "retenue")]) == [10]
}

test "two marks on one unknown word go with the same check" {
  plain = french_mark(:term, :critical, "retenue")
  exact = Mark { ..plain, reviewer: "Ben", source_quote: "Selbstbehalt" }
  expect costs("Prämie und Selbstbehalt", "taxe et retenue", [plain, exact]) == [5, 10]
}

fn review_lost_not(marks: [Mark]) -> Assessment {
  review("Schäden sind nicht versichert.", "Les dommages sont assurés.", marks)
}

fn review_unknown_word(marks: [Mark]) -> Assessment {
  review("Der Selbstbehalt ist fällig.", "La retenue est due.", marks)
}

test "a check with no place in the translation takes a mark of meaning there" {
  expect summary(review_lost_not([french_mark(:meaning, :critical, "sont assurés")]))
    == ["20: condition, meaning"]
  expect summary(review_unknown_word([french_mark(:meaning, :major, "retenue")]))
    == ["10: term, meaning"]
  second = Mark { ..french_mark(:meaning, :major, "CHF 500"), occurrence: 2 }
  expect costs("A kostet CHF 500, B kostet CHF 200.", "A coûte CHF 500, B coûte CHF 500.", [second])
    == [30]
}

test "of two places, the one with the dearer mark of meaning goes with the check" {
  var marks: List<Mark> = [
    french_mark(:meaning, :critical, "sont assurés"),
    french_mark(:meaning, :minor, "Les dommages"),
  ]
  if each(true, false) { marks.reverse() }
  assessment = review_lost_not(marks)
  expect summary(assessment) == ["20: condition, meaning", "2: meaning"]
  expect assessment.defects[0].findings[1].severity == :critical
}

test "of two places, the one with the dearer mark of the check's category goes with it" {
  var marks: List<Mark> = [
    french_mark(:condition, :minor, "Les dommages"),
    french_mark(:condition, :critical, "sont assurés"),
  ]
  if each(true, false) { marks.reverse() }
  assessment = review_lost_not(marks)
  expect summary(assessment) == ["20: condition, condition", "2: condition"]
  expect assessment.grade.points == 22
  expect assessment.defects[0].findings[1].severity == :critical
}

test "a mark of meaning that quotes both texts is told apart, and so is one that repeats it" {
  exact = Mark { ..french_mark(:meaning, :major, "due"), source_quote: "fällig" }
  expect summary(review_unknown_word([exact])) == ["5: term", "10: meaning"]
  expect summary(review_unknown_word([french_mark(:meaning, :critical, "due"), exact]))
    == ["5: term", "20: meaning, meaning"]
}

test "a mark of the check's category settles its place before any mark of meaning" {
  term = french_mark(:term, :major, "retenue")
  expect summary(review_unknown_word([french_mark(:meaning, :major, each("La", "due")), term]))
    == ["5: term, term", "10: meaning"]
  expect summary(review_unknown_word([french_mark(:meaning, :major, "La retenue"), term]))
    == ["10: term, term, meaning"]
}

test "the rubric says which check is the dearest" {
  var guide = swiss_guide()
  policy = policy_of([("1", "kein Selbstbehalt")], [("1", "la retenue")])
  marks = [french_mark(:meaning, :major, "retenue")]
  expect summary(judge(guide, policy, marks)[0]) == ["20: condition, meaning", "5: term"]
  guide.rubric.weights.term = 9
  expect summary(judge(guide, policy, marks)[0]) == ["20: condition", "45: term, meaning"]
}

test "an added clause takes the marks of meaning from one place" {
  marks = [french_mark(:meaning, :major, "un"), french_mark(:meaning, :minor, "ajout")]
  expect summary(review("", "un ajout", marks)) == ["20: added_clause, meaning", "2: meaning"]
}

test "a reviewer can raise a check's severity" {
  expect costs("Ziffer 3", "ch. 4", [french_mark(:reference, :critical, "4")]) == [10]
}

test "other errors in the clause are penalized too" {
  marks = [french_mark(:language, :minor, "francs"), french_mark(:amount, :major, "double")]
  expect costs("CHF 2", "3 francs, double", marks) == [30, 1, 15]
}

test "a changed amount that only a reviewer saw blocks, however mild the mark" {
  expect review("die Hälfte", "le tiers", [french_mark(:amount, :minor, "tiers")]).grade.verdict
    == :returned
  expect review("die Hälfte", "le tiers", [french_mark(:meaning, :major, "tiers")]).grade.verdict
    == :accepted
}

test "a mark only counts against its own language" {
  var policy = policy_of([("1", "Anfang")], [("1", "début")])
  policy.versions["it"] = Map.of_pairs([("1", "début")])
  assessments = judge(swiss_guide(), policy, [french_mark(:style, :major, "début")])
  expect assessments.map(each => each.grade.points) == [5, 0]
}

fn problem_with(mark: Mark) -> BadMark? {
  _ = review("Anfang", "le début, le vrai", [mark]) catch Refusal(:bad_mark(_, _, _, problem)) {
    return problem
  }

  none
}

test "a mark that can't be placed is refused" {
  good = french_mark(:style, :major, "vrai")
  expect problem_with(good) is none
  expect problem_with(Mark { ..good, language: each("de", "it") }) == :not_a_translation
  expect problem_with(Mark { ..good, clause: "9" }) == :unknown_clause
  expect problem_with(Mark { ..good, quote: none }) == :needs_quote
  expect problem_with(Mark { ..good, quote: " " }) == :quote_not_found(" ")
  expect problem_with(Mark { ..good, source_quote: "vrai" }) == :quote_not_found("vrai")
  expect problem_with(Mark { ..good, occurrence: 2 }) == :quote_not_found("vrai")
  expect problem_with(Mark { ..good, quote: "le" }) == :ambiguous_quote("le")
}

test "each quote is placed by its own occurrence" {
  (first, second) = (each(1, 2, 3), each(1, 2, 3))
  twice = Mark {
    ..french_mark(:style, :major, "LE  mot"),
    occurrence: first,
    source_quote: "das Wort",
    source_occurrence: second,
  }

  finding = review("das Wort, ".repeat(3), "le mot, ".repeat(3), [twice]).defects[0].findings[0]
  expect finding.translation == Span { start: 8 * first - 8, end: 8 * first - 2 }
  expect finding.source == Span { start: 10 * second - 10, end: 10 * second - 2 }
}

test "a mark that quotes a missing clause is refused" {
  expect review("Anfang", "", [french_mark(:style, :major, "début")]) fails :bad_mark(
    "Ana",
    "fr",
    "1",
    :quote_not_found("début"),
  )
}
