import ./acceptance { Assessment, judge }
import ./helpers { policy_of, swiss_guide }

fn mark(category: Category, quote: Text?, severity: Severity = :major) -> Mark {
  Mark { reviewer: "Ana", language: "fr", clause: "1", category, severity, quote }
}

fn review(german: Str, french: Str, marks: [Mark]) -> Assessment {
  policy = policy_of([("1", german), ("2", "Wort ".repeat(5000))], [("1", french), ("2", "mot")])
  judge(swiss_guide(), policy, marks)[0]
}

fn costs(german: Str, french: Str, marks: [Mark]) -> List<u32> {
  review(german, french, marks).defects.map(defect => defect.points)
}

test "an amount that a check and two reviewers found is penalized once, and still blocks" {
  marks = [
    mark(:amount, "2 000 francs", :minor),
    Mark { ..mark(:meaning, none), reviewer: "Ben", source_quote: "200" },
  ]
  assessment = review("CHF 200", "2\u{202f}000 Francs", marks)
  expect assessment.defects.map(defect => defect.findings.size) == [3]
  expect assessment.grade.points == 30
  expect assessment.grade.verdict == :returned
}

test "each kind of check merges with the mark that a reviewer would make" {
  expect costs("14 Tage", "30 jours", [mark(:duration, "30")]) == [20]
  expect costs("Ziffer 3", "ch. 4", [mark(:reference, "ch. 4")]) == [5]
  expect costs("Selbstbehalt", "la retenue", [mark(:term, "retenue")]) == [5]
  expect costs("Anfang", "", [mark(:missing_clause, none)]) == [30]
  lost = Mark { ..mark(:condition, none), source_quote: "er zahlt" }
  expect costs("gilt, wenn er zahlt", "vaut", [lost]) == [20]
}

fn review_deadline(marks: [Mark]) -> Assessment {
  review("Melden Sie innert 14 Tagen.", "Annoncez dans les 30 jours.", marks)
}

// Each error's points, and the categories of its findings.
fn summary(assessment: Assessment) -> List<Text> {
  assessment.defects.map(defect => {
    "{defect.points}: {defect.findings.map(finding => finding.category.name).join(", ")}"
  })
}

test "a changed deadline that's marked as a wrong amount is one error" {
  major = review_deadline([mark(:amount, "30 jours")])
  expect summary(major) == ["20: duration, amount"]
  expect major.defects[0].blocks()
  expect summary(review_deadline([mark(:amount, "30 jours", :critical)]))
    == ["30: duration, amount"]
}

test "a mark of language on a changed deadline is an error of its own" {
  expect summary(review_deadline([mark(:language, "30 jours", :minor)]))
    == ["20: duration", "1: language"]
}

test "a mark of amount still blocks as part of a changed reference" {
  assessment = review("Ziffer 3", "ch. 4", [mark(:amount, "4", :minor)])
  expect summary(assessment) == ["5: reference, amount"]
  expect assessment.grade.verdict == :returned
}

test "a mark on two changed figures goes with the one of its own category" {
  marks = [mark(:reference, "CHF 3 selon ch. 4", :critical)]
  expect summary(review("CHF 2 nach Ziffer 3", "CHF 3 selon ch. 4", marks))
    == ["30: amount", "10: reference, reference"]
}

test "two marks on one figure stay together, though only one overlaps the check" {
  plain = mark(:amount, "bientôt")
  exact = Mark { ..plain, reviewer: "Ben", source_quote: "14 Tagen" }
  expect costs("innert 14 Tagen", "bientôt", [plain, exact]) == [20]
  expect costs("innert 14 Tagen", "bientôt", [plain]) == [20, 15]
}

test "a repeated amount merges, whichever one the check took for wrong" {
  wrong = Mark { ..mark(:amount, "CHF 5"), occurrence: each(1, 2) }
  expect costs("CHF 2, CHF 5", "CHF 5, CHF 5", [wrong]) == [30]
}

test "an unknown word is one error, though a second mark calls it a change of meaning" {
  broad = Mark { ..mark(:meaning, each(none, some("retenue"))), source_quote: "Selbstbehalt" }
  expect costs("Selbstbehalt", "la retenue", [broad, mark(:term, "retenue")]) == [10]
}

test "two marks on one unknown word go with the same check" {
  plain = mark(:term, "retenue", :critical)
  exact = Mark { ..plain, reviewer: "Ben", source_quote: "Selbstbehalt" }
  expect costs("Prämie und Selbstbehalt", "taxe et retenue", [plain, exact]) == [5, 10]
}

fn review_lost_not(marks: [Mark]) -> Assessment {
  review("Schäden sind nicht versichert.", "Les dommages sont assurés.", marks)
}

fn review_unknown_word(marks: [Mark]) -> Assessment {
  review("Der Selbstbehalt ist fällig.", "La retenue est due.", marks)
}

test "a check with no place in the translation takes a mark of meaning there" {
  expect summary(review_lost_not([mark(:meaning, "sont assurés", :critical)]))
    == ["20: condition, meaning"]
  expect summary(review_unknown_word([mark(:meaning, "retenue")])) == ["10: term, meaning"]
  second = Mark { ..mark(:meaning, "CHF 500"), occurrence: 2 }
  expect costs("A kostet CHF 500, B kostet CHF 200.", "A coûte CHF 500, B coûte CHF 500.", [second])
    == [30]
}

test "of two places, the one with the dearer mark of meaning goes with the check" {
  var marks: List<Mark> = [
    mark(:meaning, "sont assurés", :critical),
    mark(:meaning, "Les dommages", :minor),
  ]
  if each(true, false) { marks.reverse() }
  assessment = review_lost_not(marks)
  expect summary(assessment) == ["20: condition, meaning", "2: meaning"]
  expect assessment.defects[0].findings[1].severity == :critical
}

test "of two places, the one with the dearer mark of the check's category goes with it" {
  var marks: List<Mark> = [
    mark(:condition, "Les dommages", :minor),
    mark(:condition, "sont assurés", :critical),
  ]
  if each(true, false) { marks.reverse() }
  assessment = review_lost_not(marks)
  expect summary(assessment) == ["20: condition, condition", "2: condition"]
  expect assessment.grade.points == 22
  expect assessment.defects[0].findings[1].severity == :critical
}

test "a mark of meaning that quotes both texts is told apart, and so is one that repeats it" {
  exact = Mark { ..mark(:meaning, "due"), source_quote: "fällig" }
  expect summary(review_unknown_word([exact])) == ["5: term", "10: meaning"]
  expect summary(review_unknown_word([mark(:meaning, "due", :critical), exact]))
    == ["5: term", "20: meaning, meaning"]
}

test "a mark of the check's category settles its place before any mark of meaning" {
  term = mark(:term, "retenue")
  expect summary(review_unknown_word([mark(:meaning, each("La", "due")), term]))
    == ["5: term, term", "10: meaning"]
  expect summary(review_unknown_word([mark(:meaning, "La retenue"), term]))
    == ["10: term, term, meaning"]
}

test "the rubric says which check is the dearest" {
  var guide = swiss_guide()
  policy = policy_of([("1", "kein Selbstbehalt")], [("1", "la retenue")])
  marks = [mark(:meaning, "retenue")]
  expect summary(judge(guide, policy, marks)[0]) == ["20: condition, meaning", "5: term"]
  guide.rubric.weights.term = 9
  expect summary(judge(guide, policy, marks)[0]) == ["20: condition", "45: term, meaning"]
}

test "an added clause takes the marks of meaning from one place" {
  marks = [mark(:meaning, "un"), mark(:meaning, "ajout", :minor)]
  expect summary(review("", "un ajout", marks)) == ["20: added_clause, meaning", "2: meaning"]
}

test "a reviewer can raise a check's severity" {
  expect costs("Ziffer 3", "ch. 4", [mark(:reference, "4", :critical)]) == [10]
}

test "other errors in the clause are penalized too" {
  marks = [mark(:language, "francs", :minor), mark(:amount, "double")]
  expect costs("CHF 2", "3 francs, double", marks) == [30, 1, 15]
}

test "a changed amount that only a reviewer saw blocks, however mild the mark" {
  expect review("die Hälfte", "le tiers", [mark(:amount, "tiers", :minor)]).grade.verdict
    == :returned
  expect review("die Hälfte", "le tiers", [mark(:meaning, "tiers")]).grade.verdict == :accepted
}

test "a mark only counts against its own language" {
  var policy = policy_of([("1", "Anfang")], [("1", "début")])
  policy.versions["it"] = Map.of_pairs([("1", "début")])
  assessments = judge(swiss_guide(), policy, [mark(:style, "début")])
  expect assessments.map(each => each.grade.points) == [5, 0]
}

fn problem_with(mark: Mark) -> BadMark? {
  _ = review("Anfang", "le début, le vrai", [mark]) catch Refusal(:bad_mark(_, _, _, problem)) {
    return problem
  }

  none
}

test "a mark that can't be placed is refused" {
  good = mark(:style, "vrai")
  expect problem_with(good) is none
  expect problem_with(Mark { ..good, language: each("de", "it") }) == :not_a_translation
  expect problem_with(Mark { ..good, clause: "9" }) == :unknown_clause
  expect problem_with(Mark { ..good, quote: none }) == :needs_quote
  expect problem_with(Mark { ..good, quote: " " }) == :quote_not_found(" ")
  expect problem_with(Mark { ..good, source_quote: "vrai" }) == :quote_not_found("vrai")
  expect problem_with(Mark { ..good, occurrence: 2 }) == :quote_not_found("vrai")
  expect problem_with(Mark { ..good, quote: "le" }) == :ambiguous_quote("le")
}

test "each quote is placed by its own occurrence" {
  (first, second) = (each(1, 2, 3), each(1, 2, 3))
  twice = Mark {
    ..mark(:style, "LE  mot"),
    occurrence: first,
    source_quote: "das Wort",
    source_occurrence: second,
  }

  finding = review("das Wort, ".repeat(3), "le mot, ".repeat(3), [twice]).defects[0].findings[0]
  expect finding.translation == Span { start: 8 * first - 8, end: 8 * first - 2 }
  expect finding.source == Span { start: 10 * second - 10, end: 10 * second - 2 }
}

test "a mark that quotes a missing clause is refused" {
  expect review("Anfang", "", [mark(:style, "début")]) fails :bad_mark(
    "Ana",
    "fr",
    "1",
    :quote_not_found("début"),
  )
}
