import random
import ./acceptance { Assessment, judge }
import ./helpers {
  bijoux, french_dismissal, french_mark, ids, jewels, judge_clause, outcome, policy_of, rounds,
  swiss_guide,
}

fn of_only() -> Dismissal { french_dismissal(ids(judge_clause(jewels, bijoux))[0]) }

test "a dismissed finding doesn't count, and is listed with each dismissal" {
  var dismissals: List<Dismissal> = [of_only()]
  if each(false, true) { dismissals.push(Dismissal { ..of_only(), reviewer: "Ben" }) }
  assessment = judge_clause(jewels, bijoux, dismissals: dismissals)
  expect outcome(assessment) == "clean"
  finding = judge_clause(jewels, bijoux).defects[0].findings[0]
  expect assessment.dismissed == [Dismissed { clause: "1", finding, dismissals }]
  expect assessment.lapsed.is_empty()
}

test "a dismissal still applies once a clause is added to both versions" {
  policy = policy_of([("1", jewels), ("2", "Ende")], [("1", bijoux), ("2", "Fin")])
  expect outcome(judge(swiss_guide(), policy, [], [of_only()])[0]) == "clean"
}

test "a dismissal may write its clause's number in any way, and is listed as it was written" {
  policy = policy_of([("1", jewels)], [("1.", bijoux)])
  dismissal = Dismissal { ..of_only(), clause: each("1", "1.", "1)") }
  stray = Dismissal { ..of_only(), clause: "2." }
  assessment = judge(swiss_guide(), policy, [], [dismissal])[0]
  expect outcome(assessment) == "clean" and assessment.lapsed.is_empty()
  [dismissed] = assessment.dismissed else panic("one finding is dismissed")
  expect dismissed.clause == "1" and dismissed.dismissals == [dismissal]
  unchanged = judge(swiss_guide(), policy, [], [stray])[0]
  expect outcome(unchanged) == "condition 20 blocks" and unchanged.lapsed == [stray]
}

test "a dismissal lapses once either text is edited" {
  (original, translated) = each(
    (Text(jewels), bijoux.replace("un coffre-fort", "une armoire")),
    (jewels.replace("Tresor", "Schrank"), Text(bijoux)),
  )
  assessment = judge_clause(original, translated, dismissals: [of_only()])
  expect outcome(assessment) == "condition 20 blocks"
  expect ids(assessment).size == 1 and ids(assessment)[0] != of_only().id
  expect assessment.lapsed == [of_only()] and assessment.dismissed.is_empty()
}

test "a dismissal lapses if its clause is gone, or it names another clause or language" {
  var policy = policy_of([("1", jewels), ("2", jewels)], [("1", bijoux), ("2", bijoux)])
  policy.versions["it"] = policy.versions["fr"]
  strays = [
    Dismissal { ..of_only(), clause: "2" },
    Dismissal { ..of_only(), clause: "3" },
    Dismissal { ..of_only(), language: "it" },
  ]
  assessments = judge(swiss_guide(), policy, [], strays)
  expect assessments.map(each => each.grade.points) == [40, 40]
  expect assessments[0].lapsed == strays[..2] and assessments[1].lapsed == strays[2..]
}

test "a mark that the dismissed finding would have taken counts without it" {
  minor = [french_mark(:meaning, :minor, "coffre-fort")]
  expect outcome(judge_clause(jewels, bijoux, marks: minor)) == "condition 20 blocks"
  expect outcome(judge_clause(jewels, bijoux, marks: minor, dismissals: [of_only()])) == "meaning 2"
  critical = [french_mark(:meaning, :critical, "coffre-fort")]
  assessment = judge_clause(jewels, bijoux, marks: critical, dismissals: [of_only()])
  expect outcome(assessment) == "meaning 20 blocks"
  expect ids(assessment).is_empty()
}

test "a dismissal of a changed amount or a missing clause lapses, whatever its id" {
  assessment = judge_clause(
    "Der Selbstbehalt beträgt CHF 500.",
    each("La franchise est de CHF 50.", "TODO"),
    dismissals: [of_only(), french_dismissal("")],
  )
  expect assessment.grade.points == 30 and assessment.grade.verdict is not :accepted
  expect assessment.lapsed.size == 2
}

fn judge_added(number: Str, dismissals: [Dismissal] = []) -> Assessment {
  policy = policy_of(
    [("A1", "Der Selbstbehalt beträgt CHF 500.")],
    [
      ("A 1.", "La franchise est de CHF 500."),
      (number, "En cas de divergence, la version allemande fait foi."),
    ],
  )
  judge(swiss_guide(), policy, [], dismissals)[0]
}

test "an added clause with no amount can be dismissed" {
  (number, clause) = each(("2", "2"), ("A 2.", "a2"))
  first = judge_added(number)
  expect outcome(first) == "added_clause 20 blocks" and first.grade.responsible_clauses == [number]
  dismissal = Dismissal { ..french_dismissal(ids(first)[0]), clause }
  expect outcome(judge_added(number, [dismissal])) == "clean"
}

test "an added clause stays dismissed when its number is written another way" {
  dismissal = Dismissal {
    ..french_dismissal(ids(judge_added("A 2."))[0]),
    clause: each("A 2.", "a2", "A2)"),
  }

  number = each("A2", "a 2)")
  assessment = judge_added(number, [dismissal])
  expect outcome(assessment) == "clean" and assessment.dismissed[0].clause == number
  expect judge_added("A 3.", [Dismissal { ..dismissal, clause: "A 3." }]).dismissed.is_empty()
}

test "a dismissal of an added clause still counts with its id from an earlier release" {
  (number, clause, id) = each(
    ("2", "2", "603ffe96e52a"),
    ("2.", "2)", "603ffe96e52a"),
    ("A 2.", "A 2.", "14c4f68cda57"),
    ("A 2.", "a2", "14c4f68cda57"),
    ("A2)", "A 2.", "14c4f68cda57"),
  )
  assessment = judge_added(number, [Dismissal { ..french_dismissal(id), clause }])
  expect outcome(assessment) == "clean" and assessment.dismissed[0].finding.id == id
}

test "a dismissal clears one finding alone, even of several that say the same" {
  chosen = each(0..64)  // This has a bit for each of the six findings.
  (original, translated) = ("nur 3 Tage, ".repeat(4), "seulement 3 jours")
  before = ids(judge_clause(original, translated))
  var dismissals = List<Dismissal>(), left = List<Text>()
  for at, id in before {
    if ((chosen >> at) & 1) == 1 { dismissals.push(french_dismissal(id)) } else { left.push(id) }
  }

  after = judge_clause(original, translated, dismissals: dismissals)
  expect ids(after) == left and after.grade.points == 20 * left.size
  expect after.dismissed.flat_map(each => each.dismissals) == dismissals
}

fn judge_second(dismissal: Dismissal) -> Assessment {
  judge_clause(jewels, bijoux, dismissals: [of_only(), dismissal])
}

test "a blank reviewer or reason is refused, and so is a language that's no translation" {
  blank = each("", "   ", "\n\t", "\u{a0}", "\u{200b}")
  expect judge_second(Dismissal { ..of_only(), reason: blank }) fails :bad_dismissal(
    2,
    _,
    :no_reason,
  )
  expect judge_second(Dismissal { ..of_only(), reviewer: blank }) fails :bad_dismissal(
    2,
    _,
    :no_reviewer,
  )
  expect judge_second(Dismissal {
    ..of_only(),
    language: each("de", "it", "FR"),
  }) fails :bad_dismissal(2, _, :not_a_translation)
}

const renewal = "Der Vertrag verlängert sich um ein Jahr. Die Meldung erfolgt innert 14 Tagen, die Zahlung innert 30 Tagen."

fn renewal_in_french(notice: Int, payment: Int) -> Text {
  "Le contrat se renouvelle d'année en année. L'annonce se fait dans les {notice} jours, le paiement dans les {payment} jours."
}

test "once a lost duration is dismissed, a swap of the others is an error" {
  swapped = renewal_in_french(30, 14)
  [lost_year] = ids(judge_clause(renewal, swapped)) else panic("the swap is hidden")
  assessment = judge_clause(renewal, swapped, dismissals: [french_dismissal(lost_year)])
  expect outcome(assessment) == "duration 20 blocks"
  expect assessment.defects[0].findings[0].message == "“30 jours” stands in the place of “14 Tagen”"
  expect rounds(renewal, renewal_in_french(14, 30)) == ["duration 20 blocks", "clean"]
}

test "a swap that was hidden is penalized once with its mark, and needs its own dismissal" {
  swapped = renewal_in_french(30, 14)
  first = [french_dismissal(ids(judge_clause(renewal, swapped))[0])]
  marks = [french_mark(:duration, :major, "30 jours")]
  assessment = judge_clause(renewal, swapped, marks: marks, dismissals: first)
  expect outcome(assessment) == "duration 20 blocks"
  second = [french_dismissal(ids(assessment)[0])]
  expect judge_clause(renewal, swapped, dismissals: second).lapsed == second
  expect outcome(judge_clause(renewal, swapped, dismissals: second[..] + first)) == "clean"
}

test "losing one of two equal durations isn't a swap" {
  original = "um ein Jahr, Frist 3 Monate, Dauer ein Jahr"
  translated = each("d'année en année, délai 3 mois, durée un an", "d'un an, délai 3 mois")
  expect rounds(original, translated) == ["duration 20 blocks", "clean"]
}

test "a dismissed swap doesn't hide another" {
  twice: List<Text> = ["duration 20 blocks", "duration 20 blocks", "clean"]
  expect rounds(
    "erst 3 Tage, dann 9 Tage; mindestens 5 Stunden, höchstens 2 Monate",
    "9 jours, après 3 jours; au plus 5 heures, au moins 2 mois",
  ) == twice
  expect rounds(
    "Prämie 3 Tage, Selbstbehalt 9 Tage; Meldung 14 Tage, Zahlung 30 Tage",
    "prime 9 jours, franchise 3 jours; annonce 30 jours, paiement 14 jours",
  ) == twice
}

test "a dismissed “not” doesn't hide a further one" {
  expect rounds(
    "Velos sind unversichert. Autos sind versichert.",
    "Les vélos ne sont pas assurés. Les autos ne sont pas assurées.",
  ) == ["condition 20 blocks", "condition 20 blocks", "clean"]
}

test "a dismissed synonym stands for its term, but doesn't hide that another term took its place" {
  expect rounds("Die Prämie ist fällig.", "La cotisation est due.") == ["term 5", "clean"]
  expect rounds("Die Prämie und der AHV-Beitrag", "La franchise et la cotisation AVS")
    == ["term 5", "term 5", "clean"]
}

const deadlines = "Die Prämie ist innert 30 Tagen fällig, der Selbstbehalt innert 5 Tagen."

test "a duration whose change is dismissed still has to keep its place" {
  swapped = "La prime est due dans les 5 jours, la franchise dans un délai d'un mois."
  expect ids(judge_clause(deadlines, swapped)) == ["f837863fb3ed"]
  assessment = judge_clause(deadlines, swapped, dismissals: [french_dismissal("f837863fb3ed")])
  expect outcome(assessment) == "duration 20 blocks"
  expect assessment.dismissed.size == 1 and ids(assessment) == ["0cd83dac405d"]
  expect assessment.defects[0].findings[0].message == "“5 jours” stands in the place of “30 Tagen”"
  expect rounds(deadlines, swapped) == ["duration 20 blocks", "duration 20 blocks", "clean"]
}

test "it keeps its place if it stays, or moves along with its term" {
  translated = each(
    "La prime est due dans un délai d'un mois, la franchise dans les 5 jours.",
    "La franchise est due dans les 5 jours, la prime dans un délai d'un mois.",
  )
  expect rounds(deadlines, translated) == ["duration 20 blocks", "clean"]
}

test "it keeps its place among those in its old unit, and those in its new one" {
  translated =
    each("5 jours; un mois; 3 mois", "3 mois; un mois; 5 jours", "5 jours; 3 mois; un mois")
  expect rounds("30 Tage; 5 Tage; 3 Monate", translated)[1] == "duration 20 blocks"
  expect rounds("30 Tage; 5 Tage; 3 Monate", "un mois; 3 mois; 5 jours").size == 2
}

test "changed durations can't trade places with each other" {
  expect rounds("Prämie 30 Tage, Selbstbehalt 60 Tage", "franchise un mois, prime deux mois")
    == ["duration 20 blocks, duration 20 blocks", "duration 20 blocks", "clean"]
}

test "durations that became the same, or the same as another, each have a place" {
  expect rounds("Prämie 30 Tage, Selbstbehalt ein Monat", "franchise un mois, prime un mois").size
    == 2
  expect rounds("30 Tage; 5 Tage; 31 Tage", "un mois; 5 jours; un mois").size == 2
  expect rounds("30 Tage; 5 Tage; 31 Tage", "5 jours; un mois; un mois").size == 3
}

test "a swap of the other durations keeps its id, and doesn't cover the changed one" {
  (translated, earlier, left) = each(
    ("un mois; 14 jours; 5 jours", ["7356cd662b41", "0efc2b3291a6"], "clean"),
    ("14 jours; 5 jours; un mois", ["4a863221f680", "f68884e31e2c"], "duration 20 blocks"),
  )
  dismissals = earlier.map(id => french_dismissal(id))
  assessment = judge_clause("30 Tage; 5 Tage; 14 Tage", translated, dismissals: dismissals)
  expect outcome(assessment) == left and assessment.lapsed.is_empty()
}

// Few numbers, so that durations are often equal.
type Small = Int where 2 <= it <= 5
type Numbers = List<Small> where 1 <= it.size <= 4

fn list_of(durations: [(Int, Bool)], days: Str, months: Str) -> Text {
  parts = durations.map(((n, in_days)) => "{n} {if in_days { days } else { months }}")
  "{days}: {parts.join("; ")}"
}

test "whichever duration is allowed to change, a new order comes up as a further error" (
  numbers: Numbers,
  changed: u8,
  replacement: (Small, Bool),
  is_in_source: Bool,
  seed: u64,
) {
  original = numbers.map(n => (Int(n), true))
  if original.has((replacement.0, replacement.1)) { return }
  var order = List.filled_by(original.size, at => at), rng = random.new(seed)
  rng.shuffle(edit order)
  var reworded = copy original
  reworded[Int(changed) % original.size] = (replacement.0, replacement.1)
  (source, translation) = if is_in_source { (reworded, original) } else { (original, reworded) }
  written = list_of(source, "Tage", "Monate")
  expect rounds(written, list_of(translation, "jours", "mois")) == ["duration 20 blocks", "clean"]
  if order.map(at => original[at]) != original {
    expect rounds(written, list_of(order.map(at => translation[at]), "jours", "mois")).size > 2
  }
}
