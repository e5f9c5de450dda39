import ./acceptance { Assessment, judge }
import ./guide { Guide }
import ./helpers {
  bijoux, errors, french_mark, ids, jewels, judge_clause, judge_french, outcome, policy_of, rounds,
  swiss_guide,
}
import ./rubric { Rubric }

fn id_in(assessment: Assessment) -> Text {
  [id] = ids(assessment) else panic("one finding has an id")
  id
}

test "an id stays the same from one release to the next, since dismissals are kept" {
  expect outcome(judge_clause(jewels, bijoux)) == "condition 20 blocks"
  expect id_in(judge_clause(jewels, bijoux)) == "14d60b5a5ffb"
}

test "an id changes with the language, the clause's number and either exact text" {
  others = [
    judge_clause(jewels, bijoux),
    judge_clause(jewels, bijoux, to: "it"),
    judge_french([("2", jewels)], [("2", bijoux)]),
    judge_clause(jewels.replace("Tresor", "Schrank"), bijoux),
    judge_clause(jewels, bijoux.replace("un coffre-fort", "une armoire")),
    judge_clause(jewels + " ", bijoux),
    judge_clause(jewels, bijoux + "\u{200b}"),
    judge_clause(jewels, bijoux.replace("Les", "les")),
  ]
  expect Set.of(others.map(id_in)).size == others.size
}

test "an added clause's id changes with a source that has no wording" {
  sources: [List<(Text, Text)>] = [[], [("2", "")], [("2", "—")]]
  found =
    sources.map(more => judge_french([("1", "Anfang")] + more, [("1", "Début"), ("2", "Fin")]))
  expect Set.of(found.map(id_in)).size == 3
}

test "an added clause's id doesn't change with the style of its number" {
  source: List<(Text, Text)> = [("1", "Anfang"), ("A2", "—")]
  expect id_in(judge_french(source, [("1", "Début"), ("a 2.", "Fin")]))
    == id_in(judge_french(source, [("1", "Début"), ("A2", "Fin")]))
}

test "other clauses, the rubric and marks don't change an id" (rubric: Rubric) {
  policy = policy_of([("0", "nur"), ("1", jewels)], [("1", bijoux), ("0", "que")])
  marks = [french_mark(:meaning, :critical, "coffre-fort")]
  assessment = judge(Guide { ..swiss_guide(), rubric }, policy, marks)[0]
  expect ids(assessment).size == 2
  expect ids(assessment)[1] == id_in(judge_clause(jewels, bijoux))
}

test "findings that say the same have different ids" (extra: u8) {
  lost = Int(extra) + 2
  assessment = judge_clause("nur 3 Tage, ".repeat(lost + 1), "seulement 3 jours")
  expect Set.of(ids(assessment)).size == 2 * lost
}

test "a duration, a reference and a term have ids" {
  assessment = judge_clause("Prämie nach Ziffer 3 in 14 Tagen", "cotisation selon ch. 4 en 9 jours")
  expect ids(assessment).size == 3
}

test "an amount, a missing clause and a reference that may be an amount have no id" {
  (original, translated) = each(
    ("Der Selbstbehalt beträgt CHF 500.", "La franchise est de CHF 50."),
    ("Der Selbstbehalt beträgt CHF 500.", "TODO"),
    ("Der Selbstbehalt beträgt CHF 500.", ""),
    ("Gültig ab 1. Januar 2027.", "Valable dès le 1er juillet 2027."),
    ("Velo CHF 200, Auto CHF 900", "vélo CHF 900, auto CHF 200"),
    ("pro Artikel 500 bis 1000 Franken", "par article 50 à 1000 francs"),
    ("pro Artikel 500 bis 1000 Franken, nach Art. 500", "par article 1000 francs, selon art. 500"),
  )
  assessment = judge_clause(original, translated)
  expect assessment.defects.size == 1
  expect ids(assessment).is_empty()
}

fn ids_of_added(clause: Str) -> List<Text> {
  ids(judge_french([("1", "Anfang")], [("1", "Début"), ("2", Text(clause))]))
}

test "an added clause only has an id if it has no amount" {
  expect ids_of_added("En cas de divergence, la version allemande fait foi.").size == 1
  expect ids_of_added("Le ch. 3 vaut 30 jours.").size == 1
  expect ids_of_added(
    each("Des frais de CHF 20 sont perçus.", "deux fois", "dès le 1.1.2027", "payable en francs")
  ).is_empty()
  expect ids_of_added("par article 50 à 1000 jours").is_empty()
}

test "a swap of durations keeps its id, whichever words show it" {
  (original, translated, id) = each(
    (
      "Die Frist beträgt mindestens 5 Stunden, höchstens 2 Monate.",
      "Le délai est d'au plus 5 heures, d'au moins 2 mois.",
      "8eb1b8f1200f",
    ),
    (
      "Wir zahlen 3 Tage pro Monat (20 Tage pro Jahr).",
      "Nous payons 3 jours par an (20 jours par mois).",
      "e7a3c44c74ab",
    ),
  )
  expect id_in(judge_clause(original, translated)) == id
  expect errors(original, translated).contains("stands in the place of")
  expect rounds(original, translated) == ["duration 20 blocks", "clean"]
}

test "so does an ordinal with another unit, and a number that gained one" {
  (original, translated, id) = each(
    (
      "Das Taggeld wird ab dem 31. Tag bezahlt.",
      "L'indemnité journalière est versée dès le 31e mois.",
      "ab29d8aebbbf",
    ),
    (
      "Kinder sind bis zum 25. Altersjahr versichert.",
      "Les enfants sont assurés jusqu'à 25 ans.",
      "f89aa2e0890a",
    ),
  )
  assessment = judge_clause(original, translated)
  expect outcome(assessment) == "duration 20 blocks" and id_in(assessment) == id
}

test "a reference and a term keep their ids, in that order" {
  assessment = judge_clause(
    "Die Prämie nach Ziffer 3 ist fällig.",
    "La cotisation selon le chiffre 4 est due.",
  )
  expect outcome(assessment) == "reference 5, term 5"
  expect ids(assessment) == ["5fabcaf6b8d6", "fa6c6090af39"]
}
