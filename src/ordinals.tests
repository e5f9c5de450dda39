import ./helpers { judge_clause, outcome }

const allowance = "Das Taggeld wird ab dem 31. Tag bezahlt."

fn in_french(ordinal: Str) -> Text {
  outcome(judge_clause(allowance, "L'indemnité journalière est versée dès le {ordinal}."))
}

fn in_italian(ordinal: Str) -> Text {
  outcome(judge_clause(allowance, "L'indennità giornaliera è versata dal {ordinal}.", to: "it"))
}

test "another unit of time after an ordinal is one error" {
  expect in_french(each("31e mois", "31ème mois")) == "duration 20 blocks"
  expect in_italian("31° mese") == "duration 20 blocks"
}

test "an ordinal with the same unit, or with one in just one version, is a plain number" {
  expect in_french("31e jour") == "clean" and in_italian("31° giorno") == "clean"
  expect in_french(each("3e jour", "3e mois")) == "amount 30 blocks"
  age = ("Die Deckung gilt bis zum 25. Altersjahr.", "La couverture vaut jusqu'à la 25e année.")
  expect outcome(judge_clause(age.0, age.1)) == "clean"
}
