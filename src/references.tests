import ./helpers { judge_clause, outcome }

fn citing(german: Str, french: Str) -> Text {
  outcome(judge_clause("Gemäss Ziffer {german} gilt das.", "Selon le chiffre {french} cela vaut."))
}

test "a capital letter and a number are one reference, with or without a space" {
  german = each("A1", "A 1")
  expect citing(german, "A 1") == "clean"
  expect citing(german, each("B 1", "A 2")) == "reference 5"
}

test "a number with a unit is still an amount after such a letter" {
  german = "Wir zahlen gemäss Ziffer A 500 Franken."
  expect outcome(judge_clause(german, "Nous payons selon le chiffre A 50 francs."))
    == "amount 30 blocks"
}
