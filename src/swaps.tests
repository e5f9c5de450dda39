import ./helpers { errors }

const german = "Selbstbehalt CHF 200, Versicherungssumme CHF 5000"

test "figures may move along with their terms or conditions" {
  expect errors(german, "somme d'assurance CHF 5000, franchise CHF 200") == ""
  expect errors("mindestens 3 Tage, höchstens 9 Tage", "au plus 9 jours, au moins 3 jours") == ""
}

test "a swap is one error, whether the amounts or their terms moved" {
  french = each(
    "franchise CHF 5000, somme d'assurance CHF 200",
    "somme d'assurance CHF 200, franchise CHF 5000",
  )
  expect errors(german, french) == "amount: “CHF 5000” stands in the place of “CHF 200”"
}

test "with nothing to name them, figures in one unit have to keep their order" {
  expect errors("Velo CHF 200, Auto CHF 900", "vélo CHF 900, auto CHF 200")
    == "amount: “CHF 900” stands in the place of “CHF 200”"
  expect errors("erst 3 Tage, dann 9 Tage", "9 jours, puis 3 jours")
    == "duration: “9 jours” stands in the place of “3 Tage”"
}

test "references, and currencies with no number, may move" {
  expect errors("Ziffer 3 vor Ziffer 4", "ch. 4 après ch. 3") == ""
  expect errors("in Franken, CHF 5", "CHF 5, en francs") == ""
}
