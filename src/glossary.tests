import ./acceptance { judge }
import ./helpers { errors, judge_french, policy_of, swiss_guide }

test "any approved form will do, and a repeat may become a pronoun" {
  expect errors("des Selbstbehalts", "les FRANCHISES") == ""
  expect errors("Selbstbehalt. Der Selbstbehalt gilt.", "Franchise. Elle s'applique.") == ""
  expect errors("die Selbstbehaltsregel", "la règle de la franchise") == ""
}

test "a term needs an approved form, as a whole word" {
  expect errors("Selbstbehalt", each("la retenue", "franchiseur"))
    == "term: “Selbstbehalt” (deductible) has no approved form here"
}

test "a synonym to avoid is an error, even beside the approved form" {
  expect errors("Selbstbehalt, Selbstbehalt", "franchise, quote-part")
    == "term: “quote-part” isn't approved for “Selbstbehalt” (deductible)"
  expect errors("der Anteil", "la quote-part") == ""
}

test "one term can't stand in for another" {
  expect errors(
    "Versicherungsnehmer, versicherte Person, Versicherungsnehmer",
    "preneur d’assurance, personne assurée, personne assurée",
  ) == "term: “Versicherungsnehmer” (policyholder) gave way to “personne assurée” (insured person)"
}

test "a term with no forms in a language isn't skipped" {
  var guide = swiss_guide()
  guide.terms["premium"].forms["fr"] = []
  expect judge(guide, policy_of([("1", "Anfang")], [])) fails :no_forms("fr", "premium")
}

test "each synonym to avoid is an error of its own" {
  expect errors("Selbstbehalt", "quote-part, quote-part").lines().size == 2
}

test "a term that's kept hasn't given way to one that's added" {
  expect errors("Selbstbehalt", "franchise et prime") == ""
}

test "a term that the source repeats has no one place there" {
  expect judge_french([("1", "Prämie, Prämie")], [("1", "taxe")]).defects[0].findings[0].source
    is none
}
