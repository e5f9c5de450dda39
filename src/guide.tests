// The example's own word lists, and guides that are refused.
import ./acceptance { judge }
import ./helpers { policy_of, swiss_guide, values_read_by }
import ./writing { Language }

test "each number word and scale in the guide has its value, before each form of each unit" {
  language = each(Language.all)
  guide = swiss_guide()
  conventions = guide.languages[language.name]
  reader = guide.reader(language.name)
  var numbers = List<(Text, Int)>()
  for word, n in conventions.numbers { numbers.push((word, n)) }
  for word, n in conventions.numbers_before_units { numbers.push((word, n)) }
  for word, factor in conventions.scales { numbers.push(("7 {word}", 7 * factor)) }
  for word, factor in conventions.scales_after_digits { numbers.push(("7 {word}", 7 * factor)) }
  for (words, n) in numbers {
    for unit, forms in conventions.units {
      for form in forms.after {
        expect values_read_by(reader, "{words} {form}") == "{n} {unit}"
      }
    }
  }
}

test "a language needs conventions that say one thing" {
  var guide = swiss_guide(), policy = policy_of([("1", "Anfang")], [])
  policy.versions["en"] = Map()
  expect judge(guide, policy) fails :unknown_language("en")
  guide.languages["fr"].fillers.push("francs")
  expect judge(guide, policy) fails :bad_phrase("fr", :has_two_meanings("francs"))
}

test "a language that the guide lacks is refused wherever it's named" {
  policy = policy_of([("1", "Anfang")], [("1", "Début")])
  var in_forms = swiss_guide(), in_avoid = swiss_guide(), in_condition = swiss_guide()
  in_forms.terms["premium"].forms["en"] = ["premium"]
  in_avoid.terms["insured person"].avoid["FR"] = []
  in_condition.conditions["not"]["rn"] = ["betg"]
  expect judge(in_forms, policy) fails :stray_language("en", "terms.premium.forms")
  expect judge(in_avoid, policy) fails :stray_language("FR", "terms.insured person.avoid")
  expect judge(in_condition, policy) fails :stray_language("rn", "conditions.not")
}
