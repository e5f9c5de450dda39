import ./findings { Category }
import ./helpers { categories, judge_clause, outcome, swiss_guide }
import ./writing { Language }

const allowance = "Das Taggeld wird ab dem 31. Tag bezahlt."

fn in_french(ordinal: Str) -> Text {
  outcome(judge_clause(allowance, "L'indemnité journalière est versée dès le {ordinal}."))
}

fn in_italian(ordinal: Str) -> Text {
  outcome(judge_clause(allowance, "L'indennità giornaliera è versata dal {ordinal}.", to: "it"))
}

test "another unit of time after an ordinal is one error" {
  expect in_french(each("31e mois", "31ème mois")) == "duration 20 blocks"
  expect in_italian("31° mese") == "duration 20 blocks"
}

test "an ordinal with the same unit, or with one in just one version, is a plain number" {
  expect in_french("31e jour") == "clean" and in_italian("31° giorno") == "clean"
  expect in_french(each("3e jour", "3e mois")) == "amount 30 blocks"
  age = ("Die Deckung gilt bis zum 25. Altersjahr.", "La couverture vaut jusqu'à la 25e année.")
  expect outcome(judge_clause(age.0, age.1)) == "clean"
}

table endings(language: Language) -> Str {
  :de => ". te"
  :fr => "e ème ᵉ"
  :it => "° º ª"
  :rm => ". avel"
}

// Few numbers, so that they often meet.
type Small = Int where 2 <= it <= 3
type Period = day | working_day | month | unlisted

// An ordinal, with what follows it in the source and in the translation.
data Item { number: Small, periods: [Period; 2], style: u8, has_filler: Bool }
type Items = List<Item> where it.size <= 4

fn write(items: Items, side: Int, language: Language) -> Text {
  conventions = swiss_guide().languages[language.name]
  signs = endings(language).words().list()
  parts = items.map(item => {
    noun: Text = match item.periods[side] {
      :day => conventions.durations.day[0]
      :working_day => conventions.durations.working_day[0]
      :month => conventions.durations.month[0]
      :unlisted => "xy"
    }

    filler: Text = if item.has_filler { "{conventions.fillers[0]} " } else { "" }
    "{item.number}{signs[Int(item.style) % signs.size]} {filler}{noun}"
  })

  "Xy {language.name}: {parts.join("; ")}"
}

test "each ordinal whose listed unit became another is one error, and nothing else is" (
  first: Item,
  others: Items,
) {
  items: Items = [first] + others.first_items(3)
  changed =
    items.filter(item => item.periods[0] != item.periods[1] and not item.periods.has(:unlisted))
  for (from, to) in [(Language.de, Language.fr), (:fr, :it), (:it, :rm), (:rm, :de)] {
    assessment = judge_clause(write(items, 0, from), write(items, 1, to), from.name, to.name)
    expect categories(assessment) == changed.map(_ => Category.duration)
  }
}
