import ./findings { Category }
import ./helpers { categories, errors, french_mark, judge_clause, outcome, rounds, swiss_guide }
import ./writing { Language }

const allowance = "Das Taggeld wird ab dem 31. Tag bezahlt."

fn allowance_in_french(ordinal: Str) -> Text {
  outcome(judge_clause(allowance, "L'indemnité journalière est versée dès le {ordinal}."))
}

fn allowance_in_italian(ordinal: Str) -> Text {
  outcome(judge_clause(allowance, "L'indennità giornaliera è versata dal {ordinal}.", to: "it"))
}

test "another unit of time after an ordinal is one error" {
  expect allowance_in_french(each("31e mois", "31ème mois")) == "duration 20 blocks"
  expect allowance_in_italian("31° mese") == "duration 20 blocks"
}

test "an ordinal with the same unit, or with one in just one version, is a plain number" {
  expect allowance_in_french("31e jour") == "clean"
    and allowance_in_italian("31° giorno") == "clean"
  expect allowance_in_french(each("3e jour", "3e mois")) == "amount 30 blocks"
  age = ("Die Deckung gilt bis zum 25. Altersjahr.", "La couverture vaut jusqu'à la 25e année.")
  expect outcome(judge_clause(age.0, age.1)) == "clean"
}

test "such an error quotes both units, takes a mark on one, and may be dismissed" {
  (german, french) = ("ab dem 31. Tag", "dès le 31e mois")
  expect errors(german, french) == "duration: “31. Tag” became “31e mois”"
  marks = [french_mark(each(:duration, :meaning), :major, "mois")]
  expect outcome(judge_clause(german, french, marks: marks)) == "duration 20 blocks"
  expect rounds(german, french) == ["duration 20 blocks", "clean"]
}

test "equal ordinals may only change places along with their terms" {
  german = "Prämie ab 3. Tag, Selbstbehalt ab 3. Monat"
  expect errors(german, "franchise dès le 3e mois, prime dès le 3e jour") == ""
  expect rounds(german, "franchise dès le 3e jour, prime dès le 3e mois")
    == ["duration 20 blocks, duration 20 blocks", "clean"]
}

test "an equal number beside an ordinal doesn't hide its change" {
  german = each("ab dem 3. Tag für 3 Personen", "ab dem 3. Tag in Stufe 3.")
  expect errors(german, "pour 3 personnes dès le 3e mois") == "duration: “3. Tag” became “3e mois”"
}

test "ordinals that traded their numbers are one error, and another amount is one more" {
  expect rounds("31. Tag, 6. Monat", "6e jour, 31e mois") == ["amount 30 blocks"]
  expect outcome(judge_clause("31. Tag, 2 Hunde", "31e mois, 3 chiens"))
    == "amount 30 blocks, duration 20 blocks"
}

test "a changed ordinal doesn't keep a swap of durations waiting" {
  expect rounds("31. Tag: 3 Tage, 9 Tage", "31e mois: 9 jours, 3 jours")
    == ["duration 20 blocks, duration 20 blocks", "clean"]
}

table endings(language: Language) -> Str {
  :de => ". te"
  :fr => "e ème ᵉ"
  :it => "° º ª"
  :rm => ". avel"
}

// Few numbers, so that they often meet.
type Small = Int where 2 <= it <= 3
type Period = day | working_day | month | unlisted

// An ordinal, with what follows it in the source and in the translation.
data Item { number: Small, periods: [Period; 2], style: u8, has_filler: Bool }
type Items = List<Item> where it.size <= 4

fn write(items: Items, side: Int, language: Language) -> Text {
  conventions = swiss_guide().languages[language.name]
  signs = endings(language).words().list()
  parts = items.map(item => {
    noun: Text = match item.periods[side] {
      :day => conventions.durations.day[0]
      :working_day => conventions.durations.working_day[0]
      :month => conventions.durations.month[0]
      :unlisted => "xy"
    }

    filler: Text = if item.has_filler { "{conventions.fillers[0]} " } else { "" }
    "{item.number}{signs[Int(item.style) % signs.size]} {filler}{noun}"
  })

  "Xy {language.name}: {parts.join("; ")}"
}

test "each ordinal whose listed unit became another is one error, and nothing else is" (
  first: Item,
  others: Items,
) {
  items: Items = [first] + others.first_items(3)
  changed =
    items.filter(item => item.periods[0] != item.periods[1] and not item.periods.has(:unlisted))
  for (from, to) in [(Language.de, Language.fr), (:fr, :it), (:it, :rm), (:rm, :de)] {
    assessment = judge_clause(write(items, 0, from), write(items, 1, to), from.name, to.name)
    expect categories(assessment) == changed.map(_ => Category.duration)
  }
}
