import ./helpers {
  errors, french_dismissal, french_mark, ids, judge_clause, outcome, rounds, swiss_guide,
}

const children = "Kinder sind bis zum 25. Altersjahr versichert."
const enfants = "Les enfants sont assurés jusqu'à 25 ans."

test "a plain number that gains or loses a unit of time is one critical error, until it's dismissed" {
  var guide = swiss_guide()
  guide.rubric.checks.duration = each(:critical, :minor)
  (german, french) = each((children, enfants), ("bis 24 Uhr", "à 24 heures"), ("3 Tage", "3 nuits"))
  expect rounds(german, french, guide) == ["duration 20 blocks", "clean"]
}

test "such an error quotes both figures, and takes a mark on either" {
  expect errors(children, enfants) == "duration: “25” (25) became “25 ans” (300 months)"
  marks = [french_mark(each(:amount, :duration, :meaning), :major, "25 ans")]
  expect outcome(judge_clause(children, enfants, marks: marks)) == "duration 20 blocks"
}

test "if the numbers differ, or the amount has a unit, it's still a changed amount" {
  (german, french) = each(
    (children, "Les enfants sont assurés jusqu'à 20 ans."),
    ("Der Selbstbehalt beträgt CHF 25.", "La franchise est de 25 jours."),
    ("25 %", "25 jours"),
    ("300 Fälle", "25 ans"),
    ("2 Wochen", "14 cas"),
  )
  expect rounds(german, french) == ["amount 30 blocks, duration 20 blocks", "amount 30 blocks"]
}

test "a duration stands for one number, and only if it has no other counterpart" {
  expect rounds("25 Jahre, 25 Fälle", "25 ans") == ["amount 30 blocks"]
  expect rounds("25 Fälle, 25. Altersjahr", "25 ans").last() == "amount 30 blocks"
  expect rounds("ein Jahr, 12 Fälle, 12 Raten", "12 mois, un an, un an").last()
    == "amount 30 blocks"
}

test "any of several equal figures may be the one that changed" {
  (german, french) = each(
    ("25. Altersjahr, 2 Hunde, 25 Personen", "25 ans, 2 chiens, 25 personnes"),
    ("25. Altersjahr, 2 Hunde, 3 Jahre, 25 Jahre", "25 ans, 2 chiens, 3 ans, 25 ans"),
    ("12. Lebensmonat, ein Jahr", "12 mois, un an"),
  )
  expect rounds(german, french) == ["duration 20 blocks", "clean"]
}

test "a changed unit doesn't hide a swap of other amounts or durations" {
  expect rounds("25. Altersjahr: CHF 200, CHF 900", "25 ans: CHF 900, CHF 200")
    == ["amount 30 blocks, duration 20 blocks", "amount 30 blocks"]
  expect rounds("25. Altersjahr: 3 Tage, 9 Tage", "25 ans: 9 jours, 3 jours")
    == ["duration 20 blocks", "duration 20 blocks", "clean"]
}

test "nor does it hide that the number itself was swapped" {
  expect rounds("25. Altersjahr, 2 Personen", "2 ans, 25 personnes")
    == ["duration 20 blocks", "amount 30 blocks"]
  expect rounds("Kinder 20. Altersjahr, Lernende 25.", "enfants 25 ans, apprentis 20 ans")
    == ["duration 20 blocks, duration 20 blocks", "amount 30 blocks"]
  expect rounds("25. Altersjahr, für 5 Jahre", "5 ans, pour 25 ans")
    == ["duration 20 blocks", "duration 20 blocks", "clean"]
}

test "a swapped number shows while a minor error of duration stands" {
  var guide = swiss_guide()
  guide.rubric.checks.duration = :minor
  (german, french) = ("25. Altersjahr, 2 Personen, 3 Tage", "2 ans, 25 personnes")
  dismissals = [french_dismissal(ids(judge_clause(german, french))[0])]
  expect outcome(judge_clause(german, french, guide: guide, dismissals: dismissals))
    == "duration 2, amount 30 blocks"
}

// Few numbers, so that they often meet.
type Small = Int where 2 <= it <= 4
type Kind = plain | days | francs
type Items = List<(Small, Kind)> where it.size <= 4

fn write(items: Items, days: Str) -> Text {
  parts = items.map(((n, kind)) => match kind {
    :plain => "{n} xy"
    :days => "{n} {days}"
    :francs => "CHF {n}"
  })

  "{days}: {parts.join("; ")}"
}

fn numbers(items: Items, kind: Kind) -> List<Small> {
  items.filter(item => item.1 == kind).map(item => item.0)
}

// How many more of these the first list has.
fn surplus(a: Items, b: Items, item: (Small, Kind)) -> Int {
  a.count(each => each == item) - b.count(each => each == item)
}

test "whatever is dismissed, no amount changes by more than a unit of time" (a: Items, b: Items) {
  for other in [
    b,
    a.reversed(),
    a.map(((n, kind)) => (n, if kind is :days { b.first()?.1 else kind } else { kind })),
  ] {
    if rounds(write(a, "Tage"), write(other, "jours")).last() != "clean" { continue }
    expect numbers(a, :francs) == numbers(other, :francs)
    for n in 2..=4 {
      (plain, days) = (surplus(a, other, (n, :plain)), surplus(a, other, (n, :days)))
      expect plain == 0 or (plain * days < 0 and plain.abs() <= days.abs())
    }
  }
}

test "a translation in which numbers only gain a unit of time is accepted once that's dismissed" (
  original: Items,
  gains: [Bool; 4],
) {
  var translated = copy original
  for at, edit item in translated {
    if item.1 is :plain and gains[at] { item.1 = :days }
  }

  expect rounds(write(original, "Tage"), write(translated, "jours")).last() == "clean"
  expect rounds(write(translated, "Tage"), write(original, "jours")).last() == "clean"
}
