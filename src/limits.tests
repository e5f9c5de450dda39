// The examples under "Limits" in README.md. These answers are wrong, but they're today's. When a
// change mends one, take it out here and there.
import ./helpers {
  categories, french_mark, is_accepted_in_long_policy, judge_clause, judge_french, outcome, rounds,
}
import ./marks { Mark }

test "wrong wording that costs nothing" {
  (german, french) = each(
    (
      "Selbstbehalt CHF 500, Prämie CHF 50",
      "franchise, hors prime, CHF 50, et prime, hors franchise, CHF 500",
    ),
    (
      "Selbstbehalt mindestens CHF 500, Leistung höchstens CHF 5000",
      "franchise au plus CHF 5000, prestation au moins CHF 500",
    ),
    ("CHF 500 für Velos, EUR 900 für Autos", "EUR 900 pour les vélos, CHF 500 pour les autos"),
    ("Meldung 30 Tage, Klage 2 Jahre", "annonce 2 ans, action 30 jours"),
    ("mindestens 30 Tage, höchstens CHF 5000", "au plus 30 jours, au moins CHF 5000"),
    ("Selbstbehalt in CHF: 500; Prämie in EUR: 50", "franchise en EUR : 500; prime en CHF : 50"),
    ("vom 1. März bis 1. Oktober", "du 1er octobre au 1er mars"),
    (
      "Der Versicherungsnehmer zahlt der versicherten Person",
      "La personne assurée paie le preneur d'assurance",
    ),
    ("Ziffer 3 für Feuer, Ziffer 4 für Wasser", "chiffre 4 pour le feu, chiffre 3 pour l'eau"),
    ("Art. 20 Abs. 3 und Art. 21 Abs. 1", "art. 20 al. 1 et art. 21 al. 3"),
    ("am 1.10.", "le 1.1."),
    ("Wartefrist in Tagen: 30", "délai d'attente en mois : 30"),
    ("30* Tage", "30* mois"),
    ("in CHF 30 Tage nach Erhalt", "en CHF 30 mois après réception"),
    ("ab dem dritten Tag", "dès le trentième mois"),
    ("¹/₃ der Prämie", "²/₃ de la prime"),
    ("1/3 der Kosten", "1 à 3 fois les frais"),
    ("− 10 %", "10 %"),
    ("500 bis 1000 Franken", "500 ou 1000 francs"),
    ("vier Personen", "quatre-vingts personnes"),
    ("eine Person", "neuf personnes"),
    ("CHF 5", "CHF 5 M"),
    ("500 Yen", "500 roubles"),
    ("eine Million", "la moitié d'un million"),
    ("pro Artikel 1 bis 2 Mio. Franken", "par article 1 à 2'000'000 francs"),
    ("Ziffer 4(a)", "chiffre 4(b)"),
    ("lit. a, b", "let. a, c"),
    ("Ziffer IV", "chiffre VI"),
    ("Ziffern 3.2 sowie 4.10", "chiffres 3.2 ainsi que 4.1"),
    ("Art. 40 VVG", "art. 40 CO"),
    ("pro Woche", "par an"),
    ("CHF 500", "CHF 500 par jour"),
    ("höchstens CHF 500", "CHF 500 au plus tard"),
    ("Feuer, nicht Wasser", "eau, pas feu"),
    ("sind ausgeschlossen", "ne sont pas exclus"),
    ("Jahresprämie", "cotisation annuelle"),
    ("Feuer ist gedeckt.", "[à traduire]"),
    ("Feuer ist immer gedeckt.", "Feuer ist toujours gedeckt."),
  )
  expect outcome(judge_clause(german, french)) == "clean"
}

test "so does an Italian scale after a word, and a lost clause that's only a fraction" {
  expect outcome(judge_clause("CHF 2", "CHF due mio", to: "it")) == "clean"
  expect outcome(judge_french([("1", "Anfang"), ("2", "½")], [("1", "Début")])) == "clean"
}

test "wrong wording that a long policy can afford" {
  (german, french, error) = each(
    ("pro Artikel 500", "par article 50", "reference 5"),
    ("Geräte aller Art. 2 Personen", "appareils de tout genre. Personnes", "reference 5"),
    ("Anhang A 2 Personen", "annexe A 3 personnes", "reference 5"),
    ("Anhang 1.1.2027", "annexe 1.1.2028", "reference 5"),
    ("Ziffer 3 bis 24.00 Uhr", "chiffre 3 à 12.00", "reference 5"),
    ("Selbstbehalt: CHF 500", "Selbstbehalt: CHF 500", "term 5"),
  )
  expect outcome(judge_clause(german, french)) == error
  expect is_accepted_in_long_policy(german, french)
}

test "faithful wording that gets an amount error" {
  (german, french, points) = each(
    ("10.000 Euro", "10 000 euros", 30),
    ("am 1.1.", "le 01.01.", 30),
    ("1. Januar 2027", "premier janvier 2027", 30),
    ("ab 1. Januar 2000 bis 3000 Franken", "dès le 1.1.2000, jusqu'à 3000 francs", 80),
    ("Stufe 2 und 500 Franken", "niveau 2 et CHF 500", 30),
    ("Variante 2 bis 5 Mio. Franken", "variante 2 jusqu'à 5 mio de francs", 30),
    ("von 300 auf 500 Franken", "de 300 à 500 francs", 30),
    ("CHF 500 / 1000 / 2000", "500 / 1000 / 2000 francs", 60),
    ("CHF 1000 oder 500", "1000 ou 500 francs", 60),
    ("1:10", "1 à 10", 60),
    ("in CHF 30 Tage nach Erhalt", "en CHF dans les 30 jours après réception", 50),
    ("CHF 500. 2 Personen", "500 fr. 2 personnes", 60),
    ("Mo.–Fr. 8–17 Uhr", "lu–ve 8–17 h", 60),
    ("Fr.–.50", "fr. 0.50", 60),
    ("in Mio. CHF", "en mio. CHF", 30),
    ("fünfhundert Franken", "500 francs", 30),
    ("Anteil ½ %", "part de 0,5 %", 30),
    ("CHF 0", "zéro franc", 30),
    ("50 Cent", "50 cents", 30),
    ("pro Artikel 1000 bis 2000 Franken", "par article 1'000 à 2'000 francs", 40),
    ("Geräte aller Art. 2 Personen", "appareils de tout genre. 2 personnes", 35),
    (
      "Selbstbehalt CHF 500, Prämie CHF 50",
      "franchise, hors prime, CHF 500, et prime, hors franchise, CHF 50",
      30,
    ),
    (
      "10 % mindestens CHF 200 höchstens CHF 2000 pro Ereignis",
      "10 % par événement avec CHF 200 au moins et CHF 2000 au plus",
      30,
    ),
    (
      "vom 1. Januar bis 15. März und vom 15. Juli bis 1. September",
      "entre le 1er janvier et le 15 mars et entre le 15 juillet et le 1er septembre",
      30,
    ),
  )
  assessment = judge_clause(german, french)
  expect categories(assessment).has(:amount) and assessment.grade.points == points
}

test "faithful wording that's blocked until that's dismissed" {
  (german, french, error) = each(
    ("nur im Tresor", "ne … que dans un coffre", "condition 20 blocks"),
    ("unversichert", "pas assuré", "condition 20 blocks"),
    ("im Jahr 2027", "en 2027", "condition 20 blocks"),
    ("25. Altersjahr", "25 ans", "duration 20 blocks"),
    ("18 Monate", "un an et demi", "duration 20 blocks"),
  )
  expect rounds(german, french) == [error, "clean"]
}

fn points(german: Str, french: Str, marks: [Mark] = []) -> Int {
  judge_clause(german, french, marks: marks).grade.points
}

test "one error that's penalized more than once" {
  expect points("CHF 500", "500 yens", [french_mark(:amount, :critical, "yens")]) == 60
  (limits, traded) =
    ("mindestens CHF 100 und höchstens CHF 500", "au plus CHF 100 et au moins CHF 500")
  expect points(limits, traded, [french_mark(:condition, :critical, traded)]) == 50
  (deductible, missing) =
    ("Der Selbstbehalt beträgt CHF 500.", [french_mark(:missing_clause, :critical, none)])
  expect points(deductible, "[à traduire]", missing) == 65
    and points(deductible, "TODO", missing) == 30
  expect points("300, 500 oder 1000 Franken", "300, 500 ou 100 francs") == 90
}

test "a guess joins separate errors, unless the mark has both quotes" {
  (german, french) = ("Feuer ist nicht gedeckt.", "La grêle est couverte.")
  hail = french_mark(:meaning, :critical, "grêle")
  expect points(german, french, [hail]) == 20
  expect points(german, french, [Mark { ..hail, source_quote: "Feuer" }]) == 40
}

test "a further mark lowers the points" {
  (german, french) = ("Der Selbstbehalt ist fällig.", "La retenue est due.")
  var marks: List<Mark> = [
    french_mark(:term, :minor, "due"),
    french_mark(:meaning, :critical, "retenue"),
  ]
  expect points(german, french, marks) == 25
  marks.push(french_mark(:term, each(:minor, :major, :critical), "retenue"))
  expect points(german, french, marks) == 21
}

test "one dismissal clears two swaps in one unit" {
  expect rounds(
    "5 Tage, dann 30 Tage; Wartefrist 14 Tage, Leistung 730 Tage",
    "30 jours après 5 jours; attente 730 jours, prestation 14 jours",
  ) == ["duration 20 blocks", "clean"]
}

test "a swap takes a mark of meaning between its amounts, even one with both quotes" {
  marks = [Mark { ..french_mark(:meaning, :critical, "grêle"), source_quote: "Feuer" }]
  original = "CHF 500 bei Feuer und CHF 900 bei Wasser"
  translated = "CHF 900 pour la grêle et CHF 500 pour l'eau"
  expect outcome(judge_clause(original, translated, marks: marks)) == "amount 30 blocks"
}
