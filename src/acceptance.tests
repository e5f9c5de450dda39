import ./helpers { categories, judge_french, policy_of, swiss_guide }
import ./rubric { Rubric }

test "a translation with each clause is accepted, in any order" {
  french = judge_french([("1", "Anfang"), ("2", "Ende")], [("2", "Fin"), ("1", "Début")])
  expect french.grade == Grade { verdict: :accepted, points: 0, responsible_clauses: [] }
}

test "a missing clause blocks a long and clean translation" {
  german: List<(Text, Text)> = [("1", "Wort ".repeat(50_000)), ("2", "Ende")]
  var french: List<(Text, Text)> = [("1", "mot ".repeat(50_000))]
  if each(true, false) { french.push(("2", " … ")) }
  assessment = judge_french(german, french)
  expect categories(assessment) == [:missing_clause]
  expect assessment.grade == Grade { verdict: :returned, points: 30, responsible_clauses: ["2"] }
}

test "a clause that the source lacks is an error" {
  assessment = judge_french([("1", "Anfang"), ("2", "")], [("1", "Début"), ("2", "a"), ("3", "b")])
  expect categories(assessment) == [:added_clause, :added_clause]
  expect assessment.grade.responsible_clauses == ["2", "3"]
}

test "a clause that's blank in the source needs no translation" {
  expect judge_french([("1", "Anfang"), ("2", "—")], [("1", "Début")]).defects.is_empty()
}

test "a policy needs a source and a translation" {
  var policy = policy_of([("1", "Anfang")], [])
  expect judge(swiss_guide(), Policy { ..policy, source: "it" }) fails :no_source("it")
  expect judge(swiss_guide(), Policy { ..policy, source: "fr" }) fails :no_source("fr")
  _ = policy.versions.swap_remove("fr")
  expect judge(swiss_guide(), policy) fails :no_translations
}

test "a version can't have one number twice, however it writes them" {
  language = each("de", "fr")
  var policy = policy_of([("A1", "CHF 500")], [("A1", "CHF 500")])
  policy.versions[language]["a 1."] = each("CHF 500", "CHF 50", "TODO")
  expect judge(swiss_guide(), policy) fails :repeated_number(at_language, "A1", "a 1.")
    and at_language == language
}

test "a clause with no wording doesn't repeat a number" {
  clauses: List<(Text, Text)> = [("a1", ""), ("A1", "CHF 500"), ("A 1.", "—")]
  expect judge_french(clauses, clauses).defects.is_empty()
}

test "text from right to left is refused in any clause of any version" {
  c: Char = each('\u{61c}', '\u{200f}', '\u{202b}', '\u{202e}', '\u{2067}', 'א', 'ب', '\u{1e900}')
  (language, number) = (each("de", "fr"), each("1", "2"))
  var policy = policy_of([("1", "CHF 500")], [("1", "CHF 500")])
  policy.versions[language].get_or_insert(number, "").push_char(c)
  expect judge(swiss_guide(), policy) fails :right_to_left(at_language, at_clause, found)
    and (at_language[..], at_clause[..], found) == (language, number, c)
}

test "other invisible characters aren't refused" {
  c = each(
    "\u{ad}",
    "\u{200b}",
    "\u{200e}",
    "\u{202a}",
    "\u{202c}",
    "\u{202d}",
    "\u{2066}",
    "\u{feff}",
  )
  expect judge_french([("1", "CHF 500")], [("1", "CHF {c}500")]).grade.verdict == :accepted
}

test "the rubric says whether a changed duration blocks" {
  var guide = swiss_guide()
  policy = policy_of([("1", "Wort ".repeat(1000) + "14 Tage")], [("1", "30 jours")])
  expect judge(guide, policy)[0].grade.verdict == :returned
  guide.rubric.checks.duration = :major
  expect judge(guide, policy)[0].grade.verdict == :accepted
}

// Ways to write an amount. Each takes two words, whatever the number.
table Spelling | before: Str | thousands: Str | decimal: Str | after: Str {
  code         | "CHF "      | "'"            | "."          | ""
  abbreviation | "Fr. "      | "’"            | ","          | ""
  trailing     | ""          | ""             | ","          | " CHF"
}

fn Spelling.write(self, cents: Int) -> Text {
  francs = (cents / 100).with_commas().replace(",", @thousands)
  "{@before}{francs}{@decimal}{(cents % 100).zero_pad(2)}{@after}"
}

type Fate = kept | raised(u8) | dropped
data Clause { cents: u32, german: Spelling, french: Spelling, fate: Fate, is_marked: Bool }

test "a policy of amounts is graded as a plain model says" (
  first: Clause,
  others: List<Clause>,
  rubric: Rubric,
  padding: u8,
) {
  filler = "x ".repeat(Int(padding) + 1)
  var german: List<(Text, Text)> = [("0", filler)], french: List<(Text, Text)> = [("0", "y")]
  var marks = List<Mark>(), points = 0, wrong = List<Text>()
  for at, clause in [first] + others {
    number = "{at + 1}"
    german.push((number, clause.german.write(clause.cents)))
    mark = Mark {
      reviewer: "Ana",
      language: "fr",
      clause: number,
      category: :amount,
      severity: :critical,
    }

    match clause.fate {
      :kept => french.push((number, clause.french.write(clause.cents)))
      :raised(extra) => {
        written = clause.french.write(Int(clause.cents) + Int(extra) + 1)
        french.push((number, written))
        if clause.is_marked { marks.push(Mark { ..mark, quote: written }) }
        points += Int(rubric.points.critical) * Int(rubric.weights.amount)
        wrong.push(number)
      }
      :dropped => {
        if clause.is_marked { marks.push(Mark { ..mark, category: :missing_clause }) }
        points += Int(rubric.points.critical) * Int(rubric.weights.missing_clause)
        wrong.push(number)
      }
    }
  }

  words = Int(padding) + 1 + 2 * (others.size + 1)
  is_too_poor = points * 1000 > Int(rubric.reject_above) * words
  grade = judge(Guide { ..swiss_guide(), rubric }, policy_of(german, french), marks)[0].grade
  expect grade == Grade {
    verdict: if is_too_poor { :rejected } else if wrong.is_empty() { :accepted } else { :returned },
    points,
    responsible_clauses: wrong,
  }
}

// Pieces that the readers treat specially, so that a random run of them reaches their corners.
const pieces: List<Text> = [
  " ", "\n", ".", ",", "'", "–", "(", ")", "0", "5", "500", "½", "é", "CHF", "francs", "%", "¥",
  "un", "deux", "million", "de", "en", "à", "et", "jours", "ans", "ch.", "let.", "si", "prime",
]

fn jumble(choices: [u8]) -> Text {
  "x " + choices.map(n => pieces[Int(n) % pieces.size]).join("")
}

test "any text agrees with itself, and can be compared with any other" (a: List<u8>, b: List<u8>) {
  var guide = swiss_guide()
  guide.languages["de"] = guide.languages["fr"]
  for _, edit term in guide.terms { term.forms["de"] = term.forms["fr"] }
  for _, edit forms in guide.conditions { forms["de"] = forms["fr"] }

  // The first word differs, since a mere copy may count as untranslated.
  expect judge(guide, policy_of([("1", "v: {jumble(a)}")], [("1", "w: {jumble(a)}")]))[0].defects
    .is_empty()
  expect judge(guide, policy_of([("1", jumble(a))], [("1", jumble(b))])).size == 1
}

test "a digit added anywhere is noticed" (a: List<u8>, b: List<u8>) {
  french = judge_french([("1", "CHF 500")], [("1", "CHF 500; {jumble(a)}7{jumble(b)}")])
  expect categories(french).any(category => category is :amount | :duration | :reference)
}
