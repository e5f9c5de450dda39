// Judges whole policies in four languages, with slips, marks and dismissals, and compares with a
// plain model.
import ./acceptance { Assessment, judge }
import ./dismissals { Dismissal }
import ./findings { Category, Severity }
import ./guide { Guide }
import ./helpers { french_dismissal, french_mark, ids, policy_of, swiss_guide }
import ./marks { Mark }
import ./policy { Policy, Version }
import ./rubric { Grade, Rubric, Verdict }
import ./writing { Currency, Language, Sum, months }

table Words | deductible: Str     | at_most: Str  | days: Str | clause: Str | negation: Str {
  de        | "Selbstbehalt"      | "höchstens"   | "Tage"    | "Ziffer"    | "nicht"
  fr        | "franchise"         | "au plus"     | "jours"   | "ch."       | "pas"
  it        | "franchigia"        | "al massimo"  | "giorni"  | "cifra"     | "non"
  rm        | "resalva persunala" | "maximalmain" | "dis"     | "cifra"     | "betg"
}

// How each language writes the 31st, a month, a time of day and a clause that has a letter.
table Habits | ordinal: Str | month: Str | joint: Str | letter: Str {
  de         | "31."        | "Monat"    | "."        | "A"
  fr         | "31e"        | "mois"     | " h "      | "A "
  it         | "31°"        | "mese"     | ":"        | "A"
  rm         | "31avel"     | "mais"     | "h"        | "A "
}

// What a translator does to a clause. Another sum may well have the same value.
type Slip =
  | faithful
  | sum(Sum)
  | date
  | deadline
  | time_unit
  | ordinal_unit
  | time_of_day
  | reference
  | condition
  | negation
  | term
  | omission(Gap)

type Gap = absent | invisible | placeholder | untranslated
type Remark = silent | named(Severity) | meaning(Severity)

// A way to write the clause number A1, A2 and so on.
data NumberStyle { is_lower: Bool, spacing: Spacing, ending: Ending }
type Spacing = tight | spaced | no_break
type Ending = bare | full_stop | bracket

fn NumberStyle.write(self, position: Int) -> Text {
  letter = if @is_lower { "a" } else { "A" }
  "{letter}{["", " ", "\u{a0}"][Int(@spacing)]}{position}{["", ".", ")"][Int(@ending)]}"
}

// How a version, a mark and a dismissal each write one clause's number.
data Numbers { version: NumberStyle, mark: NumberStyle, dismissal: NumberStyle }

// A clause in one language. `remark` is a reviewer's on the slip, and `style` on something else.
// `is_dismissed` says that a reviewer tries to dismiss what the check finds.
data Rendering {
  numbers: Numbers,
  currency: Currency,
  slip: Slip,
  remark: Remark,
  style: Severity?,
  is_dismissed: Bool,
}

data Article { sum: Sum, renderings: [Rendering; 4] }
type Articles = List<Article> where it.size <= 3

// Returns the clause, and the words in it that a reviewer would quote for the slip.
fn Article.write(self, language: Language, slip: Slip) -> (Text, Text) {
  words = Words.all[Int(language)]
  habits = Habits.all[Int(language)]
  sum = if slip is :sum(other) { other } else { @sum }
  amount = sum.in_francs(language, @renderings[Int(language)].currency)
  term = if slip is :term { "retenue" } else { words.deductible }
  limit = if slip is :condition { "xx" } else { words.at_most }
  negation = if slip is :negation { words.negation } else { "zz" }
  days = "{if slip is :deadline { 30 } else { 14 }} {words.days}"
  reference = "{words.clause} {habits.letter}{if slip is :reference { "4.10" } else { "4.1" }}"
  month = months(language).words().list()[if slip is :date { 6 } else { 0 }]
  date: Text = if slip is :date or language is :de | :it { "15 {month} 2027" } else { "15.01.2027" }
  age: Text = if slip is :time_unit { "25 {words.days}" } else { "25" }
  start = "{habits.ordinal} {if slip is :ordinal_unit { habits.month } else { words.days }}"
  time = "12{habits.joint}{if slip is :time_of_day { "03" } else { "30" }}"
  quote: Text = match slip {
    :date => date
    :time_unit => age
    :ordinal_unit => start
    :time_of_day => time
    :sum(_) => amount
    :deadline => days
    :reference => reference
    :condition => limit
    :negation => negation
    :term | :faithful | :omission(_) => term
  }

  figures = "{days}, {reference} {language.to} {date}; {age}; {start}; {time}"
  ("Xy {term}: {limit} {amount}; {figures}; {negation}.", quote)
}

// What a check should find, and the weight of that category.
fn Article.error(self, slip: Slip, rubric: Rubric) -> (Category, Severity, Int)? {
  weights = rubric.weights
  match slip {
    :sum(other) if other.cents() != @sum.cents() => (:amount, :critical, weights.amount)
    :sum(_) | :faithful => none
    :date | :time_of_day => (:amount, :critical, weights.amount)
    :time_unit => (:duration, :critical, weights.duration)
    :deadline | :ordinal_unit => (:duration, rubric.checks.duration, weights.duration)
    :reference => (:reference, rubric.checks.reference, weights.reference)
    :condition | :negation => (:condition, rubric.checks.condition, weights.condition)
    :term => (:term, rubric.checks.term, weights.term)
    :omission(_) => (:missing_clause, :critical, weights.missing_clause)
  }
}

fn model_cost(rubric: Rubric, severity: Severity, weight: Int) -> Int {
  Int([rubric.points.minor, rubric.points.major, rubric.points.critical][Int(severity)]) * weight
}

// One clause's marks, and what it should cost.
data Outcome {
  marks: List<Mark> = [],
  points: Int = 0,
  blocks: Bool = false,
  is_dismissed: Bool = false,
}

fn Article.outcome(self, number: Str, language: Language, rubric: Rubric) -> Outcome {
  rendering = @renderings[Int(language)]
  is_missing = rendering.slip is :omission(_)
  style = Mark {
    reviewer: "Ana",
    language: language.name,
    clause: number,
    category: :style,
    severity: :minor,
    quote: "Xy",
  }

  var outcome = Outcome {}
  if @error(rendering.slip, rubric) is some((category, severity, weight)) {
    outcome.is_dismissed = rendering.is_dismissed and category is not :amount | :missing_clause
    if not outcome.is_dismissed {
      outcome.points = model_cost(rubric, severity, weight)
      outcome.blocks = severity is :critical
    }

    if rendering.remark is :named(level) | :meaning(level) {
      is_named = rendering.remark is :named(_)
      outcome.marks.push(Mark {
        ..style,
        category: if is_named { category } else { :meaning },
        severity: level,
        quote: if is_missing { none } else { @write(language, rendering.slip).1 },
        source_quote: if is_missing { "Xy" } else { none },
      })

      cost = model_cost(rubric, level, if is_named { weight } else { rubric.weights.meaning })
      outcome.points = max(outcome.points, cost)
      outcome.blocks = outcome.blocks or level is :critical or (is_named and category is :amount)
    }
  }

  if rendering.style is some(severity) and not is_missing {
    outcome.marks.push(Mark { ..style, severity })
    outcome.points += model_cost(rubric, severity, rubric.weights.style)
    outcome.blocks = outcome.blocks or severity is :critical
  }

  outcome
}

fn model_grade(outcomes: Map<Text, Outcome>, rubric: Rubric, words: Int) -> Grade {
  points = outcomes.values().sum(outcome => outcome.points)
  is_over = points * 1000 > Int(rubric.accept_up_to) * words
  verdict: Verdict = if points * 1000 > Int(rubric.reject_above) * words {
    :rejected
  } else if is_over or outcomes.any((_, outcome) => outcome.blocks) {
    :returned
  } else {
    :accepted
  }

  responsible_clauses = outcomes.keys().filter(number => {
    outcomes[number].blocks or (is_over and outcomes[number].points > 0)
  })

  Grade { verdict, points, responsible_clauses }
}

test "from any language, the other three are graded as a plain model says" (
  source: Language,
  first: Article,
  others: Articles,
  rubric: Rubric,
  padding: u8,
) {
  var policy = Policy { source: source.name, versions: Map() }, marks = List<Mark>()
  var outcomes = Map<Language, Map<Text, Outcome>>(), dismissals = List<Dismissal>()
  var names = List<Text>()  // the source's number for each dismissal's clause
  for language in Language.all {
    var version: Version = Map.of_pairs([("0", "w ".repeat(Int(padding) + Int(language) + 1))])
    for at, article in [first] + others {
      numbers = article.renderings[Int(language)].numbers
      number = numbers.version.write(at + 1)
      name = article.renderings[Int(source)].numbers.version.write(at + 1)
      slip: Slip = if language == source {
        :faithful
      } else {
        article.renderings[Int(language)].slip
      }

      match slip {
        :omission(:absent) => {}
        :omission(:invisible) => version[number] = "\u{3164}"
        :omission(:placeholder) => version[number] = "[tbd]"
        :omission(:untranslated) => version[number] = article.write(source, :faithful).0
        else => version[number] = article.write(language, slip).0
      }

      if language == source { continue }
      outcome = article.outcome(numbers.mark.write(at + 1), language, rubric)
      marks.extend(outcome.marks)
      if article.renderings[Int(language)].is_dismissed {
        names.push(name)
        dismissals.push(Dismissal {
          reviewer: "Ben",
          language: language.name,
          clause: numbers.dismissal.write(at + 1),
          id: "",
          reason: "fair",
        })
      }

      outcomes.get_or_insert(language, Map())[name] = outcome
    }

    policy.versions[language.name] = version
  }

  words = policy.versions[source.name].values().join(" ").replace("\u{202f}", " ").words().count()

  // The ids come from a first report, with another rubric and no marks.
  for assessment in judge(swiss_guide(), policy) {
    for defect in assessment.defects {
      for at, edit each in dismissals {
        if each.language == assessment.language and names[at] == defect.clause {
          each.id = defect.findings[0].id else "none"
        }
      }
    }
  }

  assessments = judge(Guide { ..swiss_guide(), rubric }, policy, marks, dismissals)
  expect assessments.map(each => each.dismissed.map(dismissed => dismissed.clause))
    == outcomes.values().map(own => own.keys().filter(number => own[number].is_dismissed))
  expect assessments.sum(each => each.dismissed.size + each.lapsed.size) == dismissals.size
  expect assessments.map(each => each.language) == outcomes.keys().map(each => Text(each.name))
  expect assessments.all(each => each.source_words == words)
  expect assessments.map(each => each.grade)
    == outcomes.values().map(own => model_grade(own, rubric, words))
}

// Which versions have a clause. One that's blank has a number, but no wording.
type Presence = absent | blank | worded

data Slot {
  german: Presence,
  french: Presence,
  source: NumberStyle,
  before: Numbers,
  after: Numbers,
}

type Slots = List<Slot> where it.size <= 3

// Each French clause has a false alarm or is added, and has a mark.
fn judge_slots(slots: [Slot], numbers: [Numbers], ids: [Text]) -> Assessment {
  var policy = policy_of([("0", "Anfang")], [("0", "Début")]), marks = List<Mark>()
  var dismissals = List<Dismissal>()
  for at, slot in slots {
    if slot.german is not :absent {
      policy.versions["de"][slot.source.write(at)] = if slot.german is :blank {
        "—"
      } else {
        "nur so"
      }
    }

    if slot.french is not :absent {
      policy.versions["fr"][numbers[at].version.write(at)] = if slot.french is :blank {
        ""
      } else {
        "ainsi"
      }
    }

    if slot.french is :worded {
      marks.push(Mark {
        ..french_mark(:style, :minor, "ainsi"),
        clause: numbers[at].mark.write(at),
      })
    }

    for id in ids {
      dismissals.push(Dismissal { ..french_dismissal(id), clause: numbers[at].dismissal.write(at) })
    }
  }

  judge(swiss_guide(), policy, marks, dismissals)[0]
}

test "writing numbers another way changes no error and no id, even in added clauses" (
  slots: Slots,
) {
  (before, after) = (slots.map(slot => slot.before), slots.map(slot => slot.after))
  (first, restyled) = (judge_slots(slots, before, []), judge_slots(slots, after, []))
  expect first.defects.map(each => each.findings) == restyled.defects.map(each => each.findings)
  expect (first.grade.verdict, first.grade.points)
    == (restyled.grade.verdict, restyled.grade.points)

  // With the ids of the first report, only the marks and the missing clauses are left.
  dismissed = judge_slots(slots, after, ids(first))
  expect dismissed.grade.points == slots.sum(slot => {
    if slot.french is :worded { 1 } else if slot.german is :worded { 30 } else { 0 }
  })
}
