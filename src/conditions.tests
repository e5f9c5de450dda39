import ./acceptance { judge }
import ./helpers { errors, french_mark, ids, judge_clause, outcome, swiss_guide }
import ./policy { Policy }
import ./writing { Language, months }

test "a condition may be worded in any of its forms" {
  expect errors("nur, sofern er zahlt", "uniquement s'il paie") == ""
  expect errors("Zahlt er, gilt es.", "S'il paie, cela vaut.") == ""
}

test "a lost condition is quoted up to the next punctuation" {
  expect errors("Es gilt, sofern Ziffer 3.1 erfüllt ist. Ende", "Le ch. 3.1 vaut. Fin")
    == "condition: “sofern Ziffer 3.1 erfüllt ist” (if) has no counterpart"
  expect errors("Das ist nicht gedeckt", "C'est couvert")
    == "condition: “nicht gedeckt” (not) has no counterpart"
}

test "one condition can't stand in for another, or for two" {
  expect errors("höchstens CHF 5", "au moins 5 francs")
    == "condition: “höchstens CHF 5” (at most) has no counterpart"
  expect errors("wenn A, und falls B", "si A")
    == "condition: the source has “if” 2 times, and the translation only 1"
}

test "lost conditions with no punctuation between them are quoted apart" {
  expect errors("wenn A und falls B", "toujours")
    == "condition: “wenn A und” (if) has no counterpart\ncondition: “falls B” (if) has no counterpart"
}

test "an added “not” is one error, with or without a mark on it" {
  (german, french) = ("Schäden sind versichert.", "Les dommages ne sont pas assurés.")
  expect outcome(judge_clause(german, french)) == "condition 20 blocks"
  marks = [french_mark(:meaning, :critical, "ne sont pas assurés")]
  expect outcome(judge_clause(german, french, marks: marks)) == "condition 20 blocks"
}

test "a “not” that the source has may come more often" {
  italian = "Non sussiste nessuna copertura."
  expect outcome(judge_clause("Es besteht keine Deckung.", italian, to: "it")) == "clean"
}

type Few = Int where 0 <= it <= 3

test "each lost “not” is an error, and so is the first in a clause whose source has none" (
  from: Language,
  to: Language,
  counts: (Few, Few),
  form: u8,
  severity: Severity,
) {
  if from == to { return }
  var guide = swiss_guide()
  guide.rubric.checks.condition = severity
  forms = guide.conditions["not"]
  word = forms[to.name][Int(form) % forms[to.name].size]
  original = "Ab " + "{forms[from.name][0]} xy, ".repeat(counts.0)
  translated = "Cd " + "{word} xy, ".repeat(counts.1)
  findings = judge_clause(original, translated, from.name, to.name, guide: guide).defects
    .flat_map(defect => defect.findings)

  is_added = counts.0 == 0 and counts.1 > 0
  expect findings.size == if is_added { 1 } else { max(counts.0 - counts.1, 0) }
  expect findings.all(each => each.category is :condition and each.severity == severity)
  if is_added {
    expect findings[0].translation == Span { start: 3, end: 3 + word.size }
    expect findings[0].source is none
  }
}

test "the guide says which conditions are never added" {
  var guide = swiss_guide()
  french = "Cela ne vaut pas, sauf au plus tard."
  expect errors("Es gilt.", french) == "condition: “pas” (not) was added"
  guide.never_added = ["unless", "not", "not"]
  expect outcome(judge_clause("Es gilt.", french, guide: guide))
    == "condition 20 blocks, condition 20 blocks"
  guide.never_added = []
  expect outcome(judge_clause("Es gilt.", french, guide: guide)) == "clean"
}

test "what an amount is counted per can't change, and nor can a month" {
  deductible = "Der Selbstbehalt beträgt CHF 500 pro Ereignis."
  expect outcome(judge_clause(deductible, "La franchise est de CHF 500 par année."))
    == "condition 20 blocks"
  expect outcome(judge_clause(deductible, "La franchise est de CHF 500 par événement.")) == "clean"
  premium = "Die Prämie ist am 1. Januar fällig."
  expect outcome(judge_clause(premium, "La prime est due le 1er juillet.")) == "condition 20 blocks"
  expect outcome(judge_clause(premium, "La prime est due le 1er janvier.")) == "clean"
}

test "“im Monat” is per month, and “im Jahr” is per year" {
  monthly = "Wir zahlen CHF 500 im Monat."
  expect outcome(judge_clause(monthly, "Nous payons CHF 500 par an.")) == "condition 20 blocks"
  expect outcome(judge_clause(monthly, "Nous payons CHF 500 par mois.")) == "clean"
  yearly = "Wir zahlen CHF 500 im Jahr."
  expect outcome(judge_clause(yearly, "Nous payons CHF 500 par an.")) == "clean"
  expect outcome(judge_clause(yearly, "Nous payons CHF 500 par mois.")) == "condition 20 blocks"
}

// Per event, day, month and year, each in two wordings. These take nothing from the guide.
table periods(language: Language) -> Str {
  :de => "pro Ereignis,je Schadenfall,pro Tag,täglich,pro Monat,monatlich,pro Jahr,jährlich"
  :fr => "par événement,par sinistre,par jour,chaque jour,par mois,mensuels,par an,par année"
  :it => "per evento,per sinistro,al giorno,per giorno,al mese,mensili,all’anno,annui"
  :rm => "per eveniment,per cas da donn,per di,mintga di,per mais,mintga mais,per onn,annualmain"
}

// Each wording, with a number that's the same for those that mean the same.
fn times_in(language: Language) -> List<(Text, Int)> {
  var times = List<(Text, Int)>()
  for at, period in periods(language).split(',').list() { times.push(("CHF 500 {period}", at / 2)) }
  for at, month in months(language).words().list() { times.push(("CHF 500: 15 {month}", 4 + at)) }
  times
}

test "a period or a month is accepted as itself and as no other, between any two languages" {
  (from, to) = (each(Language.all), each(Language.all))
  if from == to { return }
  var policy = Policy { source: from.name, versions: Map() }, changed = List<Text>()
  for (original, meant) in times_in(from) {
    for (translated, said) in times_in(to) {
      number = "{original} as {translated}"
      policy.versions.get_or_insert(from.name, Map())[number] = "Ab {original}."
      policy.versions.get_or_insert(to.name, Map())[number] = "Cd {translated}."
      if said != meant { changed.push(number) }
    }
  }

  defects = judge(swiss_guide(), policy)[0].defects
  expect defects.filter(each => each.findings[0].category is :condition).map(each => each.clause)
    == changed
  expect defects.all(each => changed.has(each.clause))
}

test "a lost condition's quote ends at a colon" {
  (german, french) = ("Es gilt nur dies: Feuer ist gedeckt.", "Ceci vaut: le feu est couvert.")
  expect errors(german, french) == "condition: “nur dies” (only) has no counterpart"
  expect outcome(judge_clause(german, french)) == "condition 20 blocks"
  expect ids(judge_clause(german, french)) == ["5fbf44909c06"]
}
