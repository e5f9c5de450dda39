import random
import ./helpers { categories, errors, judge_clause, judge_french, outcome, swiss_guide }
import ./writing { Language, or_word }

const german = "Selbstbehalt CHF 200, Versicherungssumme CHF 5000"

test "figures may move along with their terms or conditions" {
  expect errors(german, "somme d'assurance CHF 5000, franchise CHF 200") == ""
  expect errors("mindestens 3 Tage, höchstens 9 Tage", "au plus 9 jours, au moins 3 jours") == ""
}

test "a swap is one error, whether the amounts or their terms moved" {
  french = each(
    "franchise CHF 5000, somme d'assurance CHF 200",
    "somme d'assurance CHF 200, franchise CHF 5000",
  )
  expect errors(german, french) == "amount: “CHF 5000” stands in the place of “CHF 200”"
}

test "with nothing to name them, figures in one unit have to keep their order" {
  expect errors("Velo CHF 200, Auto CHF 900", "vélo CHF 900, auto CHF 200")
    == "amount: “CHF 900” stands in the place of “CHF 200”"
  expect errors("erst 3 Tage, dann 9 Tage", "9 jours, puis 3 jours")
    == "duration: “9 jours” stands in the place of “3 Tage”"
}

test "references, and currencies with no number, may move" {
  expect errors("Ziffer 3 vor Ziffer 4", "ch. 4 après ch. 3") == ""
  expect errors("in Franken, CHF 5", "CHF 5, en francs") == ""
}

test "another amount in the clause doesn't hide a swap" {
  expect errors("{german}, dazu CHF 7", "somme d'assurance CHF 200, franchise CHF 5000, et CHF 7")
    == "amount: “CHF 5000” stands in the place of “CHF 200”"
}

test "terms that come after their amounts aren't taken for a swap" {
  expect errors(
    "Prämie CHF 1, Selbstbehalt CHF 2, Versicherungssumme CHF 3",
    "CHF 1 de prime, CHF 2 de franchise, CHF 3 de somme d'assurance",
  ) == ""
}

// Few values and labels, so that a shuffle often changes nothing.
type Small = Int where 1 <= it <= 3
type Items = List<(Small, Bool)> where it.size <= 5

// `label` counts the guide's terms or conditions.
data Item { value: Int, label: Int? }

fn write(items: [Item], language: Language, by_terms: Bool, in_days: Bool) -> Text {
  guide = swiss_guide()
  labels = if by_terms {
    guide.terms.values().map(term => term.forms)
  } else {
    guide.conditions.values()
  }

  unit: Text = if in_days {
    guide.languages[language.name].durations.day[0]
  } else {
    language.francs
  }

  parts = items.map(item => {
    label: Text = if item.label is some(at) { labels[at][language.name][0] } else { "xy" }
    "{label} {item.value} {unit}"
  })

  "Xy {language.name}: {parts.join("; ")}"
}

test "figures are swapped just if a label's figure changed, or one moved with some unlabeled" (
  sketches: Items,
  from: Language,
  to: Language,
  by_terms: Bool,
  in_days: Bool,
  seed: u64,
) {
  if from == to { return }
  original = List.filled_by(sketches.size, at => Item {
    value: sketches[at].0,
    label: if sketches[at].1 { some(at) } else { none },
  })

  // The translator may mix up the labels, and may then reorder the figures with their labels.
  var translated = copy original, rng = random.new(seed)
  var labels = original.filter_map(item => item.label)
  if rng.below(2) == 0 { rng.shuffle(edit labels) }
  for edit item in translated {
    if item.label is not none { item.label = labels.remove(0) }
  }

  if rng.below(2) == 0 { rng.shuffle(edit translated) }

  has_changed = translated.any(item => item.label is some(at) and item.value != original[at].value)
  has_moved = translated.map(item => item.value) != original.map(item => item.value)
  is_swapped = has_changed or (has_moved and original.any(item => item.label is none))

  texts = (write(original, from, by_terms, in_days), write(translated, to, by_terms, in_days))
  assessment = judge_clause(texts.0, texts.1, from.name, to.name)
  expect categories(assessment)
    == if not is_swapped { [] } else if in_days { [:duration] } else { [:amount] }
  expect (assessment.grade.verdict is :accepted) == not is_swapped
}

test "a swap is found in each unit, and its place covers the figures that moved" {
  defects = judge_french(
    [("1", "1 %, CHF 2, CHF 3, CHF 4, 5 EUR, 6 EUR")],
    [("1", "1 %, CHF 2, CHF 4, CHF 3, 6 EUR, 5 EUR")],
  ).defects
  expect defects.map(defect => defect.findings[0].translation)
    == [some(Span { start: 12, end: 24 }), Span { start: 26, end: 38 }]
}

test "a term that names two figures is no evidence for either" {
  expect errors(
    "Prämie CHF 1, Selbstbehalt CHF 2, Prämie CHF 3",
    "CHF 1 de prime, CHF 2 de franchise, CHF 3 de prime",
  ) == ""
}

test "terms that follow their amounts can't trade them" {
  expect errors(german, "CHF 200 de somme d'assurance et CHF 5000 de franchise")
    == "amount: “CHF 5000” stands in the place of “CHF 200”"
}

test "amounts in different units can't trade their terms or conditions" {
  expect errors("Selbstbehalt 10 %, Prämie CHF 500", "franchise CHF 500, prime 10 %")
    == "amount: “CHF 500” stands in the place of “10 %”"
  expect errors("mindestens 10 %, höchstens CHF 500", "au plus 10 %, au moins CHF 500")
    == "amount: “CHF 500” stands in the place of “10 %”"
}

test "a term that comes twice, or is kept, doesn't hide a swap" {
  expect errors(
    "Selbstbehalt CHF 200, Prämie CHF 70, Selbstbehalt CHF 300",
    "prime CHF 200, franchise CHF 70, franchise CHF 300",
  ) == "amount: “CHF 70” stands in the place of “CHF 200”"
  expect errors(
    "Selbstbehalt mindestens CHF 200, Prämie höchstens CHF 900",
    "franchise au plus CHF 200, prime au moins CHF 900",
  ) == "amount: “CHF 900” stands in the place of “CHF 200”"
}

type LabelIndex = Int where 0 <= it <= 2

// A figure in a segment of its own, with the term or the condition that it's for.
data Segment { label: LabelIndex, value: Small, in_percent: Bool, is_label_last: Bool }
type Segments = List<Segment> where it.size <= 5

table Break | text: Str {
  comma     | ", "
  semicolon | "; "
  stop      | ". "
  line      | "\n"
  word      | " OR "
}

fn write_segments(segments: [Segment], language: Language, by_terms: Bool, between: Break) -> Text {
  guide = swiss_guide()
  parts = segments.map(segment => {
    forms = if by_terms {
      guide.terms.values()[segment.label].forms
    } else {
      guide.conditions.values()[segment.label]
    }

    label = forms[language.name][0]
    figure: Text = if segment.in_percent { "{segment.value} %" } else { "Fr. {segment.value}.–" }
    if segment.is_label_last { "{figure} xy {label}" } else { "{label} xy: {figure}" }
  })

  "Xy {parts.join("{between.text.replace("OR", or_word(language))}xy ")}"
}

fn meaning_of(segments: [Segment]) -> List<(Int, Int, Bool)> {
  segments.map(segment => (Int(segment.label), Int(segment.value), segment.in_percent)).sorted()
}

test "labels that are mixed up are a swap, in any unit and on either side of their figures" (
  original: Segments,
  languages: (Language, Language),
  by_terms: Bool,
  breaks: (Break, Break),
  seed: u64,
) {
  (from, to) = languages
  if from == to { return }
  var translated = copy original, rng = random.new(seed)
  var labels = original.map(segment => segment.label)
  rng.shuffle(edit labels)
  for at, edit segment in translated {
    segment.label = labels[at]
    segment.is_label_last = rng.below(2) == 0
  }

  source = write_segments(original, from, by_terms, breaks.0)
  for segments in [original, translated] {
    translation = write_segments(segments, to, by_terms, breaks.1)
    is_accepted = judge_clause(source, translation, from.name, to.name).grade.verdict is :accepted
    if segments == original { expect is_accepted }
    if meaning_of(segments) != meaning_of(original) { expect not is_accepted }
  }
}

test "segments that are only cut or ordered differently aren't a swap" {
  expect errors(
    "Selbstbehalt CHF 500 oder 10 % der Versicherungssumme",
    each(
      "franchise de 10 % de la somme d'assurance ou CHF 500",
      "franchise: CHF 500 ou, de la somme d'assurance, 10 %",
    ),
  ) == ""
  expect errors(
    "Selbstbehalt 10 % der Versicherungssumme, mindestens CHF 500",
    "franchise au moins CHF 500, sinon 10 % de la somme d'assurance",
  ) == ""
}

test "a period or a month doesn't hide a trade of a minimum and a maximum" {
  expect errors(
    "mindestens 10 % pro Ereignis, höchstens CHF 500 pro Jahr",
    "au plus 10 % par événement, au moins CHF 500 par année",
  ) == "amount: “CHF 500” stands in the place of “10 %”"
  expect errors(
    "mindestens pro Monat CHF 10, höchstens pro Jahr CHF 500",
    "au plus par mois CHF 10, au moins par an CHF 500",
  ) == "amount: “CHF 500” stands in the place of “CHF 10”"
  expect errors(
    "ab 1. Januar mindestens 10 %, höchstens CHF 500",
    "dès le 1er janvier, au plus 10 %, au moins CHF 500",
  ) == "amount: “CHF 500” stands in the place of “10 %”"
}

test "amounts can't trade what they're counted per, though they may move along with it" {
  limits = "höchstens CHF 100 pro Tag und höchstens CHF 3000 pro Jahr"
  expect errors(limits, "au plus CHF 100 par jour et, par an, au plus CHF 3000") == ""
  expect errors(limits, "au plus CHF 100 par an et au plus CHF 3000 par jour")
    == "amount: “CHF 3000” stands in the place of “CHF 100”"
  expect errors("pro Tag CHF 100, pro Jahr CHF 3000", "par an CHF 3000, par jour CHF 100") == ""
}

test "a segment with two terms ties its amount to neither, unless one follows it directly" {
  expect errors(
    "10 % als Prämie des Versicherungsnehmers, CHF 5 Selbstbehalt",
    "10 % comme franchise du preneur d'assurance, CHF 5 de prime",
  ) == ""
  expect errors(
    "10 % Prämie des Versicherungsnehmers, CHF 5 Selbstbehalt",
    "10 % de franchise du preneur d'assurance, CHF 5 de prime",
  ) == "amount: “CHF 5” stands in the place of “10 %”"
}

test "amounts in one segment can't trade the periods or the terms that follow them" {
  (original, translated) = each(
    (
      "Die Prämie beträgt CHF 50 pro Monat (CHF 550 pro Jahr).",
      "La prime est de CHF 50 par an (CHF 550 par mois).",
    ),
    (
      "Wir zahlen CHF 100 pro Tag bis CHF 5000 pro Jahr.",
      "Nous payons CHF 100 par an jusqu'à CHF 5000 par jour.",
    ),
    (
      "Es gelten CHF 500 Selbstbehalt bei CHF 5000 Versicherungssumme.",
      "Il y a CHF 500 de somme d'assurance pour CHF 5000 de franchise.",
    ),
  )
  expect outcome(judge_clause(original, translated)) == "amount 30 blocks"
}

test "amounts in one segment may keep their periods and terms, on either side" {
  premium = each(
    "Die Prämie beträgt CHF 50 pro Monat (CHF 550 pro Jahr).",
    "Die Prämie beträgt pro Monat CHF 50 (pro Jahr CHF 550).",
  )
  expect errors(premium, "La prime est de CHF 50 par mois (CHF 550 par an).") == ""
  expect errors(
    "Es gelten CHF 500 Selbstbehalt bei CHF 5000 Versicherungssumme.",
    "Il y a CHF 500 de franchise pour CHF 5000 de somme d'assurance.",
  ) == ""
}

test "a term and a condition that have one name are different labels" {
  var guide = swiss_guide()
  guide.terms["per month"] = guide.terms.swap_remove("premium") else panic("the example has it")
  original = "Es gelten CHF 50 Prämie (CHF 550 pro Monat)."
  traded = "Il y a CHF 50 par mois (CHF 550 de prime)."
  expect outcome(judge_clause(original, traded, guide: guide)) == "amount 30 blocks"
  kept = "Il y a CHF 50 de prime (CHF 550 par mois)."
  expect outcome(judge_clause(original, kept, guide: guide)) == "clean"
}

// A figure and what it's for, which may be a term or a period.
table Purpose | german: Str    | french: Str {
  deductible  | "Selbstbehalt" | "franchise"
  premium     | "Prämie"       | "prime"
  monthly     | "pro Monat"    | "par mois"
  yearly      | "pro Jahr"     | "par an"
}

data Entry { value: Small, in_percent: Bool, purpose: Purpose }
type Entries = List<Entry> where it.size <= 5

// None of these ends a segment.
table Link | text: Str {
  word     | " xy "
  bracket  | " ("
  slash    | " / "
}

fn Entry.figure(self, in_days: Bool, days: Str) -> Text {
  if in_days { "{@value} {days}" } else if @in_percent { "{@value} %" } else { "CHF {@value}" }
}

test "figures in one segment are swapped if what follows them is mixed up, and not if it's kept" (
  original: Entries,
  links: (Link, Link),
  in_days: Bool,
  has_filler: Bool,
  seed: u64,
) {
  var purposes = original.map(entry => entry.purpose), rng = random.new(seed)
  rng.shuffle(edit purposes)
  mixed = List.filled_by(original.size, at => Entry { ..original[at], purpose: purposes[at] })
  filler = if has_filler { " de " } else { " " }
  source = original.map(each => "{each.figure(in_days, "Tage")} {each.purpose.german}")
  meaning = original.map(each => (each.figure(in_days, "jours"), Int(each.purpose))).sorted()
  for entries in [original, mixed] {
    parts = entries.map(each => "{each.figure(in_days, "jours")}{filler}{each.purpose.french}")
    found = outcome(judge_clause("Ab {source.join(links.0.text)}", "Cd {parts.join(links.1.text)}"))
    if entries == original { expect found == "clean" }
    if entries.map(each => (each.figure(in_days, "jours"), Int(each.purpose))).sorted() != meaning {
      expect found.starts_with(if in_days { "duration 20 blocks" } else { "amount 30 blocks" })
    }
  }
}

test "a period that went to its amount's other side doesn't hide a trade of two others" {
  expect errors(
    "CHF 7 pro Monat / CHF 50 pro Monat / CHF 550 pro Jahr / xy pro Monat CHF 9",
    "par mois CHF 7 / CHF 50 par an / CHF 550 par mois / CHF 9 par mois",
  ) == "amount: “CHF 550” stands in the place of “CHF 50”"
}

test "a line break hides no trade, though a period that heads a row is for that row" {
  premium = "CHF 50 pro Monat (CHF 550 pro Jahr)"
  wrapped = each("CHF 50\npar an (CHF 550 par mois)", "CHF 50 par an (CHF 550\npar mois)")
  expect outcome(judge_clause(premium, wrapped)) == "amount 30 blocks"
  expect errors(
    "pro Monat CHF 50\npro Jahr CHF 550\npro Monat CHF 60\npro Jahr CHF 660",
    "CHF 50 par mois\nCHF 550 par an\nCHF 60 par mois\nCHF 660 par an",
  ) == ""
}
