import random
import unicode
import ./guide { Guide }
import ./helpers { categories, french_mark, judge_clause, outcome, swiss_guide }
import ./writing { Currency, Language, Sum }

const fire = "Schäden durch Feuer sind versichert."

test "a placeholder, an invisible letter or the source itself is a missing clause" {
  french = each("TODO", "[todo]", "\u{3164}", "Schäden durch Feuer sind versichert")
  expect outcome(judge_clause(fire, french)) == "missing_clause 30 blocks"
}

test "a mark on a placeholder is part of the missing clause" {
  marks = [french_mark(:meaning, :critical, "TODO")]
  expect outcome(judge_clause(fire, "TODO", marks: marks)) == "missing_clause 30 blocks"
}

test "figures and up to two words may be repeated" {
  clause = each("Assistance", "CHF 500, CHF 1000, CHF 2000")
  expect outcome(judge_clause(clause, clause)) == "clean"
}

const address = "Muster Versicherungen AG, Bern"

test "wording may be repeated once the guide lists it whole" {
  expect outcome(judge_clause(address, address)) == "missing_clause 30 blocks"
  guide = Guide { ..swiss_guide(), verbatim: [each(address, "MUSTER Versicherungen A.G. (Bern)")] }
  expect outcome(judge_clause(address, address, guide: guide)) == "clean"
  expect outcome(judge_clause(address, "TODO", guide: guide)) == "missing_clause 30 blocks"
  longer = "{address} haftet"
  expect outcome(judge_clause(longer, longer, guide: guide)) == "missing_clause 30 blocks"
}

test "listed wording that's repeated keeps its amounts, and needs no translated words" {
  office = "Büro für versicherte Personen, nur Postfach 1.50"
  guide = Guide { ..swiss_guide(), verbatim: [office] }
  expect outcome(judge_clause(office, office, guide: guide)) == "clean"
  expect outcome(judge_clause(office, office.replace(".", ""), guide: guide)) == "amount 30 blocks"
  expect outcome(judge_clause(office, "Bureau, case 1.50", guide: guide))
    == "condition 20 blocks, term 5"
}

test "the guide says what a placeholder is" {
  guide = Guide { ..swiss_guide(), placeholders: ["à traduire"] }
  expect outcome(judge_clause(fire, "(À TRADUIRE)", guide: guide)) == "missing_clause 30 blocks"
  expect outcome(judge_clause(fire, "TODO", guide: guide)) == "clean"
}

test "no invisible character stands for a clause" {
  var invisible = ""
  for code in 0..0x110000 {
    if Char.of(u32(code)) is some(c) and unicode.is_letter(c) and unicode.is_default_ignorable(c) {
      invisible.push_char(c)
    }
  }

  expect outcome(judge_clause(fire, "[{invisible}\u{200b}\u{ad}]")) == "missing_clause 30 blocks"
}

// Changes a text's case, spacing and punctuation.
fn disguised(text: Str, seed: u64) -> Text {
  noise: [Str] = ["", "", "", " ", "\n", ".", "–", "«", ">", "\u{a0}", "\u{200b}", "\u{3164}"]
  var rng = random.new(seed), changed = ""
  for c in text.chars {
    if c is ' ' | ';' and rng.below(2) == 0 { continue }
    changed.push_char(if rng.below(2) == 0 { unicode.upper_char(c) } else { unicode.lower_char(c) })
    changed.add(noise[rng.below(noise.size)])
  }

  changed
}

test "a placeholder is no clause, however it's written, unless there's more" (
  to: Language,
  seed: u64,
) {
  if to is :de { return }
  for placeholder in ["TODO", "TBD", "XXX"] {
    written = disguised(placeholder, seed)
    expect outcome(judge_clause(fire, written, to: to.name)) == "missing_clause 30 blocks"
    expect outcome(judge_clause(fire, "{written} xy", to: to.name)) == "clean"
  }
}

table deadline_and_reference(language: Language) -> Str {
  :de => "14 Tage, Art. 20 Abs. 3"
  :fr => "deux jours ouvrables, ch. 4.1"
  :it => "tre mesi, articolo 7"
  :rm => "dus onns, cifra 2"
}

type Piece = word | compound | amount(Sum, Currency) | others
type Pieces = List<Piece> where 1 <= it.size <= 6

test "a copy is no clause just if it has three words besides its figures, however it's written" (
  pieces: Pieces,
  from: Language,
  to: Language,
  seed: u64,
) {
  if from == to { return }
  parts: List<Text> = pieces.map(piece => match piece {
    :word => "Glasbrüche"
    :compound => "l'E-Bike"
    :amount(sum, currency) => sum.in_francs(from, currency)
    :others => deadline_and_reference(from)
  })

  original = parts.join("; ")
  is_wording = pieces.count(piece => piece is :word | :compound) >= 3
  for repeated in [original, disguised(original, seed)] {
    found = categories(judge_clause(original, repeated, from.name, to.name))
    expect found.has(:missing_clause) == is_wording
    expect not is_wording or found.size == 1
  }

  expect not categories(judge_clause(original, "{original} xy", from.name, to.name))
    .has(:missing_clause)
}
