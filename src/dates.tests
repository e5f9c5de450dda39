import ./helpers {
  errors, french_mark, judge_clause, outcome, swiss_guide, values_in, values_read_by,
}
import ./writing { Language, months }

test "a full date is the same in any spelling" {
  german = each("Gültig ab 1.1.2027.", "Gültig ab 1. Januar 2027.")
  (to, translated) = each(
    ("fr", "Valable dès le 01.01.2027."),
    ("fr", "Valable dès le 1er janvier 2027."),
    ("fr", "Valable dès le 1ᵉʳ janvier 2027."),
    ("fr", "Valable dès le 1 er janvier 2027."),
    ("it", "Valido dal 1° gennaio 2027."),
    ("it", "Valido dal 1º gennaio del 2027."),
    ("rm", "Valaivel a partir dal 1. da schaner 2027."),
  )
  expect outcome(judge_clause(german, translated, to: to)) == "clean"
}

test "a changed date is one error, and its month is no condition" {
  (german, french) = ("Gültig ab 1. Januar 2027.", "Valable dès le 1er juillet 2027.")
  expect outcome(judge_clause(german, french)) == "amount 30 blocks"
  expect errors(german, french)
    == "amount: “1. Januar 2027” (2027-01-01) became “1er juillet 2027” (2027-07-01)"
}

test "a changed month is penalized once, even if a reviewer calls it a condition" {
  (german, french) = ("Nur ab 1. Januar 2027.", "Seulement dès le 1er juillet 2027.")
  on_month = [french_mark(each(:amount, :condition, :meaning), :major, "juillet")]
  expect outcome(judge_clause(german, french, marks: on_month)) == "amount 30 blocks"
  elsewhere = [french_mark(:condition, :major, "Seulement")]
  expect outcome(judge_clause(german, french, marks: elsewhere)) == "amount 30 blocks, condition 10"
}

test "a condition mark on any other amount is an error of its own" {
  marks = [french_mark(:condition, :major, "2028")]
  expect outcome(judge_clause("ab 2027", "dès 2028", marks: marks))
    == "amount 30 blocks, condition 10"
}

test "a date's month doesn't stand in for one that's lost elsewhere" {
  expect errors("ab 1.1.2027, zahlbar im Januar", "dès le 1er janvier 2027, payable en juillet")
    == "condition: “Januar” (January) has no counterpart"
}

test "dates can't trade places" {
  expect errors("vom 1.1.2027 bis 1.7.2027", "du 1er juillet 2027 au 1er janvier 2027")
    == "amount: “1er juillet 2027” stands in the place of “1.1.2027”"
}

test "a number with a unit or a scale is never part of a date" {
  french = "Nous payons CHF 2000 dès le 1er janvier."
  expect outcome(judge_clause("Wir zahlen ab 1. Januar 2000 Franken.", french)) == "clean"
  expect values_in("1. Januar 2000 Tage") == "1 | 2000 days"
  expect values_in("1. Januar 2000 Mio.") == "1 | 2000000000"
  expect values_in("1. Januar 2000 bis 3000 Franken") == "1 | 2000 CHF | 3000 CHF"
  expect values_in("1. Januar 2000 bis 3000 Mio.") == "1 | 2000000000 | 3000000000"
  expect values_in(each("1. Januar 2000k", "1. Januar 2000.–", "1. Januar 2'000")) == "1 | 2000"
  expect values_in("1. Januar 2000.50") == "1 | 2000.5"
  expect values_in(each("CHF 20. Mai 2027", "20Franken Mai 2027")) == "20 CHF | 2027"
  expect values_in("2Mio Mai 2027") == "2000000 | 2027"
  expect values_in(each("CHF 1.1.2027", "1.1.2027 Franken")) == "unreadable CHF"
}

test "a comma after the year keeps it out of a range of amounts" {
  expect values_in("ab 1. Januar 2000, bis 3000 Franken") == "2000-01-01 | 3000 CHF"
  expect values_in("le 1er janvier 2027, à 5000 francs", :fr) == "2027-01-01 | 5000 CHF"
  expect values_in("le 1er janvier 2027 à 5000 francs", :fr) == "1 | 2027 CHF | 5000 CHF"
}

test "an amount beside a date leaves it whole" {
  expect values_in("ab 1. Januar 2027 CHF 500") == "2027-01-01 | 500 CHF"
  expect values_in("CHF 10 bis 31. Mai 2027") == "10 CHF | 2027-05-31"
  expect values_in("1.1.2027–31.12.2027 bis 5000 Franken") == "2027-01-01 | 2027-12-31 | 5000 CHF"
}

test "what's no full date is read as its numbers" {
  expect values_in(each("1.1.27", "1.1.02027", "1.1.2027.5", "29.2.2027")) == "unreadable"
  expect values_in("1. Januar 27") == "1 | 27"
  expect values_in("Faktor 1.5. 2027 gilt er.") == "1.5 | 2027"
  expect values_in("Ziffer 1.1.2027 und 2.1.2027") == "clause 1.1.2027 | 2027-01-02"
  expect values_in("Ziffern 3 und 4. Mai 27") == "clause 3 | clause 4 | 27"
  expect values_in("Ziffern 3 und 1.1.2027.5") == "clause 3 | clause 1.1.2027.5"
  expect values_in("vingt-deux mai 2027", :fr) == "20 | unreadable | 2027"
}

test "a day may be a number word, and a guide needs no date fillers" {
  expect values_in("il venti maggio 2027", :it) == "2027-05-20"
  var guide = swiss_guide()
  guide.languages["rm"].date_fillers = []
  expect outcome(judge_clause("2.1.2027", "2 da schaner 2027", to: "rm", guide: guide)) == "clean"
}

test "a date's month counts as a word of a copy" {
  copied = "Gültig ab 1. November 2027."
  expect outcome(judge_clause(copied, copied, to: "rm")) == "missing_clause 30 blocks"
}

// Few years, of which 2000 and 2028 are leap years.
type Year = Int where it is 2000 | 2027 | 2028 | 2100
type Month = Int where 1 <= it <= 12
type DayOfMonth = Int where 0 <= it <= 32
data Day { day: DayOfMonth, month: Month, year: Year }
type Style = short | padded | spaced | slashed | iso | named

fn Day.is_in_calendar(self) -> Bool {
  february = if @year is 2000 | 2028 { 29 } else { 28 }
  1 <= @day <= [31, february, 31, 30, 31, 30, 31, 31, 30, 31, 30, 31][@month - 1]
}

fn Day.write(self, style: Style, language: Language) -> Text {
  name = months(language).words().list()[@month - 1]
  match (style, language) {
    (:short, _) => "{@day}.{@month}.{@year}"
    (:padded, _) => "{@day.zero_pad(2)}.{@month.zero_pad(2)}.{@year}"
    (:spaced, _) => "{@day}. {@month}.\u{a0}{@year}"
    (:slashed, _) => "{@day}/{@month}/{@year}"
    (:iso, _) => "{@year}-{@month.zero_pad(2)}-{@day.zero_pad(2)}"
    (:named, :de) => "{@day}. {name} {@year}"
    (:named, :fr) => "{@day}{if @day == 1 { "er" } else { "" }} {name} {@year}"
    (:named, :it) => "{@day}{if @day == 1 { "°" } else { "" }} {name} {@year}"
    (:named, :rm) => "{@day}. {if @month is 4 | 8 | 10 { "d’" } else { "da " }}{name} {@year}"
  }
}

test "just the days of the calendar are read as dates" (year: Year, style: Style) {
  for language in Language.all {
    reader = swiss_guide().reader(language.name)
    for month in 1..=12 {
      for number in [0, 1, 9, 28, 29, 30, 31, 32] {
        day = Day { day: number, month, year }
        text = "Xy {day.write(style, language)}."
        dates = reader.read(text).figures.filter(figure => figure.value.unit is :date)
        expect (text, dates.map(figure => figure.value.text()))
          == (text, if day.is_in_calendar() { [day.write(:iso, language)] } else { [] })
      }
    }
  }
}

test "a date is accepted as itself and as no other, in any two styles and languages" (
  original: Day,
  other: Day,
  styles: (Style, Style),
  from: Language,
  to: Language,
) {
  if from == to or not original.is_in_calendar() { return }
  for day in [
    original,
    Day { ..original, day: other.day },
    Day { ..original, month: other.month },
    Day { ..original, year: other.year },
  ] {
    if not day.is_in_calendar() { continue }
    texts = ("Ab {original.write(styles.0, from)}.", "Cd {day.write(styles.1, to)}.")
    expect outcome(judge_clause(texts.0, texts.1, from.name, to.name))
      == if day == original { "clean" } else { "amount 30 blocks" }
  }
}

const cover = "Die Deckung gilt gemäss Ziffer 3 bis 31.12.2027."

test "a date after a reference can't be lost or changed" {
  (to, translated) = each(
    ("fr", "La couverture vaut selon le chiffre 3."),
    ("rm", "La cuvrida vala tenor cifra 3 fin 31.12.2072."),
  )
  expect outcome(judge_clause(cover, translated, to: to)) == "amount 30 blocks"
}

test "a date after a reference may be kept, and a target with two points is no date" {
  german = cover.replace("31.12.2027", each("31.12.2027", "31. Dezember 2027"))
  expect errors(german, "La couverture vaut selon le chiffre 3 jusqu'au 31.12.2027.") == ""
  expect errors("Es gelten die Ziffern 3 bis 5.1.2.", "Les chiffres 3 à 5.1.2 s'appliquent.") == ""
}

test "a date ends a list of references" {
  expect values_in("Ziffern 3 und 4. Mai 2027") == "clause 3 | 2027-05-04"
}

test "no list or range of references takes in a date, in any style and language" (
  day: Day,
  style: Style,
) {
  if not day.is_in_calendar() { return }
  for language in Language.all {
    guide = swiss_guide()
    reader = guide.reader(language.name)
    conventions = guide.languages[language.name]
    words = conventions.range_words + conventions.list_words
    for pointer in conventions.references.values() + conventions.lettered_references.values() {
      for link in words.map(word => " {word} ") + [", ", "–", " - "] {
        for targets in ["3", "3.1, 3.2", "3–5"] {
          references = "{pointer[0]} {targets}"
          text = "{references}{link}{day.write(style, language)}."
          expect (text, values_read_by(reader, text))
            == (text, "{values_read_by(reader, references)} | {day.write(:iso, language)}")
        }
      }
    }
  }
}
