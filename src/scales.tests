// Numbers with scales, such as "1.5 Mio." and "deux cent mille".
import ./helpers { errors, is_accepted_in_long_policy, judge_clause, outcome, values_in }
import ./writing { Count, Currency, Digits, Language, Scale, Sum, shown_in_francs }

test "digits, number words and scales are read as their value" (sum: Sum, currency: Currency) {
  for language in Language.all {
    expect values_in("Xy {sum.in_francs(language, currency)}; xy.", language)
      == shown_in_francs(sum.cents())
  }
}

test "a scale after one that's no smaller never multiplies it" (count: Count) {
  for language in Language.all {
    for first in Scale.all {
      for second in Scale.all.filter(scale => scale.factor <= first.factor) {
        number = Sum { count, scaling: :by(first) }.write(language)
        expect values_in("{number} {second.word(language)} {language.francs}", language)
          == "unreadable CHF"
      }
    }
  }
}

test "a short scale or “%o” after digits has its value in each language, however it's set" (
  n: u16,
  digits: Digits,
  is_spaced: Bool,
) {
  number = digits.write(Int(n) * 100) + if is_spaced { " " } else { "" }
  for language in Language.all {
    for end in ["", ".", ", xy", " xy"] {
      for (short, factor) in [("mio", 1_000_000), ("mia", 1_000_000_000), ("mrd", 1_000_000_000)] {
        for text in ["CHF {number}{short}{end}", "{number}{short.upper_ascii()} CHF{end}"] {
          expect (text, values_in(text, language)) == (text, shown_in_francs(Int(n) * factor * 100))
        }
      }

      for (sign, unit) in [("%o", "‰"), ("%O", "‰"), ("% o", "%"), ("%oder", "%")] {
        text = "{number}{sign}{end}"
        expect (text, values_in(text, language)) == (text, "{n} {unit}")
      }
    }
  }
}

test "“mio” and “mia” are words in Italian, except right after digits" (n: u16) {
  for word in ["mio", "mia"] {
    expect values_in("{word} xy, un {word} xy, il {word} xy, due {word} xy", :it) == "2"
    expect values_in("{n} franchi {word} xy; CHF {n}, {word} xy", :it) == "{n} CHF | {n} CHF"
  }
}

test "two thousand one hundred doesn't pass for two hundred thousand" {
  expect errors("CHF 200'000", "deux cent mille francs") == ""
  expect errors("CHF 200'000", "deux mille cent francs")
    == "amount: “CHF 200'000” (200000 CHF) became “deux mille cent francs” (unreadable CHF)"
}

test "unknown words before a hundred or a thousand don't pass for one" {
  expect errors("CHF 1000", "octante mille francs")
    == "amount: “CHF 1000” (1000 CHF) became “mille francs” (unreadable CHF)"
  expect errors("zwo hundert Franken", "octante cents francs").starts_with("amount:")
}

test "a hundred or a thousand is a number by itself after a word that the guide knows" {
  expect errors(
    each("tausend Franken", "CHF tausend", "beträgt tausend Franken", "von tausend Franken"),
    each("est de mille francs", "s'élève à mille francs", "montant: mille francs"),
  ) == ""
  expect errors("mindestens hundert Tage", "au moins cent jours") == ""
}

test "the usual abbreviations of a scale aren't skipped" {
  expect not is_accepted_in_long_policy(
    "CHF 2 {each("Mia.", "Mia", "Mrd", "Mill.", "Tsd.")}",
    "CHF 2",
  )
  expect not is_accepted_in_long_policy("CHF 2", "CHF 2 {each("mia", "mrd")}")
  expect errors("CHF 2 Mio., CHF 3 Mia.", "2 mio. de francs, 3 mia. de francs") == ""
}

fn outcome_in_italian(german: Str, italian: Str) -> Text {
  outcome(judge_clause(german, italian, to: "it"))
}

test "“%o” is per mille, and “mio” after digits is a million" {
  expect outcome_in_italian("Der Zuschlag beträgt 2 %.", "Il supplemento è del 2 %o.")
    == "amount 30 blocks"
  expect outcome_in_italian("Der Zuschlag beträgt 2 ‰.", "Il supplemento è del 2 %o.") == "clean"
  expect outcome_in_italian("Die Summe beträgt CHF 5.", "La somma è di CHF 5 mio")
    == "amount 30 blocks"
  expect outcome_in_italian("Die Summe beträgt CHF 5 Mio.", "La somma è di CHF 5 mio") == "clean"
}

test "the Italian words “o” and “mio” keep their meaning" {
  italian = "Il supplemento è del 2 % o di CHF 50."
  expect outcome_in_italian("Der Zuschlag beträgt 2 % oder CHF 50.", italian) == "clean"
  expect outcome_in_italian("Mein Vertrag gilt.", "Il mio contratto vale.") == "clean"
}
