// Reads references such as "Ziffer 4.2" and "art. 3, 5 et 7a".
import ./conventions { Pointer, Vocabulary }
import ./dates { date_at, time_of_day_at }
import ./readings { Reading }
import ./series { takes_unit_at }
import ./tokens { Token, is_at, is_kind, spelling, touches }
import ./units { quantity_at }
import ./values { Value }

// A number that's no reference's target, since it has a unit or a scale, or is written like 2'000
// or 500.–.
type Quantity = with_unit | scaled | bare

// A number that's only digits, points and commas could be a reference's target, or a list of them.
fn sure_quantity_at(vocabulary: Vocabulary, tokens: [Token], start: Int) -> Quantity? {
  reading = try quantity_at(vocabulary, tokens, start)
  if reading.value.unit is not :bare { return :with_unit }
  written = spelling(tokens[start..reading.end])
  is_like_target = written.bytes.all(byte => byte is '0'..='9' | '.' | ',')
  if is_like_target or not is_kind(tokens, start, :digits) { return none }
  if reading.form.scales.is_empty() { :bare } else { :scaled }
}

// A letter or a Roman numeral, unless it's an elided word, as in "l'annexe n'est pas".
fn is_lettering(tokens: [Token], at: Int) -> Bool {
  Token { kind: :word, text, .. } = tokens.get(at) else return false
  is_elided = is_at(tokens, at + 1, "'")
    and touches(tokens, at + 1)
    and touches(tokens, at + 2)
    and is_kind(tokens, at + 2, :word)
  (text.size == 1 or text.bytes.all(letter => letter is 'i' | 'v' | 'x')) and not is_elided
}

// Returns where a target such as 4.2, 4.2.b, 12a or B3 ends, if one begins at this token.
fn unspaced_target_end(tokens: [Token], start: Int, pointer: Pointer) -> Int? {
  first = try tokens.get(start)
  if first.kind is :symbol { return none }

  var end = start + 1
  while touches(tokens, end) {
    if not is_kind(tokens, end, :symbol) {
      end += 1
    } else if is_at(tokens, end, ".")
        and touches(tokens, end + 1)
        and (is_kind(tokens, end + 1, :digits) or is_lettering(tokens, end + 1)) {
      end += 2
    } else {
      break
    }
  }

  is_numbered = tokens[start..end].any(token => token.kind is :digits)
  if is_numbered or (pointer.takes_letters and is_lettering(tokens, start)) { end } else { none }
}

// Whether this target is really a full date or a time of day, or the start of one, as in "Ziffer 3
// bis 31. Mai 2027".
fn is_date_or_time(vocabulary: Vocabulary, tokens: [Token], start: Int, end: Int) -> Bool {
  (date_at(vocabulary, tokens, start) is some(date) and date.end >= end)
    or (time_of_day_at(vocabulary, tokens, start) is some(time) and time.end >= end)
}

// Returns where a target ends, which may also be a capital letter and a number with a space
// between. The letter stands alone if the number is a figure of its own, as in "Anhang A 500
// Franken".
fn target_end(vocabulary: Vocabulary, tokens: [Token], start: Int, pointer: Pointer) -> Int? {
  number = start + 1
  is_lettered = tokens.get(start)?.is_capital == true
    and is_kind(tokens, number, :digits)
    and tokens[number].gap is :touching | :space
  if not is_lettered { return unspaced_target_end(tokens, start, pointer) }

  end = try unspaced_target_end(tokens, number, pointer)
  is_figure = if touches(tokens, number) {
    // "A1 500 Franken" has no 1500.
    sure_quantity_at(vocabulary, tokens, number) is some(:with_unit | :scaled)
      and not is_kind(tokens, end, :digits)
  } else {
    sure_quantity_at(vocabulary, tokens, number) is not none
      or takes_unit_at(vocabulary, tokens, number)
      or is_date_or_time(vocabulary, tokens, number, end)
  }

  if not is_figure { end } else if pointer.takes_letters { number } else { none }
}

// Reads the references that begin at this token. They end at a quantity, since the 500 in "pro
// Artikel 500 Franken" has to stay an amount. Those that run on into one may be amounts too, since
// "Ziffer 3 bis 1000 Franken" can't be told from "pro Artikel 500 bis 1000 Franken".
pub fn references_at(vocabulary: Vocabulary, tokens: [Token], start: Int) -> List<Reading> {
  lead = vocabulary.pointers.find(tokens, start) else return []
  var found = List<Reading>(), at = lead.end, is_range_end = false

  // A comma may also end a segment. So what follows one is only kept if it has a point, as 3.2
  // does, or if the list goes on to a joiner.
  var kept = 0, is_after_comma = false
  loop {
    if sure_quantity_at(vocabulary, tokens, at) is some(quantity) {
      // In "Ziffer 3, 500 Franken" the comma ends the list.
      for edit each in found {
        each.may_be_amount = not is_after_comma or quantity is not :with_unit
      }

      break
    }

    end = target_end(vocabulary, tokens, at, lead.meaning) else break
    if not found.is_empty() and is_date_or_time(vocabulary, tokens, at, end) { break }

    // The end of a range has a target such as "to 5", so that "3 bis 5" differs from "3 und 5".
    target = tokens[at..end].map(token => token.text).join("")
    found.push(Reading {
      value: Value {
        unit: :reference(lead.meaning.kind),
        content: :target(if is_range_end { "to {target}" } else { target }),
      },
      start: if found.is_empty() { start } else { at },
      end,
    })

    if not is_after_comma or target.has('.') { kept = found.size }

    joiner = vocabulary.joiners.find(tokens, end)
    is_after_comma = is_at(tokens, end, ",")
    is_range_end = joiner?.meaning == :range
    at = if is_after_comma { end + 1 } else { joiner?.end else break }
    if is_range_end
        and vocabulary.pointers.find(tokens, at) is some(again)
        and again.meaning == lead.meaning {
      at = again.end
    }
  }

  found.truncate(kept)
  found
}
