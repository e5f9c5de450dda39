// Reads references such as "Ziffer 4.2" and "art. 3, 5 et 7a".
import ./conventions { Pointer, Vocabulary }
import ./dates { date_at, time_of_day_at }
import ./tokens { Token, is_at, is_kind, touches }

// `start` and `end` count tokens. The end of a range has a target such as "to 5", so that "3 bis 5"
// differs from "3 und 5". `may_be_amount` is for a list or range that runs on into a quantity,
// since "Ziffer 3 bis 1000 Franken" can't be told from "pro Artikel 500 bis 1000 Franken".
pub data Reference { kind: Text, target: Text, start: Int, end: Int, may_be_amount: Bool = false }

// A number that's no reference's target, since it has a unit or a scale, or is written like 2'000
// or 500.–.
pub type Quantity = with_unit | scaled | bare

// A letter or a Roman numeral, unless it's an elided word, as in "l'annexe n'est pas".
fn is_lettering(tokens: [Token], at: Int) -> Bool {
  Token { kind: :word, text, .. } = tokens.get(at) else return false
  is_elided = is_at(tokens, at + 1, "'")
    and touches(tokens, at + 1)
    and touches(tokens, at + 2)
    and is_kind(tokens, at + 2, :word)
  (text.size == 1 or text.bytes.all(letter => letter is 'i' | 'v' | 'x')) and not is_elided
}

// Returns where a target such as 4.2, 4.2.b, 12a or B3 ends, if one begins at this token.
fn target_end(tokens: [Token], start: Int, pointer: Pointer) -> Int? {
  first = try tokens.get(start)
  if first.kind is :symbol { return none }

  var end = start + 1
  while touches(tokens, end) {
    if not is_kind(tokens, end, :symbol) {
      end += 1
    } else if is_at(tokens, end, ".")
        and touches(tokens, end + 1)
        and (is_kind(tokens, end + 1, :digits) or is_lettering(tokens, end + 1)) {
      end += 2
    } else {
      break
    }
  }

  is_numbered = tokens[start..end].any(token => token.kind is :digits)
  if is_numbered or (pointer.takes_letters and is_lettering(tokens, start)) { end } else { none }
}

// Whether this target is really a full date or a time of day, or the start of one, as in "Ziffer 3
// bis 31. Mai 2027".
fn is_date_or_time(vocabulary: Vocabulary, tokens: [Token], start: Int, end: Int) -> Bool {
  (date_at(vocabulary, tokens, start) is some(date) and date.end >= end)
    or (time_of_day_at(vocabulary, tokens, start) is some(time) and time.end >= end)
}

// Returns where any target ends, which may be a capital letter and a number with a space between.
// The letter stands alone if the number is a figure of its own, as in "Anhang A 500 Franken".
fn spaced_target_end(
  vocabulary: Vocabulary,
  tokens: [Token],
  start: Int,
  pointer: Pointer,
  quantity_at: fn(Int) -> Quantity?,
  takes_unit_at: fn(Int) -> Bool,
) -> Int? {
  number = start + 1
  is_lettered = tokens.get(start)?.is_capital == true
    and is_kind(tokens, number, :digits)
    and tokens[number].gap is :touching | :space
  if not is_lettered { return target_end(tokens, start, pointer) }

  end = try target_end(tokens, number, pointer)
  is_figure = if touches(tokens, number) {
    // "A1 500 Franken" has no 1500.
    quantity_at(number) is some(:with_unit | :scaled) and not is_kind(tokens, end, :digits)
  } else {
    quantity_at(number) is not none
      or takes_unit_at(number)
      or is_date_or_time(vocabulary, tokens, number, end)
  }

  if not is_figure { end } else if pointer.takes_letters { number } else { none }
}

// Reads the references that begin at this token. `quantity_at` says whether a quantity begins at a
// token, since the 500 in "pro Artikel 500 Franken" has to stay an amount. `takes_unit_at` says
// whether a number gets a unit or a scale from the range or the list that it begins.
pub fn references_at(
  vocabulary: Vocabulary,
  tokens: [Token],
  start: Int,
  quantity_at: fn(Int) -> Quantity?,
  takes_unit_at: fn(Int) -> Bool,
) -> List<Reference> {
  lead = vocabulary.pointers.find(tokens, start) else return []
  var found = List<Reference>(), at = lead.end, is_range_end = false

  // A comma may also end a segment. So what follows one is only kept if it has a point, as 3.2
  // does, or if the list goes on to a joiner.
  var kept = 0, is_after_comma = false
  loop {
    if quantity_at(at) is some(quantity) {
      // In "Ziffer 3, 500 Franken" the comma ends the list.
      for edit each in found {
        each.may_be_amount = not is_after_comma or quantity is not :with_unit
      }

      break
    }

    end = spaced_target_end(vocabulary, tokens, at, lead.meaning, quantity_at, takes_unit_at)
      else break
    if not found.is_empty() and is_date_or_time(vocabulary, tokens, at, end) { break }
    target = tokens[at..end].map(token => token.text).join("")
    found.push(Reference {
      kind: lead.meaning.kind,
      target: if is_range_end { "to {target}" } else { target },
      start: if found.is_empty() { start } else { at },
      end,
    })

    if not is_after_comma or target.has('.') { kept = found.size }

    joiner = vocabulary.joiners.find(tokens, end)
    is_after_comma = is_at(tokens, end, ",")
    is_range_end = joiner?.meaning == :range
    at = if is_after_comma { end + 1 } else { joiner?.end else break }
    if is_range_end
        and vocabulary.pointers.find(tokens, at) is some(again)
        and again.meaning == lead.meaning {
      at = again.end
    }
  }

  found.truncate(kept)
  found
}
