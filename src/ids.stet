// Gives findings the ids by which reviewers dismiss them.
import codec
import json { Json }
import sha256 { sha256 }
import ./clause_numbers { plain_number }
import ./dismissals { Dismissal }
import ./findings { Alarm, Category, Finding, Span }
import ./pairing { Pairing }
import ./policy { has_wording }

// All that a reviewer saw of a clause: each language, with its exact text if it has one.
data Wording { clause: Text, versions: List<(Text, Text?)> }

// What a finding says of that wording. Its severity is left out, since the rubric sets that.
// `repeat` tells apart those that say the same.
data Identity {
  wording: [u8; 32],
  category: Category,
  message: Text,
  places: (Span?, Span?),
  repeat: Int = 0,
}

Wording is Json
Identity is Json

const id_bytes = 6

fn Identity.id(self) -> Text { codec.hex(sha256(json.encode(self))[..id_bytes]) }

fn wording_of(pairing: Pairing, clause: Str) -> Wording {
  Wording {
    clause,
    versions: [
      (pairing.source_language, pairing.original.get(clause)),
      (pairing.language, pairing.translation.get(clause)),
    ],
  }
}

// `repeats` counts the ids that each identity has had.
fn unused_id(identity: Identity, edit repeats: Map<Identity, Int>, taken: Set<Text>) -> Text {
  claim not taken.has(result)

  // This only goes around again if two ids happen to be equal.
  loop {
    repeats.increment(identity)
    id = Identity { ..identity, repeat: repeats[identity] }.id()
    if not taken.has(id) { return id }
  }
}

// Just the alarms that may be dismissed have an id, and no two have the same.
pub spec fn are_ids_of(ids: [Text?], alarms: [Alarm]) -> Bool {
  ids.size == alarms.size
    and (every at, alarm in alarms { (ids[at] is not none) == alarm.may_be_dismissed() })
    and every later in 0..ids.size {
      every earlier in 0..later { ids[later] is none or ids[earlier] != ids[later] }
    }
}

fn ids_in(wording: Wording, alarms: [Alarm]) -> List<Text?> {
  claim are_ids_of(result, alarms)

  digest = sha256(json.encode(wording))
  var ids = List<Text?>(), taken = Set<Text>(), repeats = Map<Identity, Int>()
  for alarm in alarms {
    invariant every id in ids {
      if id is some(given) { taken.has(given) }
    }

    if not alarm.may_be_dismissed() {
      ids.push(none)
      continue
    }

    Finding { category, message, source, translation, .. } = alarm.finding
    identity = Identity { wording: digest, category, message, places: (source, translation) }
    id = unused_id(identity, edit repeats, taken)
    taken.add(id)
    ids.push(id)
  }

  ids
}

// Takes all the alarms and the dismissals of one clause.
pub fn ids_of(
  pairing: Pairing,
  clause: Str,
  alarms: [Alarm],
  dismissals: [Dismissal],
) -> List<Text?> {
  claim are_ids_of(result, alarms)

  if alarms.is_empty() { return [] }
  var wording = wording_of(pairing, clause)
  if pairing.original.get(clause) is some(text) and has_wording(text) {
    return ids_in(wording, alarms)
  }

  // An added clause is named in the translation's style, which mustn't make its dismissal lapse.
  // Earlier releases did put that name in the id, so such an id is kept if a dismissal has it.
  plain = plain_number(clause)
  for number in Set.of([plain, Text(clause)] + dismissals.map(each => each.clause)) {
    wording.clause = number
    ids = ids_in(wording, alarms)
    if dismissals.any(each => ids.has(each.id)) { return ids }
  }

  ids_in(Wording { ..wording, clause: plain }, alarms)
}
