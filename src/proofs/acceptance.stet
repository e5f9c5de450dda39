// Lemmas that carry what's known of the clauses as they were read back to the policy's wording.
part of acceptance

// What `keeps_clauses_and_amounts` says, of the clauses as they were read.
spec fn keeps_passages(source: Passages, translation: Passages, dismissed: [Dismissed]) -> Bool {
  (every number, _ in source {
    is_excusable(source, translation, number)
      and (is_kept(source, translation, number) or dismissed.any(each => each.clause == number))
  }) and every number, _ in translation { is_excusable(source, translation, number) }
}

proof fn holds_of_wording(
  original: Version,
  original_reader: Reader,
  source: Passages,
  translated: Version,
  named: Version,
  reader: Reader,
  translation: Passages,
  dismissed: [Dismissed],
) {
  require is_read(source, original_reader, original), is_read(translation, reader, named)
  require is_paired(named, original, translated)
  require keeps_passages(source, translation, dismissed)
  claim keeps_clauses_and_amounts(original, original_reader, translated, reader, dismissed)

  prove every written, text in translated {
    if has_wording(text) and not has_clause(original, written) {
      not source.has(written) and translation.get(written) == reader.read(text)
    }
  }
}

proof fn are_named_once(
  original: Version,
  original_reader: Reader,
  source: Passages,
  translated: Version,
  named: Version,
  reader: Reader,
  translation: Passages,
) {
  require is_read(source, original_reader, original), is_read(translation, reader, named)
  require is_paired(named, original, translated), has_distinct_numbers(original)
  claim every number: Text {
    if source.has(number) or translation.has(number) { is_name(number, original, translated) }
  }

  claim every one: Text {
    every other: Text {
      if (source.has(one) or translation.has(one))
          and (source.has(other) or translation.has(other)) {
        one == other or not is_same_number(one, other)
      }
    }
  }
}

// With no error that blocks, each alarm that would have blocked was dismissed.
proof fn only_dismissals_excuse(
  source: Passages,
  translation: Passages,
  alarms: Alarms,
  sifted: Sifted,
) {
  require every number: Text {
    alarms.has(number) == (source.has(number) or translation.has(number))
  }

  require every number, own in alarms { guards(own, source, translation, number) }
  require loses_none(alarms, sifted.standing, sifted.dismissed)
  require every _, findings in sifted.standing { not findings.any(finding => finding.blocks()) }
  claim keeps_passages(source, translation, sifted.dismissed)
}
