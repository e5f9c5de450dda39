// Checks that a translation keeps the words that limit a clause, such as "if", "only" and "not",
// and adds none that the guide forbids.
import ./findings { Alarm, Finding, Severity, Span, as_alarms }
import ./passages { Passage }
import ./tokens { touches }

// Widens a condition's marker to what a reviewer would quote. That ends at punctuation, or at
// `limit`, where the next such marker begins. Unlike a segment of the passage, it ends at a colon,
// and runs on over a line break and a word such as "und". Ids depend on it, since it's a finding's
// place.
fn quoted_span(passage: Passage, marker: Span, limit: Size) -> Span {
  tokens = passage.tokens
  var end = marker.end
  for at in tokens.partition_point(token => token.span.start < marker.end)..tokens.size {
    if tokens[at].text[..] is "," | ";" | ":" | "." and not touches(tokens, at + 1) { break }
    if tokens[at].span.end > limit { break }
    end = tokens[at].span.end
  }

  Span { start: marker.start, end }
}

// German can state a condition by word order alone, so a faithful translation may well have more
// markers than its source. A gain is only an error where the guide says so.
pub fn check_conditions(source: Passage, translation: Passage, severity: Severity) -> List<Alarm> {
  var findings = List<Finding>()
  for name, markers in source.conditions.group_by(mention => mention.meaning) {
    kept = translation.conditions.count(mention => mention.meaning == name)
    for at, marker in markers.last_items(max(markers.size - kept, 0)) {
      finding = Finding { category: :condition, severity, message: "" }
      if kept == 0 {
        span =
          quoted_span(source, marker.span, markers.get(at + 1)?.span.start else source.text.size)
        message = "{source.quote(span)} ({name}) has no counterpart"
        findings.push(Finding { ..finding, message, source: span })
      } else {
        // There's no telling which of them was lost.
        message = "the source has “{name}” {markers.size} times, and the translation only {kept}"
        findings.push(Finding { ..finding, message })
      }
    }
  }

  var alarms = as_alarms(findings)
  for name, markers in translation.never_added.group_by(mention => mention.meaning) {
    if source.conditions.any(mention => mention.meaning == name) { continue }

    // One negation may take several words, so the next only counts if this one is dismissed.
    var hidden_by = List<Finding>()
    for marker in markers {
      message = "{translation.quote(marker.span)} ({name}) was added"
      finding = Finding { category: :condition, severity, message, translation: marker.span }
      alarms.push(Alarm { finding, hidden_by })
      hidden_by = [finding]
    }
  }

  alarms
}
