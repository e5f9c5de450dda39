// The approved terms, and the check that a translation keeps to them.
import ./findings { Alarm, Finding, Severity, Span, as_alarms }
import ./passages { Passage }
import ./phrases { Mention }

// Lists of word forms, by language.
pub type Forms = Map<Text, List<Text>>

// `avoid` has the synonyms that mustn't be used for the term.
pub data Term { forms: Forms, avoid: Forms = Map() }

pub data TermForm { term: Text, is_approved: Bool }

fn places(mentions: [Mention<TermForm>], is_approved: Bool) -> Map<Text, List<Span>> {
  var by_term = Map<Text, List<Span>>()
  for mention in mentions {
    if mention.meaning.is_approved == is_approved {
      by_term.get_or_insert(mention.meaning.term, []).push(mention.span)
    }
  }

  by_term
}

fn uses_of(by_term: Map<Text, List<Span>>, term: Str) -> Int { by_term.get(term)?.size else 0 }

// Counts needn't agree, since a pronoun may stand for a repeated term, and a German compound may
// hide one. But if one term is used less while another is used more, they've been confused.
pub fn check_terms(source: Passage, translation: Passage, severity: Severity) -> List<Alarm> {
  expected = places(source.terms, is_approved: true)
  approved = places(translation.terms, is_approved: true)
  avoided = places(translation.terms, is_approved: false)
  intruder = approved.keys().first_where(term => uses_of(approved, term) > uses_of(expected, term))

  var alarms = List<Alarm>()
  for term, spans in expected {
    place = if spans.size == 1 { some(spans[0]) } else { none }
    finding = Finding { category: :term, severity, message: "", source: place }
    named = "{source.quote(spans[0])} ({term})"
    synonyms = (avoided.get(term) else []).map(span => Finding {
      ..finding,
      message: "{translation.quote(span)} isn't approved for {named}",
      translation: span,
    })

    alarms.append(as_alarms(synonyms))
    if uses_of(approved, term) < spans.size and intruder is some(other) {
      message = "{named} gave way to {translation.quote(approved[other][0])} ({other})"
      alarms.push(Alarm { finding: Finding { ..finding, message }, hidden_by: synonyms })
    } else if not approved.has(term) and synonyms.is_empty() {
      alarms.push(Alarm {
        finding: Finding { ..finding, message: "{named} has no approved form here" },
      })
    }
  }

  alarms
}
