// Helpers for tests that judge a translation, mostly from German to French, by the example's guide.
import json
import ./acceptance { Assessment, judge }
import ./dismissals { Dismissal }
import ./findings { Category, Severity }
import ./guide { Guide }
import ./marks { Mark }
import ./passages { Reader }
import ./policy { Policy, Version }
import ./writing { Language }

const guide_json: [u8] = embed "../example/guide.json"

// A faithful clause that raises a false alarm, since the guide lacks "ne … que".
pub const jewels = "Schmuck ist nur im Tresor versichert."
pub const bijoux = "Les bijoux ne sont assurés que dans un coffre-fort."

pub fn swiss_guide() -> Guide { json.decode_strict<Guide>(guide_json) }

// The value of each figure in a text, as in "500 CHF | 30 days".
pub fn values_read_by(reader: Reader, text: Str) -> Text {
  reader.read(text).figures.map(figure => figure.value.text()).join(" | ")
}

pub fn values_in(text: Str, language: Language = :de) -> Text {
  values_read_by(swiss_guide().reader(language.name), text)
}

pub fn policy_of(german: [(Text, Text)], french: [(Text, Text)]) -> Policy {
  versions: Map<Text, Version> =
    Map.of_pairs([("de", Map.of_pairs(german)), ("fr", Map.of_pairs(french))])
  Policy { source: "de", versions }
}

pub fn judge_french(german: [(Text, Text)], french: [(Text, Text)]) -> Assessment {
  judge(swiss_guide(), policy_of(german, french))[0]
}

pub fn categories(assessment: Assessment) -> List<Category> {
  assessment.defects.map(defect => defect.findings[0].category)
}

// What the checks say of one clause, with a line for each error.
pub fn errors(german: Str, french: Str) -> Text {
  findings = judge_french([("1", german)], [("1", french)]).defects.map(each => each.findings[0])
  findings.map(finding => "{finding.category.name}: {finding.message}").join("\n")
}

// Judges a policy of one clause, whose number is 1.
pub fn judge_clause(
  original: Str,
  translated: Str,
  from: Str = "de",
  to: Str = "fr",
  marks: [Mark] = [],
  guide: Guide = swiss_guide(),
  dismissals: [Dismissal] = [],
) -> Assessment {
  var policy = Policy { source: from, versions: Map() }
  policy.versions[from] = Map.of_pairs([("1", Text(original))])
  policy.versions[to] = Map.of_pairs([("1", Text(translated))])
  judge(guide, policy, marks, dismissals)[0]
}

// Whether a long policy is accepted, if this is the only clause that could be wrong.
pub fn is_accepted_in_long_policy(german: Str, french: Str) -> Bool {
  assessment =
    judge_french([("1", german), ("2", "Wort ".repeat(5000))], [("1", french), ("2", "mot")])
  assessment.grade.verdict is :accepted
}

pub fn french_mark(category: Category, severity: Severity, quote: Text?) -> Mark {
  Mark { reviewer: "Ana", language: "fr", clause: "1", category, severity, quote }
}

pub fn french_dismissal(id: Str) -> Dismissal {
  Dismissal { reviewer: "Ana", language: "fr", clause: "1", id, reason: "It says the same." }
}

// Each error with its points, as in "amount 30 blocks, term 5", or "clean" if it's accepted with
// none.
pub fn outcome(assessment: Assessment) -> Text {
  if assessment.defects.is_empty() and assessment.grade.verdict is :accepted { return "clean" }
  parts = assessment.defects.map(defect => {
    "{defect.findings[0].category.name} {defect.points}{if defect.blocks() { " blocks" } else { "" }}"
  })

  parts.join(", ")
}

// The ids of an assessment's errors, in order.
pub fn ids(assessment: Assessment) -> List<Text> {
  assessment.defects.flat_map(defect => defect.findings).filter_map(finding => finding.id)
}

// Judges a clause in French, dismisses each finding that has an id, and so on until none is left.
// Returns the outcome of each round.
pub fn rounds(german: Str, french: Str, guide: Guide = swiss_guide()) -> List<Text> {
  var outcomes = List<Text>(), dismissals = List<Dismissal>()
  loop {
    assessment = judge_clause(german, french, guide: guide, dismissals: dismissals)
    if not assessment.lapsed.is_empty() { panic("a dismissal changed another finding's id") }
    outcomes.push(outcome(assessment))
    if ids(assessment).is_empty() { return outcomes }
    dismissals.append(ids(assessment).map(id => french_dismissal(id)))
  }
}
