// Helpers for tests that judge a French translation of a German policy by the example's guide.
import json
import ./acceptance { Assessment, judge }
import ./findings { Category }
import ./guide { Guide }
import ./policy { Policy, Version }

const guide_json: [u8] = embed "../example/guide.json"

pub fn swiss_guide() -> Guide { json.decode_strict<Guide>(guide_json) }

pub fn policy_of(german: [(Text, Text)], french: [(Text, Text)]) -> Policy {
  versions: Map<Text, Version> =
    Map.of_pairs([("de", Map.of_pairs(german)), ("fr", Map.of_pairs(french))])
  Policy { source: "de", versions }
}

pub fn judge_french(german: [(Text, Text)], french: [(Text, Text)]) -> Assessment {
  judge(swiss_guide(), policy_of(german, french))[0]
}

pub fn categories(assessment: Assessment) -> List<Category> {
  assessment.defects.map(defect => defect.findings[0].category)
}

// What the checks say of one clause, with a line for each error.
pub fn errors(german: Str, french: Str) -> Text {
  findings = judge_french([("1", german)], [("1", french)]).defects.map(each => each.findings[0])
  findings.map(finding => "{finding.category.name}: {finding.message}").join("\n")
}
