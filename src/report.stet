// Assessments as text for people, and as JSON for programs.
import json
import printf
import ./acceptance { Assessment }
import ./dismissals { Dismissal }
import ./findings { Finding }
import ./rubric { Defect, Verdict }

table verdict_text(verdict: Verdict) -> Str {
  :accepted => "accepted"
  :returned => "returned for correction"
  :rejected => "rejected"
}

fn headline(assessment: Assessment) -> Text {
  points = assessment.grade.points.with_noun("point", "points")
  words = assessment.source_words.with_noun("word", "words")
  line = "{assessment.language}: {verdict_text(assessment.grade.verdict)} ({points} in {words})"
  if assessment.dismissed.is_empty() { return line }
  "{line}, {assessment.dismissed.size.with_noun("finding", "findings")} dismissed"
}

fn defect_line(defect: Defect) -> Text {
  blocking = if defect.blocks() { ", blocks acceptance" } else { "" }
  "  clause {defect.clause}: {Int(defect.points).with_noun("point", "points")}{blocking}"
}

fn finding_line(finding: Finding) -> Text {
  finder = if finding.reviewer is some(name) { "reviewer {name}" } else { "check" }
  message = if finding.message.is_empty() { "" } else { ": {finding.message}" }
  id = if finding.id is some(known) { " [id {known}]" } else { "" }
  "    {finding.severity.name} {finding.category.name.replace("_", " ")} ({finder}){message}{id}"
}

fn dismissal_line(dismissal: Dismissal) -> Text {
  "    dismissal by {dismissal.reviewer}: {dismissal.reason}"
}

fn lines_of(assessment: Assessment) -> List<Text> {
  var lines: List<Text> = [headline(assessment)]
  responsible = assessment.grade.responsible_clauses
  if not responsible.is_empty() {
    lines.push("  clauses responsible: {responsible.join(", ")}")
  }

  for defect in assessment.defects {
    lines.push(defect_line(defect))
    for finding in defect.findings { lines.push(finding_line(finding)) }
  }

  for dismissed in assessment.dismissed {
    lines.push("  dismissed in clause {dismissed.clause}:")
    lines.push(finding_line(dismissed.finding))
    for dismissal in dismissed.dismissals { lines.push(dismissal_line(dismissal)) }
  }

  for dismissal in assessment.lapsed {
    lines.push("  lapsed in clause {dismissal.clause}, where no finding has id {dismissal.id}:")
    lines.push(dismissal_line(dismissal))
  }

  lines
}

pub fn as_text(assessments: [Assessment]) -> Text {
  // Lines quote the input, whose control characters could otherwise forge a verdict's line.
  assessments.flat_map(lines_of).map(line => "{printf.replace_control_chars(line)}\n").join("")
}

pub fn as_json(assessments: [Assessment]) -> Text { "{json.pretty(json.encode(assessments))}\n" }
