// What a check or a reviewer can say is wrong with a clause.
import json { Json }

pub type Severity = minor | major | critical

pub type Category =
  | amount  // a sum of money, a percentage or any other number differs
  | missing_clause
  | added_clause
  | duration
  | reference
  | condition
  | term
  | meaning   // any other mistranslation. Only reviewers find this and the next two.
  | language  // grammar, spelling or punctuation
  | style

pub fn Category.is_about_whole_clause(self) -> Bool { self is :missing_clause | :added_clause }

pub fn Category.is_about_figure(self) -> Bool { self is :amount | :duration | :reference }

// A stretch of a clause's text, in bytes.
pub data Span { start: Size, end: Size } where start < end

pub data Finding {
  id: Text? = none,  // This is none unless it may be dismissed.
  category: Category,
  severity: Severity,
  message: Text,
  reviewer: Text? = none,  // This is none if a check found it.
  // Where the error shows in each text. A side is none if it doesn't show there, or the place isn't
  // known.
  source: Span? = none,
  translation: Span? = none,
  is_about_date: Bool = false,  // A reviewer may then call it a condition, as other months are.
}

pub Finding is Json { skip is_about_date }

// A translation's findings, by clause number.
pub type ByClause = Map<Text, List<Finding>>

// Whether this finding rules out acceptance, whatever the score.
pub fn Finding.blocks(self) -> Bool {
  @category is :amount | :missing_clause or @severity is :critical
}

// A check's finding, before it has an id. It's only raised once the earlier ones that it's
// `hidden_by` are all dismissed.
pub data Alarm { finding: Finding, may_be_amount: Bool = false, hidden_by: List<Finding> = [] }

// A translation's alarms, by clause number.
pub type Alarms = Map<Text, List<Alarm>>

pub fn Alarm.may_be_dismissed(self) -> Bool {
  not @may_be_amount and @finding.category is not :amount | :missing_clause
}

pub fn as_alarms(findings: [Finding], hidden_by: [Finding] = []) -> List<Alarm> {
  findings.map(finding => Alarm { finding, hidden_by })
}
