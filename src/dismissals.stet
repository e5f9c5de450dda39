// Reviewers' dismissals of false alarms, and which of the checks' findings are left after them.
import json { Json }
import unicode
import ./findings { Alarm, Alarms, ByClause, Finding }
import ./ids { ids_of }
import ./policy { Policy }
import ./refusal { Refusal }

pub data Dismissal { reviewer: Text, language: Text, clause: Text, id: Text, reason: Text }

pub Dismissal is Json

// A finding that doesn't count, with each dismissal of it.
pub data Dismissed { clause: Text, finding: Finding, dismissals: List<Dismissal> }

pub table BadDismissal | message: Str {
  not_a_translation    | "the policy has no such translation"
  no_reviewer          | "its reviewer is blank"
  no_reason            | "its reason is blank"
}

fn is_blank(text: Str) -> Bool {
  text.char_list().all(c => c.is_space() or unicode.is_default_ignorable(c))
}

fn Dismissal.problem(self, policy: Policy) -> BadDismissal? {
  if @language == policy.source or not policy.versions.has(@language) { return :not_a_translation }
  if is_blank(@reviewer) { :no_reviewer } else if is_blank(@reason) { :no_reason } else { none }
}

pub fn check_dismissals(policy: Policy, dismissals: [Dismissal]) {
  for at, dismissal in dismissals {
    if dismissal.problem(policy) is some(problem) {
      fail Refusal.bad_dismissal(at + 1, dismissal, problem)
    }
  }
}

// One clause's findings: those that count, and those that don't.
data Sorted { standing: List<Finding> = [], dismissed: List<Dismissed> = [] }

// Takes each alarm's id, and the clause's dismissals.
fn sift_clause(clause: Str, alarms: [Alarm], ids: [Text?], dismissals: [Dismissal]) -> Sorted {
  require ids.size == alarms.size

  by_id = dismissals.group_by(dismissal => dismissal.id)
  var sorted = Sorted {}, undismissed = Set<Finding>()
  for at, alarm in alarms {
    if alarm.hidden_by.any(earlier => undismissed.has(earlier)) {
      undismissed.add(alarm.finding)
      continue
    }

    finding = Finding { ..alarm.finding, id: ids[at] }
    if finding.id is some(id) and by_id.get(id) is some(own) {
      sorted.dismissed.push(Dismissed { clause, finding, dismissals: own })
    } else {
      undismissed.add(alarm.finding)
      sorted.standing.push(finding)
    }
  }

  sorted
}

// What's become of a translation's alarms and its dismissals.
pub data Sifted { standing: ByClause, dismissed: List<Dismissed>, lapsed: List<Dismissal> }

// Takes the alarms and the dismissals of the translation in this language.
pub fn sift(policy: Policy, language: Str, alarms: Alarms, dismissals: [Dismissal]) -> Sifted {
  by_clause = dismissals.group_by(dismissal => dismissal.clause)
  var standing = ByClause(), dismissed = List<Dismissed>()
  for clause, own in alarms {
    ids = ids_of(policy, language, clause, own)
    sorted = sift_clause(clause, own, ids, by_clause.get(clause) else [])
    standing[clause] = sorted.standing
    dismissed.extend(sorted.dismissed)
  }

  used = Set.of(dismissed.flat_map(each => each.dismissals))
  Sifted { standing, dismissed, lapsed: dismissals.filter(dismissal => not used.has(dismissal)) }
}
