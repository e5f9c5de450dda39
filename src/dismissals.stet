// Reviewers' dismissals of false alarms, and which of the checks' findings are left after them.
import json { Json }
import unicode
import ./clause_numbers { is_same_number, plain_number }
import ./findings { Alarm, Alarms, ByClause, Finding }
import ./ids { are_ids_of, ids_of }
import ./pairing { Pairing }
import ./policy { Policy }
import ./refusal { Refusal }

pub data Dismissal { reviewer: Text, language: Text, clause: Text, id: Text, reason: Text }

pub Dismissal is Json

// A finding that doesn't count, with each dismissal of it.
pub data Dismissed { clause: Text, finding: Finding, dismissals: List<Dismissal> }

pub table BadDismissal | message: Str {
  not_a_translation    | "the policy has no such translation"
  no_reviewer          | "its reviewer is blank"
  no_reason            | "its reason is blank"
}

fn is_blank(text: Str) -> Bool {
  text.char_list().all(c => c.is_space() or unicode.is_default_ignorable(c))
}

fn Dismissal.problem(self, policy: Policy) -> BadDismissal? {
  if @language == policy.source or not policy.versions.has(@language) { return :not_a_translation }
  if is_blank(@reviewer) { :no_reviewer } else if is_blank(@reason) { :no_reason } else { none }
}

pub fn check_dismissals(policy: Policy, dismissals: [Dismissal]) {
  claim if succeeds {
    every each in dismissals {
      each.language != policy.source and policy.versions.has(each.language)
    }
  }

  for at, dismissal in dismissals {
    if dismissal.problem(policy) is some(problem) {
      fail Refusal.bad_dismissal(at + 1, dismissal, problem)
    }
  }
}

spec fn is_raised_as(alarm: Alarm, finding: Finding) -> Bool {
  finding == Finding { ..alarm.finding, id: finding.id }
}

// Each of a clause's alarms stands, or else it may be dismissed and was. A hidden one may also
// wait, but only while another finding stands. Nothing else stands, and nothing is listed twice.
spec fn loses_no_alarm(
  clause: Str,
  alarms: [Alarm],
  standing: [Finding],
  dismissed: [Dismissed],
) -> Bool {
  (every alarm in alarms {
    (not alarm.hidden_by.is_empty() and not standing.is_empty())
      or standing.any(finding => is_raised_as(alarm, finding))
      or (alarm.may_be_dismissed()
        and dismissed.any(each => each.clause == clause and is_raised_as(alarm, each.finding)))
  })
    and (every finding in standing { alarms.any(alarm => is_raised_as(alarm, finding)) })
    and alarms.count(alarm => alarm.hidden_by.is_empty())
      <= standing.size + dismissed.count(each => each.clause == clause)
      <= alarms.size
}

pub spec fn loses_none(alarms: Alarms, standing: ByClause, dismissed: [Dismissed]) -> Bool {
  every clause, own in alarms {
    standing.get(clause) is some(findings) and loses_no_alarm(clause, own, findings, dismissed)
  }
}

// The finding is no changed amount or missing clause, and is listed with dismissals that name it.
spec fn Dismissed.is_backed_by(self, dismissals: [Dismissal]) -> Bool {
  @finding.category is not :amount | :missing_clause
    and @dismissals.size > 0
    and every each in @dismissals {
      dismissals.has(each) and is_same_number(each.clause, @clause) and @finding.id == each.id
    }
}

// No dismissal could name two of these.
spec fn have_distinct_ids(dismissed: [Dismissed]) -> Bool {
  every later in 0..dismissed.size {
    every earlier in 0..later {
      not is_same_number(dismissed[earlier].clause, dismissed[later].clause)
        or dismissed[earlier].finding.id != dismissed[later].finding.id
    }
  }
}

// Each dismissal is listed either with one finding or as lapsed.
pub spec fn reports_each(
  dismissals: [Dismissal],
  dismissed: [Dismissed],
  lapsed: [Dismissal],
) -> Bool {
  opaque
  (every each in dismissed { each.is_backed_by(dismissals) })
    and have_distinct_ids(dismissed)
    and every dismissal in dismissals {
      lapsed.has(dismissal) != dismissed.any(each => each.dismissals.has(dismissal))
    }
}

// One clause's findings: those that count, and those that don't.
data Sorted { standing: List<Finding> = [], dismissed: List<Dismissed> = [] }

// Takes each alarm's id, and the clause's dismissals.
fn sift_clause(clause: Str, alarms: [Alarm], ids: [Text?], dismissals: [Dismissal]) -> Sorted {
  proved require are_ids_of(ids, alarms),
    every each in dismissals { is_same_number(each.clause, clause) }
  claim loses_no_alarm(clause, alarms, result.standing, result.dismissed)
  claim every each in result.dismissed { each.clause == clause and each.is_backed_by(dismissals) }
  claim have_distinct_ids(result.dismissed)

  by_id = dismissals.group_by(dismissal => dismissal.id)
  var sorted = Sorted {}, undismissed = Set<Finding>()
  for at, alarm in alarms {
    invariant loses_no_alarm(clause, alarms[..at], sorted.standing, sorted.dismissed)
    invariant every each: Finding {
      if undismissed.has(each) { not sorted.standing.is_empty() }
    }

    invariant every each in sorted.dismissed { ids[..at].has(each.finding.id) }
    invariant have_distinct_ids(sorted.dismissed)

    if alarm.hidden_by.any(earlier => undismissed.has(earlier)) {
      undismissed.add(alarm.finding)
      continue
    }

    finding = Finding { ..alarm.finding, id: ids[at] }
    if finding.id is some(id) and by_id.get(id) is some(own) {
      sorted.dismissed.push(Dismissed { clause, finding, dismissals: own })
    } else {
      undismissed.add(alarm.finding)
      sorted.standing.push(finding)
    }
  }

  sorted
}

fn unused(dismissals: [Dismissal], dismissed: [Dismissed]) -> List<Dismissal> {
  claim every dismissal in dismissals {
    result.has(dismissal) != dismissed.any(each => each.dismissals.has(dismissal))
  }

  used = Set.of(dismissed.flat_map(each => each.dismissals))
  dismissals.filter(dismissal => not used.has(dismissal))
}

// What's become of a translation's alarms and its dismissals.
pub data Sifted { standing: ByClause, dismissed: List<Dismissed>, lapsed: List<Dismissal> }

spec fn has_each_number_once(alarms: Alarms) -> Bool {
  opaque
  every one, _ in alarms {
    every other, _ in alarms { one == other or not is_same_number(one, other) }
  }
}

// Takes the alarms and the dismissals of this translation.
pub fn sift(pairing: Pairing, alarms: Alarms, dismissals: [Dismissal]) -> Sifted {
  claim every clause: Text { result.standing.has(clause) == alarms.has(clause) }
  claim every each in result.dismissed { alarms.has(each.clause) }
  claim loses_none(alarms, result.standing, result.dismissed)
  claim if has_each_number_once(alarms) {
    reports_each(dismissals, result.dismissed, result.lapsed)
  }

  by_clause = dismissals.group_by(dismissal => plain_number(dismissal.clause))
  var standing = ByClause(), dismissed = List<Dismissed>()
  for clause, own in alarms {
    invariant every each in dismissed {
      alarms.has(each.clause) and not _rest.has(each.clause) and each.is_backed_by(dismissals)
    }

    invariant every done, raised in alarms {
      _rest.has(done)
        or (standing.get(done) is some(findings)
          and loses_no_alarm(done, raised, findings, dismissed))
    }

    invariant if has_each_number_once(alarms) { have_distinct_ids(dismissed) }

    own_dismissals = by_clause.get(plain_number(clause)) else []
    ids = ids_of(pairing, clause, own, own_dismissals)
    sorted = sift_clause(clause, own, ids, own_dismissals)
    standing[clause] = sorted.standing
    dismissed.extend(sorted.dismissed)
  }

  lapsed = unused(dismissals, dismissed)
  Sifted { standing, dismissed, lapsed }
}
