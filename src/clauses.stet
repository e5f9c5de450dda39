// Checks a translation clause by clause, and merges what that finds with its marks.
import ./accounting {
  accounts_for, accounts_for_all, are_reports, has_mark, in_clause, keeps_block, keeps_mark,
  marks_on,
}
import ./conditions { check_conditions }
import ./figure_check { check_figures, has_same_amounts, has_same_amounts_but_for_time }
import ./findings { Alarm, Alarms, ByClause, Category, Finding }
import ./glossary { check_terms }
import ./marks { Mark }
import ./merge { merge }
import ./passages { Passage, Reader }
import ./policy { Version, has_wording }
import ./rubric { CheckSeverities, Defect, Rubric }
import ./stand_ins { is_kept_verbatim, stand_in }

// A version's clauses by their numbers, without the blank ones.
pub type Passages = Map<Text, Passage>

// These are the version's clauses that have wording, as the reader reads them.
pub spec fn is_read(passages: Passages, reader: Reader, version: Version) -> Bool {
  (every number, text in version {
    if has_wording(text) { passages.has(number) }
  })
    and every number, passage in passages {
      version.get(number) is some(text) and has_wording(text) and passage == reader.read(text)
    }
}

pub fn read_version(reader: Reader, version: Version) -> Passages {
  claim is_read(result, reader, version)

  var passages = Passages()
  for number, text in version {
    invariant every done, wording in version {
      _rest.has(done) or not has_wording(wording) or passages.has(done)
    }

    invariant every done, passage in passages {
      version.get(done) is some(wording)
        and has_wording(wording)
        and passage == reader.read(wording)
    }

    if has_wording(text) { passages[number] = reader.read(text) }
  }

  passages
}

fn whole_clause(category: Category, message: Str, may_be_amount: Bool = false) -> Alarm {
  Alarm { finding: Finding { category, severity: :critical, message }, may_be_amount }
}

fn may_have_amount(passage: Passage) -> Bool {
  passage.figures.any(figure => figure.may_be_amount or figure.value.unit.category() is :amount)
}

// The translation has this clause of the source, with the same amounts.
pub spec fn is_kept(source: Passages, translation: Passages, number: Str) -> Bool {
  source.get(number) is some(expected)
    and translation.get(number) is some(actual)
    and stand_in(expected, actual) is none
    and has_same_amounts(expected, actual)
}

pub spec fn has_no_amount(passage: Passage) -> Bool {
  every figure in passage.figures {
    figure.value.unit is :time(_) | :reference(_) and not figure.may_be_amount
  }
}

// The most that dismissals may let through: a unit of time that a plain number gained or lost, or
// an added clause with no amount.
pub spec fn is_excusable(source: Passages, translation: Passages, number: Str) -> Bool {
  if source.get(number) is some(expected) {
    translation.get(number) is some(actual)
      and stand_in(expected, actual) is none
      and has_same_amounts_but_for_time(expected, actual)
  } else if translation.get(number) is some(added) {
    has_no_amount(added)
  } else {
    true
  }
}

// A clause that isn't kept raises an alarm that blocks, and it takes an excuse to dismiss that.
pub spec fn guards(alarms: [Alarm], source: Passages, translation: Passages, number: Str) -> Bool {
  (is_kept(source, translation, number)
      or alarms.any(alarm => alarm.finding.blocks() and alarm.hidden_by.is_empty()))
    and (is_excusable(source, translation, number)
      or alarms.any(
        alarm => alarm.finding.blocks()
          and alarm.hidden_by.is_empty()
          and not alarm.may_be_dismissed()
      ))
}

// Runs all the checks on one clause number.
fn check_clause(
  severities: CheckSeverities,
  source: Passages,
  translation: Passages,
  number: Str,
) -> List<Alarm> {
  claim guards(result, source, translation, number)

  expected = source.get(number) else {
    has_amount = translation.get(number) is some(added) and may_have_amount(added)
    return [whole_clause(:added_clause, "the source has no such clause", has_amount)]
  }

  actual =
    translation.get(number) else return [whole_clause(:missing_clause, "the clause is missing")]
  if stand_in(expected, actual) is some(kind) {
    return [whole_clause(:missing_clause, kind.message)]
  }

  figures = check_figures(expected, actual, severities)

  // Such wording isn't in the translation's language, so it needn't have that language's words.
  if is_kept_verbatim(expected, actual) { return figures }

  figures
    + check_conditions(expected, actual, severities.condition)
    + check_terms(expected, actual, severities.term)
}

// Runs all the checks on each clause that either version has.
pub fn run_checks(severities: CheckSeverities, source: Passages, translation: Passages) -> Alarms {
  claim every number: Text {
    result.has(number) == (source.has(number) or translation.has(number))
  }

  claim every number, alarms in result {
    alarms == check_clause(severities, source, translation, number)
  }

  claim every number, alarms in result { guards(alarms, source, translation, number) }

  var checks = Alarms()
  for number in source.keys() + translation.keys().filter(number => not source.has(number)) {
    checks[number] = check_clause(severities, source, translation, number)
  }

  checks
}

// Turns one translation's marks into findings.
fn place_marks(marks: [Mark], source: Passages, translation: Passages) -> ByClause {
  claim if succeeds {
    every number: Text {
      are_reports(result.get(number) else [], marks_on(marks, number))
    }
  }

  claim if succeeds {
    every mark in marks { source.has(mark.clause) or translation.has(mark.clause) }
  }

  var placed = ByClause()
  for done, mark in marks {
    invariant every number: Text {
      are_reports(placed.get(number) else [], marks_on(marks[..done], number))
    }

    if not source.has(mark.clause) and not translation.has(mark.clause) {
      fail mark.refusal(:unknown_clause)
    }

    finding = mark.as_finding(source.get(mark.clause), translation.get(mark.clause))
    placed.get_or_insert(mark.clause, []).push(finding)
  }

  placed
}

// Merges one clause's findings into errors, and prices those.
fn price_clause(rubric: Rubric, number: Str, checks: [Finding], marks: [Finding]) -> List<Defect> {
  claim every defect in result { defect.clause == number and rubric.has_priced(defect) }
  claim every written: List<Mark> {
    if are_reports(marks, written) { accounts_for(rubric, result, checks, written) }
  }

  merge(rubric, checks, marks).map(error => rubric.price(number, error))
}

// Takes the checks' findings on each clause that either version has.
pub fn find_defects(
  rubric: Rubric,
  source: Passages,
  translation: Passages,
  checked: ByClause,
  marks: [Mark],
) -> List<Defect> {
  proved require every number: Text {
    checked.has(number) == (source.has(number) or translation.has(number))
  }

  claim if succeeds {
    every number, findings in checked {
      not findings.any(finding => finding.blocks())
        or result.any(each => each.clause == number and each.blocks())
    }
  }

  claim if succeeds {
    every defect in result { checked.has(defect.clause) and rubric.has_priced(defect) }
  }

  claim if succeeds {
    every mark in marks { has_mark(result, mark) }
  }

  claim if succeeds { accounts_for_all(rubric, result, checked, marks) }

  placed = place_marks(marks, source, translation)
  var defects = List<Defect>()
  for number, checks in checked {
    invariant every other: Text {
      if checked.has(other) and not _rest.has(other) {
        accounts_for(rubric, in_clause(defects, other), checked[other], marks_on(marks, other))
      } else {
        in_clause(defects, other).is_empty()
      }
    }

    defects.append(price_clause(rubric, number, checks, placed.get(number) else []))
  }

  prove accounts_for_all(rubric, defects, checked, marks)
  prove every mark in marks { has_mark(defects, mark) } by {
    keeps_mark(rubric, defects, checked, marks, mark)
  }

  prove every number, findings in checked {
    not findings.any(finding => finding.blocks())
      or defects.any(each => each.clause == number and each.blocks())
  } by {
    keeps_block(rubric, defects, checked, marks, number)
  }

  defects
}
