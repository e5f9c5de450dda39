// Decides which of a clause's findings are the same error, so that it's penalized once.
import ./findings { Category, Finding, Span }
import ./rubric { Rubric }
import ./same_error {
  agree, all_agree, goes_before, is_elsewhere, is_guessed, is_open_to, is_repeat,
  keeps_to_one_place, may_be_called,
}

fn overlap(a: Span?, b: Span?) -> Bool {
  a is some(first) and b is some(second) and first.start < second.end and second.start < first.end
}

fn share_a_place(a: Finding, b: Finding) -> Bool {
  overlap(a.source, b.source) or overlap(a.translation, b.translation)
}

// Whether both have a place in the same text, so that their places can be compared.
fn share_a_side(a: Finding, b: Finding) -> Bool {
  (a.source is not none and b.source is not none)
    or (a.translation is not none and b.translation is not none)
}

fn is_same_error(a: Finding, b: Finding) -> Bool {
  a.category == b.category and (a.category.is_about_whole_clause() or share_a_place(a, b))
}

// Whether a mark says in other words what a check found.
fn restates(check: Finding, mark: Finding) -> Bool {
  are_figures = check.category.is_about_figure() and mark.category.is_about_figure()
  is_month = check.is_about_date and mark.category is :condition
  check.category is :missing_clause
    or ((are_figures or is_month or mark.category is :meaning) and share_a_place(check, mark))
}

// A check can't point at a word that it doesn't know, though a reviewer can. So one of its findings
// also takes a mark that nothing tells apart from it, or from its other marks. The mark has to have
// its category or `meaning`, or repeat one of those marks.
fn may_be_same_error(error: [Finding], mark: Finding) -> Bool {
  has_category = mark.category == error[0].category or mark.category is :meaning
  (has_category or error.any(each => is_same_error(each, mark)))
    and error.all(each => share_a_place(each, mark) or not share_a_side(each, mark))
}

// The mark has another category than the error's check, or is somewhere else than one of its
// findings.
spec fn turns_away(error: [Finding], mark: Finding) -> Bool {
  (error.first() is some(check)
      and mark.category != check.category
      and mark.category is not :meaning)
    or any each in error { is_elsewhere(each, mark) }
}

// Guesses which of the checks' errors a mark is about: the one with the dearest check. Of equals it
// prefers one that's already marked in that place, then one that suits each of the `waiting` marks
// that repeat this one. Last, it spares a check with no place, which more marks could be about.
fn guess_error(rubric: Rubric, errors: [List<Finding>], mark: Finding, waiting: [Finding]) -> Int? {
  claim if result is some(at) {
    0 <= at < errors.size and every each in errors[at] { not is_elsewhere(each, mark) }
  }

  claim if result is none {
    every error in errors { turns_away(error, mark) }
  }

  at = try errors.find_max_by(
    error => (
      (may_be_same_error(error, mark), rubric.cost(error[0])),
      error.any(each => share_a_place(each, mark)),
      waiting.all(each => not is_same_error(each, mark) or may_be_same_error(error, each)),
      error[0].source is not none or error[0].translation is not none,
    )
  )
  if may_be_same_error(errors[at], mark) { at } else { none }
}

// No check can take this mark without guessing.
spec fn needs_a_guess(checks: [Finding], mark: Finding) -> Bool {
  every check in checks { is_guessed(check, mark) }
}

// Finds the error that a mark belongs to, by the best evidence and without guessing. The checks'
// errors come first in `errors`, each led by its check.
fn find_error(errors: [List<Finding>], checks: [Finding], mark: Finding) -> Int? {
  require checks.size <= errors.size
  claim if result is some(at) { 0 <= at < errors.size }
  claim if checks.any(check => is_repeat(check, mark)) { result is some(at) and at < checks.size }
  claim if result is none { needs_a_guess(checks, mark) }
  claim if result is some(at) {
    if at >= checks.size {
      every each in errors[at] { agree(each, mark) }
    } else {
      errors[at].first() != checks[at] or not is_guessed(checks[at], mark)
    }
  }

  checks.find_where(check => is_same_error(check, mark))
    else checks.find_where(check => restates(check, mark))
    // Agreeing with all of them keeps one long quote from joining two errors into one.
    else errors.find_where(error => error.all(each => is_same_error(each, mark)))
}

fn span_key(span: Span?) -> (Int, Int) {
  if span is some(known) { (known.end, known.start) } else { (0, 0) }
}

// The order in which marks arrive mustn't change the grade. Those that quote both texts say the
// most, so they're placed first.
fn in_fixed_order(marks: [Finding]) -> List<Finding> {
  marks.sorted_by(
    mark => (
      mark.source is none or mark.translation is none,
      span_key(mark.translation),
      span_key(mark.source),
      (mark.category.name, mark.severity.name),
    )
  )
}

spec fn is_listed(errors: [List<Finding>], mark: Finding) -> Bool {
  any error in errors { error.has(mark) }
}

// No check's error is open to the mark.
spec fn is_ruled_out(
  rubric: Rubric,
  errors: [List<Finding>],
  checks: [Finding],
  mark: Finding,
) -> Bool {
  every at, check in checks {
    at < errors.size and not is_open_to(rubric, check, errors[at], mark)
  }
}

// What holds of the errors after each mark is placed.
spec fn is_well_merged(rubric: Rubric, errors: [List<Finding>], checks: [Finding]) -> Bool {
  errors.size >= checks.size
    and (every error in errors { error.size > 0 })
    and (every at, check in checks { errors[at].first() == check })
    and (every at, check in checks {
      every each in errors[at] {
        check.category is :missing_clause or may_be_called(check, each.category)
      }
    })
    and (every at in checks.size..errors.size {
      is_ruled_out(rubric, errors, checks, errors[at][0])
    })
}

// The claims about separate errors, for the marks so far.
spec fn is_kept_apart(errors: [List<Finding>], checks: [Finding]) -> Bool {
  opaque
  errors.size >= checks.size
    and (every at, check in checks { keeps_to_one_place(check, errors[at]) })
    and (every at in checks.size..errors.size { all_agree(errors[at]) })
}

// Each guess so far goes before this mark.
spec fn is_next_in_turn(
  rubric: Rubric,
  errors: [List<Finding>],
  checks: [Finding],
  mark: Finding,
) -> Bool {
  errors.size >= checks.size and every at, check in checks {
    every i in 1..errors[at].size {
      if is_guessed(check, errors[at][i]) { goes_before(rubric, errors[at][i], mark) }
    }
  }
}

proof fn rules_out(rubric: Rubric, errors: [List<Finding>], checks: [Finding], mark: Finding) {
  require is_next_in_turn(rubric, errors, checks, mark)
  require every at, check in checks { errors[at].first() == check and turns_away(errors[at], mark) }
  claim is_ruled_out(rubric, errors, checks, mark)
}

spec fn has_no_guess(errors: [List<Finding>], checks: [Finding]) -> Bool {
  errors.size >= checks.size and every at, check in checks {
    every i in 1..errors[at].size { not is_guessed(check, errors[at][i]) }
  }
}

// A mark of meaning could be about any check, so it comes after those that name a category.
fn in_guessing_order(rubric: Rubric, marks: [Finding]) -> List<Finding> {
  claim every later in 0..result.size {
    every earlier in 0..later { goes_before(rubric, result[earlier], result[later]) }
  }

  marks.sorted_by(mark => (mark.category is :meaning, -Int(rubric.cost(mark))))
}

// Returns the errors in one clause, each as the findings that report it.
pub fn merge(rubric: Rubric, checks: [Finding], marks: [Finding]) -> List<List<Finding>> {
  // Each check leads an error of its own, and no finding is dropped or listed twice.
  claim result.size >= checks.size
  claim every at, check in checks { result[at].first() == check }
  claim every error in result { error.size > 0 }
  claim every mark in marks {
    any error in result { error.has(mark) }
  }

  claim result.sum(error => error.size) == checks.size + marks.size

  // A mark that repeats a check is never part of a further error, so it's never penalized again.
  claim every at in checks.size..result.size {
    every mark in result[at] { not checks.any(check => is_repeat(check, mark)) }
  }

  // Nor does a mark begin a further error while a check is open to it, or would be but for a guess
  // at a cheaper mark or at one of meaning.
  claim every further in checks.size..result.size {
    every at, check in checks {
      not is_open_to(rubric, check, result[at], result[further][0])
    }
  }

  // But a check takes no mark about something else, such as its language or style, unless the whole
  // clause is missing.
  claim every at, check in checks {
    every each in result[at] {
      check.category is :missing_clause or may_be_called(check, each.category)
    }
  }

  // Separate errors stay separate: a guess keeps to one place, and so do marks that no check took.
  claim every at, check in checks { keeps_to_one_place(check, result[at]) }
  claim every at in checks.size..result.size { all_agree(result[at]) }

  var errors: List<List<Finding>> = checks.map(check => [check]), waiting = List<Finding>()
  ordered = in_fixed_order(marks)
  for done, mark in ordered {
    invariant is_well_merged(rubric, errors, checks)
    invariant errors.sum(error => error.size) + waiting.size == checks.size + done
    invariant every each in ordered[..done] { is_listed(errors, each) or waiting.has(each) }
    invariant is_kept_apart(errors, checks)
    invariant has_no_guess(errors, checks)
    invariant every each in waiting { needs_a_guess(checks, each) }

    if find_error(errors, checks, mark) is some(at) {
      errors[at].push(mark)
    } else if mark.category is :meaning and checks.any(check => not share_a_side(check, mark)) {
      waiting.push(mark)
    } else if errors[..checks.size].any(error => may_be_same_error(error, mark)) {
      waiting.push(mark)
    } else {
      errors.push([mark])
    }
  }

  // Guesses are only made now, so that the dearest marks go with the checks.
  var left_over = List<Finding>()
  dearest_first = in_guessing_order(rubric, waiting)
  for done, mark in dearest_first {
    invariant errors.sum(error => error.size) + left_over.size + dearest_first.size
      == checks.size + marks.size + done
    invariant every each in marks { is_listed(errors, each) or dearest_first.has(each) }
    invariant every each in dearest_first[..done] { is_listed(errors, each) or left_over.has(each) }
    invariant is_well_merged(rubric, errors, checks)
    invariant every each in left_over { is_ruled_out(rubric, errors, checks, each) }
    invariant every each in left_over { needs_a_guess(checks, each) }
    invariant is_kept_apart(errors, checks)
    invariant every i in done..dearest_first.size {
      is_next_in_turn(rubric, errors, checks, dearest_first[i])
    }

    if guess_error(rubric, errors[..checks.size], mark, waiting) is some(at) {
      errors[at].push(mark)
    } else {
      proof rules_out(rubric, errors, checks, mark)
      left_over.push(mark)
    }
  }

  // Those that no check took are grouped by place, like any other marks.
  rest = in_fixed_order(left_over)
  for done, mark in rest {
    invariant errors.sum(error => error.size) + rest.size == checks.size + marks.size + done
    invariant every each in marks { is_listed(errors, each) or rest[done..].has(each) }
    invariant is_well_merged(rubric, errors, checks)
    invariant every each in left_over { is_ruled_out(rubric, errors, checks, each) }
    invariant every each in left_over { needs_a_guess(checks, each) }
    invariant is_kept_apart(errors, checks)

    if find_error(errors, checks, mark) is some(at) {
      errors[at].push(mark)
    } else {
      errors.push([mark])
    }
  }

  errors
}
