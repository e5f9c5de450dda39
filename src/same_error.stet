// What it means for findings to be one error, in the words that claims use. None of it is built,
// and merge.stet decides by code of its own.
import ./findings { Category, Finding, Span }
import ./rubric { Rubric }

// One error found twice: a byte in common, and a category that a reviewer may give that error.
pub spec fn is_repeat(check: Finding, mark: Finding) -> Bool {
  may_be_called(check, mark.category)
    and (meet(check.source, mark.source) or meet(check.translation, mark.translation))
}

pub spec fn may_be_called(check: Finding, marked: Category) -> Bool {
  match marked {
    :meaning => true
    :amount | :duration | :reference => check.category is :amount | :duration | :reference
    :condition => check.category is :condition or check.is_about_date
    else => check.category == marked
  }
}

spec fn meet(a: Span?, b: Span?) -> Bool {
  a is some(first)
    and b is some(second)
    and max(first.start, second.start) < min(first.end, second.end)
}

// Both have a place in the same text, and they meet in neither.
pub spec fn is_elsewhere(a: Finding, b: Finding) -> Bool {
  ((a.source is not none and b.source is not none)
      or (a.translation is not none and b.translation is not none))
    and not meet(a.source, b.source)
    and not meet(a.translation, b.translation)
}

// The mark could be about this check's error, and nothing that's been said of that rules it out,
// except guesses that should have given way to it.
pub spec fn is_open_to(rubric: Rubric, check: Finding, error: [Finding], mark: Finding) -> Bool {
  (mark.category == check.category or mark.category is :meaning) and every each in error {
    not is_elsewhere(each, mark)
      or (is_guessed(check, each) and not goes_before(rubric, each, mark))
  }
}

// Where a check has to guess, marks of its own category come before those of meaning, and then the
// dearer ones first.
pub spec fn goes_before(rubric: Rubric, a: Finding, b: Finding) -> Bool {
  if (a.category is :meaning) == (b.category is :meaning) {
    rubric.cost(a) >= rubric.cost(b)
  } else {
    b.category is :meaning
  }
}

// Only a guess could have put this finding with the check.
pub spec fn is_guessed(check: Finding, finding: Finding) -> Bool {
  check.category is not :missing_clause
    and not is_repeat(check, finding)
    and not (check.category is :added_clause and finding.category is :added_clause)
}

// No mark that a check took by a guess is somewhere else than another of its findings.
pub spec fn keeps_to_one_place(check: Finding, error: [Finding]) -> Bool {
  every at in 1..error.size {
    if is_guessed(check, error[at]) {
      every other in error { not is_elsewhere(other, error[at]) }
    }
  }
}

// Any two of these marks have one category and a byte in common, or are about the whole clause.
pub spec fn all_agree(error: [Finding]) -> Bool {
  every later in 0..error.size {
    every earlier in 0..later { agree(error[earlier], error[later]) }
  }
}

pub spec fn agree(a: Finding, b: Finding) -> Bool {
  a.category == b.category
    and (a.category is :missing_clause | :added_clause
      or meet(a.source, b.source)
      or meet(a.translation, b.translation))
}
