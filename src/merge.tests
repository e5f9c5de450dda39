import random
import ./findings { Severity }

fn span(start: Size, end: Size) -> Span { Span { start, end } }

fn found(category: Category, source: Span? = none, translation: Span? = none) -> Finding {
  Finding { category, severity: :major, message: "", source, translation }
}

fn marked(category: Category, source: Span? = none, translation: Span? = none) -> Finding {
  Finding { ..found(category, source, translation), reviewer: "Ana" }
}

fn sizes(checks: [Finding], marks: [Finding]) -> List<Int> {
  merge(Rubric {}, checks, marks).map(error => error.size)
}

test "a mark joins a check that it overlaps in either text" {
  check = found(:amount, span(0, 5), span(10, 15))
  marks = [marked(:amount, source: span(4, 9)), marked(:meaning, translation: span(0, 11))]
  expect sizes([check], marks) == [3]
}

test "a mark in another place, or about something else, is another error" {
  check = found(:amount, span(0, 5), span(10, 15))
  expect sizes([check], [marked(:amount, translation: span(15, 20))]) == [1, 1]
  expect sizes([check], [marked(:language, translation: span(10, 15))]) == [1, 1]
}

test "a wrong figure is one error, whichever kind of figure the reviewer calls it" {
  check = found(each(:amount, :duration, :reference), span(0, 5), span(10, 15))
  category: Category = each(:amount, :duration, :reference)
  expect sizes([check], [marked(category, source: span(4, 9))]) == [2]
  expect sizes([check], [marked(category, translation: span(9, 11))]) == [2]
  expect sizes([check], [marked(category, span(5, 9), span(15, 20))]) == [1, 1]
}

test "one long quote doesn't join two errors" {
  long = marked(:term, translation: span(0, each(6, 9)))
  checks = [found(:term, translation: span(0, 2)), found(:term, translation: span(5, 7))]
  expect sizes(checks, [long]) == [2, 1]
  expect sizes([], [long] + checks.map(check => Finding { ..check, reviewer: "Ben" })) == [2, 1]
}

test "a check with no place in the translation takes the marks of one place there" {
  first = marked(:term, translation: span(0, 4))
  second = marked(:term, translation: span(6, 9))
  expect sizes([found(:term, source: span(0, 4))], [first, second, first]) == [3, 1]
}

test "all that's said of a missing clause is one error" {
  marks = [marked(:missing_clause), marked(:amount, source: span(0, 4))]
  expect sizes([found(:missing_clause)], marks) == [3]
  expect sizes([], [marked(:missing_clause), marked(:missing_clause)]) == [2]
}

// Few places and categories, so that findings often meet.
type Small = Int where 0 <= it <= 3
type CategoryIndex = Int where 0 <= it <= 5

data Sketch {
  category: CategoryIndex,
  severity: Severity,
  source: (Small, Small)?,
  translation: (Small, Small)?,
}

fn Sketch.finding(self, reviewer: Text?) -> Finding {
  categories: [Category] = [:term, :amount, :meaning, :style, :duration, :reference]
  Finding {
    category: categories[@category],
    severity: @severity,
    message: "",
    reviewer,
    source: @source.map(((start, size)) => span(start, start + size + 1)),
    translation: @translation.map(((start, size)) => span(start, start + size + 1)),
  }
}

fn points(checks: [Finding], marks: [Finding], rubric: Rubric = Rubric {}) -> Int {
  merge(rubric, checks, marks).sum(error => Int(rubric.price("1", error).points))
}

test "marks cost the same in any order, and at most their sum" (a: List<Sketch>, b: List<Sketch>) {
  checks = a.map(each => each.finding(none))
  marks = b.map(each => each.finding("Ana"))
  total = points(checks, marks)
  expect total == points(checks, marks.reversed())
  expect points(checks, []) <= total <= (checks + marks).sum(each => Int(Rubric {}.cost(each)))
  expect sizes(checks, marks).sum() == checks.size + marks.size
}

test "by any rubric, marks give one grade in any order, and never a milder one" (
  a: List<Sketch>,
  b: List<Sketch>,
  rubric: Rubric,
  seed: u64,
) {
  checks = a.map(each => each.finding(none))
  var marks = b.map(each => each.finding("Ana")), rng = random.new(seed)
  errors = merge(rubric, checks, marks)
  expect points(checks, marks, rubric) >= points(checks, [], rubric)
  expect errors.any(error => rubric.price("1", error).blocks())
    == (checks + marks).any(each => each.blocks())
  rng.shuffle(edit marks)
  expect merge(rubric, checks, marks) == errors
}

test "marks of meaning that no check takes are grouped by place, whatever they cost" {
  chain = [0, 2, 4, 6].map(start => Finding {
    ..marked(:meaning, translation: span(start, start + 3)),
    severity: if start is 2 | 4 { :critical } else { :minor },
  })

  term = marked(:term, translation: span(20, 25))
  expect sizes([found(:term, source: span(0, 4))], chain + [term]) == [2, 2, 2]
}

test "a check with no place at all takes one place, even from marks that quote both texts" {
  other = marked(:meaning, span(0, 4), span(0, 4))
  expect sizes([found(:condition)], [other]) == [2]
  expect sizes([found(:condition)], [other, marked(:condition, span(6, 9), span(6, 9))]) == [2, 1]
}

test "a reviewer who repeats each check adds no error" (sketches: List<Sketch>) {
  checks = sketches.map(each => each.finding(none))
  expect merge(Rubric {}, checks, sketches.map(each => each.finding("Ana"))).size == checks.size
}

// An error that a check places in the source alone, and the marks that reviewers put on it.
data Unseen { is_term: Bool, severity: Severity, is_marked: Bool, is_called_meaning: Bool }

test "a mark that repeats another in the translation alone costs nothing" (errors: List<Unseen>) {
  var checks = List<Finding>(), marks = List<Finding>(), repeats = List<Finding>()
  for at, error in errors {
    category: Category = if error.is_term { :term } else { :condition }
    place = span(at, at + 1)
    checks.push(found(category, source: place))
    if error.is_called_meaning { marks.push(marked(:meaning, place, place)) }
    if error.is_marked {
      mark = Finding { ..marked(category, place, place), severity: error.severity }
      marks.push(mark)
      repeats.push(Finding { ..mark, source: none })
    }
  }

  expect points(checks, marks + repeats) == points(checks, marks)
}

test "the dearest checks and the dearest places of meaning pay once for each pair" (
  unseen: List<(Category, Severity)>,
  remarks: List<(Small, Severity)>,
  rubric: Rubric,
) {
  var checks = List<Finding>(), marks = List<Finding>(), place_costs = [0; 4]
  for (category, severity) in unseen {
    if category is :missing_clause { continue }  // That takes every mark, and never has company.
    checks.push(Finding { ..found(category, source: span(0, 1)), severity })
  }

  for (place, severity) in remarks {
    mark = Finding { ..marked(:meaning, translation: span(place, place + 1)), severity }
    marks.push(mark)
    place_costs[place] = max(place_costs[place], Int(rubric.cost(mark)))
  }

  by_check = checks.map(check => Int(rubric.cost(check))).sorted().reversed()
  by_place = place_costs.sorted().reversed()
  var expected = 0
  for rank in 0..max(by_check.size, by_place.size) {
    expected += max(by_check.get(rank) else 0, by_place.get(rank) else 0)
  }

  expect points(checks, marks, rubric) == expected
}

// Which texts a check or a mark has a place in.
type Sides = neither | source | translation | both
type FewChecks = List<Sides> where it.size <= 3
type FewMarks = List<(Bool, Severity)> where it.size <= 5

fn at_place(take finding: Finding, sides: Sides, place: Size) -> Finding {
  if sides is :source | :both { finding.source = span(place, place + 1) }
  if sides is :translation | :both { finding.translation = span(place, place + 1) }
  finding
}

// Tries each way to give the marks to the errors, or to none. All have places of their own, so an
// error can take a mark just if none of its findings has a place in the same text.
fn least_points(errors: [List<Finding>], marks: [Finding], rubric: Rubric) -> Int {
  mark = marks.first() else return errors.sum(error => Int(rubric.price("1", error).points))
  var least = least_points(errors, marks[1..], rubric) + Int(rubric.cost(mark))
  for at, error in errors {
    is_told_apart = error.any(
      each => (each.source is not none and mark.source is not none)
        or (each.translation is not none and mark.translation is not none)
    )
    if is_told_apart { continue }
    var joined = copy errors
    joined[at].push(mark)
    least = min(least, least_points(joined, marks[1..], rubric))
  }

  least
}

test "marks of the checks' own category cost the least that any pairing would" (
  unseen: FewChecks,
  remarks: FewMarks,
  rubric: Rubric,
) {
  checks = List.filled_by(unseen.size, at => at_place(found(:condition), unseen[at], at))
  marks = List.filled_by(remarks.size, at => {
    (quotes_both, severity) = remarks[at]
    mark = Finding { ..marked(:condition), severity }
    at_place(mark, if quotes_both { :both } else { :translation }, 10 + at)
  })

  expect points(checks, marks, rubric) == least_points(checks.map(check => [check]), marks, rubric)
}

test "a dearer mark stays with one that it repeats, which leaves another check for a third" {
  var checks: List<Finding> = [found(:condition, source: span(0, 4)), found(:condition)]
  if each(true, false) { checks.reverse() }
  exact = marked(:condition, span(6, 9), span(6, 9))
  dearer = Finding { ..exact, severity: :critical, source: none }
  other = marked(:condition, translation: span(0, 4))
  expect sizes(checks, [exact, dearer, other]).sorted() == [2, 3]
}
