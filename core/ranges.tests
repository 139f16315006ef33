const world = 24

type Point = Int where 0 <= it < world
type Edit = add(Point, Point) | remove(Point, Point)

fn between(a: Point, b: Point) -> Range { Range { start: min(a, b), end: max(a, b) + 1 } }

// Makes the same edits to a set and to a list with a flag for each number.
fn build(edits: [Edit]) -> (RangeSet, List<Bool>) {
  var set = RangeSet.new(), flags = List.filled(world, false)
  for each in edits {
    match each {
      :add(a, b) => {
        set.add(between(a, b))
        flags[min(a, b)..max(a, b) + 1].fill(true)
      }
      :remove(a, b) => {
        set.remove(between(a, b))
        flags[min(a, b)..max(a, b) + 1].fill(false)
      }
    }
  }

  (set, flags)
}

fn runs(flags: [Bool]) -> List<Range> {
  var found = List<Range>()
  for n, is_set in flags {
    if not is_set { continue }
    start = if n > 0 and flags[n - 1] { found.remove(found.size - 1).start } else { n }
    found.push(Range { start, end: n + 1 })
  }

  found
}

test "a set agrees with a list of flags" (edits: List<Edit>) {
  (set, flags) = build(edits)
  expect set.ranges == runs(flags)
  for n, is_set in flags { expect set.has(n) == is_set }
}

test "the overlap is what both sets have" (left: List<Edit>, right: List<Edit>) {
  (a, a_flags) = build(left)
  (b, b_flags) = build(right)
  expect a.overlap(b) == runs(List.filled_by(world, n => a_flags[n] and b_flags[n]))
}

test "a set without another is what only the first has" (left: List<Edit>, right: List<Edit>) {
  (a, a_flags) = build(left)
  (b, b_flags) = build(right)
  expect a.without(b) == runs(List.filled_by(world, n => a_flags[n] and not b_flags[n]))
}

test "a range has a gap beside it just if it would add one, and filling that joins it to the set" (
  edits: List<Edit>,
  a: Point,
  b: Point,
) {
  (set, _) = build(edits)
  var joined = copy set
  joined.add(between(a, b))
  gap = set.gap_beside(between(a, b))
  expect (gap is not none) == (joined.gap_count() > set.gap_count())
  if gap is some(numbers) {
    expect not joined.has_any(numbers.start, numbers.end)
    joined.add(numbers)
    expect joined.gap_count() == set.gap_count()
  }
}

test "ranges that touch are joined, and a removal can split one" {
  var set = RangeSet.of(Range { start: 0, end: 4 })
  set.add(Range { start: 4, end: 9 })
  expect set.ranges == [Range { start: 0, end: 9 }]

  set.remove(Range { start: 2, end: 5 })
  expect set.gap_count() == 1
  expect set.first_from(1) == Range { start: 1, end: 2 }
  expect set.first_from(2) == Range { start: 5, end: 9 }
  expect set.first_from(9) is none
}
