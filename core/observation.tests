const page_size = 4
const size = 26

type Offset = Int where 0 <= it < size
type State = due | awaiting | confirmed
type Step = send | confirm(Offset, Offset) | requeue(Offset, Offset)

fn range(start: Size, end: Size) -> Range { Range { start, end } }

// Its seven pages are 10, 11, 12, 3, 20, 21 and 22.
fn sample() -> Observation {
  parts = Parts.fresh(1, size, [range(10, 13), range(3, 4), range(20, 23)])
  Observation.of(parts, page_size) else panic("the runs fit")
}

const page_of = [10, 11, 12, 3, 20, 21, 22]

fn numbers(ranges: [Range]) -> List<Int> {
  ranges.flat_map(each => List.filled_by(each.size(), i => each.start + i))
}

fn offsets(states: [State], wanted: [State]) -> List<Int> {
  List.filled_by(size, i => i).filter(i => wanted.has(states[i]))
}

// Follows a report of missing bytes, and returns whether it was widened.
fn Observation.report(edit self, bytes: Range, may_split: Bool) -> Bool {
  requeuing = @to_requeue(bytes, may_split) else return false
  @requeue(requeuing)
  requeuing.is_widened
}

test "an observation agrees with a state for each byte" (steps: List<Step>) {
  var observation = sample(), states = List.filled(size, State.due), freed = List<Int>()
  for step in steps {
    match step {
      :send => if observation.next_due() is some(due) {
        end = min(due.end, due.start + 5)
        expect states.find(:due) == due.start
        expect states[due.start..due.end].all(state => state == :due)
        observation.mark_sent(end, Moment.epoch())
        states[due.start..end].fill(:awaiting)
      }
      :confirm(a, b) => {
        bytes = range(min(a, b), max(a, b) + 1)
        gaps = observation.unconfirmed.gap_count()
        would_split = observation.would_split(bytes)
        freed.append(numbers(observation.confirm(bytes, page_size)))
        expect would_split == (observation.unconfirmed.gap_count() > gaps)
        states[bytes.start..bytes.end].fill(:confirmed)
      }
      :requeue(a, b) => {
        bytes = range(min(a, b), max(a, b) + 1)
        var unsplit = copy observation
        is_widened = unsplit.report(bytes, may_split: false)
        expect not observation.report(bytes, may_split: true)
        expect is_widened == (unsplit.due() != observation.due())
        for edit state in states[min(a, b)..max(a, b) + 1] {
          if state == :awaiting { state = :due }
        }
      }
    }

    unconfirmed = offsets(states, [:due, :awaiting])
    expect numbers(observation.unconfirmed.ranges) == unconfirmed
    expect numbers(observation.due()) == offsets(states, [:due])
    expect observation.has_due() == states.has(:due)
    for offset in unconfirmed {
      address = page_of[offset / page_size] * page_size + offset % page_size
      expect observation.locate(offset, page_size).start == address
    }

    idle = page_of.filter(page => not unconfirmed.any(i => page_of[i / page_size] == page))
    expect freed.sorted() == idle.sorted()
    expect observation.page_count() == page_of.size - idle.size
  }
}

test "a report that's widened has more sent again, and never less" {
  var observation = sample()
  observation.mark_sent(size, Moment.epoch())
  _ = observation.report(range(10, 12), may_split: false)
  expect observation.due() == [range(10, 12)]

  _ = observation.report(range(2, 4), may_split: false)
  _ = observation.report(range(20, 21), may_split: false)
  expect observation.due() == [range(2, 21)]
}

test "a report that's widened is joined to its own neighbor" {
  var observation = sample()
  observation.mark_sent(size, Moment.epoch())
  for start in [2, 10] {
    _ = observation.report(range(start, start + 2), may_split: true)
  }

  _ = observation.report(range(20, 21), may_split: false)
  expect observation.due() == [range(2, 4), range(10, 21)]
}

test "runs that are too few or too many are refused" {
  expect Observation.of(Parts.fresh(1, 9, [range(0, each(2, 4))]), page_size) is none
}
