import ./eviction { propose }
import ./plan { Plan }
import ./replay { apply }

// Six pages of ten bytes, and two spare.
fn small_catalog() -> Catalog {
  plan = Plan { largest_observation: 20, instruments: 1 }
  Catalog.new(Bounds { plan, page_size: 10, pages: Range { start: 5, end: 13 } }, 0)
}

fn Catalog.add(edit self, priority: Priority, size: Size) {
  admission = propose(edit self, priority, size)
  apply(edit self, :admitted(admission))
}

test "the highest priority is sent first, and the oldest among equals" {
  var catalog = small_catalog(), order = List<Id>()
  for priority in [u8(3), 255, 0, 3, 255] { catalog.add(priority, 10) }
  while catalog.next_due() is some((id, due)) {
    order.push(id)
    apply(edit catalog, :sent(Sending { id, end: due.end, time: Moment.epoch() }))
  }

  expect order == [1, 4, 0, 3, 2]
}

test "the spare pages are never filled" {
  var catalog = small_catalog()
  expect catalog.add(1, 0) fails :empty
  expect catalog.add(1, 21) fails :too_large
  for _ in 0..3 { catalog.add(1, 11) }
  expect catalog.free_pages() == 0
  expect catalog.add(1, 1) fails :full
}

test "two observations can't share a page" {
  var catalog = small_catalog()
  admission = propose(edit catalog, 1, 10)
  apply(edit catalog, :admitted(admission))
  expect apply(edit catalog, :admitted(admission)) fails Inconsistent {}
}

test "a journal that evicts an equal, or an unknown observation, isn't believed" {
  var catalog = small_catalog()
  catalog.add(1, 10)
  admission = Admission { ..propose(edit catalog, 1, 10), victims: [each(0, 5)] }
  expect apply(edit catalog, :admitted(admission)) fails Inconsistent {}
}

test "a journal that takes an instrument past its limit isn't believed" {
  var catalog = small_catalog()
  admission = propose(edit catalog, 1, 20, instrument: 0)
  apply(edit catalog, :limited(0, 1))
  expect apply(edit catalog, :admitted(admission)) fails Inconsistent {}
}
