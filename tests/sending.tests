// Which bytes go into each frame, and what a reset sends again.

import ../device { Memory }
import ../downlink { Frame, Store }
import ./helpers { new_memory, range, sample, send, send_all, small_plan }

with Memory = new_memory()

test "an observation goes out in frames, and a better one cuts in" {
  var store = Store.format(small_plan)
  expect store.record(1, sample(0, 250)) == 0
  expect send(edit store, 100) == Frame { id: 0, offset: 0, size: 100, total: 250 }

  expect store.record(2, sample(1, 30)) == 1
  expect send_all(edit store, 100) == [
    Frame { id: 1, offset: 0, size: 30, total: 30 },
    Frame { id: 0, offset: 100, size: 100, total: 250 },
    Frame { id: 0, offset: 200, size: 50, total: 250 },
  ]

  expect store.status(0) is some(status) and status.unconfirmed == [range(0, 250)]
}

test "a reset only sends again what was sent since the last flush" {
  var store = Store.format(small_plan)
  _ = store.record(1, sample(0, 250))
  _ = send(edit store, 100)
  store.flush()
  _ = send(edit store, 100)

  expect Store.open().status(0)?.due == [range(100, 250)]
}

test "a revised priority takes effect at the next frame" {
  var store = Store.format(small_plan)
  for id in 0..2 { _ = store.record(1, sample(id, 20)) }
  expect send(edit store, 10)?.id == 0

  store.set_priority(1, 2)
  if each(false, true) { store = Store.open() }
  expect send_all(edit store, 10).map(frame => frame.id) == [1, 1, 0]
}

test "the last ids work like any others, and then the store is full" {
  last = (1 << 56) - 1
  var store = Store.format(small_plan, first_id: last)
  expect store.record(1, "last") == last

  store = Store.open()
  expect store.record(9, "more") fails :full
  expect store.ids() == [last]
}
