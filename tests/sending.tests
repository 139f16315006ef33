import random
import ../device { Memory }
import ../downlink { Frame, Id, Plan, Store }
import ../simulated { Tear }
import ./helpers { new_memory, random_tear, range, sample, send, send_all, small_plan }

with Memory = new_memory()

test "an observation goes out in frames, and a better one cuts in" {
  var store = Store.format(small_plan)
  expect store.record(1, sample(0, 250)) == 0
  expect send(edit store, 100) == Frame { id: 0, offset: 0, size: 100, total: 250 }

  expect store.record(2, sample(1, 30)) == 1
  expect send_all(edit store, 100) == [
    Frame { id: 1, offset: 0, size: 30, total: 30 },
    Frame { id: 0, offset: 100, size: 100, total: 250 },
    Frame { id: 0, offset: 200, size: 50, total: 250 },
  ]

  expect store.status(0) is some(status) and status.unconfirmed == [range(0, 250)]
}

test "a reset only sends again what was sent since the last flush" {
  var store = Store.format(small_plan)
  _ = store.record(1, sample(0, 250))
  _ = send(edit store, 100)
  store.flush()
  _ = send(edit store, 100)

  expect Store.open().status(0)?.due == [range(100, 250)]
}

test "after a failed save, nothing works until the store is opened again" {
  var store = Store.format(small_plan)
  Memory.cut_power_after(1, :untouched)
  expect store.record(1, sample(0, 10)) fails :memory_failed

  Memory.restore_power()
  expect store.record(1, sample(0, 10)) fails :needs_reopening
  expect store.status(0) fails :needs_reopening
  expect send(edit store, 10) fails :needs_reopening
  expect Store.open().ids() == []
}

test "a bad page holds nothing else up" {
  var store = Store.format(small_plan)
  Memory.write.answer_next(:failed)
  for id in 0..2 { expect store.record(1, sample(id, 10)) == id }

  Memory.read.answer_next(:failed)
  expect send(edit store, 10) fails :unreadable(0)
  expect send(edit store, 10)?.id == 1
  expect store.status(0)?.unconfirmed == [range(0, 10)]
}

test "a reset during formatting leaves the old store, none, or the new one" {
  var store = Store.format(Plan { ..small_plan, journal_pages: each(u32(0), 3, 8) })
  for id in 0..10 { _ = store.record(1, sample(id, 10)) }

  writes = each(0..=24)
  Memory.cut_power_after(writes, each(Tear.untouched, :finished, :mixed(1), :mixed(2), :mixed(3)))
  _ = Store.format(small_plan, first_id: 100) catch :memory_failed { expect writes < 24 }
  Memory.restore_power()
  store = Store.open() catch :not_formatted { return }
  held = store.ids().size
  expect [(10, 10), (0, 100)].has((held, Int(store.record(1, "new"))))
}

test "resets during one format after another never look like damage" (seed: u32) {
  var rng = random.new(seed), held = List<Id>()
  for _ in 0..20 {
    Memory.cut_power_after(rng.below(28), random_tear(edit rng))
    _ = Store.format(Plan {
      ..small_plan,
      journal_pages: u32(rng.below(9)),
    }) catch :memory_failed {}

    Memory.restore_power()

    var store = Store.open() catch :not_formatted {
      held = []
      continue
    }

    expect store.ids() == held or store.ids() == []
    for _ in 0..rng.below(10) {
      _ = store.record(1, "data") catch :full {}
    }

    held = store.ids()
  }
}

test "a plan that doesn't fit is refused before anything is erased" {
  var store = Store.format(small_plan)
  _ = store.record(1, "kept")
  expect Store.format(Plan { largest_observation: 1 << 30 }) fails :unsuitable_memory
  expect Store.open().ids() == [0]
}

test "a revised priority takes effect at the next frame" {
  var store = Store.format(small_plan)
  for id in 0..2 { _ = store.record(1, sample(id, 20)) }
  expect send(edit store, 10)?.id == 0

  store.set_priority(1, 2)
  if each(false, true) { store = Store.open() }
  expect send_all(edit store, 10).map(frame => frame.id) == [1, 1, 0]
}

test "the last ids work like any others, and then the store is full" {
  last = (1 << 56) - 1
  var store = Store.format(small_plan, first_id: last)
  expect store.record(1, "last") == last

  store = Store.open()
  expect store.record(9, "more") fails :full
  expect store.ids() == [last]
}
