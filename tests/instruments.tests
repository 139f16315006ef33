// Recording, sending, revising and counting by instrument.

import ../device { Memory }
import ../downlink { Frame, Plan, Receipt, Store, Usage }
import ../simulated { SimulatedMemory, Tear }
import ./helpers {
  fill, large_memory, page_size, sample, send, send_all, shared_plan, small_plan, span,
}

with Memory = large_memory()

// Instrument 0 has id 0, instrument 1 has ids 1 and 2, and id 3 is nobody's.
fn shared_store(plan: Plan = shared_plan) -> Store {
  var store = Store.format(plan)
  expect store.record(200, sample(0, 5000), instrument: 0) == 0
  expect store.record(50, sample(1, 10_000), instrument: 1) == 1
  expect store.record(60, sample(2, 100), instrument: 1) == 2
  expect store.record(100, sample(3, 10)) == 3
  store
}

test "an observation's status, frames and loss give its instrument, even after a reset" {
  _ = shared_store(Plan { ..shared_plan, journal_pages: each(u32(0), 200) })
  var store = Store.open()
  expect store.ids().map(id => store.status(id)?.instrument) == [some(0), some(1), some(1), none]
  expect send_all(edit store, 10_000).map(frame => frame.instrument)
    == [some(0), none, some(1), some(1)]

  fill(edit store, priority: 255, size: 65_536)
  _ = store.record(255, sample(0, 7 * 4096), instrument: 2)
  expect Store.open().losses().map(loss => loss.instrument) == [some(1), some(1), none, some(0)]
}

test "an instrument outside the plan is refused before anything else is" {
  var store = shared_store()
  unknown = each(u8(3), 64, 255)
  written = Memory.pages_written
  expect store.record(1, sample(4, each(0, 1, 65_537)), unknown) fails :no_such_instrument(_)
  expect send(edit store, 10, only: unknown) fails :no_such_instrument(_)
  expect store.set_priority_of(unknown, 1) fails :no_such_instrument(_)
  expect store.set_limit(unknown, 1) fails :no_such_instrument(_)
  expect store.usage(unknown) fails :no_such_instrument(_)
  expect Memory.pages_written == written
}

test "a request that names an instrument chooses among its observations alone" {
  var store = shared_store()
  expect send(edit store, 4096, only: 1)?.span() == span(2, 0, 100)
  expect send(edit store, 4096, only: 1)?.span() == span(1, 0, 4096)
  expect send(edit store, 4096, only: 2) is none
  expect send(edit store, 4096)
    == Frame { id: 0, offset: 0, size: 4096, total: 5000, instrument: 0 }

  expect send(edit store, 4096, only: 0)?.span() == span(0, 4096, 5000)
  expect send(edit store, 4096, only: 0) is none
}

test "usage counts one instrument's holdings, and a page stops counting once it's freed" {
  var store = shared_store()
  _ = send(edit store, 4096, only: 1)
  _ = send(edit store, 4096, only: 1)
  _ = send(edit store, 4096)
  sent = Usage { observations: 2, pages: 4, unconfirmed_bytes: 10_100, due_bytes: 5904 }
  expect store.usage(1) == sent
  expect store.usage(2) == Usage {}

  _ = store.receive(Receipt { number: 0, confirmed: [span(1, 0, 4096)] })
  expect store.usage(1) == Usage { ..sent, pages: 3, unconfirmed_bytes: 6004 }
}

test "a revision counts what it changes, survives a reset, and leaves later observations alone" {
  var store = shared_store()
  _ = send(edit store, 4096, only: 1)
  _ = send(edit store, 4096, only: 1)
  _ = send(edit store, 4096)
  _ = store.receive(Receipt { number: 0, confirmed: [span(1, 0, 4096)] })
  expect store.set_priority_of(1, 60) == 1
  expect store.set_priority_of(1, 250) == 2

  written = Memory.pages_written
  expect store.set_priority_of(each(u8(1), 2), 250) == 0
  expect Memory.pages_written == written

  store = Store.open()
  expect send(edit store, 4096)?.span() == span(1, 4096, 8192)
  _ = store.record(5, sample(4, 10), instrument: 1)
  expect store.ids().filter_map(id => store.status(id)?.priority) == [200, 250, 250, 100, 5]
}

test "a revision that's interrupted changes all of its observations or none"
    with Memory = SimulatedMemory.new(page_size, 600) {
  // With ids this long, the revision takes several pages, in the journal or as a checkpoint.
  plan = Plan { ..small_plan, journal_pages: each(u32(0), 100), instruments: 1 }
  var store = Store.format(plan, first_id: 1 << 50)
  for _ in 0..40 { _ = store.record(1, "picture", instrument: 0) }
  Memory.cut_power_after(each(0, 1), each(Tear.untouched, :finished, :mixed(1), :mixed(2)))
  expect store.set_priority_of(0, 9) fails :memory_failed
  Memory.restore_power()

  store = Store.open()
  expect store.ids().size == 40
  expect store.ids().count(id => store.status(id)?.priority == 9) is 0 | 40
}
