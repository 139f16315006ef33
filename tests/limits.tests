// Limits on how many pages an instrument holds.

import ../device { Memory }
import ../downlink { Plan, Receipt, Store }
import ../simulated { Tear }
import ./helpers {
  add, data_page, data_pages, full_store, holdings, large_memory, lost_ids, shared_plan, span,
}
import ./worn { WornMemory }

with Memory = large_memory()

fn limits(store: Store) -> List<Size?> { List.filled_by(3, named => store.usage(u8(named)).limit) }

test "a limit is kept through resets until it's removed, and takes no room and no data" {
  var store = Store.format(Plan { ..shared_plan, journal_pages: each(u32(0), 1, 16) })
  _ = add(edit store, 1, 3, instrument: 1)
  before = holdings(store)
  expect limits(store) == [none, none, none]

  pages = each(0, 2, 1 << 56)
  store.set_limit(1, pages)
  store.set_limit(2, 7)
  store = Store.open()
  expect limits(store) == [none, some(pages), some(7)]

  store.set_limit(2, none)
  store = Store.open()
  expect limits(store) == [none, some(pages), none]
  expect holdings(store) == before
}

test "a limit that changes nothing writes nothing" {
  var store = Store.format(shared_plan)
  store.set_limit(0, 4)
  written = Memory.pages_written
  store.set_limit(0, 4)
  store.set_limit(1, none)
  expect Memory.pages_written == written
}

// Instrument 0 is at its limit of 4 pages, with ids 1 and 2. Id 0 is worth less, and isn't its own.
fn store_at_page_limit(plan: Plan = shared_plan) -> Store {
  var store = Store.format(plan)
  store.set_limit(0, 4)
  expect add(edit store, 1, 1, instrument: 1) == 0
  for id in 1..=2 { expect add(edit store, 10, 2, instrument: 0) == id }
  store
}

test "an instrument at its limit gives up its own lower priorities, though the store has room" {
  var store = store_at_page_limit()
  expect add(edit store, 10, 1, instrument: 0) fails :over_limit
  expect add(edit store, 11, 1, instrument: 0) == 3
  if each(false, true) { store = Store.open() }
  expect store.losses().map(loss => (loss.id, loss.instrument)) == [(2, some(0))]
  expect store.usage(0).pages == 3
  expect add(edit store, 255, 5, instrument: 0) fails :over_limit
  expect add(edit store, 255, 17, instrument: 0) fails :too_large
}

test "a full loss log stops a limit from evicting" {
  var store = store_at_page_limit(Plan { ..shared_plan, max_losses: 0 })
  expect add(edit store, 11, 1, instrument: 0) fails :loss_log_full
  expect store.ids() == [0, 1, 2]
}

test "a limit evicts nothing for an observation that can't be written"
    with Memory = WornMemory.new(4096, 1024) {
  var store = store_at_page_limit()
  before = holdings(store)
  for page in data_page(0)..data_pages().end { Memory.unwritable.add(page) }
  expect add(edit store, 11, 1, instrument: 0) fails :memory_failed
  expect holdings(store) == before and holdings(Store.open()) == before
}

test "an instrument that's above its limit may stay there, but go no further" {
  var store = Store.format(shared_plan)
  for id in 0..6 { expect add(edit store, 10, 1, instrument: 0) == id }
  store.set_limit(0, 2)
  store = Store.open()
  expect lost_ids(store) == []

  expect add(edit store, 20, 1, instrument: 0) == 6
  expect lost_ids(store) == [5] and store.usage(0).pages == 6

  _ = store.receive(Receipt { number: 0, confirmed: List.filled_by(5, id => span(id, 0, 4096)) })
  expect add(edit store, 1, 1, instrument: 0) == 7
  expect add(edit store, 1, 1, instrument: 0) fails :over_limit
  store.set_limit(0, none)
  expect add(edit store, 1, 1, instrument: 0) == 8
}

test "a full store takes for the limit, then for room, and spares what neither needs" {
  var store = full_store(shared_plan, [(1, 1, 1), (2, 1, 0), (3, 4, 1)])
  store.set_limit(0, 4)
  expect add(edit store, 2, 4, instrument: 0) fails :over_limit
  expect add(edit store, 3, 4, instrument: 0) fails :full
  _ = add(edit store, 9, 4, instrument: 0)
  expect lost_ids(store) == [1, 2] and store.ids()[0] == 0 and store.free_bytes() == 4096
}

test "what was taken for the limit is spared if what was taken for room does as well" {
  var store = full_store(shared_plan, [(1, 1, 1), (2, 1, 0), (3, 4, 0)])
  store.set_limit(0, 8)
  _ = add(edit store, 9, 4, instrument: 0)
  expect lost_ids(store) == [2] and store.free_bytes() == 0
}

test "losses are logged least valuable first, whichever step took them" {
  var store = full_store(shared_plan, [(1, 1, 1), (5, 1, 0), (1, 1, 2), (3, 1, 1)])
  store.set_limit(0, 3)
  _ = add(edit store, 9, 3, instrument: 0)
  expect lost_ids(store) == [2, 0, 1]
}

test "what a limit takes can change which of the others' a full store gives up" {
  var store = full_store(shared_plan, [(1, 2, 1), (2, 4, 2), (3, 2, 0)])
  is_limited = each(false, true)
  if is_limited { store.set_limit(0, 4) }
  _ = add(edit store, 9, 4, instrument: 0)
  expect lost_ids(store) == if is_limited { [0, 2] } else { [1] }
}

test "a reset can't leave a limit's eviction without its observation, or the other way round" {
  var store = store_at_page_limit(Plan { ..shared_plan, journal_pages: each(u32(0), 16) })
  Memory.cut_power_after(each(0..3), each(Tear.untouched, :finished, :mixed(1), :mixed(2)))
  _ = add(edit store, 11, 2, instrument: 0) catch :memory_failed {}
  Memory.restore_power()

  store = Store.open()
  expect (store.ids(), lost_ids(store)) == ([0, 1, 2], [])
    or (store.ids(), lost_ids(store)) == ([0, 1, 3], [2])
  expect store.usage(0).pages == 4 and store.usage(0).limit == 4
}

test "a limit is refused before ids that have run out" {
  var store = Store.format(shared_plan, first_id: 1 << 56)
  store.set_limit(0, 0)
  expect add(edit store, 1, 1, instrument: 0) fails :over_limit
  expect add(edit store, 1, 1, instrument: 1) fails :full
}

test "an instrument that keeps recording at a high priority leaves the others' pictures alone" {
  var store = Store.format(shared_plan)
  for _ in 0..40 { _ = add(edit store, 50, 16, instrument: 1) }
  store.set_limit(0, store.free_bytes() / 4096)
  for _ in 0..200 {
    _ = add(edit store, 200, 5, instrument: 0) catch :over_limit {}
  }

  expect store.usage(1).observations == 40 and lost_ids(store) == []
}
