// Recording an observation in place of another.

import ../device { Memory }
import ../downlink { Id, Loss, Plan, Receipt, Store }
import ../simulated { Tear }
import ./helpers {
  add, data_page, data_pages, fill, holdings, large_memory, large_plan, lost_ids, range, sample,
  send, shared_plan, span,
}
import ./worn { WornMemory }

with Memory = large_memory()

// Id 0 is instrument 2's, at priority 50. Its first bytes may have been sent and confirmed.
fn store_with_rough(confirmed: Size = 0, plan: Plan = shared_plan) -> Store {
  var store = Store.format(plan)
  expect store.record(50, sample(0, 10_000), instrument: 2) == 0
  if confirmed > 0 {
    expect send(edit store, confirmed)?.span() == span(0, 0, confirmed)
    _ = store.receive(Receipt { number: 0, confirmed: [span(0, 0, confirmed)] })
  }

  store
}

fn record_cleaned(edit store: Store) -> Id {
  store.record(60, sample(1, 5000), instrument: 2, replaces: 0)
}

const rough_loss = Loss {
  number: 0,
  id: 0,
  instrument: 2,
  priority: 50,
  size: 10_000,
  lost: [range(0, 10_000)],
  displaced_by: 1,
  displaced_by_priority: 60,
}

test "a replaced observation goes though the store has room, and is logged as a loss" {
  var store = store_with_rough(plan: Plan { ..shared_plan, journal_pages: each(u32(0), 16) })
  expect record_cleaned(edit store) == 1
  if each(false, true) { store = Store.open() }
  expect store.usage(2).observations == 1 and store.usage(2).pages == 2
  expect store.losses() == [rough_loss]
}

test "a replaced observation's loss has just its unconfirmed bytes, and none of them is sent" {
  var store = store_with_rough(confirmed: 4096)
  expect record_cleaned(edit store) == 1
  if each(false, true) { store = Store.open() }
  expect store.losses() == [Loss { ..rough_loss, lost: [range(4096, 10_000)] }]
  expect send(edit store, 10_000)?.span() == span(1, 0, 5000)
  expect send(edit store, 10_000) is none
}

test "replacing what's confirmed isn't a loss, and an unknown id or another's is refused" {
  var store = store_with_rough(confirmed: 10_000)
  expect record_cleaned(edit store) == 1
  expect store.losses() == []

  expect store.record(70, "x", instrument: 2, replaces: 2) fails :no_such_observation(2)
  expect store.record(70, "x", instrument: 0, replaces: 1) fails :wrong_instrument
  expect store.record(70, "x", replaces: 1) fails :wrong_instrument
  expect store.ids() == [1]
}

test "replacing what has gone is plain recording, whatever its instrument and priority were" {
  var store = store_with_rough()
  _ = record_cleaned(edit store)
  expect store.record(0, "x", instrument: each(none, some(u8(0)), some(2)), replaces: 0) == 2
  expect store.ids() == [1, 2] and store.losses() == [rough_loss]
}

test "an id from before the store's first counts as one that has gone" {
  var store = Store.format(shared_plan, first_id: 100)
  expect store.record(1, "x", replaces: 100) fails :no_such_observation(100)
  expect store.record(1, "x", replaces: 99) == 100
}

test "unconfirmed data isn't given up for a version of the same priority, or a lower one" {
  var store = store_with_rough()
  before = holdings(store)
  expect store.record(each(u8(0), 49, 50), "x", instrument: 2, replaces: 0) fails :priority_too_low
  expect holdings(store) == before

  store.set_priority(0, 49)
  expect store.record(50, "", instrument: 2, replaces: 0) fails :empty
  expect store.status(0)?.priority == 49
  expect store.record(50, "x", instrument: 2, replaces: 0) == 1
  expect lost_ids(store) == [0]
}

test "a replacement's refusals come after too large, and before the limit's" {
  var store = store_with_rough()
  _ = add(edit store, 50, 1, none)
  for named in 0..3 { store.set_limit(u8(named), 0) }
  before = holdings(store)
  expect add(edit store, 1, 17, instrument: 3, replaces: 9) fails :no_such_instrument(3)
  expect add(edit store, 1, 0, instrument: 0, replaces: each(0, 9)) fails :empty
  expect add(edit store, 1, 17, instrument: 0, replaces: each(0, 9)) fails :too_large
  expect add(edit store, 1, 16, instrument: 0, replaces: 9) fails :no_such_observation(9)
  expect add(edit store, 1, 16, instrument: 0, replaces: each(0, 1)) fails :wrong_instrument
  expect add(edit store, 1, 16, instrument: 2, replaces: 0) fails :priority_too_low
  expect add(edit store, 60, 16, instrument: 2, replaces: 0) fails :over_limit
  expect holdings(store) == before
}

test "a replaced observation's pages count toward the limit" {
  var store = Store.format(shared_plan)
  store.set_limit(0, 4)
  expect add(edit store, 1, 2, instrument: 0) == 0
  expect add(edit store, 10, 2, instrument: 0) == 1
  expect add(edit store, 20, 5, instrument: 0, replaces: 1) fails :over_limit
  expect store.ids() == [0, 1]

  pages = each(2, 3)
  expect add(edit store, 20, pages, instrument: 0, replaces: 1) == 2
  expect lost_ids(store) == if pages == 2 { [1] } else { [0, 1] }
}

test "a replaced observation's pages count toward the room, and it's never spared" {
  var store = Store.format(shared_plan)
  expect add(edit store, 1, 1, instrument: 1) == 0
  expect add(edit store, 2, 4, instrument: 1) == 1
  expect add(edit store, 5, 1, instrument: 0) == 2
  fill(edit store, priority: 255, size: 65_536)
  _ = add(edit store, 9, 4, instrument: 0, replaces: 2)
  expect lost_ids(store) == [1, 2] and store.ids()[0] == 0 and store.free_bytes() == 4096
}

test "only the pages that a replaced observation still has count, and just once" {
  var store = store_with_rough(confirmed: 4096)
  fill(edit store, priority: 255, size: 65_536)
  expect add(edit store, 60, 3, instrument: 2, replaces: 0) fails :full
  _ = add(edit store, 60, 2, instrument: 2, replaces: 0)
  expect lost_ids(store) == [0] and store.free_bytes() == 0
}

test "a replaced observation's loss takes its place among the others, least valuable first" {
  var store = Store.format(shared_plan)
  for priority in [u8(2), 2, 1, 2, 3] { _ = add(edit store, priority, 1, instrument: 0) }
  if each(false, true) {
    fill(edit store, priority: 255, size: 65_536)
  } else {
    store.set_limit(0, 5)
  }

  _ = add(edit store, 9, 5, instrument: 0, replaces: each(0..5))
  expect lost_ids(store) == [2, 3, 1, 0, 4]
}

test "a plan with no instruments can replace" {
  var store = Store.format(large_plan)
  expect store.record(1, sample(0, 10)) == 0
  expect store.record(2, sample(1, 10), replaces: 0) == 1
  store = Store.open()
  expect store.ids() == [1] and lost_ids(store) == [0]
}

test "a full loss log stops a replacement" {
  var store = Store.format(Plan { ..large_plan, max_losses: 0 })
  expect store.record(1, sample(0, 10)) == 0
  expect store.record(2, sample(1, 10), replaces: 0) fails :loss_log_full
  expect store.ids() == [0] and Store.open().ids() == [0]
}

test "an observation stays as it was if its replacement can't be written"
    with Memory = WornMemory.new(4096, 1024) {
  var store = store_with_rough(confirmed: 100)
  before = holdings(store)
  for page in data_page(0)..data_pages().end { Memory.unwritable.add(page) }
  expect record_cleaned(edit store) fails :memory_failed
  expect holdings(store) == before and holdings(Store.open()) == before
  expect send(edit store, 10_000)?.span() == span(0, 100, 10_000)
}

test "a reset leaves an observation whole, or else its replacement and the loss" {
  var store = store_with_rough(plan: Plan { ..shared_plan, journal_pages: each(u32(0), 16) })
  if each(false, true) { fill(edit store, priority: 255, size: 65_536) }
  before = holdings(store)
  new_id = store.ids().size
  Memory.cut_power_after(each(0..4), each(Tear.untouched, :finished, :mixed(1), :mixed(2)))
  _ = store.record(60, sample(new_id, 5000), instrument: 2, replaces: 0) catch :memory_failed {}
  has_returned = Memory.is_powered
  Memory.restore_power()

  store = Store.open()
  if has_returned or store.status(0) is none {
    expect store.losses() == [Loss { ..rough_loss, displaced_by: new_id }]
    expect store.usage(2).observations == 1
    expect send(edit store, 10_000, only: 2)?.span() == span(new_id, 0, 5000)
  } else {
    expect holdings(store) == before
    expect send(edit store, 10_000, only: 2)?.span() == span(0, 0, 10_000)
  }
}
