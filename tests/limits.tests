// Limits on how many pages an instrument holds.

import ../device { Memory }
import ../downlink { Id, Instrument, Plan, Priority, Store }
import ./helpers { holdings, large_memory, sample, shared_plan }

with Memory = large_memory()

fn add(edit store: Store, priority: Priority, pages: Size, instrument: Instrument?) -> Id {
  store.record(priority, sample(0, pages * 4096), instrument)
}

fn limits(store: Store) -> List<Size?> { List.filled_by(3, named => store.usage(u8(named)).limit) }

test "a limit is kept through resets until it's removed, and takes no room and no data" {
  var store = Store.format(Plan { ..shared_plan, journal_pages: each(u32(0), 1, 16) })
  _ = add(edit store, 1, 3, instrument: 1)
  before = holdings(store)
  expect limits(store) == [none, none, none]

  pages = each(0, 2, 1 << 56)
  store.set_limit(1, pages)
  store.set_limit(2, 7)
  store = Store.open()
  expect limits(store) == [none, some(pages), some(7)]

  store.set_limit(2, none)
  store = Store.open()
  expect limits(store) == [none, some(pages), none]
  expect holdings(store) == before
}

test "a limit that changes nothing writes nothing" {
  var store = Store.format(shared_plan)
  store.set_limit(0, 4)
  written = Memory.pages_written
  store.set_limit(0, 4)
  store.set_limit(1, none)
  expect Memory.pages_written == written
}
