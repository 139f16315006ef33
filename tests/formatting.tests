// `Store.format`, on a memory that's in use, that's damaged or that loses its power.

import random
import ../core/block { Area }
import ../core/layout
import ../device { Memory }
import ../downlink { Id, Plan, Receipt, Store }
import ../simulated { Tear }
import ./helpers {
  data_page, data_pages, journal_page, large_memory, large_plan, new_memory, page_size, random_tear,
  range, sample, send_all, small_plan, span, store_with,
}
import ./worn { WornMemory }

with Memory = new_memory()

test "a plan that doesn't fit is refused before anything is erased" {
  var store = Store.format(small_plan)
  _ = store.record(1, "kept")
  expect Store.format(Plan { largest_observation: 1 << 30 }) fails :unsuitable_memory
  expect Store.open().ids() == [0]
}

// ## Resets

test "a reset during formatting leaves the old store, none, or the new one" {
  var store = Store.format(Plan { ..small_plan, journal_pages: each(u32(0), 3, 8) })
  for id in 0..10 { _ = store.record(1, sample(id, 10)) }

  writes = each(0..=24)
  Memory.cut_power_after(writes, each(Tear.untouched, :finished, :mixed(1), :mixed(2), :mixed(3)))
  _ = Store.format(small_plan, first_id: 100) catch :memory_failed { expect writes < 24 }
  Memory.restore_power()
  store = Store.open() catch :not_formatted { return }
  held = store.ids().size
  expect [(10, 10), (0, 100)].has((held, Int(store.record(1, "new"))))
}

test "a reset during format leaves the old store, the new one or none, despite a bad page"
    with Memory = WornMemory.new(4096, 1024) {
  var store = Store.format(large_plan)
  _ = store.record(1, sample(0, 4096))
  Memory.unreadable.add(data_page(783))
  writes = each(0..=39)
  Memory.chip.cut_power_after(writes, :untouched)
  _ = Store.format(large_plan) catch :memory_failed { expect writes < 39 }
  Memory.chip.restore_power()

  held = Store.open().ids() catch :not_formatted { return }
  expect held == [0] or held == []
}

test "giving first_id again after a format that was cut short keeps old receipts off new data"
    with Memory = large_memory() {
  var store = Store.format(large_plan)
  _ = store.record(1, sample(0, 4096))
  _ = send_all(edit store, 1024)
  Memory.cut_power_after(5, :untouched)
  expect Store.format(large_plan, first_id: 1000) fails :memory_failed
  Memory.restore_power()
  expect Store.open() fails :not_formatted

  store = Store.format(large_plan, first_id: 1000)
  expect store.record(1, sample(1000, 4096)) == 1000
  expect store.receive(Receipt { number: 0, confirmed: [span(0, 0, 4096)] }) == :applied
  whole = [range(0, 4096)]
  expect store.status(1000)?.unconfirmed == whole and store.status(1000)?.due == whole
}

test "resets during one format after another never look like damage" (seed: u32) {
  var rng = random.new(seed), held = List<Id>()
  for _ in 0..20 {
    Memory.cut_power_after(rng.below(28), random_tear(edit rng))
    _ = Store.format(Plan {
      ..small_plan,
      journal_pages: u32(rng.below(9)),
    }) catch :memory_failed {}

    Memory.restore_power()

    var store = Store.open() catch :not_formatted {
      held = []
      continue
    }

    expect store.ids() == held or store.ids() == []
    for _ in 0..rng.below(10) {
      _ = store.record(1, "data") catch :full {}
    }

    held = store.ids()
  }
}

test "once a format has finished, a reset during the next never looks like damage" (seed: u32) {
  var rng = random.new(seed)
  for _ in 0..3 {
    _ = store_with(rng.below(10), journal_size: u32(rng.below(9)))
    for _ in 0..rng.below(4) { Memory.contents[rng.below(12) * page_size] ^= 1 }
  }

  held = store_with(rng.below(3), journal_size: u32(rng.below(9))).ids()
  whole = copy Memory.contents
  for writes in 0..24 {
    Memory.contents = whole
    Memory.cut_power_after(writes, random_tear(edit rng))
    _ = Store.format(small_plan) catch :memory_failed {}
    Memory.restore_power()

    found = Store.open().ids() catch :not_formatted { continue }
    expect found == held or found == []
  }
}

test "a damaged store that was formatted over doesn't haunt a later format" {
  _ = store_with(6, journal_size: 8)
  Memory.contents[5] ^= 1
  _ = Store.format(Plan { ..small_plan, journal_pages: 1 })

  Memory.cut_power_after(4, :untouched)
  expect Store.format(small_plan) fails :memory_failed
  Memory.restore_power()
  expect Store.open() fails :not_formatted
}

// ## Reads that fail

test "a store can be formatted over even if it can't be read" {
  _ = store_with(3, journal_size: 8)
  Memory.read.answer_next(:failed)
  _ = Store.format(small_plan)
  expect Store.open().ids() == []
}

test "a memory with a page that can't be read can be formatted"
    with Memory = WornMemory.new(4096, 1024) {
  var store = Store.format(large_plan)
  _ = store.record(1, sample(0, 10))
  Memory.unreadable.add(each(data_page(0), data_page(383), data_pages().end - 1))
  _ = Store.format(large_plan)
  expect Store.open().ids() == []
}

test "one of the store's own pages that can't be read fails open, but not format"
    with Memory = WornMemory.new(4096, 1024) {
  var store = Store.format(large_plan)
  _ = store.record(1, sample(0, 10))

  // The label, the journal's first and last, and the first of each checkpoint slot.
  slots = layout.read_label().areas.slots.map(slot => slot.first_page)
  Memory.unreadable.add(each(0, journal_page(0), journal_page(15), slots[0], slots[1]))
  expect Store.open() fails :memory_failed
  _ = Store.format(large_plan)

  Memory.unreadable.clear()
  expect Store.open().ids() == []
}

fn can_read_record(area: Area) -> Bool {
  ((block.read_header(area).payload()?.size else 0) > 0) catch :memory_failed { false }
}

test "with no label, open goes by the records that can be read, and format erases those" (seed: u32)
    with Memory = WornMemory.new(page_size, 60) {
  var rng = random.new(seed)
  areas = List.filled_by(59, n => Area { first_page: n + 1, page_count: 59 - n, page_size })
  for _ in 0..rng.below(5) {
    area = areas[rng.below(areas.size)]
    block.write(
      area,
      1,
      rng.bytes(rng.below(min(area.page_count, 9) * page_size - block.header_size)),
    )
  }

  for _ in 0..rng.below(20) { Memory.unreadable.add(1 + rng.below(59)) }
  if areas.any(area => can_read_record(area)) {
    expect Store.open() fails :damaged
  } else {
    expect Store.open() fails :not_formatted
  }

  // With the new store's own records gone, nothing is left to look like damage.
  _ = Store.format(small_plan)
  for slot in layout.read_label().areas.slots { block.erase(slot) }
  layout.erase_label()
  expect Store.open() fails :not_formatted
}
