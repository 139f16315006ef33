// What `open` and `format` make of a memory with no label, and with pages that can't be read.

import random
import ../core/block { Area }
import ../core/layout
import ../device { Memory }
import ../downlink { Store }
import ./helpers { data_page, large_plan, page_size, sample, small_plan }
import ./worn { WornMemory }

with Memory = WornMemory.new(4096, 1024)

test "a reset during format leaves the old store, the new one or none, despite a bad page" {
  var store = Store.format(large_plan)
  _ = store.record(1, sample(0, 4096))
  Memory.unreadable.add(data_page(783))
  writes = each(0..=39)
  Memory.chip.cut_power_after(writes, :untouched)
  _ = Store.format(large_plan) catch :memory_failed { expect writes < 39 }
  Memory.chip.restore_power()

  held = Store.open().ids() catch :not_formatted { return }
  expect held == [0] or held == []
}

test "a blank memory isn't formatted, though up to 255 pages can't be read" {
  (first, count) = each((900, 1), (700, 255))
  for page in first..first + count { Memory.unreadable.add(page) }
  expect Store.open() fails :not_formatted
}

test "it has failed if 256 pages can't be read, or the label's can't" {
  (first, count) = each((700, 256), (0, 1))
  for page in first..first + count { Memory.unreadable.add(page) }
  expect Store.open() fails :memory_failed
}

test "a store with no label is damaged, however many of its data pages can't be read" {
  var store = Store.format(large_plan)
  _ = store.record(1, sample(0, 4096))
  (first, count) = each((783, 1), (583, 300))
  for n in first..first + count { Memory.unreadable.add(data_page(n)) }
  Memory.chip.contents[..4096].fill(0xff)
  expect Store.open() fails :damaged
}

fn can_read_record(area: Area) -> Bool {
  ((block.read_header(area).payload()?.size else 0) > 0) catch :memory_failed { false }
}

test "with no label, open goes by the records that can be read, and format erases those" (seed: u32)
    with Memory = WornMemory.new(page_size, 60) {
  var rng = random.new(seed)
  areas = List.filled_by(59, n => Area { first_page: n + 1, page_count: 59 - n, page_size })
  for _ in 0..rng.below(5) {
    area = areas[rng.below(areas.size)]
    block.write(
      area,
      1,
      rng.bytes(rng.below(min(area.page_count, 9) * page_size - block.header_size)),
    )
  }

  for _ in 0..rng.below(20) { Memory.unreadable.add(1 + rng.below(59)) }
  if areas.any(area => can_read_record(area)) {
    expect Store.open() fails :damaged
  } else {
    expect Store.open() fails :not_formatted
  }

  // With the new store's own records gone, nothing is left to look like damage.
  _ = Store.format(small_plan)
  for slot in layout.read_label().areas.slots { block.erase(slot) }
  layout.erase_label()
  expect Store.open() fails :not_formatted
}
