// What `open` makes of a memory whose records have rotted, or that never held a store.

import random
import ../core/block { Area }
import ../core/change { Admission, Change, Sending }
import ../core/journal
import ../core/layout
import ../core/wire { Writer }
import ../device { Memory }
import ../downlink { Id, Receipt, Store }
import ../simulated { SimulatedMemory }
import ./helpers {
  data_page, holdings, journal_page, large_plan, new_memory, page_size, range, sample, send,
  small_plan, span, start, store_with,
}

with Memory = new_memory()

test "a flipped bit in the label is damage, and doesn't pass for a blank memory" {
  ids = store_with(each(0, 1, 9), journal_size: each(u32(0), 8)).ids()
  for bit in 0..52 * 8 {
    Memory.contents[bit / 8] ^= u8(1) << (bit % 8)
    expect Store.open() fails :damaged
    Memory.contents[bit / 8] ^= u8(1) << (bit % 8)
  }

  expect Store.open().ids() == ids
}

test "a label that's wiped is damage, even if the next page has gone too" {
  _ = store_with(each(0, 1, 9), journal_size: 8)
  Memory.contents[..each(1, 2) * page_size].fill(each(u8(0), 0xff))
  expect Store.open() fails :damaged

  _ = Store.format(small_plan, first_id: 100)
  expect Store.open().record(1, "new") == 100
}

test "a memory that never held a store isn't formatted, whatever is in it" {
  var rng = random.new(1)
  size = Memory.contents.size
  Memory.contents = each(List.filled(size, u8(0)), List.filled(size, u8(0xff)), rng.bytes(size))
  expect Store.open() fails :not_formatted
}

test "a wrong byte in any record is reported, is harmless, or undoes just the last change" {
  var store = store_with(each(1..=6), journal_size: each(u32(0), 3))
  before = holdings(store)
  _ = store.record(99, sample(0, 200))
  after = holdings(store)

  for address in 0..data_page(0) * page_size {
    Memory.contents[address] ^= 0x10
    found = some(holdings(Store.open())) catch :damaged { none }
    expect found is none or found == after or found == before
    Memory.contents[address] ^= 0x10
  }
}

test "a whole label for another version, or another shape of memory, isn't believed" {
  _ = store_with(1, journal_size: 8)
  area = Area { first_page: 0, page_count: 1, page_size }
  var label = block.read_header(area).payload() else panic("it was formatted")
  label[each(3, 4, 8)] += 1  // The version, the size of a page, or the count of pages.
  block.write(area, 0, label)
  expect Store.open() fails :damaged
}

test "a whole entry that the store could never have made is damage, and isn't skipped" {
  _ = store_with(1, journal_size: 8)
  var entry = Writer.new()
  impossible = each(
    Change.sent(Sending { id: 1, end: 10, time: start }),
    :sent(Sending { id: 0, end: 0, time: start }),
    :revised(1, 5),
    :revised_together([0, 1], 5),
    :limited(0, 5),
    :losses_acknowledged(0),
    :received(Receipt { number: 0, confirmed: [span(1, 0, 10)] }),
    :admitted(Admission { priority: 9, size: 300, runs: [range(49, 54)], victims: [] }),
    :admitted(Admission {
      priority: 9,
      size: 1,
      runs: [range(53, 54)],
      victims: [],
      instrument: 0,
    }),
  )

  impossible.encode(edit entry)
  var found = journal.recover(layout.read_label().areas)
  found.journal.append(entry.bytes)
  expect Store.open() fails :damaged
}

test "a whole checkpoint with bytes left over is damage" {
  _ = store_with(0, journal_size: 8)
  var found = journal.recover(layout.read_label().areas)
  found.journal.replace_with(found.checkpoint + [0])
  expect Store.open() fails :damaged
}

test "a store whose first pages are wiped doesn't pass for a blank memory" {
  // Both checkpoints are longer than a page by now, and both are still whole.
  _ = store_with(6, journal_size: 2)
  Memory.contents[..3 * page_size].fill(0xff)
  expect Store.open() fails :damaged
}

test "a memory with no label is damaged just if a record is whole, and one pass tells" (seed: u32) {
  var rng = random.new(seed)
  page_count = Memory.contents.size / page_size
  areas = List.filled_by(page_count - 1, n => Area {
    first_page: n + 1,
    page_count: page_count - n - 1,
    page_size,
  })

  // Blocks of any length, which overwrite one another. Most are spoiled, and so just look like one.
  for _ in 0..rng.below(30) {
    area = areas[rng.below(areas.size)]
    size = rng.below(area.page_count * page_size - block.header_size + 1)
    block.write(area, rng.next(), rng.bytes(size))
    if rng.chance(0.7) {
      Memory.contents[area.first_page * page_size + rng.below(block.header_size + size)] ^= 1
    }
  }

  has_record = areas.any(area => (block.read_header(area).payload()?.size else 0) > 0)
  before = Memory.bytes_read
  if has_record {
    expect Store.open() fails :damaged
  } else {
    expect Store.open() fails :not_formatted
  }

  expect Memory.bytes_read - before <= page_count * (page_size + block.header_size)
}

test "a receipt for an observation whose record rotted can't confirm the next one" {
  var store = store_with(1, journal_size: 8)
  frame = send(edit store, 200) else panic("it's due")
  Memory.contents[journal_page(each(0, 1)) * page_size] ^= 1  // Its entry, or the one after.

  store = Store.open() catch :damaged { return }
  id = store.record(200, sample(1, 200))
  _ = store.receive(Receipt { number: 0, confirmed: [frame.span()] })
  expect store.status(id)?.unconfirmed == [range(0, 200)]
}

// Returns the id that a new observation gets after a reset, or none if the store is `:damaged`.
fn id_after_reset() -> Id? {
  var store = Store.open() catch :damaged { return none }
  if store.losses().last()?.number is some(last) { store.acknowledge_losses(last) }
  some(store.record(255, "new"))
}

test "whichever record rots, an id that Earth has seen is never given out again" (seed: u32) {
  set_time_limit(120s)
  var rng = random.new(seed), store = store_with(0, journal_size: u32(rng.below(5)))
  var recorded = 0, highest_sent = -1
  for number in 0..20 {
    match rng.below(8) {
      0..=2 => {
        _ = store.record(u8(number), sample(recorded, 1 + rng.below(200))) catch :loss_log_full {
          continue
        }

        recorded += 1
      }
      3..=5 => highest_sent = max(highest_sent, send(edit store, 100)?.id else -1)
      6 => { _ = store.receive(Receipt { number: u32(number) }) }
      else => store = Store.open()
    }

    if highest_sent < 0 { continue }
    whole = copy Memory.contents
    for page in 0..data_page(0) {
      Memory.contents[page * page_size] ^= 1
      if id_after_reset() is some(id) { expect id > highest_sent }
      Memory.contents = whole
    }
  }
}

test "a store with only long checkpoints left isn't blank"
    with Memory = SimulatedMemory.new(4096, 16_384) {
  set_time_limit(120s)
  var store = Store.format(large_plan)
  for id in 0..10_000 { _ = store.record(1, sample(id, 10)) }
  first_slot = layout.read_label().areas.slots[0].first_page
  Memory.contents[..first_slot * 4096].fill(0xff)  // The label and the journal.
  expect Store.open() fails :damaged
}
