// What the store does when data pages go bad for good.

import random
import ../core/ranges { RangeSet }
import ../device { Memory }
import ../downlink { Plan, Range, Receipt, Store }
import ./helpers {
  data_page, data_pages, gaps, large_plan, page_size, range, sample, send, send_all, shared_plan,
  small_plan, span, start,
}
import ./worn { WornMemory }

with Memory = WornMemory.new(4096, 1024)

test "a page that won't take a write doesn't stop a caller that reopens after each record" {
  var store = Store.format(large_plan)
  free = store.free_bytes()
  Memory.unwritable.add(data_page(3))
  for id in 0..100 {
    expect store.record(1, sample(id, 4096)) == id
    store = Store.open()
  }

  expect store.free_bytes() == free - 409_600
  expect send_all(edit store, 4096).map(frame => frame.span())
    == List.filled_by(100, id => span(id, 0, 4096))
}

test "a full store gets round a bad page by its spare ones, and evicts no more for it" {
  set_time_limit(120s)
  var store = Store.format(large_plan)
  Memory.unwritable.add(data_page(3))
  for id in 0..891 { expect store.record(1, sample(id, 4096)) == id }
  expect store.record(1, sample(891, 4096)) fails :full

  for id in 891..991 { expect store.record(255, sample(id, 20_000)) == id }
  expect store.losses().size == 500

  expect store.record(255, sample(991, 65_536)) fails :memory_failed
  expect store.losses().size == 500

  expect store.record(255, sample(991, 61_440)) == 991
  expect store.losses().size == 515
  expect send_all(edit store, 65_536).sum(frame => frame.size) == 376 * 4096 + 2_000_000 + 61_440
}

test "record gives up once 256 pages have failed, and the store stays open" {
  var store = Store.format(large_plan)
  for page in data_page(0)..data_pages().end { Memory.unwritable.add(page) }
  expect store.record(1, sample(0, 10)) fails :memory_failed
  expect Memory.failed_writes.size == 256 and Set.of(Memory.failed_writes).size == 256

  Memory.unwritable.clear()
  expect store.record(1, sample(0, 10)) == 0
}

test "a second record gets past 256 bad pages, but reopening goes back to the first of them" {
  var store = Store.format(large_plan)
  for n in 0..256 { Memory.unwritable.add(data_page(n)) }
  for id in 0..2 {
    expect store.record(1, sample(id, 4096)) fails :memory_failed
    expect store.record(1, sample(id, 4096)) == id
    store = Store.open()
  }
}

test "record's limit of 256 counts bad pages, and not good ones that shared a write with them" {
  var store = Store.format(large_plan)
  bad = each(255, 256)

  // Only the first 15 pages among them are good, so the observation has to get past them all.
  for n in 0..15 + bad {
    if n >= 30 or n % 2 == 1 { Memory.unwritable.add(data_page(n)) }
  }

  expect Memory.unwritable.size == bad
  id = some(store.record(1, sample(0, 65_536))) catch :memory_failed { none }
  expect id == if bad == 255 { some(0) } else { none }
  expect send_all(edit store, 65_536).size == store.ids().size
}

// Holds one observation, which has the first 16 data pages.
fn store_with_largest() -> Store {
  var store = Store.format(large_plan)
  _ = store.record(1, sample(0, 65_536))
  store
}

test "a page that can't be read holds back only its own bytes, until it can be" {
  var store = store_with_largest()
  Memory.unreadable.add(data_page(5))
  confirmed = [span(0, 0, 20_480), span(0, 24_576, 65_536)]
  expect send(edit store, 65_536)?.span() == confirmed[0]
  expect send(edit store, 65_536) fails :unreadable(0)
  expect send(edit store, 65_536)?.span() == confirmed[1]
  expect send(edit store, 65_536) is none

  expect store.receive(Receipt { number: 0, confirmed }) == :applied
  expect store.status(0)?.unconfirmed == [range(20_480, 24_576)]
  expect store.status(0)?.due == [] and store.losses() == []

  Memory.unreadable.clear()
  expect store.resend_unanswered(start) == 1
  expect send_all(edit store, 65_536).map(frame => frame.span()) == [span(0, 20_480, 24_576)]
}

test "small frames stop just before a page that can't be read, and start again just after it" {
  var store = store_with_largest()
  Memory.unreadable.add(data_page(5))
  for n in 0..18 {
    expect send(edit store, 1115)?.span() == span(0, n * 1115, (n + 1) * 1115)
  }

  expect send(edit store, 1115)?.span() == span(0, 20_070, 20_480)
  for _ in 0..4 { expect send(edit store, 1115) fails :unreadable(0) }
  expect send(edit store, 1115)?.span() == span(0, 24_576, 24_576 + 1115)
}

test "a bad page that Earth keeps asking for doesn't keep a lost frame from being sent again" {
  var store = store_with_largest()
  Memory.unreadable.add(data_page(5))
  for _ in 0..16 {
    _ = send(edit store, 4096) catch :unreadable(_) {}
  }

  // The last frame never arrived, so Earth doesn't know to ask for it.
  confirmed = [span(0, 0, 20_480), span(0, 24_576, 61_440)]
  for hour in 1..=10 {
    missing = [span(0, 20_480, 24_576)]
    _ = store.receive(Receipt { number: u32(hour), confirmed, missing })
    expect send(edit store, 4096, start + 1h * hour) fails :unreadable(0)
  }

  store.flush()
  if each(false, true) { store = Store.open() }
  expect store.resend_unanswered(start) == 1
  expect store.status(0)?.due == [range(20_480, 24_576), range(61_440, 65_536)]
}

test "a bad last page that Earth keeps asking for doesn't keep a lost frame from being resent" {
  var store = Store.format(each(large_plan, shared_plan))
  _ = store.record(1, sample(0, 8192))
  Memory.unreadable.add(data_page(1))
  expect send(edit store, 4096)?.span() == span(0, 0, 4096)
  expect send(edit store, 4096) fails :unreadable(0)

  _ = store.receive(Receipt { number: 0, missing: [span(0, 4096, 8192)] })
  expect send(edit store, 4096, start + 5h) fails :unreadable(0)
  if each(false, true) {
    store.flush()
    store = Store.open()
  }

  expect store.resend_unanswered(start) == 1
  expect send(edit store, 4096)?.span() == span(0, 0, 4096)
}

test "every good page gets through a bad link, however often Earth asks for the bad ones" (
  seed: u32,
) with Memory = WornMemory.new(page_size, 90) {
  set_time_limit(120s)
  var rng = random.new(seed), store = Store.format(Plan { ..small_plan, max_splits: 200 })
  var heard = List<RangeSet>(), stuck = List<List<Range>>()
  for id in 0..3 {
    Memory.written.clear()
    _ = store.record(u8(rng.below(2)), sample(id, 4 * page_size))
    var bad = RangeSet.new()
    for index, page in copy Memory.written[..4] {
      if not rng.chance(0.3) { continue }
      Memory.unreadable.add(page)
      bad.add(range(index * page_size, (index + 1) * page_size))
    }

    heard.push(RangeSet.new())
    stuck.push(bad.ranges)
  }

  // The link drops frames and receipts for 20 hours, and then gets better.
  for hour in 0..30 {
    now = start + 1h * hour
    chance_of_loss = if hour < 20 { 0.6 } else { 0.0 }
    _ = store.resend_unanswered(now - 3h)
    var receipt = Receipt { number: u32(hour) }
    loop {
      next = send(edit store, 20 + rng.below(200), now) catch :unreadable(_) { continue }
      frame = next else break
      if rng.chance(chance_of_loss) { continue }
      heard[frame.id].add(range(frame.offset, frame.offset + frame.size))
      receipt.confirmed.push(frame.span())
    }

    for id, bytes in heard { receipt.missing.append(gaps(id, bytes)) }
    if not rng.chance(chance_of_loss) { _ = store.receive(receipt) }
  }

  for id, bytes in stuck { expect (store.status(id)?.unconfirmed else []) == bytes }
  expect store.losses() == []
}

test "a page that can't be read restarts the timeout only if nothing else awaits a receipt" {
  var store = store_with_largest()
  Memory.unreadable.add(data_page(5))
  _ = send(edit store, 65_536)
  expect send(edit store, 65_536, start + 1h) fails :unreadable(0)
  expect store.resend_unanswered(start - 1us) == 0
  expect store.resend_unanswered(start) == 1

  // Once the rest is confirmed, its bytes come due again when any others would.
  _ = send(edit store, 65_536, start + 1h)
  whole = span(0, 0, 65_536)
  confirmed = [span(0, 0, 20_480), span(0, 24_576, 65_536)]
  _ = store.receive(Receipt { number: 0, confirmed, missing: [whole] })
  expect send(edit store, 65_536, start + 2h) fails :unreadable(0)
  expect store.resend_unanswered(start + 2h - 1us) == 0
  expect store.resend_unanswered(start + 2h) == 1
}
