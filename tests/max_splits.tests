// Getting data through when the store has no splits left.

import random
import ../core/layout
import ../core/ranges { RangeSet }
import ../device { Memory }
import ../downlink { Frame, Id, Plan, Receipt, Store }
import ./helpers { gaps, large_plan, range, sample, send_all, span, start }
import ./worn { WornMemory }

with Memory = WornMemory.new(4096, 1024)

// Takes up to this many frames, and carries on after any that can't be read.
fn take_pass(edit store: Store, count: Size, frame_size: Size, now: Moment) -> List<Frame> {
  var frames = List<Frame>(), buffer = List.filled(frame_size, u8(0))
  while frames.size < count {
    next = store.next_frame(edit buffer, now) catch :unreadable(_) { continue }
    frames.push(next else break)
  }

  frames
}

// Id 0 has the lowest priority, and all 4,096 splits.
fn store_at_limit() -> Store {
  var store = Store.format(large_plan)
  _ = store.record(1, sample(0, 65_536))
  _ = send_all(edit store, 1024)
  confirmed = List.filled_by(4096, i => span(0, 8 * i + 4, 8 * i + 8))
  expect store.receive(Receipt { number: 0, confirmed }) == :applied
  store
}

test "a bad page that Earth keeps asking for doesn't stop the downlink" {
  set_time_limit(120s)
  is_reset_hourly = each(false, true)
  var store = store_at_limit()
  _ = store.record(200, sample(1, 65_536))
  _ = store.record(100, sample(2, 65_536))
  Memory.unreadable.add(133)
  for hour in 1..=200 {
    now = start + 1h * hour
    confirmed = take_pass(edit store, 40, 1024, now).map(frame => frame.span())
    _ = store.receive(Receipt { number: u32(hour), confirmed, missing: [span(1, 0, 4096)] })
    if is_reset_hourly { store = Store.open() }
    _ = store.resend_unanswered(now - 10h)
  }

  expect store.ids() == [1] and store.status(1)?.unconfirmed == [range(0, 4096)]
  expect store.losses() == []
}

test "a lossy link that runs out of splits takes under 300,000 frames to deliver 196,608"
    with Memory = WornMemory.new(4096, 65_536) {
  set_time_limit(120s)
  var rng = random.new(1), store = Store.format(Plan { largest_observation: 16 << 20 })
  if each(false, true) {
    Memory.unreadable.add(layout.read_label().bounds.pages.start + 9 * 4096 + 100)
  }

  bytes = List.filled(16 << 20, u8(0))
  var owed = 12 * bytes.size - Memory.unreadable.size * 4096, frames = 0
  var heard = List.filled(12, RangeSet.new()), uplink = Map<Int, Receipt>()
  for hour in 0..400 {
    now = start + 1h * hour
    if hour == 0 {
      for _ in 0..4 { _ = store.record(1, bytes) }
    }

    if hour == 7 {
      for _ in 0..8 { _ = store.record(200, bytes) }
    }

    if uplink.swap_remove(hour) is some(receipt) { _ = store.receive(receipt) }
    _ = store.resend_unanswered(now - 10h)

    var heard_from = Set<Id>(), receipt = Receipt { number: u32(hour) }
    for frame in take_pass(edit store, 8000, 1024, now) {
      frames += 1
      if rng.chance(0.05) { continue }
      if not heard[frame.id].has(frame.offset) { owed -= frame.size }
      heard[frame.id].add(range(frame.offset, frame.offset + frame.size))
      heard_from.add(frame.id)
    }

    expect frames < 300_000
    if owed == 0 { break }
    for id in heard_from {
      receipt.confirmed.append(heard[id].ranges.map(run => span(id, run.start, run.end)))
      receipt.missing.append(gaps(id, heard[id]))
    }

    uplink[hour + 8] = receipt
  }

  expect owed == 0
}
