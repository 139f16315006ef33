// Getting data through when the store has no splits left.

import random
import ../core/ranges { RangeSet }
import ../device { Memory }
import ../downlink { Frame, Id, Plan, Range, Receipt, Store }
import ./helpers {
  data_page, gaps, large_plan, page_size, range, sample, send_all, small_plan, span, start,
  take_pass,
}
import ./worn { WornMemory }

with Memory = WornMemory.new(4096, 1024)

// Id 0 has the lowest priority, and all 4,096 splits.
fn store_out_of_splits() -> Store {
  var store = Store.format(large_plan)
  _ = store.record(1, sample(0, 65_536))
  _ = send_all(edit store, 1024)
  confirmed = List.filled_by(4096, i => span(0, 8 * i + 4, 8 * i + 8))
  expect store.receive(Receipt { number: 0, confirmed }) == :applied
  store
}

test "a bad page that Earth keeps asking for doesn't stop the downlink" {
  set_time_limit(120s)
  is_reset_hourly = each(false, true)
  var store = store_out_of_splits()
  _ = store.record(200, sample(1, 65_536))
  _ = store.record(100, sample(2, 65_536))
  Memory.unreadable.add(data_page(16))  // Id 1's first page.
  for hour in 1..=200 {
    now = start + 1h * hour
    confirmed = take_pass(edit store, 40, 1024, now).map(frame => frame.span())
    _ = store.receive(Receipt { number: u32(hour), confirmed, missing: [span(1, 0, 4096)] })
    if is_reset_hourly { store = Store.open() }
    _ = store.resend_unanswered(now - 10h)
  }

  expect store.ids() == [1] and store.status(1)?.unconfirmed == [range(0, 4096)]
  expect store.losses() == []
}

test "an observation that's stalled waits for a lull, or for ever more of other data" {
  var store = Store.format(Plan { ..large_plan, max_splits: 0 })
  _ = store.record(200, sample(0, 8192))
  _ = store.record(1, sample(1, 65_536))
  Memory.unreadable.add(data_page(0))
  expect take_pass(edit store, 4, 1024, start).size == 4

  // Twice its 8 frames have to be sent, and then four times. Those include its own 4.
  for others in [12, 28] {
    _ = take_pass(edit store, others - 1, 1024, start + 1h)
    expect store.resend_unanswered(start) == 0
    _ = take_pass(edit store, 1, 1024, start + 1h)
    expect store.resend_unanswered(start) == 1
    expect take_pass(edit store, 4, 1024, start).all(frame => frame.id == 0)
  }

  _ = take_pass(edit store, 23, 1024, start + 1h)
  expect store.resend_unanswered(start) == 0
  _ = take_pass(edit store, 1, 1024, start + 1h)
  _ = store.receive(Receipt { number: 0, missing: [span(0, 0, 4096)] })
  expect store.resend_unanswered(start) == 1
}

test "a stalled observation's wait stops doubling once a call finds a split to spare" {
  var store = Store.format(Plan { ..large_plan, max_splits: 1 })
  _ = store.record(200, sample(0, 8192))
  _ = store.record(1, sample(1, 65_536))
  _ = store.record(0, sample(2, 100))
  Memory.unreadable.add(data_page(0))
  _ = store.receive(Receipt { number: 0, confirmed: [span(2, 10, 20)] })
  _ = take_pass(edit store, 4, 1024, start)
  _ = take_pass(edit store, 12, 1024, start + 1h)
  expect store.resend_unanswered(start) == 1
  _ = take_pass(edit store, 4, 1024, start + 2h)

  // The split is freed, and then taken again.
  _ = store.receive(Receipt { number: 1, confirmed: [span(2, 0, 10)] })
  expect store.resend_unanswered(start) == 0
  _ = store.receive(Receipt { number: 2, confirmed: [span(2, 30, 40)] })

  // So it waits for twice its 8 frames, and not four times.
  _ = take_pass(edit store, 11, 1024, start + 3h)
  expect store.resend_unanswered(start + 2h) == 0
  _ = take_pass(edit store, 1, 1024, start + 3h)
  expect store.resend_unanswered(start + 2h) == 1
}

test "it's a lull when the whole store runs out of frames, and not when one instrument does" {
  var store = Store.format(Plan { ..large_plan, instruments: 2, max_splits: 0 })
  _ = store.record(200, sample(0, 8192), instrument: 0)
  _ = store.record(1, sample(1, 4096), instrument: 1)
  Memory.unreadable.add(data_page(0))
  expect take_pass(edit store, 100, 1024, start, only: 0).size == 4
  expect store.resend_unanswered(start) == 0

  expect take_pass(edit store, 100, 1024, start + 1h).size == 4
  _ = store.record(1, sample(2, 4096), instrument: 1)
  expect store.resend_unanswered(start) == 1
}

test "an observation isn't stalled if there's a split to spare, or its first page can be read" {
  (max_splits, bad_page) = each((u32(1), 0), (0, 1))
  var store = Store.format(Plan { ..large_plan, max_splits })
  _ = store.record(200, sample(0, 3 * 4096))
  _ = store.record(1, sample(1, 10))
  Memory.unreadable.add(data_page(bad_page))
  _ = take_pass(edit store, 8, 1024, start)
  expect store.resend_unanswered(start) == 1
}

test "a lossy link that runs out of splits takes under 300,000 frames to deliver 196,608"
    with Memory = WornMemory.new(4096, 65_536) {
  set_time_limit(120s)
  var rng = random.new(1), store = Store.format(Plan { largest_observation: 16 << 20 })
  if each(false, true) { Memory.unreadable.add(data_page(9 * 4096 + 100)) }

  bytes = List.filled(16 << 20, u8(0))
  var owed = 12 * bytes.size - Memory.unreadable.size * 4096, frames = 0
  var heard = List.filled(12, RangeSet.new()), uplink = Map<Int, Receipt>()
  for hour in 0..400 {
    now = start + 1h * hour
    if hour == 0 {
      for _ in 0..4 { _ = store.record(1, bytes) }
    }

    if hour == 7 {
      for _ in 0..8 { _ = store.record(200, bytes) }
    }

    if uplink.swap_remove(hour) is some(receipt) { _ = store.receive(receipt) }
    _ = store.resend_unanswered(now - 10h)

    var heard_from = Set<Id>(), receipt = Receipt { number: u32(hour) }
    for frame in take_pass(edit store, 8000, 1024, now) {
      frames += 1
      if rng.chance(0.05) { continue }
      if not heard[frame.id].has(frame.offset) { owed -= frame.size }
      heard[frame.id].add(range(frame.offset, frame.offset + frame.size))
      heard_from.add(frame.id)
    }

    expect frames < 300_000
    if owed == 0 { break }
    for id in heard_from {
      receipt.confirmed.append(heard[id].ranges.map(run => span(id, run.start, run.end)))
      receipt.missing.append(gaps(id, heard[id]))
    }

    uplink[hour + 8] = receipt
  }

  expect owed == 0
}

// What a receipt says. It confirms just the pass's frames or all that Earth has, and it may report
// the holes, or the whole observation and leave the confirmations to say which parts it means.
type Style = frames | frames_and_holes | all_and_holes | all_and_whole

// `lacking` has the readable bytes that are still to arrive, of the observations that it waits for.
type Earth { style: Style, heard: Map<Id, RangeSet> = Map(), lacking: List<RangeSet> = [] }

fn Earth.answer(edit self, number: u32, frames: [Frame]) -> Receipt {
  var receipt = Receipt { number, confirmed: frames.map(frame => frame.span()) }
  for frame in frames {
    bytes = range(frame.offset, frame.offset + frame.size)
    @heard.get_or_insert(frame.id, RangeSet.new()).add(bytes)
    if frame.id < @lacking.size { @lacking[frame.id].remove(bytes) }
  }

  for id in 0..@lacking.size {
    heard = @heard.get(id) else continue
    if @style is :frames_and_holes | :all_and_holes { receipt.missing.append(gaps(id, heard)) }
    if @style == :all_and_whole { receipt.missing.push(span(id, 0, observation_size)) }
    if @style is :all_and_holes | :all_and_whole {
      receipt.confirmed.append(heard.ranges.map(run => span(id, run.start, run.end)))
    }
  }

  receipt
}

const observation_size = 6 * page_size

// A receipt may make a byte due only by reporting it missing, and not confirming it too.
fn receive_without_waste(edit store: Store, receipt: Receipt) {
  var allowed = Map<Id, RangeSet>()
  for id in store.ids() { allowed[id] = RangeSet.new() }
  for named in receipt.missing {
    if edit allowed.get(named.id) is some(bytes) and named.range() is some(run) { bytes.add(run) }
  }

  for named in receipt.confirmed {
    if edit allowed.get(named.id) is some(bytes) and named.range() is some(run) {
      bytes.remove(run)
    }
  }

  for id in store.ids() {
    for run in due(store, id) { allowed[id].add(run) }
  }

  _ = store.receive(receipt)
  for id, bytes in allowed {
    expect due(store, id).all(run => bytes.overlap(RangeSet.of(run)) == [run])
  }
}

fn due(store: Store, id: Id) -> List<Range> { store.status(id)?.due else [] }

// With `backlog`, there's always less valuable data to send. With `crowding`, more valuable data
// takes all but one frame of every pass. With `trickle`, the link is mostly idle, but one byte is
// due whenever `resend_unanswered` is called.
type Trouble = nothing | resets | backlog | crowding | trickle

test "every readable byte reaches Earth, however few splits there are" (seed: u32)
    with Memory = WornMemory.new(page_size, 400) {
  set_time_limit(120s)
  var rng = random.new(seed), earth = Earth { style: Style.all[rng.below(4)] }
  trouble = each(Trouble.all)
  plan = Plan { ..small_plan, largest_observation: observation_size, max_splits: u32(rng.below(6)) }
  var store = Store.format(plan), uplink = Map<Int, Receipt>()
  for id in 0..1 + rng.below(8) {
    Memory.written.clear()
    _ = store.record(u8(1 + rng.below(3)), sample(id, observation_size))
    earth.lacking.push(RangeSet.of(range(0, observation_size)))
    for index, page in copy Memory.written[..observation_size / page_size] {
      if not rng.chance(0.3) { continue }
      Memory.unreadable.add(page)
      earth.lacking[id].remove(range(index * page_size, (index + 1) * page_size))
    }
  }

  (pass_size, frame_size, delay) = (2 + rng.below(6), 24 + rng.below(80), rng.below(3))

  // The timeout may be shorter than the time between passes, or than a receipt takes. But then the
  // crowd would be sent twice, and would rightly take the whole link.
  timeout = rng.below(6) + if trouble == :crowding { delay } else { 0 }
  one_frame = sample(0, min(frame_size, page_size))
  for hour in 0..3000 {
    now = start + 1h * hour
    if trouble is :backlog | :crowding {
      for _ in 0..if trouble == :backlog { pass_size + 1 } else { pass_size - 1 } {
        _ = store.record(if trouble == :backlog { 0 } else { 9 }, one_frame) catch :full { break }
      }
    }

    // The link drops frames and receipts for 20 hours, and then gets better.
    chance_of_loss = if hour < 20 { 0.3 } else { 0.0 }
    var frames = take_pass(edit store, pass_size, frame_size, now)
    frames.retain(frame => frame.id >= earth.lacking.size or not rng.chance(chance_of_loss))
    uplink[hour + delay] = earth.answer(u32(hour), frames)
    if earth.lacking.all(bytes => bytes.is_empty()) { break }

    if uplink.swap_remove(hour) is some(receipt) and not rng.chance(chance_of_loss) {
      receive_without_waste(edit store, receipt)
    }

    if trouble == :resets { store = Store.open() }
    if trouble == :trickle {
      _ = store.record(0, "x") catch :full {}
    }

    _ = store.resend_unanswered(now - 1h * timeout)
  }

  expect earth.lacking.all(bytes => bytes.is_empty())
  expect store.losses() == []
}
