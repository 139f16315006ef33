// Times each call on a full 1 GiB memory, with observations of one page and of 16 MiB, and then
// the calls that name an instrument.

import downlink { Plan, Receipt, Span, Store }
import random
import downlink/device { Memory }
import downlink/simulated { SimulatedMemory }

const page_size = 4096
const frame_size = 1024

// Prints the time for each call. `work` returns how many it made.
fn measure<E>(name: Str, work: fn() -> Int fails E) fails E {
  start = Clock.monotonic()
  calls = work()
  elapsed = Clock.monotonic() - start
  each = (F64(elapsed.micros()) / F64(calls)).to_fixed(2)
  Console.print(
    "  {name.pad_end(22)}{calls.with_commas().pad_start(10)} calls{each.pad_start(11)} us each"
  )
}

fn run(size: Size) {
  var rng = random.new(1), store = Store.format(Plan { largest_observation: 16 << 20 })
  bytes = rng.bytes(size)
  count = store.free_bytes() / size
  Console.print("{count.with_commas()} observations of {size.with_commas()} bytes")

  measure("record", () => {
    for _ in 0..count { _ = store.record(u8(rng.below(200)), bytes) }
    count
  })

  measure("record with eviction", () => {
    for _ in 0..count / 2 {
      _ = store.record(u8(200 + rng.below(56)), bytes)
      if store.losses().size == 1000 { store.acknowledge_losses(store.losses()[999].number) }
    }

    count / 2
  })

  var spans = List<Span>(), buffer = [u8(0); frame_size]
  measure("next_frame", () => {
    while store.next_frame(edit buffer, Clock.now()) is some(frame) { spans.push(frame.span()) }
    spans.size
  })

  measure("resend_unanswered", () => {
    _ = store.resend_unanswered(Clock.now())
    1
  })

  measure("open", () => {
    store = Store.open()
    1
  })

  measure("receive of 64 frames", () => {
    for number, batch in spans.chunks(64) {
      // Every other frame comes first, so that the range lists are split and then joined.
      confirmed = batch.sorted_by(span => span.offset / frame_size % 2)
      _ = store.receive(Receipt { number: u32(number), confirmed })
    }

    spans.size.ceil_div(64)
  })

  if not store.ids().is_empty() { panic("every frame was confirmed") }
}

// Replaces each observation in a full store with one of the same size.
fn run_replacements(size: Size) {
  var rng = random.new(1), store = Store.format(Plan { largest_observation: 16 << 20 })
  bytes = rng.bytes(size)
  count = store.free_bytes() / size
  for _ in 0..count { _ = store.record(u8(rng.below(200)), bytes) }

  measure("record, replacing", () => {
    for id in 0..count {
      _ = store.record(u8(200 + rng.below(56)), bytes, replaces: id)
      if store.losses().size == 1000 { store.acknowledge_losses(store.losses()[999].number) }
    }

    count
  })

  if store.ids().size != count { panic("each took the place of just one") }
}

// Instrument 0 fills nearly all of the store. The others hold a little, of lower priority.
fn run_instruments() {
  var rng = random.new(1)
  var store = Store.format(Plan { largest_observation: 16 << 20, instruments: 64 })
  bytes = rng.bytes(page_size)
  for n in 0..63 * 100 { _ = store.record(0, bytes, instrument: u8(1 + n % 63)) }
  count = store.free_bytes() / page_size
  Console.print("{count.with_commas()} observations of one instrument, and 100 of each of 63 more")

  measure("record", () => {
    for _ in 0..count {
      _ = store.record(u8(1 + rng.below(199)), bytes, instrument: 0)
    }

    count
  })

  store.set_limit(0, count)
  measure("record at the limit", () => {
    for _ in 0..count / 2 {
      _ = store.record(u8(200 + rng.below(56)), bytes, instrument: 0)
      if store.losses().size == 1000 { store.acknowledge_losses(store.losses()[999].number) }
    }

    count / 2
  })

  var buffer = [u8(0); frame_size]
  measure("next_frame_of, others", () => {
    var frames = 0
    for other in 1..64 {
      while store.next_frame_of(u8(other), edit buffer, Clock.now()) is not none { frames += 1 }
    }

    frames
  })

  for (name, instrument) in [("most", u8(0)), ("100", 1)] {
    measure("usage, {name}", () => {
      if store.usage(instrument).observations == 0 { panic("every instrument holds some") }
      1
    })

    measure("set_priority_of, {name}", () => {
      _ = store.set_priority_of(instrument, 255)
      1
    })
  }

  measure("open", () => {
    store = Store.open()
    1
  })
}

fn main() {
  for size in [page_size, 16 << 20] {
    var memory = SimulatedMemory.new(page_size, 1 << 18)
    with Memory = edit memory { run(size) }
    Console.print("  {memory.pages_written.with_commas()} pages written")
    with Memory = edit memory { run_replacements(size) }
  }

  with Memory = SimulatedMemory.new(page_size, 1 << 18) { run_instruments() }
}
