// Runs README.md's way to divide a pass.

import random
import ../device { Memory }
import ../downlink { Frame, Instrument, Receipt, Store }
import ./helpers { data_page, sample, shared_plan, span, start }
import ./worn { WornMemory }

with Memory = WornMemory.new(4096, 1024)

port Radio {
  send(frame: Frame)
}

fn transmit(frame: Frame, _bytes: [u8]) { Radio.send(frame) }

const spectrometer: Instrument = 0
const camera: Instrument = 1

// Of a pass of 40 frames, the camera has at least 25 and the spectrometer 10, if they can use them.
// A frame that can't be read uses up neither a part nor the pass.
fn send_pass(edit store: Store, now: Moment) {
  var buffer = [u8(0); 1024], left = 40
  for (instrument, part) in [(camera, 25), (spectrometer, 10)] {
    var sent = 0
    while sent < part {
      next = store.next_frame_of(instrument, edit buffer, now) catch :unreadable(_) { continue }
      frame = next else break
      transmit(frame, buffer[..frame.size])
      sent += 1
    }

    left -= sent
  }

  while left > 0 {
    next = store.next_frame(edit buffer, now) catch :unreadable(_) { continue }
    frame = next else break
    transmit(frame, buffer[..frame.size])
    left -= 1
  }

  store.flush()
}

const readme: [u8] = embed "../README.md"
const these_tests: [u8] = embed "pass.tests"

test "this file's send_pass is README.md's" {
  from = readme.find_bytes("const spectrometer") else panic("README.md has the example")
  expect these_tests.contains(readme[from..].cut_bytes("```").0)
}

fn frames_since(count: Size) -> List<Frame> {
  Radio.send.calls[count..].map(call => call.args.frame)
}

test "the camera has its 25 frames though its first 17 pages can't be read" {
  var store = Store.format(shared_plan)
  for id in 0..10 { _ = store.record(50, sample(id, 65_536), camera) }
  for id in 10..20 { _ = store.record(100, sample(id, 65_536), spectrometer) }
  for n in 0..17 { Memory.unreadable.add(data_page(n)) }

  for number in 0..31 {
    before = Radio.send.calls.size
    send_pass(edit store, start)
    frames = frames_since(before)
    if number < 22 {
      expect frames.count(frame => frame.instrument == camera) == 25
      expect frames.count(frame => frame.instrument == spectrometer) == 15
    }

    confirmed = frames.map(frame => frame.span())
    missing = [span(0, 0, 65_536), span(1, 0, 4096)]
    _ = store.receive(Receipt { number: u32(number), confirmed, missing })
  }

  expect Set.of(frames_since(0).map(frame => (frame.id, frame.offset))).size == 1212
}

test "each instrument has its part and the pass is full, if there's that much to read" (seed: u32) {
  set_time_limit(120s)
  var rng = random.new(seed), store = Store.format(shared_plan)
  var readable = [0; 3], page = data_page(0)
  for instrument in 0..3 {
    for _ in 0..rng.below(16) {
      _ = store.record(u8(rng.below(3)), sample(0, 4096), u8(instrument))
      if rng.chance(0.4) { Memory.unreadable.add(page) } else { readable[instrument] += 4 }
      page += 1
    }
  }

  send_pass(edit store, start)
  frames = frames_since(0)
  expect frames.count(frame => frame.instrument == camera) >= min(readable[camera], 25)
  expect frames.count(frame => frame.instrument == spectrometer) >= min(readable[spectrometer], 10)
  expect frames.size == min(readable.sum(), 40)
}
