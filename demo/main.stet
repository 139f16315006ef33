// A week in the life of a probe that's four light-hours away. For three days it gathers more than
// it can send, over a link that drops frames, and its power fails now and then. Its three
// instruments each have a part of every pass, and a limit keeps one from crowding out the pictures.

import downlink { Fault, Frame, Instrument, Plan, Priority, Receipt, Refusal, Store }
import random { Rng }
import downlink/device { Memory }
import downlink/simulated { SimulatedMemory }
import ./earth { Station }

const light_hours = 4
const flyby_hours = 72
const frames_an_hour = 40
const frame_size = 1024

// `frames` is its part of each hour's pass, and `limit` is in pages.
table Sensor   | number: Instrument | priority: Priority | size: Size | frames: Int | limit: Size? {
  magnetometer | 0                  | 200                | 6_000      | 8           | none
  spectrometer | 1                  | 100                | 20_000     | 12          | 90
  camera       | 2                  | 50                 | 60_000     | 16          | none
}

data Tally { recorded: Int = 0, refused: Int = 0, evicted: Int = 0, resets: Int = 0 }

type Mission {
  rng: Rng = random.new(1977),
  station: Station = Station.new(),
  // What arrives at each end, by the hour.
  frames: Map<Int, List<Frame>> = Map(),
  receipts: Map<Int, List<Receipt>> = Map(),
  tally: Tally = Tally {},
}

fn Mission.run_earth(edit self, hour: Int) {
  for frame in @frames.swap_remove(hour) else [] { @station.hear(frame) }

  // Each receipt is sent twice, an hour apart, since the uplink is no better than the downlink.
  receipt = @station.next_receipt()
  for arrival in hour + light_hours..hour + light_hours + 2 {
    if @rng.chance(0.9) { @receipts.get_or_insert(arrival, []).push(receipt) }
  }
}

fn Mission.run_probe(edit self, edit store: Store, hour: Int) {
  now = Moment.epoch() + 1h * hour
  for receipt in @receipts.swap_remove(hour) else [] { _ = store.receive(receipt) }
  _ = store.resend_unanswered(now - 1h * (2 * light_hours + 2))
  if hour < flyby_hours { @observe(edit store) }

  // A real probe would send its losses to Earth, and acknowledge them when Earth replies.
  if store.losses().last()?.number is some(last) {
    @tally.evicted = last + 1
    store.acknowledge_losses(last)
  }

  for frame in send_pass(edit store, now) {
    if @rng.chance(0.95) { @frames.get_or_insert(hour + light_hours, []).push(frame) }
  }

  store.flush()
}

// Each instrument has its part, and then the most valuable data has what's left. A frame that can't
// be read uses up neither.
fn send_pass(edit store: Store, now: Moment) -> List<Frame> {
  var sent = List<Frame>(), buffer = [u8(0); frame_size]
  for sensor in Sensor.all {
    end_of_part = sent.size + sensor.frames
    while sent.size < end_of_part {
      next = store.next_frame_of(sensor.number, edit buffer, now) catch Fault.unreadable(_) {
        continue
      }

      sent.push(next else break)
    }
  }

  while sent.size < frames_an_hour {
    next = store.next_frame(edit buffer, now) catch :unreadable(_) { continue }
    sent.push(next else break)
  }

  sent
}

fn Mission.observe(edit self, edit store: Store) {
  for sensor in Sensor.all {
    bytes = @rng.bytes(sensor.size)
    id = store.record(sensor.priority, bytes, sensor.number) catch Refusal.full
        | Refusal.over_limit {
      @tally.refused += 1
      continue
    }

    @tally.recorded = id + 1
  }
}

// Operators have spotted a plume, and want the pictures so far before anything else.
fn promote_pictures(edit store: Store) {
  count = store.set_priority_of(Sensor.camera.number, 255)
  Console.print("      {count} pictures are raised to the top priority")
}

fn report(hour: Int, store: Store, tally: Tally) {
  held = store.ids().size
  confirmed = tally.recorded - tally.evicted - held
  columns = [hour, tally.recorded, tally.refused, tally.evicted, confirmed, held, tally.resets]
  pages = Sensor.all.map(sensor => "{store.usage(sensor.number).pages}").join("/")
  Console.print(columns.map(n => "{n}".pad_start(10)).join("").trim_prefix("      ") + "  {pages}")
}

fn new_store() -> Store {
  var store = Store.format(Plan { largest_observation: 64 << 10, instruments: 3 })
  for sensor in Sensor.all { store.set_limit(sensor.number, sensor.limit) }
  store
}

fn main() {
  var memory = SimulatedMemory.new(page_size: 4096, page_count: 512), mission = Mission {}
  var store = with Memory = edit memory { new_store() }

  Console.print(
    "hour  recorded   refused   evicted confirmed  on board    resets  pages by instrument"
  )
  for hour in 0..7 * 24 {
    if hour % 29 == 20 {
      memory.cut_power_after(mission.rng.below(3), :mixed(u8(hour)))
    }

    mission.run_earth(hour)
    with Memory = edit memory {
      if hour == 40 { promote_pictures(edit store) }
      mission.run_probe(edit store, hour) catch Fault.memory_failed { mission.tally.resets += 1 }
    }

    if not memory.is_powered {
      memory.restore_power()
      store = with Memory = edit memory { Store.open() }
    }

    if hour % 12 == 11 { report(hour + 1, store, mission.tally) }
  }
}
