// A week in the life of a probe that's four light-hours away. For three days it gathers more than
// it can send, over a link that drops frames, and its power fails now and then.

import downlink { Fault, Frame, Plan, Priority, Receipt, Refusal, Store }
import random { Rng }
import downlink/device { Memory }
import downlink/simulated { SimulatedMemory }
import ./earth { Station }

const light_hours = 4
const flyby_hours = 72
const frames_an_hour = 40
const frame_size = 1024

table Instrument | priority: Priority | size: Size {
  magnetometer   | 200                | 6_000
  spectrometer   | 100                | 20_000
  camera         | 50                 | 60_000
}

data Tally { recorded: Int = 0, refused: Int = 0, evicted: Int = 0, resets: Int = 0 }

type Mission {
  rng: Rng = random.new(1977),
  station: Station = Station.new(),
  // What arrives at each end, by the hour.
  frames: Map<Int, List<Frame>> = Map(),
  receipts: Map<Int, List<Receipt>> = Map(),
  tally: Tally = Tally {},
}

fn Mission.run_earth(edit self, hour: Int) {
  for frame in @frames.swap_remove(hour) else [] { @station.hear(frame) }

  // Each receipt is sent twice, an hour apart, since the uplink is no better than the downlink.
  receipt = @station.next_receipt()
  for arrival in hour + light_hours..hour + light_hours + 2 {
    if @rng.chance(0.9) { @receipts.get_or_insert(arrival, []).push(receipt) }
  }
}

fn Mission.run_probe(edit self, edit store: Store, hour: Int) {
  now = Moment.epoch() + 1h * hour
  for receipt in @receipts.swap_remove(hour) else [] { _ = store.receive(receipt) }
  _ = store.resend_unanswered(now - 1h * (2 * light_hours + 2))
  if hour < flyby_hours { @observe(edit store) }

  // A real probe would send its losses to Earth, and acknowledge them when Earth replies.
  if store.losses().last()?.number is some(last) {
    @tally.evicted = last + 1
    store.acknowledge_losses(last)
  }

  var buffer = [u8(0); frame_size]
  for _ in 0..frames_an_hour {
    frame = store.next_frame(edit buffer, now) else break
    if @rng.chance(0.95) { @frames.get_or_insert(hour + light_hours, []).push(frame) }
  }

  store.flush()
}

fn Mission.observe(edit self, edit store: Store) {
  for instrument in Instrument.all {
    id = store.record(instrument.priority, @rng.bytes(instrument.size)) catch Refusal.full {
      @tally.refused += 1
      continue
    }

    @tally.recorded = id + 1
  }
}

// Operators have spotted a plume, and want the newest picture before anything else.
fn promote_newest_picture(edit store: Store) {
  id = store.ids().last_where(id => store.status(id)?.size == Instrument.camera.size) else return
  store.set_priority(id, 255)
  Console.print("      picture {id} is raised to the top priority")
}

fn report(hour: Int, store: Store, tally: Tally) {
  held = store.ids().size
  confirmed = tally.recorded - tally.evicted - held
  columns = [hour, tally.recorded, tally.refused, tally.evicted, confirmed, held, tally.resets]
  Console.print(columns.map(n => "{n}".pad_start(10)).join("").trim_prefix("      "))
}

fn main() {
  var memory = SimulatedMemory.new(page_size: 4096, page_count: 512), mission = Mission {}
  var store = with Memory = edit memory { Store.format(Plan { largest_observation: 64 << 10 }) }

  Console.print("hour  recorded   refused   evicted confirmed  on board    resets")
  for hour in 0..7 * 24 {
    if hour % 29 == 20 {
      memory.cut_power_after(mission.rng.below(3), :mixed(u8(hour)))
    }

    mission.run_earth(hour)
    with Memory = edit memory {
      if hour == 40 { promote_newest_picture(edit store) }
      mission.run_probe(edit store, hour) catch Fault.memory_failed { mission.tally.resets += 1 }
    }

    if not memory.is_powered {
      memory.restore_power()
      store = with Memory = edit memory { Store.open() }
    }

    if hour % 12 == 11 { report(hour + 1, store, mission.tally) }
  }
}
