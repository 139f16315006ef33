// Damage may undo the last write, and bring back an observation that had gone. Its pages mustn't
// have been used for another by then.

import ../device { Memory }
import ../downlink { Id, Instrument, Priority, Receipt, Store }
import ./helpers { large_memory, shared_plan, span, start }

with Memory = large_memory()

fn add(
  edit store: Store,
  letter: u8,
  priority: Priority,
  instrument: Instrument,
  replaces: Id? = none,
) {
  _ = store.record(priority, List.filled(65_536, letter), instrument, replaces)
}

type Departure = replaced | evicted | confirmed

test "an observation that damage brings back isn't sent with a later one's bytes" {
  departure = each(Departure.all)
  var store = Store.format(shared_plan)
  add(edit store, 'R', 50, 0)
  while store.free_bytes() > 0 {
    priority = if departure == :evicted { u8(55) } else { 1 }
    _ = store.record(priority, List.filled(min(store.free_bytes(), 65_536), u8(0)))
  }

  match departure {
    :replaced => add(edit store, 'C', 60, 0, replaces: 0)
    :evicted => add(edit store, 'C', 60, 0)
    :confirmed => {
      _ = store.receive(Receipt { number: 0, confirmed: [span(0, 0, 65_536)] })
      store = Store.open()
    }
  }

  expect store.status(0) is none
  Memory.cut_power_after(each(0..4), :untouched)
  add(edit store, 'S', 70, 1) catch :memory_failed {}
  Memory.restore_power()
  Memory.contents[each(6, 7) * 4096 + 21] ^= 1  // The entry that id 0 went in, or the next.

  store = Store.open() catch :damaged { return }
  var buffer = List.filled(65_536, u8(0))
  while store.next_frame(edit buffer, start) is some(frame) {
    if frame.id == 0 { expect buffer[..frame.size].count(byte => byte != 'R') == 0 }
  }
}
