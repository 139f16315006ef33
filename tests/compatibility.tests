// The bytes that are saved, and the stores that earlier versions left in flight.

import crc
import ../core/change { Change }
import ../core/journal
import ../core/layout
import ../core/wire { Writer }
import ../device { Memory }
import ../downlink { Plan, Range, Receipt, Status, Store }
import ../simulated { SimulatedMemory }
import ./helpers {
  data_page, holdings, large_memory, large_plan, new_memory, range, sample, send_all, shared_plan,
  small_plan, span, start,
}

// If this fails, stores that are already in flight may no longer open. A change to the format needs
// a new version in the label, and a way to read the old one.
test "the saved format hasn't changed" with Memory = new_memory() {
  var store = Store.format(small_plan)
  for id in 0..5 {
    _ = store.record(9, sample(id, 200))
    store.set_priority(id, u8(id))  // So the next doesn't reuse pages that the last write freed.
  }

  _ = send_all(edit store, now: start + 1h)
  _ = store.receive(Receipt { number: 5, confirmed: [span(4, 9, 140)], missing: [span(3, 1, 2)] })
  store.set_priority(4, 0)
  _ = store.resend_unanswered(start + 1h)
  store.acknowledge_losses(0)

  expect crc.crc32c(0, Memory.contents) == 3316116704
}

test "the saved format of a store with instruments hasn't changed" with Memory = large_memory() {
  var store = Store.format(Plan { ..shared_plan, journal_pages: 4 })
  store.set_limit(1, 10)
  expect store.record(50, sample(0, 5000), instrument: 1) == 0
  expect store.record(20, sample(1, 100), instrument: 2) == 1
  expect store.record(60, sample(2, 5000), instrument: 1, replaces: 0) == 2
  _ = store.set_priority_of(2, 30)
  store.set_limit(0, 7)
  expect store.record(5, sample(3, 10), instrument: 0) == 3
  _ = store.set_priority_of(1, 70)
  expect data_page(0) == 107
  expect crc.crc32c(0, Memory.contents[..data_page(0) * 4096]) == 375_913_230

  store = Store.open()
  expect store.ids() == [1, 2, 3]
  expect store.ids().filter_map(id => store.status(id)?.priority) == [30, 70, 5]
  expect List.filled_by(3, named => store.usage(u8(named)).limit) == [some(7), some(10), none]
  expect store.losses().map(loss => (loss.id, loss.lost, loss.displaced_by))
    == [(0, [range(0, 5000)], 2)]
}

// The memory of a store that the first version left. It must never be written again.
const in_flight: [u8] = embed "dlk1.bin"

test "a store that's already in flight opens, and carries on" with Memory = new_memory() {
  Memory.contents = copy in_flight
  var store = Store.open()
  expect store.ids() == [3, 4] and store.free_bytes() == 256
  expect store.losses().map(loss => (loss.number, loss.id, loss.lost, loss.displaced_by))
    == [(1, 1, [range(0, 200)], 3), (2, 2, [range(0, 200)], 4)]

  expect store.receive(Receipt { number: 5 }) == :repeated
  expect store.record(2, sample(5, 10)) == 5
  expect send_all(edit store).map(frame => frame.span())
    == [span(3, 0, 200), span(5, 0, 10), span(4, 0, 9), span(4, 140, 200)]
}

test "a store that's already in flight has no instruments" with Memory = new_memory() {
  Memory.contents = copy in_flight
  var store = Store.open()
  whole = [range(0, 200)]
  ends = [range(0, 9), range(140, 200)]
  expect store.status(3) == Status { priority: 3, size: 200, unconfirmed: whole, due: whole }
  expect store.status(4) == Status { priority: 0, size: 200, unconfirmed: ends, due: ends }
  expect store.losses().map(loss => loss.instrument) == [none, none]

  expect store.record(2, sample(5, 10), instrument: 0) fails :no_such_instrument(0)
  expect store.record(2, sample(5, 10)) == 5
  expect holdings(Store.open()) == holdings(store)
}

test "a store that's already in flight can replace what it holds" with Memory = new_memory() {
  Memory.contents = copy in_flight
  var store = Store.open()
  expect store.record(1, sample(5, 10), replaces: 4) == 5

  store = Store.open()
  expect store.losses()[2..].map(loss => (loss.id, loss.lost, loss.displaced_by))
    == [(4, [range(0, 9), range(140, 200)], 5)]

  expect send_all(edit store).map(frame => frame.span()) == [span(3, 0, 200), span(5, 0, 10)]
}

// Replays a receipt that an earlier version saved with no splits left, and returns what's due.
fn due_after_replaying(saved: Receipt) -> List<Range>? {
  var store = Store.format(Plan { ..small_plan, max_splits: 0 })
  _ = store.record(1, sample(0, 200))
  _ = send_all(edit store)
  store.flush()

  var entry = Writer.new(), found = journal.recover(layout.read_label().areas)
  Change.received(saved).encode(edit entry)
  found.journal.append(entry.bytes)
  Store.open().status(0)?.due
}

test "a report that a store in flight widened at max_splits replays as it was made"
    with Memory = new_memory() {
  saved = Receipt { number: 0, missing: [span(0, 0, 10), span(0, 50, 60)] }
  expect due_after_replaying(saved) == [range(0, 60)]
}

test "a report that a store in flight followed despite a skipped confirmation replays in full"
    with Memory = new_memory() {
  saved = Receipt { number: 0, confirmed: [span(0, 10, 60)], missing: [span(0, 0, 60)] }
  expect due_after_replaying(saved) == [range(0, 60)]
}

test "a plan with no instruments has as much room as ever" with Memory = large_memory() {
  expect Store.format(large_plan).free_bytes() == 3_649_536
}

test "a plan with instruments has as much room as ever" with Memory = large_memory() {
  expect Store.format(shared_plan).free_bytes() == 889 * 4096
}

test "each size of loss log leaves as much room as ever"
    with Memory = SimulatedMemory.new(4096, 32_768) {
  set_time_limit(120s)
  (max_losses, pages) = each((none, 23_419), (some(u32(8192)), 23_419), (some(4096), 23_489))
  store = Store.format(Plan { largest_observation: 32 << 20, max_losses })
  expect store.free_bytes() == pages * 4096
  expect Store.open().free_bytes() == pages * 4096
}
