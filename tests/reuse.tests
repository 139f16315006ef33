// Damage may undo the last write, and bring back an observation that had gone. Its pages mustn't
// have been used for another by then.

import random { Rng }
import ../core/layout
import ../device { Memory }
import ../downlink { Plan, Receipt, Store }
import ../simulated { SimulatedMemory }
import ./helpers {
  add, data_page, data_pages, fill, holdings, journal_page, large_memory, page_size, random_tear,
  sample, send, send_all, shared_plan, small_plan, span, start,
}
import ./worn { WornMemory }

with Memory = large_memory()

type Departure = replaced | evicted | confirmed

test "an observation that damage brings back isn't sent with a later one's bytes" {
  departure = each(Departure.all)
  var store = Store.format(shared_plan)
  _ = add(edit store, 50, 16, instrument: 0)
  fill(edit store, priority: if departure == :evicted { 55 } else { 1 }, size: 65_536)

  match departure {
    :replaced => { _ = add(edit store, 60, 16, instrument: 0, replaces: 0) }
    :evicted => { _ = add(edit store, 60, 16, instrument: 0) }
    :confirmed => {
      _ = store.receive(Receipt { number: 0, confirmed: [span(0, 0, 65_536)] })
      store = Store.open()
    }
  }

  expect store.status(0) is none
  Memory.cut_power_after(each(0..4), :untouched)
  _ = add(edit store, 70, 16, instrument: 1) catch :memory_failed {}
  Memory.restore_power()

  // Damages the entry that id 0 went in, or the next.
  Memory.contents[journal_page(each(5, 6)) * 4096 + 21] ^= 1

  store = Store.open() catch :damaged { return }
  _ = send_all(edit store, 65_536)  // This checks each frame's bytes.
}

test "record writes one more page just if it reuses one that the last write freed" {
  var store = Store.format(shared_plan)
  if each(false, true) { store = Store.open() }
  written = Memory.pages_written
  _ = add(edit store, 1, 16, instrument: 0)
  expect Memory.pages_written - written == 17

  // The next 16 pages are the spare ones, and the 16 after those are id 0's.
  fill(edit store, priority: 9, size: 65_536)

  (pages, is_followed, is_reset) = (each(1, 16), each(false, true), each(false, true))
  _ = add(edit store, 2, pages)
  if is_followed { store.set_limit(1, 5) }
  if is_reset { store = Store.open() }  // The search for a page then starts from id 0's.
  before = Memory.pages_written
  _ = store.record(9, "x")
  expect Memory.pages_written - before
    == if (pages == 16 or is_reset) and not is_followed { 3 } else { 2 }
}

test "record writes just one more page if bad pages drive it to freed ones, though it then fails"
    with Memory = WornMemory.new(4096, 1024) {
  var store = Store.format(shared_plan)
  fill(edit store, priority: 9, size: 4096, room_left: 20 * 4096)
  _ = store.receive(Receipt { number: 0, confirmed: [span(0, 0, 4096), span(1, 0, 4096)] })

  for page in data_page(0)..data_pages().end { Memory.unwritable.add(page) }
  Memory.written.clear()
  expect store.record(9, "x") fails :memory_failed
  expect Memory.written.size == 1 and holdings(Store.open()) == holdings(store)
}

// Damages each record in turn, and then sends all that's held. `send_all` checks the bytes.
fn expect_own_bytes_whatever_rots(chip: SimulatedMemory, edit rng: Rng) {
  areas = with Memory = copy chip { layout.read_label().areas }
  pages = List.filled_by(areas.entries.page_count, n => areas.entries.first_page + n)
  for page in pages + areas.slots.map(slot => slot.first_page) {
    var rotted = copy chip
    rotted.contents[page * page_size + rng.below(24)] ^= 1
    with Memory = edit rotted {
      var store = Store.open() catch :damaged | :not_formatted { continue }
      _ = store.resend_unanswered(start)
      _ = send_all(edit store)
    }
  }
}

// Confirms some or all of an observation. It may be repeated, to make an entry of several pages.
fn random_receipt(edit rng: Rng, store: Store, number: u32) -> Receipt {
  id = rng.choice(store.ids()) else return Receipt { number }
  size = store.status(id)?.size else panic("it's held")
  confirmed = span(id, if rng.chance(0.7) { 0 } else { rng.below(size) }, size)
  Receipt {
    number,
    confirmed: List.filled(1 + if rng.chance(0.3) { rng.below(50) } else { 0 }, confirmed),
  }
}

test "whichever record rots, after any resets, an id is only sent with its own bytes" (seed: u32)
    with Memory = WornMemory.new(page_size, 50) {
  set_time_limit(120s)
  var rng = random.new(seed), next_id = 0
  var store = Store.format(Plan { ..small_plan, journal_pages: u32(rng.below(6)) })
  for step in 0..60 {
    // A page that won't take a write makes `record` turn to pages that it hadn't planned on.
    Memory.unwritable.clear()
    for _ in 0..rng.below(4) {
      Memory.unwritable.add(data_page(rng.below(data_pages().size())))
    }

    if rng.chance(0.3) {
      Memory.chip.cut_power_after(rng.below(4), random_tear(edit rng))
    }

    {
      match rng.below(8) {
        0..=4 => {
          replaces = if rng.chance(0.3) { rng.choice(store.ids()) } else { none }
          bytes = sample(next_id, 1 + rng.below(4 * page_size))
          _ = store.record(u8(step), bytes, replaces: replaces) catch :loss_log_full {
            store.acknowledge_losses(store.losses()[store.losses().size - 1].number)
          }
        }
        5 | 6 => {
          _ = store.receive(random_receipt(edit rng, store, u32(step)))
        }
        else => { _ = send(edit store, 100) }
      }
    } catch :memory_failed {}

    was_cut = not Memory.chip.is_powered
    Memory.chip.restore_power()
    if was_cut or rng.chance(0.1) { store = Store.open() }
    if store.status(next_id) is not none { next_id += 1 }
    expect_own_bytes_whatever_rots(Memory.chip, edit rng)
  }
}
