// Runs random missions on the store and on the model, with power cuts in the middle of writes,
// and with data pages that go bad.

import random { Rng }
import ../core/journal
import ../core/layout
import ../device { Memory }
import ../downlink { Id, Instrument, Plan, Priority, Range, Receipt, Refusal, Span, Store }
import ./helpers {
  data_pages, page_size, random_instrument, random_limit, random_tear, sample, send, small_plan,
  span, start,
}
import ./model { Model, Recorded, Sent, Wear }
import ./worn { WornMemory }

with Memory = WornMemory.new(page_size, 90)

// The model has no limit on ranges or gaps, so these are more than a mission can use.
const roomy_plan = Plan { ..small_plan, max_splits: 200, max_receipt_gaps: 40 }

type Call =
  | record(Priority, Size, Instrument?, Id?)
  | send(Size, Moment, Instrument?)
  | receive(Receipt)
  | resend(Moment)
  | set_priority(Id, Priority)
  | revise(Instrument, Priority)
  | set_limit(Instrument, Size?)
  | acknowledge(Size)
  | flush

fn random_spans(edit rng: Rng, expected: Model) -> List<Span> {
  var spans = List<Span>()
  for _ in 0..rng.below(4) {
    if rng.chance(0.05) {
      // This is garbled if its id is yet to come, or if it's too long.
      spans.push(span(max(expected.next_id - rng.below(3), 0), 0, rng.below(4 * page_size)))
    } else if rng.choice(expected.losses) is some(loss) and rng.chance(0.1) {
      spans.push(span(loss.id, 0, loss.size))
    } else if rng.choice(expected.items) is some(item) {
      // Stretching past both ends makes whole observations and their edges common.
      ends =
        List.filled_by(2, _ => (rng.below(item.bytes.size + 80) - 40).clamp(0, item.bytes.size))
      spans.push(span(item.id, min(ends[0], ends[1]), max(ends[0], ends[1])))
    }
  }

  spans
}

// Most replace nothing. The rest name an observation that's held, or any id up to the next.
fn random_recording(
  edit rng: Rng,
  priority: Priority,
  instrument: Instrument?,
  expected: Model,
) -> Call {
  size = 1 + rng.below(4 * page_size)
  if rng.chance(0.3) and rng.choice(expected.items) is some(item) {
    return :record(priority, size, item.instrument, item.id)
  }

  replaces = if rng.chance(0.15) { some(rng.below(expected.next_id + 1)) } else { none }
  :record(priority, size, instrument, replaces)
}

fn random_call(edit rng: Rng, plan: Plan, expected: Model, now: Moment) -> Call {
  instrument = random_instrument(edit rng, plan)
  priority = [u8(0), 1, 2, 255][rng.below(4)]
  if instrument is some(named) {
    if rng.chance(0.05) { return :revise(named, priority) }
    if rng.chance(0.08) { return :set_limit(named, random_limit(edit rng)) }
  }

  match rng.below(20) {
    0..=5 => random_recording(edit rng, priority, instrument, expected)
    6..=12 => :send(1 + rng.below(150), now, instrument)
    13..=15 => :receive(Receipt {
      number: u32(rng.below(40)),
      confirmed: random_spans(edit rng, expected),
      missing: random_spans(edit rng, expected),
    })
    16 => :resend(now - 1m * rng.below(20))
    17 => if rng.choice(expected.items) is some(item) {
      :set_priority(item.id, priority)
    } else {
      :flush
    }
    18 => if rng.choice(expected.losses) is some(loss) { :acknowledge(loss.number) } else { :flush }
    else => :flush
  }
}

// The model goes first, so that it has the whole change even if the store's power is cut.
fn make(call: Call, edit store: Store, edit expected: Model, wear: Wear) {
  match call {
    :record(priority, size, instrument, replaces) => {
      bytes = sample(expected.next_id, size)
      outcome = expected.record(priority, size, instrument, replaces, wear)
      given = Recorded.stored(store.record(priority, bytes, instrument, replaces)) catch problem {
        match problem {
          Refusal(why) => :refused(why)
          :memory_failed if Memory.chip.is_powered => :memory_failed
          else => fail problem
        }
      }

      expect given == outcome
    }
    :send(limit, now, only) => {
      outcome = expected.send(limit, now, only, wear)
      given = (send(edit store, limit, now, only).map(frame => Sent.frame(frame))
          else :nothing) catch :unreadable(id) {
        Sent.unreadable(id)
      }

      expect given == outcome
    }
    :receive(receipt) => {
      outcome = expected.receive(receipt)
      given = some(store.receive(receipt)) catch :no_such_observation(_) | :beyond_end(_) { none }
      expect given == outcome
    }
    :resend(cutoff) => {
      expected.resend(cutoff)
      _ = store.resend_unanswered(cutoff)
    }
    :set_priority(id, priority) => {
      expected.set_priority(id, priority)
      store.set_priority(id, priority)
    }
    :revise(instrument, priority) => {
      count = expected.revise(instrument, priority)
      given = store.set_priority_of(instrument, priority)
      expect given == count
    }
    :set_limit(instrument, pages) => {
      expected.set_limit(instrument, pages)
      store.set_limit(instrument, pages)
    }
    :acknowledge(through) => {
      expected.losses.retain(loss => loss.number > through)
      store.acknowledge_losses(through)
    }
    :flush => store.flush()
  }
}

fn agrees(store: Store, expected: Model) -> Bool {
  store.ids() == expected.items.map(item => item.id)
    and store.losses() == expected.losses
    and store.free_bytes() == expected.free_pages() * page_size
    and expected.items.all(item => store.status(item.id) == item.status())
}

// Changes just when a write takes effect, which tells the test whether a torn one did.
fn saved_records() -> (List<u8>, List<List<u8>>) {
  found = journal.recover(layout.read_label().areas)
  (found.checkpoint, found.entries)
}

// Makes a few pages go bad, side by side, and now and then makes them all good again.
fn wear_out(edit bad: Set<Int>, edit rng: Rng, pages: Range) {
  if rng.chance(0.1) { bad.clear() }
  first = pages.start + rng.below(pages.size())
  for page in first..min(first + 1 + rng.below(3), pages.end) { bad.add(page) }
}

// `homes` has the pages that each observation was written to.
fn wear_on(pages: Range, expected: Model, homes: Map<Id, List<Int>>) -> Wear {
  var taken = copy Memory.unwritable, unreadable = Set<(Id, Int)>()
  for item in expected.items {
    for index, is_owed in item.pages_owed() {
      page = homes[item.id][index]
      if is_owed { taken.add(page) }
      if Memory.unreadable.has(page) { unreadable.add((item.id, index)) }
    }
  }

  Wear { good_free_pages: pages.size() - taken.size, unreadable }
}

test "a mission agrees with the model, and a reset only forgets frames" (seed: u32) {
  set_time_limit(120s)
  chance_of_wear = each(0.0, 0.1)
  plan = Plan { ..roomy_plan, instruments: each(u8(0), 2) }
  var rng = random.new(seed), store = Store.format(plan)
  var expected = Model { capacity: store.free_bytes() / page_size }
  var saved = copy expected, homes = Map<Id, List<Int>>()
  pages = data_pages()
  for minute in 0..120 {
    call = random_call(edit rng, plan, expected, start + 1m * minute)
    before = copy expected
    records = saved_records()
    if rng.chance(chance_of_wear) { wear_out(edit Memory.unwritable, edit rng, pages) }
    if rng.chance(chance_of_wear) { wear_out(edit Memory.unreadable, edit rng, pages) }
    if rng.chance(0.15) {
      // Working round a bad page takes more writes, and any of them may be cut.
      writes = rng.below(if Memory.unwritable.is_empty() { 3 } else { 8 })
      Memory.chip.cut_power_after(writes, random_tear(edit rng))
    }

    Memory.written.clear()
    wear = wear_on(pages, expected, homes)
    make(call, edit store, edit expected, wear) catch :memory_failed {
      expect not Memory.chip.is_powered
    }

    homes[before.next_id] = Memory.written.filter(page => page >= pages.start)
    was_cut = not Memory.chip.is_powered
    Memory.chip.restore_power()

    // A call that returns owes a saved change. Sending a frame saves at most the earlier ones, and
    // so does a recording that's cut short before its observation is saved.
    did_save = saved_records() != records
    is_undone =
      was_cut and call is :record(_, _, _, _) and Store.open().status(before.next_id) is none
    if call is :send(_, _, _) or is_undone {
      if did_save { saved = before }
    } else if did_save or (not was_cut and (expected != before or call == :flush)) {
      saved = expected
    }

    if was_cut or rng.chance(0.05) {
      store = Store.open()
      expected = saved
    }

    expect agrees(store, expected)
    for named in 0..plan.instruments { expect store.usage(u8(named)) == expected.usage(u8(named)) }
  }
}
