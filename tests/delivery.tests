// Checks the rules from Earth's side, with no model of the store, over a link that loses, repeats
// and reorders. The plan is so tight that its limits are reached all the time.

import random { Rng }
import ../core/block
import ../core/journal
import ../core/layout
import ../device { Memory }
import ../downlink { Loss, Plan, Priority, Receipt, Store }
import ./helpers {
  journal_pages, new_memory, page_size, random_tear, sample, send, small_plan, span, start,
}

with Memory = new_memory()

const label_size = 32
const tight_plan = Plan { ..small_plan, max_losses: 4, max_splits: 2, max_receipt_gaps: 1 }

// What really happened to an observation.
type Fate { priority: Priority, received: List<Bool>, loss: Loss? = none }

type Mission {
  rng: Rng,
  fates: List<Fate> = [],
  offered: Fate? = none,
  uplink: List<Receipt> = [],
  receipt_count: u32 = 0,
}

fn Mission.observe(edit self, edit store: Store) {
  priority = u8(@rng.below(4))
  size = 1 + @rng.below(4 * page_size)
  @offered = Fate { priority, received: List.filled(size, false) }
  replaces = if @rng.chance(0.3) { @rng.choice(store.ids()) } else { none }
  id = store.record(priority, sample(@fates.size, size), replaces: replaces) catch :priority_too_low
      | :full | :loss_log_full {
    return
  }

  expect id == @fates.size and store.status(id) is not none
  if replaces is some(outdated) { expect store.status(outdated) is none }
}

fn Mission.transmit(edit self, edit store: Store, now: Moment) {
  frame = send(edit store, 1 + @rng.below(60), now) else return
  var receipt = Receipt { number: @receipt_count }
  @receipt_count += 1
  if @rng.chance(0.3) {
    receipt.missing.push(frame.span())
  } else {
    @fates[frame.id].received[frame.offset..frame.offset + frame.size].fill(true)
    receipt.confirmed.push(frame.span())
  }

  for _ in 0..@rng.below(3) { @uplink.push(receipt) }
}

fn Mission.deliver(edit self, edit store: Store) {
  if @uplink.is_empty() { return }
  _ = store.receive(@uplink.swap_remove(@rng.below(@uplink.size)))
}

// Every byte is on Earth, still on board, or on record as given up for something better.
fn Mission.expect_accounted_for(edit self, store: Store) {
  // A call that was cut short may still have stored its observation.
  if @offered.take() is some(fate) and store.status(@fates.size) is not none { @fates.push(fate) }
  for loss in store.losses() {
    expect @fates[loss.id].priority < @fates[loss.displaced_by].priority
    @fates[loss.id].loss = loss
  }

  for id, fate in @fates {
    var accounted = copy fate.received
    for range in store.status(id)?.unconfirmed else fate.loss?.lost else [] {
      accounted[range.start..range.end].fill(true)
    }

    expect not accounted.has(false)
  }
}

test "every byte reaches Earth or the loss log, through resets and a bad link" (seed: u32) {
  set_time_limit(120s)
  var mission = Mission { rng: random.new(seed) }, store = Store.format(tight_plan)
  for minute in 0..20_000 {
    is_observing = minute < 300
    if not is_observing and store.ids().is_empty() { break }

    now = start + 1m * minute
    if mission.rng.chance(0.02) { Memory.cut_power_after(0, random_tear(edit mission.rng)) }
    {
      match mission.rng.below(20) {
        0..=2 => if is_observing { mission.observe(edit store) }
        3..=10 => mission.transmit(edit store, now)
        11..=17 => mission.deliver(edit store)
        18 => { _ = store.resend_unanswered(now - 30m) }
        else => if store.losses().last()?.number is some(last) { store.acknowledge_losses(last) }
      }
    } catch :memory_failed {
      Memory.restore_power()
      store = Store.open()
    }

    mission.expect_accounted_for(store)
  }

  expect store.ids() == []
}

test "recovery reads no more after a long mission than after a short one" {
  var store = Store.format(small_plan)
  for id in 0..each(10, 2000) {
    _ = store.record(1, sample(id, 100))
    _ = store.receive(Receipt { number: u32(id), confirmed: [span(id, 0, 100)] })
  }

  // The journal, the label and a nearly empty checkpoint.
  before = Memory.bytes_read
  _ = Store.open()
  expect Memory.bytes_read - before <= (journal_pages + 2) * page_size
}

test "recovery reads the label, one checkpoint, its entries and a header for each other place" {
  var store = Store.format(small_plan)
  for id in 0..40 {
    _ = store.record(u8(id), sample(id, 10))
    if store.losses().last()?.number is some(last) { store.acknowledge_losses(last) }

    found = journal.recover(layout.read_label().areas)
    payloads = label_size + found.checkpoint.size + found.entries.sum(entry => entry.size)
    before = Memory.bytes_read
    _ = Store.open()
    expect Memory.bytes_read - before <= payloads + (3 + journal_pages) * block.header_size
  }
}
