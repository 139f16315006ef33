// Rebuilds the catalog after a reset, from a checkpoint and the journal's entries since.

import ./catalog { Catalog, is_logged, keeps_priorities, limits_just, revises_just }
import ./change { Change, change_bytes, decode }
import ./checkpoint
import ./fault { Inconsistent }
import ./journal { Recovered }
import ./observation { Id }
import ./plan { Bounds }
import ./receiving
import ./wire { Reader }

// Fails if the store could never have made these records.
pub fn restore(bounds: Bounds, found: Recovered) -> Catalog {
  var restored = checkpoint.decode(bounds, found.checkpoint)
  if found.journal.is_first() { restored.note_saved() }  // `format`'s checkpoint freed nothing.
  for entry in found.entries { apply_entry(edit restored, entry) }
  restored
}

// Replays an entry from the journal. If that fails, the catalog has to be thrown away.
fn apply_entry(edit catalog: Catalog, entry: [u8]) {
  claim every changes: List<Change> {
    if succeeds and entry == changes.flat_map(change_bytes) {
      has_replayed(old catalog, changes, catalog)
    }
  }

  var input = Reader.new(entry)
  spec var done = 0
  while not input.is_at_end() {
    invariant every changes: List<Change> {
      if entry == changes.flat_map(change_bytes) {
        0 <= done <= changes.size
          and input.rest == changes[done..].flat_map(change_bytes)
          and has_replayed(old catalog, changes[..done], catalog)
      }
    }

    apply(edit catalog, decode(edit input))
    spec done += 1
  }

  catalog.note_saved()
}

// No byte was let go but by one of the changes, and no receipt's number was missed or forgotten.
spec fn has_replayed(before: Catalog, changes: [Change], after: Catalog) -> Bool {
  (every id: Id, n: Int {
    if before.is_unconfirmed(id, n) {
      after.is_unconfirmed(id, n) or any change in changes { change.lets_go_of(id, n) }
    }
  })
    and (every n: Int {
      if before.receipts.holds(n) { after.receipts.holds(n) }
    })
    and every change in changes {
      if change is :received(taken) { after.receipts.holds(taken.number) }
    }
}

// Replays one change.
pub fn apply(edit catalog: Catalog, change: Change) {
  // A replay lets go of a byte only as the call that it repeats would.
  claim if succeeds {
    every id, held in old catalog.observations {
      every n: Int {
        if held.unconfirmed.holds(n) and not catalog.is_unconfirmed(id, n) {
          change.lets_go_of(id, n)
            and if change is :admitted(admission) {
              held.priority < admission.priority and is_logged(catalog.losses, id, held)
            }
        }
      }
    }
  }

  claim every loss in old catalog.losses {
    catalog.losses.has(loss) or (change is :losses_acknowledged(through) and loss.number <= through)
  }

  claim if succeeds and change is :admitted(admission) {
    catalog.holds_whole(
      old catalog.next_id,
      admission.priority,
      admission.size,
      admission.instrument,
    )
  }

  claim every n: Int {
    if (old catalog.receipts).holds(n) { catalog.receipts.holds(n) }
  }

  claim if change is :received(taken) { catalog.receipts.holds(taken.number) }
  claim match change {
    :revised(id, priority) => if succeeds { catalog.observations.get(id)?.priority == priority }
    :revised_together(ids, priority) => if succeeds {
      revises_just(old catalog, ids, priority, catalog)
    }
    else => keeps_priorities(old catalog, catalog)
  }

  claim match change {
    :limited(instrument, pages) => if succeeds {
      limits_just(old catalog, instrument, pages, catalog)
    }
    else => catalog.limits == old catalog.limits
  }

  match change {
    :admitted(admission) => catalog.admit(admission)
    :sent(sending) => {
      if sending.end == 0 or not catalog.observations.has(sending.id) { fail Inconsistent {} }
      catalog.mark_sent(sending)
    }
    :received(taken) => { _ = receiving.receive(edit catalog, taken, :journal) }
    :losses_acknowledged(through) => { _ = catalog.acknowledge_losses(through) }
    :revised(id, priority) => { _ = catalog.set_priority(id, priority) }
    :revised_together(ids, priority) => catalog.set_priorities(ids, priority)
    :timed_out(ids) => catalog.requeue_whole(ids)
    :limited(instrument, pages) => { _ = catalog.set_limit(instrument, pages) }
  }
}
