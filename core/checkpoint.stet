// Writes a whole catalog as bytes, and says how large that can get.

import ./catalog { Catalog }
import ./eviction { Loss }
import ./fault { Inconsistent }
import ./observation { Extent, Id, Observation, Parts }
import ./plan { Bounds, Plan }
import ./ranges { are_apart }
import ./wire {
  Reader, Writer, number_bytes, run_bytes, runs_bytes, set_bytes, time_bytes, widest, width,
}

// No checkpoint is larger than `fixed` bytes, and `per_page` more for each page that's in use.
pub data SizeLimit { fixed: Size, per_page: Size }

// This has to be kept in step with `encode`. At worst, each page is an observation of its own.
pub fn size_limit(plan: Plan, page_count: u32) -> SizeLimit {
  offset = width(plan.largest_observation)
  one_range_set = 3 * offset
  one_run_list = 3 * width(page_count)
  losses = Int(plan.max_losses) * (2 * (widest + 1) + offset + one_range_set)
  splits = Int(plan.max_splits) * 2 * offset
  receipt_numbers = widest + (Int(plan.max_receipt_gaps) + 1) * 2 * width(1 << 32)
  SizeLimit {
    fixed: 4 * widest + losses + splits + receipt_numbers,
    per_page: widest + 1 + offset + 2 * one_range_set + widest + one_run_list,
  }
}

// A checkpoint that's accepted brings back what Earth is owed, and what it has said.
pub proof fn reads_back(saved: Catalog, bounds: Bounds) {
  claim if decode(bounds, encode(saved).bytes) returns restored { is_restored(saved, restored) }
}

spec fn is_restored(saved: Catalog, restored: Catalog) -> Bool {
  restored.next_id == saved.next_id
    and restored.receipts.ranges == saved.receipts.ranges
    and restored.first_loss == saved.first_loss
    and restored.losses == saved.losses
    and restored.observations.size == saved.observations.size
    and every id, held in saved.observations { holds_same(restored, id, held) }
}

spec fn holds_same(catalog: Catalog, id: Id, saved: Observation) -> Bool {
  catalog.observations.get(id) is some(held)
    and held.priority == saved.priority
    and held.size == saved.size
    and held.unconfirmed.ranges == saved.unconfirmed.ranges
}

spec fn catalog_bytes(catalog: Catalog) -> List<u8> {
  number_bytes(catalog.next_id)
    + set_bytes(catalog.receipts.ranges)
    + number_bytes(catalog.first_loss)
    + losses_bytes(catalog.losses)
    + observations_bytes(catalog.observations.entry_list())
}

pub fn encode(catalog: Catalog) -> Writer {
  claim result.bytes == catalog_bytes(catalog)

  var out = Writer.new()
  out.number(catalog.next_id)
  out.set(catalog.receipts.ranges)
  out.number(catalog.first_loss)
  put_losses(edit out, catalog.losses)
  put_observations(edit out, catalog.observations)
  out
}

pub fn decode(bounds: Bounds, bytes: [u8]) -> Catalog {
  claim every saved: Catalog {
    if succeeds and bytes == catalog_bytes(saved) { is_restored(saved, result) }
  }

  var input = Reader.new(bytes)
  next_id = input.number()
  receipts = input.set()
  if receipts.gap_count() > bounds.plan.max_receipt_gaps { fail Inconsistent {} }

  var catalog = Catalog.new(bounds, next_id, receipts, first_loss: input.number())
  get_losses(edit input, edit catalog)
  get_observations(edit input, edit catalog)
  if not input.is_at_end() { fail Inconsistent {} }
  catalog
}

// ## Observations

spec fn observation_bytes(id: Id, held: Observation) -> List<u8> {
  number_bytes(id) + owed_bytes(held) + progress_bytes(held)
}

spec fn owed_bytes(held: Observation) -> List<u8> {
  [held.priority] + number_bytes(held.size) + set_bytes(held.unconfirmed.ranges)
}

spec fn progress_bytes(held: Observation) -> List<u8> {
  set_bytes(held.queued.ranges)
    + time_bytes(held.last_sent)
    + runs_bytes(held.extents.map(extent => extent.pages))
}

spec fn entries_bytes(entries: [MapEntry<Id, Observation>]) -> List<u8> {
  entries.flat_map(entry => observation_bytes(entry.key, entry.value))
}

spec fn observations_bytes(entries: [MapEntry<Id, Observation>]) -> List<u8> {
  number_bytes(entries.size) + entries_bytes(entries)
}

fn put_observation(edit out: Writer, id: Id, held: Observation) {
  claim out.bytes == old out.bytes + observation_bytes(id, held)

  out.number(id)
  out.byte(held.priority)
  out.number(held.size)
  out.set(held.unconfirmed.ranges)
  out.set(held.queued.ranges)
  out.time(held.last_sent)
  put_pages(edit out, held.extents)
}

// Writes what `Writer.runs` would, without making a list for every observation.
fn put_pages(edit out: Writer, extents: [Extent]) {
  claim out.bytes == old out.bytes + runs_bytes(extents.map(extent => extent.pages))

  out.number(extents.size)
  for i, extent in extents {
    invariant out.bytes
      == old out.bytes
        + number_bytes(extents.size)
        + extents.map(each => each.pages)[..i].flat_map(run => run_bytes(run, 0))

    out.run(extent.pages)
  }
}

fn put_observations(edit out: Writer, observations: Map<Id, Observation>) {
  claim out.bytes == old out.bytes + observations_bytes(observations.entry_list())

  out.number(observations.size)
  for id, held in observations { put_observation(edit out, id, held) }
}

fn get_observation(edit input: Reader) -> (Id, Parts) {
  claim every key: Id, held: Observation {
    if (old input.rest).starts_with(observation_bytes(key, held)) {
      succeeds
        and result.0 == key
        and result.1.priority == held.priority
        and result.1.size == held.size
        and result.1.unconfirmed.ranges == held.unconfirmed.ranges
        and old input.rest == observation_bytes(key, held) + input.rest
    }
  }

  id = input.number()
  spec after_id = input.rest
  priority = input.byte()
  size = input.number()
  unconfirmed = input.set()
  prove every held: Observation {
    if after_id.starts_with(owed_bytes(held)) {
      priority == held.priority
        and size == held.size
        and unconfirmed.ranges == held.unconfirmed.ranges
        and after_id == owed_bytes(held) + input.rest
    }
  }

  spec after_owed = input.rest
  queued = input.set()
  last_sent = input.time()
  runs = input.runs()
  prove every held: Observation {
    if after_owed.starts_with(progress_bytes(held)) {
      after_owed == progress_bytes(held) + input.rest
    }
  }

  (id, Parts { priority, size, unconfirmed, queued, last_sent, runs })
}

fn get_observations(edit input: Reader, edit catalog: Catalog) {
  claim every saved: List<MapEntry<Id, Observation>> {
    if succeeds and (old input.rest).starts_with(observations_bytes(saved)) {
      catalog.observations.size == old catalog.observations.size + saved.size
        and every entry in saved { holds_same(catalog, entry.key, entry.value) }
    }
  }

  count = input.number()
  for i in 0..count {
    invariant catalog.observations.size == old catalog.observations.size + i
    invariant every saved: List<MapEntry<Id, Observation>> {
      if (old input.rest).starts_with(observations_bytes(saved)) {
        count == saved.size
          and old input.rest == number_bytes(count) + entries_bytes(saved[..i]) + input.rest
          and every entry in saved[..i] { holds_same(catalog, entry.key, entry.value) }
      }
    }

    (id, parts) = get_observation(edit input)
    catalog.insert(id, parts)
  }
}

// ## Losses

spec fn loss_bytes(loss: Loss) -> List<u8> {
  set_bytes(loss.lost)
    + number_bytes(loss.id)
    + [loss.priority]
    + number_bytes(loss.size)
    + number_bytes(loss.displaced_by)
    + [loss.displaced_by_priority]
}

spec fn losses_bytes(losses: [Loss]) -> List<u8> {
  number_bytes(losses.size) + losses.flat_map(loss_bytes)
}

fn put_losses(edit out: Writer, losses: [Loss]) {
  claim out.bytes == old out.bytes + losses_bytes(losses)

  out.number(losses.size)
  for i, loss in losses {
    invariant out.bytes
      == old out.bytes + number_bytes(losses.size) + losses[..i].flat_map(loss_bytes)

    out.set(loss.lost)
    out.number(loss.id)
    out.byte(loss.priority)
    out.number(loss.size)
    out.number(loss.displaced_by)
    out.byte(loss.displaced_by_priority)
  }
}

fn get_loss(edit input: Reader, number: Size) -> Loss {
  claim if succeeds { are_apart(result.lost) }
  claim every loss: Loss {
    if loss.number == number
        and are_apart(loss.lost)
        and (old input.rest).starts_with(loss_bytes(loss)) {
      succeeds and result == loss and old input.rest == loss_bytes(loss) + input.rest
    }
  }

  lost = input.set()
  if lost.is_empty() { fail Inconsistent {} }
  Loss {
    number,
    lost: lost.ranges,
    id: input.number(),
    priority: input.byte(),
    size: input.number(),
    displaced_by: input.number(),
    displaced_by_priority: input.byte(),
  }
}

fn get_losses(edit input: Reader, edit catalog: Catalog) {
  proved require catalog.losses.is_empty()

  claim every saved: Catalog {
    if succeeds
        and saved.first_loss == catalog.first_loss
        and (old input.rest).starts_with(losses_bytes(saved.losses)) {
      catalog.losses == saved.losses and old input.rest == losses_bytes(saved.losses) + input.rest
    }
  }

  count = input.number()
  for i in 0..count {
    invariant every saved: Catalog {
      if saved.first_loss == catalog.first_loss
          and (old input.rest).starts_with(losses_bytes(saved.losses)) {
        count == saved.losses.size
          and catalog.losses == saved.losses[..i]
          and old input.rest
            == number_bytes(count) + saved.losses[..i].flat_map(loss_bytes) + input.rest
      }
    }

    catalog.log(get_loss(edit input, catalog.next_loss()))
  }
}
