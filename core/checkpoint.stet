// Writes a whole catalog as bytes, and says how large that can get.

import ../device { Geometry }
import ./catalog { Catalog }
import ./fault { Inconsistent }
import ./loss { Loss }
import ./observation { Extent, Id, Observation, Parts }
import ./plan { Bounds, Instrument, Plan }
import ./ranges { are_apart }
import ./wire {
  Reader, Writer, number_bytes, optional_bytes, run_bytes, runs_bytes, set_bytes, time_bytes,
  widest, width,
}

// No checkpoint is larger than `fixed` bytes, and `per_page` more for each page that's in use.
pub data SizeLimit { fixed: Size, per_page: Size }

// This has to be kept in step with `encode`. At worst, each page is an observation of its own.
pub fn size_limit(plan: Plan, shape: Geometry) -> SizeLimit {
  offset = width(plan.largest_observation)
  one_range_set = 3 * offset
  one_run_list = 3 * width(shape.page_count)
  instrument = if plan.has_instruments() { 1 } else { 0 }
  one_loss = instrument + 2 * (widest + 1) + offset + one_range_set
  losses = Int(plan.loss_log_size(shape.page_size)) * one_loss
  splits = Int(plan.max_splits) * 2 * offset
  receipt_numbers = widest + (Int(plan.max_receipt_gaps) + 1) * 2 * width(1 << 32)
  limits = Int(plan.instruments) * (1 + widest)
  SizeLimit {
    fixed: 4 * widest + losses + splits + receipt_numbers + limits,
    per_page: instrument + widest + 1 + offset + 2 * one_range_set + widest + one_run_list,
  }
}

// A checkpoint that's accepted brings back what Earth is owed, and what it has said.
pub proof fn reads_back(saved: Catalog, bounds: Bounds) {
  require bounds.plan.instruments == saved.bounds.plan.instruments

  claim if decode(bounds, encode(saved).bytes) returns restored { is_restored(saved, restored) }
}

spec fn is_restored(saved: Catalog, restored: Catalog) -> Bool {
  restored.next_id == saved.next_id
    and restored.receipts.ranges == saved.receipts.ranges
    and restored.first_loss == saved.first_loss
    and restored.limits == saved.limits
    and restored.losses == saved.losses
    and restored.observations.size == saved.observations.size
    and every id, held in saved.observations { holds_same(restored, id, held) }
}

spec fn holds_same(catalog: Catalog, id: Id, saved: Observation) -> Bool {
  catalog.observations.get(id) is some(held)
    and held.instrument == saved.instrument
    and held.priority == saved.priority
    and held.size == saved.size
    and held.unconfirmed.ranges == saved.unconfirmed.ranges
}

spec fn catalog_bytes(catalog: Catalog) -> List<u8> {
  number_bytes(catalog.next_id)
    + set_bytes(catalog.receipts.ranges)
    + number_bytes(catalog.first_loss)
    + limits_bytes(catalog.limits)
    + losses_bytes(catalog.losses, catalog.bounds.plan.has_instruments())
    + observations_bytes(catalog.observations.entry_list(), catalog.bounds.plan.has_instruments())
}

pub fn encode(catalog: Catalog) -> Writer {
  claim result.bytes == catalog_bytes(catalog)

  is_tagged = catalog.bounds.plan.has_instruments()
  var out = Writer.new()
  out.number(catalog.next_id)
  out.set(catalog.receipts.ranges)
  out.number(catalog.first_loss)
  put_limits(edit out, catalog.limits)
  put_losses(edit out, catalog.losses, is_tagged)
  put_observations(edit out, catalog.observations, is_tagged)
  out
}

pub fn decode(bounds: Bounds, bytes: [u8]) -> Catalog {
  claim every saved: Catalog {
    if succeeds
        and saved.bounds.plan.instruments == bounds.plan.instruments
        and bytes == catalog_bytes(saved) {
      is_restored(saved, result)
    }
  }

  var input = Reader.new(bytes)
  next_id = input.number()
  receipts = input.set()
  if receipts.gap_count() > bounds.plan.max_receipt_gaps { fail Inconsistent {} }

  var catalog = Catalog.new(bounds, next_id, receipts, first_loss: input.number())
  get_limits(edit input, edit catalog)
  get_losses(edit input, edit catalog, bounds.plan.has_instruments())
  get_observations(edit input, edit catalog, bounds.plan.has_instruments())
  if not input.is_at_end() { fail Inconsistent {} }
  catalog
}

// ## Instruments

// If the plan has instruments, each observation and loss is tagged with its own, or with this.
const no_instrument: u8 = 255

spec fn tag_bytes(instrument: Instrument?, is_tagged: Bool) -> List<u8> {
  if is_tagged { [instrument else no_instrument] } else { [] }
}

spec fn fits_tag(instrument: Instrument?, is_tagged: Bool) -> Bool {
  if instrument is some(named) { is_tagged and named != no_instrument }
}

fn put_tag(edit out: Writer, instrument: Instrument?, is_tagged: Bool) {
  claim out.bytes == old out.bytes + tag_bytes(instrument, is_tagged)

  if is_tagged { out.byte(instrument else no_instrument) }
}

fn get_tag(edit input: Reader, is_tagged: Bool) -> Instrument? {
  claim every instrument: Instrument? {
    if fits_tag(instrument, is_tagged)
        and (old input.rest).starts_with(tag_bytes(instrument, is_tagged)) {
      succeeds
        and result == instrument
        and old input.rest == tag_bytes(instrument, is_tagged) + input.rest
    }
  }

  if not is_tagged { return none }
  tag = input.byte()
  if tag == no_instrument { none } else { tag }
}

// The plan says how many there are, so they take no room if it has no instruments.
spec fn limits_bytes(limits: [Size?]) -> List<u8> { limits.flat_map(optional_bytes) }

fn put_limits(edit out: Writer, limits: [Size?]) {
  claim out.bytes == old out.bytes + limits_bytes(limits)

  for limit in limits { out.optional(limit) }
}

fn get_limits(edit input: Reader, edit catalog: Catalog) {
  claim every saved: List<Size?> {
    if succeeds
        and saved.size == catalog.limits.size
        and (old input.rest).starts_with(limits_bytes(saved)) {
      catalog.limits == saved and old input.rest == limits_bytes(saved) + input.rest
    }
  }

  for i in 0..catalog.limits.size {
    invariant every saved: List<Size?> {
      if saved.size == catalog.limits.size and (old input.rest).starts_with(limits_bytes(saved)) {
        catalog.limits[..i] == saved[..i]
          and old input.rest == limits_bytes(saved[..i]) + input.rest
      }
    }

    _ = catalog.set_limit(u8(i), input.optional())
  }
}

// ## Observations

spec fn observation_bytes(id: Id, held: Observation, is_tagged: Bool) -> List<u8> {
  tag_bytes(held.instrument, is_tagged) + number_bytes(id) + owed_bytes(held) + progress_bytes(held)
}

spec fn owed_bytes(held: Observation) -> List<u8> {
  [held.priority] + number_bytes(held.size) + set_bytes(held.unconfirmed.ranges)
}

spec fn progress_bytes(held: Observation) -> List<u8> {
  set_bytes(held.queued.ranges)
    + time_bytes(held.last_sent)
    + runs_bytes(held.extents.map(extent => extent.pages))
}

spec fn entries_bytes(entries: [MapEntry<Id, Observation>], is_tagged: Bool) -> List<u8> {
  entries.flat_map(entry => observation_bytes(entry.key, entry.value, is_tagged))
}

spec fn observations_bytes(entries: [MapEntry<Id, Observation>], is_tagged: Bool) -> List<u8> {
  number_bytes(entries.size) + entries_bytes(entries, is_tagged)
}

fn put_observation(edit out: Writer, id: Id, held: Observation, is_tagged: Bool) {
  claim out.bytes == old out.bytes + observation_bytes(id, held, is_tagged)

  put_tag(edit out, held.instrument, is_tagged)
  out.number(id)
  out.byte(held.priority)
  out.number(held.size)
  out.set(held.unconfirmed.ranges)
  out.set(held.queued.ranges)
  out.time(held.last_sent)
  put_pages(edit out, held.extents)
}

// Writes what `Writer.runs` would, without making a list for every observation.
fn put_pages(edit out: Writer, extents: [Extent]) {
  claim out.bytes == old out.bytes + runs_bytes(extents.map(extent => extent.pages))

  out.number(extents.size)
  for i, extent in extents {
    invariant out.bytes
      == old out.bytes
        + number_bytes(extents.size)
        + extents.map(each => each.pages)[..i].flat_map(run => run_bytes(run, 0))

    out.run(extent.pages)
  }
}

fn put_observations(edit out: Writer, observations: Map<Id, Observation>, is_tagged: Bool) {
  claim out.bytes == old out.bytes + observations_bytes(observations.entry_list(), is_tagged)

  out.number(observations.size)
  for id, held in observations { put_observation(edit out, id, held, is_tagged) }
}

fn get_observation(edit input: Reader, is_tagged: Bool) -> (Id, Parts) {
  claim every key: Id, held: Observation {
    if fits_tag(held.instrument, is_tagged)
        and (old input.rest).starts_with(observation_bytes(key, held, is_tagged)) {
      succeeds
        and result.0 == key
        and result.1.instrument == held.instrument
        and result.1.priority == held.priority
        and result.1.size == held.size
        and result.1.unconfirmed.ranges == held.unconfirmed.ranges
        and old input.rest == observation_bytes(key, held, is_tagged) + input.rest
    }
  }

  instrument = get_tag(edit input, is_tagged)
  id = input.number()
  spec after_id = input.rest
  priority = input.byte()
  size = input.number()
  unconfirmed = input.set()
  prove every held: Observation {
    if after_id.starts_with(owed_bytes(held)) {
      priority == held.priority
        and size == held.size
        and unconfirmed.ranges == held.unconfirmed.ranges
        and after_id == owed_bytes(held) + input.rest
    }
  }

  spec after_owed = input.rest
  queued = input.set()
  last_sent = input.time()
  runs = input.runs()
  prove every held: Observation {
    if after_owed.starts_with(progress_bytes(held)) {
      after_owed == progress_bytes(held) + input.rest
    }
  }

  (id, Parts { instrument, priority, size, unconfirmed, queued, last_sent, runs })
}

fn get_observations(edit input: Reader, edit catalog: Catalog, is_tagged: Bool) {
  claim every saved: List<MapEntry<Id, Observation>> {
    if succeeds
        and saved.all(entry => fits_tag(entry.value.instrument, is_tagged))
        and (old input.rest).starts_with(observations_bytes(saved, is_tagged)) {
      catalog.observations.size == old catalog.observations.size + saved.size
        and every entry in saved { holds_same(catalog, entry.key, entry.value) }
    }
  }

  count = input.number()
  for i in 0..count {
    invariant catalog.observations.size == old catalog.observations.size + i
    invariant every saved: List<MapEntry<Id, Observation>> {
      if saved.all(entry => fits_tag(entry.value.instrument, is_tagged))
          and (old input.rest).starts_with(observations_bytes(saved, is_tagged)) {
        count == saved.size
          and old input.rest
            == number_bytes(count) + entries_bytes(saved[..i], is_tagged) + input.rest
          and every entry in saved[..i] { holds_same(catalog, entry.key, entry.value) }
      }
    }

    (id, parts) = get_observation(edit input, is_tagged)
    catalog.insert(id, parts)
  }
}

// ## Losses

spec fn loss_bytes(loss: Loss, is_tagged: Bool) -> List<u8> {
  tag_bytes(loss.instrument, is_tagged)
    + set_bytes(loss.lost)
    + number_bytes(loss.id)
    + [loss.priority]
    + number_bytes(loss.size)
    + number_bytes(loss.displaced_by)
    + [loss.displaced_by_priority]
}

spec fn losses_bytes(losses: [Loss], is_tagged: Bool) -> List<u8> {
  number_bytes(losses.size) + losses.flat_map(each => loss_bytes(each, is_tagged))
}

fn put_losses(edit out: Writer, losses: [Loss], is_tagged: Bool) {
  claim out.bytes == old out.bytes + losses_bytes(losses, is_tagged)

  out.number(losses.size)
  for i, loss in losses {
    invariant out.bytes
      == old out.bytes
        + number_bytes(losses.size)
        + losses[..i].flat_map(each => loss_bytes(each, is_tagged))

    put_tag(edit out, loss.instrument, is_tagged)
    out.set(loss.lost)
    out.number(loss.id)
    out.byte(loss.priority)
    out.number(loss.size)
    out.number(loss.displaced_by)
    out.byte(loss.displaced_by_priority)
  }
}

fn get_loss(edit input: Reader, number: Size, is_tagged: Bool) -> Loss {
  claim if succeeds { are_apart(result.lost) }
  claim every loss: Loss {
    if loss.number == number
        and are_apart(loss.lost)
        and fits_tag(loss.instrument, is_tagged)
        and (old input.rest).starts_with(loss_bytes(loss, is_tagged)) {
      succeeds and result == loss and old input.rest == loss_bytes(loss, is_tagged) + input.rest
    }
  }

  instrument = get_tag(edit input, is_tagged)
  lost = input.set()
  if lost.is_empty() { fail Inconsistent {} }
  Loss {
    number,
    instrument,
    lost: lost.ranges,
    id: input.number(),
    priority: input.byte(),
    size: input.number(),
    displaced_by: input.number(),
    displaced_by_priority: input.byte(),
  }
}

fn get_losses(edit input: Reader, edit catalog: Catalog, is_tagged: Bool) {
  proved require catalog.losses.is_empty()

  claim every saved: Catalog {
    if succeeds
        and saved.first_loss == catalog.first_loss
        and saved.bounds.plan.has_instruments() == is_tagged
        and (old input.rest).starts_with(losses_bytes(saved.losses, is_tagged)) {
      catalog.losses == saved.losses
        and old input.rest == losses_bytes(saved.losses, is_tagged) + input.rest
    }
  }

  count = input.number()
  for i in 0..count {
    invariant every saved: Catalog {
      if saved.first_loss == catalog.first_loss
          and saved.bounds.plan.has_instruments() == is_tagged
          and (old input.rest).starts_with(losses_bytes(saved.losses, is_tagged)) {
        count == saved.losses.size
          and catalog.losses == saved.losses[..i]
          and old input.rest
            == number_bytes(count)
              + saved.losses[..i].flat_map(each => loss_bytes(each, is_tagged))
              + input.rest
      }
    }

    catalog.log(get_loss(edit input, catalog.next_loss(), is_tagged))
  }
}
