// Writes a whole catalog as bytes, and says how large that can get.

import ./catalog { Catalog }
import ./eviction { Loss }
import ./fault { Inconsistent }
import ./observation { Observation, Parts }
import ./plan { Bounds, Plan }
import ./wire { Reader, Writer, widest, width }

// No checkpoint is larger than `fixed` bytes, and `per_page` more for each page that's in use.
pub data SizeLimit { fixed: Size, per_page: Size }

// This has to be kept in step with `encode`. At worst, each page is an observation of its own.
pub fn size_limit(plan: Plan, page_count: u32) -> SizeLimit {
  offset = width(plan.largest_observation)
  one_range_set = 3 * offset
  one_run_list = 3 * width(page_count)
  losses = Int(plan.max_losses) * (2 * (widest + 1) + offset + one_range_set)
  splits = Int(plan.max_splits) * 2 * offset
  receipt_numbers = widest + (Int(plan.max_receipt_gaps) + 1) * 2 * width(1 << 32)
  SizeLimit {
    fixed: 4 * widest + losses + splits + receipt_numbers,
    per_page: widest + 1 + offset + 2 * one_range_set + widest + one_run_list,
  }
}

pub fn encode(catalog: Catalog) -> Writer {
  var out = Writer.new()
  out.number(catalog.next_id)
  out.set(catalog.receipts.ranges)
  out.number(catalog.first_loss)
  out.list(catalog.losses, put_loss)
  out.number(catalog.observations.size)
  for id, held in catalog.observations {
    out.number(id)
    put_parts(edit out, held)
  }

  out
}

pub fn decode(bounds: Bounds, bytes: [u8]) -> Catalog {
  var input = Reader.new(bytes)
  next_id = input.number()
  receipts = input.set()
  if receipts.gap_count() > bounds.plan.max_receipt_gaps { fail Inconsistent {} }

  var catalog = Catalog.new(bounds, next_id, receipts, first_loss: input.number())
  for _ in 0..input.number() { catalog.log(get_loss(edit input, catalog.next_loss())) }
  for _ in 0..input.number() { catalog.insert(input.number(), get_parts(edit input)) }
  if not input.is_at_end() { fail Inconsistent {} }
  catalog
}

fn put_parts(edit out: Writer, held: Observation) {
  out.byte(held.priority)
  out.number(held.size)
  out.set(held.unconfirmed.ranges)
  out.set(held.queued.ranges)
  out.time(held.last_sent)
  out.list(held.extents, (edit to, extent) => to.run(extent.pages))
}

fn get_parts(edit input: Reader) -> Parts {
  Parts {
    priority: input.byte(),
    size: input.number(),
    unconfirmed: input.set(),
    queued: input.set(),
    last_sent: input.time(),
    runs: input.runs(),
  }
}

fn put_loss(edit out: Writer, loss: Loss) {
  out.set(loss.lost)
  out.number(loss.id)
  out.byte(loss.priority)
  out.number(loss.size)
  out.number(loss.displaced_by)
  out.byte(loss.displaced_by_priority)
}

fn get_loss(edit input: Reader, number: Size) -> Loss {
  lost = input.set()
  if lost.is_empty() { fail Inconsistent {} }
  Loss {
    number,
    lost: lost.ranges,
    id: input.number(),
    priority: input.byte(),
    size: input.number(),
    displaced_by: input.number(),
    displaced_by_priority: input.byte(),
  }
}
