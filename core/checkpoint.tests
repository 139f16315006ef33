import ./change { Sending }
import ./eviction { propose }
import ./ranges { Range }
import ./receipt { Receipt, Span }
import ./receiving

const tiny = Plan { largest_observation: 50, max_losses: 30, max_splits: 20, max_receipt_gaps: 9 }
const bounds = Bounds { plan: tiny, page_size: 50, pages: Range { start: 100, end: 121 } }

// A catalog with the widest ids and times, an observation on every page, and every limit reached.
fn crowded() -> Catalog {
  var catalog = Catalog.new(bounds, 1 << 55, first_loss: 1 << 55)
  time = Moment.from_seconds(500_000_000_000)
  for priority in 0..bounds.capacity() + bounds.loss_log_size() {
    id = catalog.next_id
    catalog.admit(propose(edit catalog, u8(priority), 50))
    catalog.mark_sent(Sending { id, end: 7, time })
  }

  for n in 0..24 {
    confirmed = [Span { id: catalog.next_id - 1, offset: 2 * n + 1, size: 1 }]
    _ = receiving.receive(edit catalog, Receipt { number: u32(n << 27), confirmed }, :earth)
  }

  catalog
}

test "a checkpoint reads back" {
  catalog = crowded()
  restored = decode(bounds, encode(catalog).bytes)
  expect restored.observations == catalog.observations
  expect restored.losses == catalog.losses and restored.receipts == catalog.receipts
  expect restored.next_id == catalog.next_id and restored.free_pages() == catalog.free_pages()
  expect restored.next_due() == catalog.next_due()
}

test "a crowded checkpoint is within the limit, and near it" {
  limit = size_limit(tiny, Geometry { page_size: 50, page_count: 121 })
  most = limit.fixed + limit.per_page * bounds.capacity()

  // It falls a little short, since its counts and ids don't need a number's full width.
  expect most * 85 / 100 <= encode(crowded()).bytes.size <= most
}

// Reaches every limit, with ranges that are long and far apart so that their numbers are wide.
fn crowded_widely(plan: Plan, pages: Range) -> Catalog {
  size = Int(plan.largest_observation)
  var catalog = Catalog.new(Bounds { plan, page_size: size, pages }, 1 << 55, first_loss: 1 << 55)
  for named in 0..plan.instruments { _ = catalog.set_limit(u8(named), 1 << 56) }
  step = size / (2 * (Int(plan.max_splits) + 2))
  for priority in 0..pages.size() - 1 + catalog.bounds.loss_log_size() {
    id = catalog.next_id
    instrument = if priority < plan.instruments { some(u8(priority)) } else { none }
    catalog.admit(propose(edit catalog, u8(priority), size, instrument))
    catalog.mark_sent(Sending { id, end: step, time: Moment.from_seconds(500_000_000_000) })

    // Each asks for every split, so there would be too many if a loss gave its splits back.
    confirmed =
      List.filled_by(plan.max_splits + 1, n => Span { id, offset: 2 * n * step, size: step })
    _ = receiving.receive(edit catalog, Receipt { number: u32(priority << 24), confirmed }, :earth)
  }

  catalog
}

test "a checkpoint is within the limit, whichever part of it is large" {
  // One part at a time, so that what another has to spare can't hide a limit that's too low.
  (observations, losses, splits, gaps) =
    each((100, 0, 0, 0), (1, 100, 0, 0), (1, 0, 60, 0), (1, 20, 60, 0), (1, 100, 0, 100))
  largest_observation = each(u32(127), (1 << 14) - 1, (1 << 21) - 1, (1 << 28) - 1, 0xffff_ffff)
  page_count = each(127, 1 << 22)
  plan = Plan {
    largest_observation,
    max_losses: u32(losses),
    max_splits: u32(splits),
    max_receipt_gaps: u32(gaps),
    instruments: each(u8(0), 1, 64),
  }

  catalog = crowded_widely(plan, Range { start: page_count - observations - 1, end: page_count })
  expect catalog.observations.size == observations and catalog.losses.size == losses

  bytes = encode(catalog).bytes
  limit = size_limit(plan, Geometry { page_size: largest_observation, page_count: u32(page_count) })
  expect bytes.size <= limit.fixed + limit.per_page * observations
  expect encode(decode(catalog.bounds, bytes)).bytes == bytes
}

test "a checkpoint with a wrong byte never causes a panic" (at: Size, byte: u8) {
  var bytes = copy encode(crowded()).bytes
  bytes[at % bytes.size] = byte
  restored = decode(bounds, bytes) catch Inconsistent {} { return }
  expect restored.next_due() is not none and restored.free_pages() >= 0
}
