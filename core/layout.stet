// Divides the memory into a label page, the journal, two checkpoint slots and the data pages.

import ../device { Geometry, Memory }
import ./block { Area }
import ./checkpoint
import ./fault { Fault }
import ./journal { Areas }
import ./plan { Bounds, InstrumentCount, Plan }
import ./ranges { Range }
import ./refusal { Refusal }
import ./search

// The label has to fit in one page.
const smallest_page = 64

// Starts the label. Its digit is the version of the whole format. The second added instruments.
fn magic(plan: Plan) -> Text {
  if plan.has_instruments() { "DLK2" } else { "DLK1" }
}

pub data Layout { areas: Areas, bounds: Bounds }

// Returns none if the plan doesn't fit.
pub fn Layout.of(plan: Plan, shape: Geometry) -> Layout? {
  // The areas follow one another, and the last ends where the memory does.
  claim if result is some(Layout { areas: Areas { entries, slots }, bounds }) {
    entries.first_page == 1
      and slots[0].first_page == entries.first_page + entries.page_count
      and slots[1].first_page == slots[0].first_page + slots[0].page_count
      and bounds.pages.start == slots[1].first_page + slots[1].page_count
      and bounds.pages.end == shape.page_count
  }

  page_size = Int(shape.page_size)
  page_count = Int(shape.page_count)
  if page_size < smallest_page { return none }
  _ = try Size.of(try page_size.checked_mul(page_count))  // Every address has to be a Size.

  // Each data page also costs room in both slots. Two pages are left over for rounding.
  limit = checkpoint.size_limit(plan, shape)
  journal_pages = plan.journal_size(shape.page_count)
  first_slot = 1 + Int(journal_pages)
  shared_pages = page_count - first_slot
  if shared_pages < 2 { return none }
  shared_bytes = (shared_pages - 2) * page_size - 2 * (block.header_size + limit.fixed)
  data_pages = shared_bytes / (page_size + 2 * limit.per_page)
  if data_pages < 2 * Int(plan.largest_observation).ceil_div(page_size) { return none }

  slot_pages = (shared_pages - data_pages) / 2
  slot = Area { first_page: first_slot, page_count: slot_pages, page_size }
  pages = Range { start: first_slot + 2 * slot_pages, end: page_count }
  Layout {
    areas: Areas {
      entries: Area { first_page: 1, page_count: journal_pages, page_size },
      slots: [slot, Area { ..slot, first_page: first_slot + slot_pages }],
    },
    bounds: Bounds { plan, page_size, pages },
  }
}

fn label_area(shape: Geometry) -> Area {
  if shape.page_size < smallest_page or shape.page_count == 0 { fail Refusal.unsuitable_memory }
  Area { first_page: 0, page_count: 1, page_size: shape.page_size }
}

fn label(plan: Plan, shape: Geometry) -> List<u8> {
  var bytes = magic(plan).into_bytes()
  bytes.put_le32(shape.page_size)
  bytes.put_le32(shape.page_count)
  bytes.put_le32(plan.largest_observation)
  bytes.put_le32(plan.journal_size(shape.page_count))
  bytes.put_le32(plan.loss_log_size(shape.page_size))
  bytes.put_le32(plan.max_splits)
  bytes.put_le32(plan.max_receipt_gaps)
  if plan.has_instruments() { bytes.push(plan.instruments) }
  bytes
}

pub fn erase_label() { block.erase(label_area(Memory.geometry())) }

pub fn write_label(plan: Plan) {
  shape = Memory.geometry()
  block.write(label_area(shape), 0, label(plan, shape))
}

// Finds the layout that the memory was formatted with.
pub fn read_label() -> Layout {
  shape = Memory.geometry()
  bytes = block.read_header(label_area(shape)).payload() else {
    // A caller formats a memory that isn't formatted, so that mustn't be said of a store.
    fail if find_records(shape).is_empty() { Fault.not_formatted } else { Fault.damaged }
  }

  plan = plan_in(bytes) else fail Fault.damaged

  // This also turns down another version's label, or one for a memory of another shape.
  if bytes != label(plan, shape) { fail Fault.damaged }
  Layout.of(plan, shape) else fail Fault.damaged
}

// Erases whatever would make a memory with no label pass for a damaged store.
pub fn erase_records() {
  claim if fails { block.write_pages failed _ }

  // Formatting is the way out for a memory that can't be read, so that mustn't stop it.
  found = find_records(Memory.geometry()) catch :memory_failed { return }
  for area in found { block.erase(area) }
}

// Finds the checkpoints and journal entries that have something in them. Without the label, one
// could be anywhere.
fn find_records(shape: Geometry) -> List<Area> {
  whole = Area { first_page: 0, page_count: shape.page_count, page_size: shape.page_size }
  search.find_blocks(whole.after(1))
}

fn plan_in(bytes: [u8]) -> Plan? {
  largest_observation = try bytes.le32(12)
  if largest_observation == 0 { return none }
  Plan {
    largest_observation,
    journal_pages: some(try bytes.le32(16)),
    max_losses: some(try bytes.le32(20)),
    max_splits: try bytes.le32(24),
    max_receipt_gaps: try bytes.le32(28),
    instruments: try InstrumentCount.of(bytes.get(32) else 0),  // The first version ends before it.
  }
}
