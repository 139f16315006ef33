// Keeps observations that are stalled behind a bad page from taking the whole link.
//
// With no splits left, a receipt can only confirm bytes at the ends of an unconfirmed range.
// Sending an observation again usually gets its first bytes confirmed, but not if those can't be
// read. Then it's stalled: every timeout would send all the rest again, ahead of the less valuable
// data that may be holding the splits.

import ./catalog { Catalog }
import ./data_pages
import ./observation { Id }

// A stalled observation is resent after a lull, when there was nothing else to send. So that a busy
// link can't put that off for ever, it's also resent once `multiplier` times its bytes have been
// sent, and then the multiplier doubles. This isn't saved, so a reset makes the wait start again.
pub type Ration { bytes_sent: Int = 0, multiplier: Int = 2, has_had_lull: Bool = false }

pub fn Ration.new() -> Ration { Ration {} }

pub fn Ration.note_sent(edit self, bytes: Size) { @bytes_sent += bytes }

pub fn Ration.note_lull(edit self) { @has_had_lull = true }

// Returns those of the overdue observations that may be resent now.
pub fn Ration.allow(edit self, catalog: Catalog, take overdue: List<Id>) -> List<Id> {
  if catalog.may_split() {
    @multiplier = Ration.new().multiplier
    return overdue
  }

  stalled = Set.of(overdue.filter(id => is_stalled(catalog, id)))
  if stalled.is_empty() { return overdue }

  bytes = stalled.keys().sum(id => catalog.observations[id].unconfirmed_bytes())
  if @has_had_lull or not has_frame_to_send(catalog) {
    self = Ration.new()
  } else if @bytes_sent / @multiplier >= bytes {
    self = Ration { multiplier: 2 * @multiplier }
  } else {
    overdue.retain(id => not stalled.has(id))
  }

  overdue
}

fn is_stalled(catalog: Catalog, id: Id) -> Bool {
  held = catalog.observations[id]
  not data_pages.is_readable(held, held.unconfirmed.ranges[0].start, catalog.bounds.page_size)
}

// Bytes that can't be read don't count, since Earth may make those due in every receipt.
fn has_frame_to_send(catalog: Catalog) -> Bool {
  page_size = catalog.bounds.page_size
  for _, held in catalog.observations {
    for bytes in held.due() {
      for page in bytes.start / page_size..bytes.end.ceil_div(page_size) {
        if data_pages.is_readable(held, max(page * page_size, bytes.start), page_size) {
          return true
        }
      }
    }
  }

  false
}
