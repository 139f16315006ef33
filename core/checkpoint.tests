import ./change { Sending }
import ./ranges { Range }

const tiny = Plan { largest_observation: 100 }
const bounds = Bounds { plan: tiny, page_size: 50, pages: Range { start: 100, end: 122 } }

// A catalog with the widest ids and times, and an observation on every page.
fn crowded() -> Catalog {
  var catalog = Catalog.new(bounds, 1 << 55)
  time = Moment.from_seconds(500_000_000_000)
  while catalog.free_pages() > 0 {
    id = catalog.next_id
    catalog.apply(:admitted(catalog.propose(u8.wrap(id), 50)))
    catalog.apply(:sent(Sending { id, end: 7, time }))
  }

  catalog
}

test "a checkpoint reads back" {
  catalog = crowded()
  restored = decode(bounds, encode(catalog).bytes)
  expect restored.observations == catalog.observations
  expect restored.next_id == catalog.next_id and restored.free_pages() == catalog.free_pages()
  expect restored.next_due() == catalog.next_due()
}

test "a crowded checkpoint is within the limit" {
  limit = size_limit(tiny, 122)
  expect encode(crowded()).bytes.size <= limit.fixed + limit.per_page * bounds.capacity()
}

test "a checkpoint with a wrong byte never causes a panic" (at: Size, byte: u8) {
  var bytes = copy encode(crowded()).bytes
  bytes[at % bytes.size] = byte
  restored = decode(bounds, bytes) catch Inconsistent {} { return }
  expect restored.next_due() is not none and restored.free_pages() >= 0
}
