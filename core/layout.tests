import ../simulated { SimulatedMemory }

fn expect_room(plan: Plan, shape: Geometry) {
  Layout { areas, bounds } = Layout.of(plan, shape) else return
  limit = checkpoint.size_limit(plan, shape)
  expect areas.slots.all(slot => slot.fits(limit.fixed + limit.per_page * bounds.capacity()))
  expect bounds.capacity() * bounds.page_size >= plan.largest_observation
}

test "the largest checkpoint and observation always fit" (plan: Plan, shape: Geometry) {
  expect_room(plan, shape)
  small = Plan {
    largest_observation: 200,
    journal_pages: 3,
    max_losses: 9,
    max_splits: 9,
    max_receipt_gaps: 9,
  }

  for page_count in 0..400 {
    tiny = Geometry { page_size: 64, page_count: u32(page_count) }
    expect_room(plan, tiny)
    expect_room(small, tiny)
  }
}

test "most of a large memory is left for observations" {
  shape = Geometry { page_size: 4096, page_count: 1 << 20 }
  expect Layout.of(Plan { largest_observation: 16 << 20 }, shape) is some(layout)
    and layout.bounds.capacity() * 100 >= 96 << 20
}

test "a label reads back until it's erased" with Memory = SimulatedMemory.new(64, 4000) {
  plan = Plan {
    largest_observation: 300,
    journal_pages: 5,
    max_losses: 4,
    max_splits: 6,
    max_receipt_gaps: 7,
    instruments: each(u8(0), 1, 64),
  }

  expect read_label() fails :not_formatted

  write_label(plan)
  expect read_label() == Layout.of(plan, Memory.geometry())

  erase_label()
  expect read_label() fails :not_formatted
}
