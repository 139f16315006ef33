// A simulated memory whose pages can go bad for good.

import ../device { Geometry, Memory }
import ../simulated { SimulatedMemory }

// A read or a write fails if it touches a bad page, and then spoils all that it may.
pub data WornMemory {
  shape: Geometry,
  chip: SimulatedMemory,
  unwritable: Set<Int> = Set(),
  unreadable: Set<Int> = Set(),
  // The first page of each write that touched a bad one.
  failed_writes: List<Int> = [],
  // Each page of the other writes, in order.
  written: List<Int> = [],
}

pub fn WornMemory.new(page_size: u32, page_count: u32) -> WornMemory {
  chip = SimulatedMemory.new(page_size, page_count)
  WornMemory { shape: Geometry { page_size, page_count }, chip }
}

fn WornMemory.touches(self, pages: Set<Int>, address: Size, size: Size) -> Bool {
  for page in address / @shape.page_size..(address + size).ceil_div(@shape.page_size) {
    if pages.has(page) { return true }
  }

  false
}

pub WornMemory is Memory {
  fn geometry(self) -> Geometry { @shape }

  fn read(edit self, address: Size, edit bytes: [u8]) -> Memory.read {
    if @touches(@unreadable, address, bytes.size) {
      bytes.fill(0xfe)
      return :failed
    }

    with Memory = edit @chip { Memory.read(address, edit bytes) }
  }

  fn write(edit self, page: Size, bytes: [u8]) -> Memory.write {
    if @touches(@unwritable, page * @shape.page_size, bytes.size) {
      _ = with Memory = edit @chip { Memory.write(page, List.filled(bytes.size, u8(0xfe))) }
      @failed_writes.push(page)
      return :failed
    }

    for n in 0..bytes.size.ceil_div(@shape.page_size) { @written.push(page + n) }
    with Memory = edit @chip { Memory.write(page, bytes) }
  }
}
