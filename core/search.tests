import random
import ../device { Memory }
import ../simulated { SimulatedMemory }

const whole = Area { first_page: 1, page_count: 11, page_size: 32 }

with Memory = SimulatedMemory.new(32, 12)

test "difference_after says how the same bytes change two checksums' difference" (
  a: u32,
  b: u32,
  bytes: List<u8>,
) {
  expect difference_after(a ^ b, bytes.size) == (crc.crc32c(a, bytes) ^ crc.crc32c(b, bytes))
}

test "difference_after is right for a checkpoint of megabytes" {
  var rng = random.new(1)
  bytes = rng.bytes((1 << 22) - 1)
  expect difference_after(5 ^ 9, bytes.size) == (crc.crc32c(5, bytes) ^ crc.crc32c(9, bytes))
}

test "the search finds just the blocks that reading from each page would" (seed: u32) {
  var rng = random.new(seed)
  areas = List.filled_by(whole.page_count, n => whole.after(n))
  for _ in 0..rng.below(12) {
    area = areas[rng.below(areas.size)]
    most = min(area.page_count, 1 + rng.below(8)) * area.page_size - header_size
    block.write(area, 1, rng.bytes([0, most, rng.below(most)][rng.below(3)]))
  }

  expect find_blocks(whole).sorted_by(area => area.first_page)
    == areas.filter(area => (block.read_header(area).payload()?.size else 0) > 0)
}

test "the search finds a block whatever the width of its size"
    with Memory = SimulatedMemory.new(4096, 4100) {
  set_time_limit(120s)
  area = Area { first_page: 1, page_count: 4099, page_size: 4096 }
  block.write(area, 1, List.filled(1 << each(8, 16, 24), u8(7)))
  expect find_blocks(area) == [area]
}
