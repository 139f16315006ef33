import ../simulated { SimulatedMemory }

const area = Area { first_page: 1, page_count: 3, page_size: 32 }

with Memory = SimulatedMemory.new(32, 4)

test "a torn block can't be brought to life by a later one" {
  // They differ only in their first pages, so the second has just what the first may lack.
  first = concat(["first", [0; 30]])
  second = concat(["later", [0; 30]])
  for seeds in 0..1024 {
    Memory.contents.fill(0xff)
    Memory.cut_power_after(seeds % 2, :mixed(u8(seeds / 4 % 16)))
    write(area, 1, first) catch :memory_failed {}
    Memory.restore_power()
    if read_header(area).payload() is not none { continue }

    Memory.cut_power_after(seeds / 2 % 2, :mixed(u8(seeds / 64)))
    write(area, 1, second) catch :memory_failed {}
    Memory.restore_power()
    expect read_header(area).payload() != first
  }
}

test "a block that can't be read isn't taken for a torn one" {
  write(area, 1, "saved")
  header = read_header(area)
  Memory.read.answer_next(each(:failed, :timed_out, :canceled, :malformed))
  expect header.payload() fails :memory_failed
  expect header.payload() == "saved".bytes
}

test "a block isn't believed in another place" {
  write(area, 1, "saved")
  write_pages(2, copy Memory.contents[32..64])
  expect read_header(area.after(1)).payload() is none
}
