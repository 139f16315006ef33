// What `open` makes of a memory with no label, and with pages that can't be read.

import ../device { Memory }
import ../downlink { Store }
import ./helpers { data_page, large_plan, sample }
import ./worn { WornMemory }

with Memory = WornMemory.new(4096, 1024)

test "a blank memory isn't formatted, though up to 255 pages can't be read" {
  (first, count) = each((900, 1), (700, 255))
  for page in first..first + count { Memory.unreadable.add(page) }
  expect Store.open() fails :not_formatted
}

test "a blank memory has failed if 256 pages can't be read, or the label's can't" {
  (first, count) = each((700, 256), (0, 1))
  for page in first..first + count { Memory.unreadable.add(page) }
  expect Store.open() fails :memory_failed
}

test "a store with no label is damaged, however many of its data pages can't be read" {
  var store = Store.format(large_plan)
  _ = store.record(1, sample(0, 4096))
  (first, count) = each((783, 1), (583, 300))
  for n in first..first + count { Memory.unreadable.add(data_page(n)) }
  Memory.chip.contents[..4096].fill(0xff)
  expect Store.open() fails :damaged
}
