// Finds blocks when nothing says where they are.
//
// Observations' bytes can look like headers, and reading the payload of each could go through the
// memory many times over. So one checksum runs through it once, and each header says what that has
// to come to at the end of its payload.

import crc
import ./block { Area, header_size }
import ./fault { Fault }

// The block that starts `area` is whole if the running checksum is `sum` after `tail` bytes of the
// block's last page.
type Candidate { area: Area, tail: Size, sum: u32 }

// If this many pages can't be read, the whole memory may have failed, so the search stops.
const most_unreadable = 256

// Returns an area that starts at each whole block, if that has a payload. It passes over pages that
// can't be read, and so over any block that has one. It fails only if it stops with nothing found.
pub fn find_blocks(area: Area) -> List<Area> {
  claim if fails { fails Fault.memory_failed }

  var found = List<Area>(), by_last_page = Map<Int, List<Candidate>>()
  var page = List.filled(area.page_size, u8(0)), sum = u32(0), unreadable = 0
  for number in 0..area.page_count {
    rest = area.after(number)
    (header, size) = {
      first = block.read_header(rest)
      stated = first.payload_size() else 0
      if stated == 0 and by_last_page.is_empty() { continue }

      block.read_bytes(rest.first_page * area.page_size, edit page)
      (first, stated)
    } catch :memory_failed {
      by_last_page.clear()
      unreadable += 1
      if unreadable < most_unreadable { continue }
      if found.is_empty() { fail Fault.memory_failed }
      break
    }

    if size > 0 {
      // The running checksum and the block's own start out apart, and take in the same payload.
      difference = crc.crc32c(sum, page[..header_size]) ^ header.sum_before_payload()
      full_pages = area.pages_for(size) - 1
      by_last_page.get_or_insert(number + full_pages, []).push(Candidate {
        area: rest,
        tail: header_size + size - full_pages * area.page_size,
        sum: header.stated_sum() ^ difference_after(difference, size),
      })
    }

    for candidate in by_last_page.swap_remove(number) else [] {
      if crc.crc32c(sum, page[..candidate.tail]) == candidate.sum { found.push(candidate.area) }
    }

    sum = crc.crc32c(sum, page)
  }

  found
}

// If two CRC-32Cs differ in these bits, returns those that they differ in once both have taken in
// the same `size` bytes. Each byte multiplies the difference by x^8.
fn difference_after(difference: u32, size: Size) -> u32 {
  var product = difference, power = u32(1) << (31 - 8), left = size
  while left > 0 {
    if left % 2 == 1 { product = multiply(product, power) }
    power = multiply(power, power)
    left /= 2
  }

  product
}

const crc32c_polynomial: u32 = 0x82f6_3b78

// Multiplies polynomials modulo CRC-32C's. Bit 31 is x^0, and bit 0 is x^31.
fn multiply(a: u32, b: u32) -> u32 {
  var product = u32(0), term = b
  for bit in reverse 0..32 {
    if ((a >> bit) & 1) == 1 { product ^= term }
    term = if (term & 1) == 1 { (term >> 1) ^ crc32c_polynomial } else { term >> 1 }
  }

  product
}
