// A block is a payload in consecutive pages, which reads back whole or not at all.
//
// Its header is a CRC-32C (4 bytes), a generation (8) and the payload's size (8), little-endian.

import crc
import ../device { Memory }
import ./fault { Fault }

pub const header_size = 20

// The pages that a block may use, starting with its first.
pub data Area { first_page: Size, page_count: Size, page_size: Size } where page_size >= header_size

pub fn Area.pages_for(self, payload_size: Size) -> Size {
  (header_size + payload_size).ceil_div(@page_size)
}

pub fn Area.fits(self, payload_size: Size) -> Bool { @pages_for(payload_size) <= @page_count }

pub fn Area.after(self, pages: Size) -> Area {
  Area { ..self, first_page: @first_page + pages, page_count: @page_count - pages }
}

pub fn read_bytes(address: Size, edit bytes: [u8]) {
  claim succeeds == Memory.read returned :done

  if Memory.read(address, edit bytes) is not :done { fail Fault.memory_failed }
}

pub fn write_pages(page: Size, bytes: [u8]) {
  if Memory.write(page, bytes) is not :done { fail Fault.memory_failed }
}

// The page is part of the checksum, so a block that turns up in the wrong place isn't believed.
fn checksum(page: Size, block: [u8]) -> u32 {
  crc.crc32c(crc.crc32c(0, u64(page).le_bytes()), block[4..])
}

pub fn write(area: Area, generation: u64, payload: [u8]) {
  require area.fits(payload.size)

  // It stays inside its area, and the write that has the header is of one page, and is the last.
  claim before Memory.write(page, bytes) {
    page >= area.first_page
      and (page - area.first_page) * area.page_size + bytes.size <= area.page_count * area.page_size
      and if page == area.first_page { bytes.size <= area.page_size }
  }

  claim before Memory.write(_, _) { not Memory.write(page: area.first_page) called }
  claim if succeeds { Memory.write(page: area.first_page) returned :done }

  var block = List<u8>()
  block.reserve(header_size + payload.size)
  block.put_le32(0)
  block.put_le64(generation)
  block.put_le64(u64(payload.size))
  block.extend(payload)
  block.store_le32(0, checksum(area.first_page, block))

  // The header's page goes last. Otherwise a torn block could leave its header behind, and a later
  // torn block could happen to supply the missing pages, and so bring it to life out of order.
  if block.size > area.page_size { write_pages(area.first_page + 1, block[area.page_size..]) }
  write_pages(area.first_page, block.first_items(area.page_size))
}

pub fn erase(area: Area) { write_pages(area.first_page, [u8(0); header_size]) }

// What the start of an area says. It may be noise, until `payload` has checked it.
pub type Header { area: Area, bytes: [u8; header_size] }

pub fn read_header(area: Area) -> Header {
  var bytes = [u8(0); header_size]
  read_bytes(area.first_page * area.page_size, edit bytes)
  Header { area, bytes }
}

pub fn Header.stated_sum(self) -> u32 { @bytes.load_le32(0) }

pub fn Header.sum_before_payload(self) -> u32 { checksum(@area.first_page, @bytes) }

pub fn Header.generation(self) -> u64 { @bytes.load_le64(4) }

// Returns none if the block would run past its area.
pub fn Header.payload_size(self) -> Size? {
  size = try Size.of(@bytes.load_le64(12))
  if @area.fits(size) { size } else { none }
}

// Reads the rest of the block. Returns none unless it's whole.
pub fn Header.payload(self) -> List<u8>? {
  size = try @payload_size()
  var block = List.filled(header_size + size, u8(0))
  block[..header_size].copy_from(@bytes)
  read_bytes(@area.first_page * @area.page_size + header_size, edit block[header_size..])
  if checksum(@area.first_page, block) != @stated_sum() { return none }

  block.remove_range(0, header_size)
  block
}
