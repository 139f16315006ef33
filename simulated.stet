// A Memory in RAM whose power can be cut in the middle of a write, for tests and simulations.

pub module

import random
import ./device { Geometry, Memory }

// What a power cut leaves in the pages that were being written. With `mixed`, each page is
// untouched, finished, or new up to some byte and noise from there on.
pub type Tear = untouched | finished | mixed(u8)

type Cut { writes_left: Size, tear: Tear }

pub type SimulatedMemory {
  shape: Geometry,
  cut: Cut? = none,
  pub readonly is_powered: Bool = true,
  pub readonly bytes_read: Int = 0,
  pub readonly pages_written: Int = 0,
  pub contents: List<u8>,
}

pub fn SimulatedMemory.new(page_size: u32, page_count: u32) -> SimulatedMemory {
  contents = List.filled(Int(page_size) * Int(page_count), u8(0xff))
  SimulatedMemory { shape: Geometry { page_size, page_count }, contents }
}

// Lets `writes` more writes finish, and cuts the power during the next.
pub fn SimulatedMemory.cut_power_after(edit self, writes: Size, tear: Tear) {
  @cut = Cut { writes_left: writes, tear }
}

// Turns the power back on, and calls off a cut that hasn't happened yet.
pub fn SimulatedMemory.restore_power(edit self) {
  @cut = none
  @is_powered = true
}

pub SimulatedMemory is Memory {
  fn geometry(self) -> Geometry { @shape }

  fn read(edit self, address: Size, edit bytes: [u8]) -> Memory.read {
    if not @is_powered { return :failed }
    bytes.copy_from(@contents[address..address + bytes.size])
    @bytes_read += bytes.size
    :done
  }

  fn write(edit self, page: Size, bytes: [u8]) -> Memory.write {
    if not @is_powered { return :failed }
    page_size = Int(@shape.page_size)
    start = page * page_size
    edit target = @contents[start..start + bytes.size.round_up(page_size)]
    if edit @cut is some(cut) {
      if cut.writes_left == 0 {
        tear_pages(edit target, bytes, page_size, cut.tear)
        @is_powered = false
        return :failed
      }

      cut.writes_left -= 1
    }

    finish_pages(edit target, bytes)
    @pages_written += bytes.size.ceil_div(page_size)
    :done
  }
}

fn finish_pages(edit pages: [u8], bytes: [u8]) {
  pages[..bytes.size].copy_from(bytes)
  pages[bytes.size..].fill(0xff)
}

fn tear_pages(edit pages: [u8], bytes: [u8], page_size: Int, tear: Tear) {
  match tear {
    :untouched => {}
    :finished => finish_pages(edit pages, bytes)
    :mixed(seed) => {
      var rng = random.new(seed)
      for number, part in bytes.chunks(page_size) {
        edit page = pages.chunk(number, page_size)
        fate = rng.below(3)
        if fate > 0 { finish_pages(edit page, part) }
        if fate > 1 {
          for edit byte in page[rng.below(part.size)..] { byte = u8.wrap(rng.next()) }
        }
      }
    }
  }
}
