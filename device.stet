// The memory that the store lives in. A program provides it with `with Memory = ...`.

pub module

pub data Geometry { page_size: u32, page_count: u32 }

// Memory that keeps its contents through a reset, and whose pages can be rewritten one at a time.
// A page of observations may go bad for good, but those of the store's own records mustn't.
pub port Memory {
  geometry() readonly -> Geometry

  // Fills `bytes` from any byte address. It has to give what was written, or else fail. But a page
  // that's blank, or whose write was cut short, has to give some bytes and not fail.
  read(address: Size, edit bytes: [u8]) within forever -> done | failed

  // Writes from the start of a page, over as many pages as it takes. The rest of the last page may
  // be left holding anything. `:done` means that the bytes will survive a reset. A write that fails
  // or is cut short may leave anything in its own pages, but mustn't change any other.
  write(page: Size, bytes: [u8]) keeps within forever -> done | failed
}
