// Moves observations' bytes to and from the data pages, any of which may have gone bad.

import ../device { Memory }
import ./fault { Fault }
import ./observation { Observation }
import ./ranges { Range }

// If this many pages fail in one call, the whole memory may have, so it stops trying.
const most_bad_pages = 256

// Writes the bytes to the proposed runs, and takes another free page for each one that fails, up to
// `to_spare` of them. Returns the pages that have the bytes, in order. They're still free.
//
// `find_page_and_maybe_save` returns such a page, and first writes to the journal if that's what
// it takes to make the page safe to reuse.
pub fn write(
  take proposed: List<Range>,
  bytes: [u8],
  page_size: Size,
  to_spare: Int,
  find_page_and_maybe_save: fn() -> Size fails Fault,
) -> List<Range> {
  require page_size >= 1, proposed.sum(run => run.size()) == bytes.size.ceil_div(page_size)

  // Each byte went into a write that succeeded, and each page that's returned took such a write.
  // What's written to the journal isn't among those.
  claim if succeeds { bytes_written() == bytes } except [find_page_and_maybe_save]
  claim if succeeds { all_took_writes(result, page_size) } except [find_page_and_maybe_save]

  var untried = proposed, written = List<Range>(), rest = bytes, bad_pages = 0
  untried.reverse()  // The next is at the end.
  while untried.pop() is some(run) {
    invariant untried.sum(each => each.size()) == rest.size.ceil_div(page_size)
    invariant bytes_written() + rest == bytes
    invariant all_took_writes(written, page_size)

    part = rest.first_items(run.size() * page_size)
    proof takes_whole_pages(rest.size, run.size(), page_size)
    if Memory.write(run.start, part) is :done {
      append(edit written, run)
      rest = rest[part.size..]
    } else if run.size() > 1 {
      // The memory doesn't say which page failed, and any of them may be spoiled.
      for page in reverse run.start..run.end {
        invariant untried.sum(each => each.size()) + page - run.start
          == rest.size.ceil_div(page_size)

        untried.push(single(page))
      }
    } else {
      bad_pages += 1
      if bad_pages > to_spare or bad_pages == most_bad_pages { fail Fault.memory_failed }
      untried.insert(0, single(find_page_and_maybe_save()))
    }
  }

  written
}

spec fn bytes_written() -> List<u8> {
  Memory.write.calls.filter(call => call.result == :done).flat_map(call => call.args.bytes)
}

spec fn has_page(runs: [Range], page: Int) -> Bool {
  any run in runs { run.start <= page < run.end }
}

spec fn all_took_writes(runs: [Range], page_size: Size) -> Bool {
  every page: Int {
    if has_page(runs, page) {
      any Memory.write(first, part) returned :done {
        first <= page < first + part.size.ceil_div(page_size)
      }
    }
  }
}

proof fn takes_whole_pages(size: Size, pages: Size, page_size: Size) {
  require page_size >= 1, 1 <= pages <= size.ceil_div(page_size)

  spec taken = min(size, pages * page_size)
  claim taken.ceil_div(page_size) == pages
  claim (size - taken).ceil_div(page_size) == size.ceil_div(page_size) - pages
}

fn single(page: Size) -> Range { Range { start: page, end: page + 1 } }

fn append(edit runs: List<Range>, run: Range) {
  claim every page: Int {
    if has_page(runs, page) { has_page(old runs, page) or run.start <= page < run.end }
  }

  if edit runs.last() is some(last) and last.end == run.start {
    last = Range { ..last, end: run.end }
  } else {
    runs.push(run)
  }
}

// Fills the buffer with the observation's bytes from `offset` on, up to the first page that can't
// be read. Returns how many bytes that is. The rest of the buffer may be left holding anything.
pub fn read(held: Observation, offset: Size, edit buffer: [u8], page_size: Size) -> Size {
  claim result <= buffer.size and all_were_read(buffer[..result])

  var done: Size = 0, has_failed = false
  while done < buffer.size {
    invariant done <= buffer.size and all_were_read(buffer[..done])

    addresses = held.locate(offset + done, page_size)
    left_in_page = page_size - addresses.start % page_size

    // The memory doesn't say which page failed, so after a failure they're read one at a time.
    size = min(if has_failed { left_in_page } else { addresses.size() }, buffer.size - done)
    if Memory.read(addresses.start, edit buffer[done..done + size]) is :done {
      done += size
    } else if size > left_in_page {
      has_failed = true
    } else {
      break
    }
  }

  done
}

pub fn is_readable(held: Observation, offset: Size, page_size: Size) -> Bool {
  var byte = [u8(0)]
  read(held, offset, edit byte, page_size) == 1
}

// Whether each byte is where a read that succeeded put it.
spec fn all_were_read(bytes: [u8]) -> Bool {
  every n in 0..bytes.size {
    any Memory.read(_, part) returned :done {
      any at in 0..=n {
        n < at + part.size and at + part.size <= bytes.size and bytes[at..at + part.size] == part
      }
    }
  }
}
