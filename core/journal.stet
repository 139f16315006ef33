// Keeps a state through resets, as a checkpoint and a journal of the entries made since.
//
// Checkpoints take turns in two slots, so a torn one leaves the last one whole. Each has the next
// generation, and only entries of that generation count, so writing one empties the journal. An
// entry starts on a fresh page, since rewriting a page would put earlier entries at risk.

import ./block { Area }
import ./fault { Fault }

pub data Areas { entries: Area, slots: [Area; 2] }

pub fn Areas.slots_fit(self, size: Size) -> Bool { @slots[0].fits(size) and @slots[1].fits(size) }

pub type Journal {
  areas: Areas,
  generation: u64,
  pages_used: Size,
  // The page that the last entry starts on, or an earlier one. Until this generation has an entry,
  // it's that of the generation before, if that had any.
  last_entry: Size? = none,
}

pub data Recovered { journal: Journal, checkpoint: List<u8>, entries: List<List<u8>> }

// Starts a journal whose checkpoint is empty.
pub fn create(areas: Areas) -> Journal {
  journal = Journal { areas, generation: 0, pages_used: 0 }

  // What an earlier store left here could pass for part of this one.
  journal.erase_all_but_checkpoint()
  block.write(areas.slots[0], 0, [])
  journal
}

// Gives up the state in one write, of an empty checkpoint, and then erases its records.
pub fn Journal.discard(edit self) {
  @replace_with([])
  @erase_all_but_checkpoint()
}

fn Journal.erase_all_but_checkpoint(self) {
  for page in 0..@areas.entries.page_count { block.erase(@areas.entries.after(page)) }
  block.erase(@areas.slots[1 - @generation % 2])
}

// Whether its checkpoint is the first to have replaced the empty one that it started with.
pub fn Journal.is_first(self) -> Bool { @generation == 1 }

fn Journal.unused(self) -> Area { @areas.entries.after(@pages_used) }

// If it may not, the caller has to save a checkpoint instead.
pub fn Journal.may_append(self, entry_size: Size) -> Bool {
  @unused().fits(entry_size) and not @would_overwrite_last_entry(entry_size)
}

// If a checkpoint is damaged before any entry follows it, recovery goes back to the one before, and
// its entries. A torn write over the last of those would undo them and leave no hole to show for
// it, so a generation's first entry has to stop short of that one.
fn Journal.would_overwrite_last_entry(self, entry_size: Size) -> Bool {
  @pages_used == 0 and @last_entry is some(page) and @areas.entries.pages_for(entry_size) > page
}

pub fn Journal.append(edit self, entry: [u8]) {
  require @may_append(entry.size)

  block.write(@unused(), @generation, entry)
  @last_entry = @pages_used
  @pages_used += @areas.entries.pages_for(entry.size)
}

pub fn Journal.replace_with(edit self, checkpoint: [u8]) {
  require @areas.slots_fit(checkpoint.size)

  generation = @generation + 1
  block.write(@areas.slots[generation % 2], generation, checkpoint)
  @generation = generation
  if @pages_used == 0 { @last_entry = none }
  @pages_used = 0
}

pub fn recover(areas: Areas) -> Recovered {
  (generation, checkpoint) = newest_checkpoint(areas.slots)
  var journal = Journal { areas, generation, pages_used: 0 }, entries = List<List<u8>>()
  var page = 0, older_headers = List<Size>()
  while page < areas.entries.page_count {
    header = block.read_header(areas.entries.after(page))
    if header.generation() >= generation and header.payload() is some(entry) {
      // A reset can only tear the last thing written. Carrying on past a hole would bring back
      // observations whose pages have been reused, and hand out their ids again.
      if header.generation() > generation or page > journal.pages_used { fail Fault.damaged }

      journal.last_entry = page
      page += areas.entries.pages_for(entry.size)
      journal.pages_used = page
      entries.push(entry)
    } else {
      // An erased page reads as generation 0, which is why that's left out.
      if generation > 1 and header.generation() == generation - 1 { older_headers.push(page) }
      page += 1
    }
  }

  if entries.is_empty() { journal.last_entry = at_or_before_last_entry(older_headers) }

  Recovered { journal, checkpoint, entries }
}

// Takes the pages that have a header from the generation before. Their payloads weren't read, so
// the final one may be of an entry that was torn. Then the last whole entry is the one before it.
fn at_or_before_last_entry(headers: [Size]) -> Size? {
  match headers {
    [] => none
    [only] => only
    [.., next_to_last, _] => next_to_last
  }
}

fn newest_checkpoint(slots: [Area; 2]) -> (u64, List<u8>) {
  var headers = [block.read_header(slots[0]), block.read_header(slots[1])]
  if headers[0].generation() < headers[1].generation() { headers.swap(0, 1) }
  for header in headers {
    if header.payload() is some(checkpoint) { return (header.generation(), checkpoint) }
  }

  fail Fault.damaged
}
