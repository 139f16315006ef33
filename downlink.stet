// A spacecraft's record store. It keeps observations until Earth confirms them, chooses what to
// send next, and gives up the least valuable data when it fills.
//
// Every call but `next_frame` and `next_frame_of` has saved its change by the time that it returns.
// If saving fails, the change may or may not have happened, and later calls fail with
// `:needs_reopening`.

pub module

import ./core/block
import ./core/catalog { Catalog }
import ./core/change { Change, Sending, change_bytes }
import ./core/checkpoint
import ./core/data_pages
import ./core/eviction
import ./core/fault { Inconsistent }
import ./core/journal { Journal }
import ./core/layout { Layout }
import ./core/loss
import ./core/observation
import ./core/plan
import ./core/ranges
import ./core/receipt
import ./core/receiving { Applied }
import ./core/refusal
import ./core/replay
import ./core/search
import ./core/stalls { Ration }
import ./core/wire { Writer }
import ./device { Memory }

pub type InstrumentCount = plan.InstrumentCount

pub type Fault = fault.Fault
pub type Id = observation.Id
pub type Instrument = plan.Instrument
pub type Loss = loss.Loss
pub type Outcome = receipt.Outcome
pub type Plan = plan.Plan
pub type Priority = observation.Priority
pub type Range = ranges.Range
pub type Receipt = receipt.Receipt
pub type Refusal = refusal.Refusal
pub type Span = receipt.Span
pub type Usage = catalog.Usage

// Says which bytes `next_frame` put in the buffer. `total` is the size of their observation.
pub data Frame { id: Id, offset: Size, size: Size, total: Size, instrument: Instrument? = none }

pub fn Frame.span(self) -> Span { Span { id: @id, offset: @offset, size: @size } }

// The bytes that are `due` are among the `unconfirmed`. The rest of those await a receipt.
pub data Status {
  priority: Priority,
  size: Size,
  unconfirmed: List<Range>,
  due: List<Range>,
  instrument: Instrument? = none,
}

// Have only one store open on a memory at a time.
pub unique type Store {
  catalog: Catalog,
  journal: Journal,
  // Losing these only means sending the bytes again, so they wait to share a journal page.
  unsaved: List<Sending> = [],
  ration: Ration = Ration.new(),
  // False while the catalog may be ahead of what's saved.
  is_sound: Bool = true,
}
  // Only these two can let go of an unconfirmed byte, and each claims which.
  claim every pub method except [record, receive] {
    every id: Id, n: Int {
      if (old @catalog).is_unconfirmed(id, n) { @catalog.is_unconfirmed(id, n) }
    }
  }

  // Nor does any other put a change in the journal that would let go of one after a reset.
  claim every pub method except [record, receive] {
    before Store.save(_, latest) { latest is not some(:admitted(_) | :received(_)) }
  }

  claim every pub method except [acknowledge_losses] {
    @catalog.losses.starts_with(old @catalog.losses)
  }

  // A priority decides what's evicted, so only an operator may change one.
  claim every pub method except [set_priority, set_priority_of] {
    catalog.keeps_priorities(old @catalog, @catalog)
  }

  claim every pub method except [set_limit] { @catalog.limits == old @catalog.limits }

  // No other call can revise a priority or a limit, or clear a loss, by way of the journal.
  claim every pub method except [set_priority] {
    before Store.save(_, latest) { latest is not some(:revised(_, _)) }
  }

  claim every pub method except [set_priority_of] {
    before Store.save(_, latest) { latest is not some(:revised_together(_, _)) }
  }

  claim every pub method except [set_limit] {
    before Store.save(_, latest) { latest is not some(:limited(_, _)) }
  }

  claim every pub method except [acknowledge_losses] {
    before Store.save(_, latest) { latest is not some(:losses_acknowledged(_)) }
  }

  // Once a save has failed, nothing is changed or written.
  claim every pub method {
    if not old @is_sound {
      fails Fault.needs_reopening and not @is_sound and Memory.write never called
    }
  }

  claim every pub method {
    if Store.save failed _ { fails and not @is_sound }
  }

  // No call returns as if all were well when the memory has failed it. Those that are left out
  // each claim which failures it may work round.
  claim every pub method except [record] {
    if succeeds {
      every Memory.write(_, _) returned answer { answer == :done }
    }
  }

  claim every pub method except [next_frame, next_frame_of] {
    if succeeds { block.read_bytes never failed }
  }

  // A call that returns or is refused has saved whatever it changed. Only frames are left for
  // later.
  claim every pub method except [next_frame, next_frame_of] {
    fails Fault or identical(@catalog, old @catalog) or block.write returned _
  }

// Makes an empty store, and discards whatever the memory held. If receipts for an earlier store may
// still arrive, give a `first_id` above all of that store's ids.
pub fn Store.format(wanted: Plan, first_id: Id = 0) -> Store fails Fault | Refusal
    uses device.Memory {
  // Formatting is the way out for a memory that can't be read, so only a write can stop it.
  claim if fails Fault(_) { block.write_pages failed _ }

  chosen = Layout.of(wanted, Memory.geometry()) else fail Refusal.unsuitable_memory
  var empty = Catalog.new(chosen.bounds, first_id)

  // There's no label in between, so a reset can't leave parts of two stores to be opened as one.
  // There are no records then either, which is how `open` tells this from a damaged label.
  discard_old_store()
  layout.erase_label()
  layout.erase_records()  // Those of a store that couldn't be opened, and so wasn't discarded.
  var started = journal.create(chosen.areas)
  layout.write_label(wanted)
  started.replace_with(checkpoint.encode(empty).bytes)
  empty.note_saved()
  Store { catalog: empty, journal: started }
}

fn discard_old_store() {
  // Formatting is the way out for a store that can't be opened, so that mustn't stop it.
  var found = journal.recover(layout.read_label().areas) catch _ { return }
  found.journal.discard()
}

// Recovers the store after a reset. It writes nothing, and reads only the store's own records. If
// there's no label, it looks through the memory for those, to tell `:damaged` from
// `:not_formatted`, and passes over up to 255 pages that can't be read.
pub fn Store.open() -> Store fails Fault | Refusal uses device.Memory {
  claim Memory.write never called

  // A read that fails is never taken for a torn write, a blank memory or damage, except by the
  // search that's made when the label was read and isn't whole. That never ends in a store.
  claim fails Fault.memory_failed or block.read_bytes never failed or search.find_blocks called
  claim before search.find_blocks(_) {
    block.read_bytes never failed and block.Header.payload returned none
  }

  claim fails or search.find_blocks never called

  Layout { areas, bounds } = layout.read_label()
  found = journal.recover(areas)
  if found.checkpoint.is_empty() { fail Fault.not_formatted }  // A reset cut `format` short.
  restored = replay.restore(bounds, found) catch _ { fail Fault.damaged }
  Store { catalog: restored, journal: found.journal }
}

// Stores an observation, and returns its id. If there's no room, it evicts observations of lower
// priority and adds them to `losses`. If that wouldn't make room, it's refused as `:full`.
//
// An instrument that has a limit may end up with that, or with what it held, whichever is more. It
// gives up its own observations of lower priority to stay within that, or is refused as
// `:over_limit`.
//
// If the observation that it `replaces` is still held, that's evicted in the same change, and its
// pages count toward both the room and the limit. It has to have the same instrument, or the call
// is refused as `:wrong_instrument`, and a lower priority, or it's refused as `:priority_too_low`.
//
// It works round data pages that won't take a write. If too few of the unused ones do, or 256 have
// failed, it fails with `:memory_failed`, and the store is as it was and stays open.
//
// Before it reuses a page that the last saved change freed, it writes one more journal page.
pub fn Store.record(
  edit self,
  priority: Priority,
  bytes: [u8],
  instrument: Instrument? = none,
  replaces: Id? = none,
) -> Id fails Fault | Refusal uses device.Memory {
  // What's stored is what it was given, in pages that took the write.
  claim if succeeds {
    result == old @catalog.next_id
      and @catalog.holds_whole(result, priority, bytes.size, instrument)
  }

  claim before data_pages.write(bytes: given) { given == bytes }
  claim before Catalog.admit(_, admission) {
    admission.size == bytes.size
      and admission.instrument == instrument
      and data_pages.write returned admission.runs
  }

  // Only lower priorities are given up, and each is logged.
  claim every id, held in old @catalog.observations {
    @catalog.observations.get(id) == held
      or (held.priority < priority and catalog.is_logged(@catalog.losses, id, held))
  }

  // It never takes an instrument above its limit, and a limit takes nothing from the others.
  claim if succeeds { catalog.keeps_to_limit(old @catalog, instrument, @catalog) }
  claim before Catalog.admit(_, admission) {
    eviction.takes_others_only_for_room(old @catalog, admission, replaces)
  }

  // The one that's replaced goes, and in the one change that stores the new one.
  claim if succeeds and replaces is some(outdated) and (old @catalog).observations.has(outdated) {
    not @catalog.observations.has(outdated)
  }

  claim before Catalog.admit(_, admission) {
    if replaces is some(outdated) { eviction.is_replaced_by(old @catalog, outdated, admission) }
  }

  // Nothing is given up for an observation that's refused, or whose bytes couldn't be written.
  claim if fails Refusal(_) { identical(self, old self) and Memory.write never called }
  claim if data_pages.write failed _ { fails Fault.memory_failed }
  claim if Catalog.admit never called {
    @catalog.next_id == old @catalog.next_id
      and @catalog.observations == old @catalog.observations
      and @catalog.losses == old @catalog.losses
  }

  // Only the writing of its bytes can carry on after a failure, and that leaves the store open.
  claim never uses Memory.write except [data_pages.write, Store.save]
  claim @is_sound == old @is_sound or Store.save failed _

  // Its saves have no change in them until the admission, which is saved as it was made. No write
  // comes after that, and so no other save does.
  claim before Store.save(_, latest) {
    if Catalog.admit never called {
      latest is none
    } else {
      latest is some(:admitted(saved)) and Catalog.admit(admission: saved) returned _
    }
  }

  claim before Memory.write(_, _) {
    every Store.save(_, latest) returned _ { latest is none }
  }

  @check_sound()
  var admission = eviction.propose(edit @catalog, priority, bytes.size, instrument, replaces)
  admission.runs = @write_data(admission.runs, bytes)
  id = @catalog.next_id
  @catalog.admit(admission) catch Inconsistent {} { panic("what was proposed can be admitted") }
  @save(Change.admitted(admission))
  id
}

// Writes the bytes to the proposed pages, or to others where those fail, and returns the pages that
// have them.
fn Store.write_data(edit self, take proposed: List<Range>, bytes: [u8]) -> List<Range> {
  @save_before_reusing(proposed)
  page_size = @catalog.bounds.page_size
  to_spare = @catalog.unused_pages() - @catalog.bounds.pages_for(bytes.size)
  data_pages.write(proposed, bytes, page_size, to_spare, () => {
    found = @catalog.find_pages(1)
    @save_before_reusing(found)
    found[0].start
  })
}

// Has another write follow the one that freed any of these pages. core/pool.stet says why.
fn Store.save_before_reusing(edit self, runs: [Range]) {
  if @catalog.pool.was_just_freed(runs) { @save(none) }
}

// Copies the most valuable due bytes to the start of `buffer`, and counts them as sent at `now`.
// Returns none if nothing is due.
//
// A frame ends just before a page that can't be read. One that would begin on such a page fails
// with `:unreadable`, and what it would have taken from that page counts as sent, so that the page
// can't hold up everything behind it.
pub fn Store.next_frame(edit self, edit buffer: [u8], now: Moment) -> Frame? fails Fault
    uses device.Memory {
  require buffer.size > 0

  claim if succeeds { is_best_choice(old @catalog, none, result) }
  claim if succeeds and result is some(frame) { was_read_and_marked(frame, buffer) }
  claim never uses Memory.read except [data_pages.read]

  @check_sound()
  next = @take_frame(none, edit buffer, now)
  if next is none { @ration.note_lull() }
  next
}

// Does what `next_frame` does, but chooses among one instrument's observations alone.
pub fn Store.next_frame_of(
  edit self,
  instrument: Instrument,
  edit buffer: [u8],
  now: Moment,
) -> Frame? fails Fault | Refusal uses device.Memory {
  require buffer.size > 0

  claim if succeeds { is_best_choice(old @catalog, instrument, result) }
  claim if succeeds and result is some(frame) { was_read_and_marked(frame, buffer) }
  claim never uses Memory.read except [data_pages.read]

  @check_sound()
  @catalog.check_instrument(instrument)
  @take_frame(instrument, edit buffer, now)
}

spec fn is_best_choice(before: Catalog, only: Instrument?, chosen: Frame?) -> Bool {
  match chosen {
    some(frame) => before.is_next_to_send(frame.id, only)
    none => every _, held in before.observations { not held.is_due_for(only) }
  }
}

// A frame has just the bytes that could be read, and they're the ones that count as sent.
spec fn was_read_and_marked(frame: Frame, buffer: [u8]) -> Bool {
  0 < frame.size <= buffer.size
    and (any data_pages.read(offset: from, buffer: filled) returned size {
      from == frame.offset and size == frame.size and filled.starts_with(buffer[..size])
    })
    and every Catalog.mark_sent(_, sending) returned _ {
      sending.id == frame.id and sending.end == frame.offset + frame.size
    }
}

fn Store.take_frame(edit self, only: Instrument?, edit buffer: [u8], now: Moment) -> Frame? {
  (id, due) = try @catalog.next_due(only)
  @save_before_first_frame(id)
  held = @catalog.observations[id]
  page_size = @catalog.bounds.page_size
  wanted = min(due.size(), buffer.size)
  size = data_pages.read(held, due.start, edit buffer[..wanted], page_size)
  frame = Frame { id, offset: due.start, size, total: held.size, instrument: held.instrument }
  if size == 0 {
    // Earth may ask for the page in every receipt. If each try restarted the observation's timeout,
    // its other bytes that await a receipt would never come due.
    time = if held.awaits_receipt() and held.last_sent is some(then) { then } else { now }
    end_of_page = (due.start + 1).round_up(page_size)
    @note_sent(Sending { id, end: min(due.start + wanted, end_of_page), time })
    fail Fault.unreadable(id)
  }

  @note_sent(Sending { id, end: due.start + size, time: now })
  @ration.note_sent(size)
  frame
}

// Applies a receipt from Earth. A page is freed once all its bytes are confirmed, and missing bytes
// become due again. One that's refused still uses up its number, so that a repeat changes nothing.
pub fn Store.receive(edit self, taken: Receipt) -> Outcome fails Fault | Refusal
    uses device.Memory {
  claim every id: Id, n: Int {
    if (old @catalog).is_unconfirmed(id, n) and not taken.confirms(id, n) {
      @catalog.is_unconfirmed(id, n)
    }
  }

  claim if succeeds and result == :applied {
    every id: Id, n: Int {
      if taken.confirms(id, n) { not @catalog.is_unconfirmed(id, n) }
    }
  }

  claim if succeeds and result == :repeated { (old @catalog).receipts.holds(taken.number) }

  claim before Store.save(_, latest) {
    latest is some(:received(saved)) and saved.number == taken.number and every id: Id, n: Int {
      if saved.confirms(id, n) { taken.confirms(id, n) }
    }
  }

  // A receipt that's accepted is saved with all that it confirms, and the reports that were
  // followed.
  claim before Store.save(_, latest) {
    receiving.receive failed _
      or (latest is some(:received(saved))
        and saved.confirmed == taken.confirmed
        and any receiving.receive(_, _, _) returned applied { applied.followed == saved.missing })
  }

  claim if old @is_sound { @catalog.receipts.holds(taken.number) }
  claim if (old @catalog).receipts.holds(taken.number) {
    identical(self, old self) and Memory.write never called
  }

  @check_sound()
  Applied { outcome, followed } = receiving.receive(edit @catalog, taken, :earth) catch refused {
    @save(Change.received(Receipt { number: taken.number }))
    fail refused
  }

  if outcome != :repeated {
    @save(Change.received(Receipt { ..taken, missing: followed }))
  }

  outcome
}

// Makes the bytes that await a receipt due again, in each observation that was last sent at or
// before `cutoff`. Call it now and then, since frames and receipts can both vanish without a trace.
// Returns how many observations that was.
//
// At the plan's `max_splits`, one whose first unconfirmed byte can't be read may be left for a
// later call, so that it doesn't take the link from the rest.
pub fn Store.resend_unanswered(edit self, cutoff: Moment) -> Size fails Fault uses device.Memory {
  claim before Store.save(_, latest) {
    latest is some(:timed_out(saved))
      and every Catalog.requeue_whole(_, ids) returned _ { ids == saved }
  }

  @check_sound()
  ids = @ration.allow(@catalog, @catalog.overdue(cutoff))
  @catalog.requeue_whole(ids)
  if not ids.is_empty() { @save(Change.timed_out(ids)) }
  ids.size
}

// Revises how soon an observation is sent, and how late it's evicted.
pub fn Store.set_priority(edit self, id: Id, priority: Priority) fails Fault | Refusal
    uses device.Memory {
  claim if succeeds { @catalog.observations.get(id)?.priority == priority }
  claim every other, held in old @catalog.observations {
    other == id or @catalog.observations.get(other) == held
  }

  claim before Store.save(_, latest) { latest == Change.revised(id, priority) }

  @check_sound()
  if @catalog.set_priority(id, priority) { @save(Change.revised(id, priority)) }
}

// Revises all that an instrument holds, in one change, and returns how many observations had
// another priority. Those that it records later aren't affected.
pub fn Store.set_priority_of(edit self, instrument: Instrument, priority: Priority) -> Size
    fails Fault | Refusal uses device.Memory {
  claim if succeeds {
    every id, held in old @catalog.observations {
      @catalog.observations.get(id) is some(now)
        and if held.instrument == instrument { now.priority == priority } else { now == held }
    }
  }

  // The whole revision is one change, so a reset can't leave part of it.
  claim Store.save.calls.size <= 1
  claim before Store.save(_, latest) {
    latest is some(:revised_together(saved, given))
      and given == priority
      and every Catalog.set_priorities(_, ids, _) returned _ { ids == saved }
  }

  @check_sound()
  ids = @catalog.to_revise(instrument, priority)
  if ids.is_empty() { return 0 }

  @catalog.set_priorities(ids, priority)
  @save(Change.revised_together(ids, priority))
  ids.size
}

// Sets how many pages an instrument may hold, or with none, removes its limit. That reserves no
// room and evicts nothing, even if the instrument holds more.
pub fn Store.set_limit(edit self, instrument: Instrument, pages: Size?) fails Fault | Refusal
    uses device.Memory {
  claim if succeeds {
    catalog.limits_just(old @catalog, instrument, pages, @catalog)
  }

  claim @catalog.observations == old @catalog.observations
  claim before Store.save(_, latest) { latest == Change.limited(instrument, pages) }

  @check_sound()
  if @catalog.set_limit(instrument, pages) { @save(Change.limited(instrument, pages)) }
}

// Lists the evictions that haven't been acknowledged, oldest first.
pub fn Store.losses(self) -> [Loss] fails Fault {
  @check_sound()
  @catalog.losses
}

// Forgets the losses up to and including this number, once Earth knows of them.
pub fn Store.acknowledge_losses(edit self, through: Size) fails Fault | Refusal uses device.Memory {
  claim every loss in old @catalog.losses {
    if loss.number > through { @catalog.losses.has(loss) }
  }

  claim before Store.save(_, latest) { latest == Change.losses_acknowledged(through) }

  @check_sound()
  if @catalog.acknowledge_losses(through) { @save(Change.losses_acknowledged(through)) }
}

// Saves which bytes have been sent, so that a reset won't send them again. Any other change does
// that too.
pub fn Store.flush(edit self) fails Fault uses device.Memory {
  @check_sound()
  if not @unsaved.is_empty() { @save(none) }
}

// Returns none if the observation has been confirmed in full, or evicted, or never existed.
pub fn Store.status(self, id: Id) -> Status? fails Fault {
  @check_sound()
  held = try @catalog.observations.get(id)
  Status {
    priority: held.priority,
    size: held.size,
    unconfirmed: held.unconfirmed.ranges,
    due: held.due(),
    instrument: held.instrument,
  }
}

// Lists the observations that the store holds, oldest first.
pub fn Store.ids(self) -> List<Id> fails Fault {
  @check_sound()
  @catalog.observations.keys().sorted()
}

// Counts what an instrument holds, and gives its limit. A page stops counting once it's freed.
pub fn Store.usage(self, instrument: Instrument) -> Usage fails Fault | Refusal {
  @check_sound()
  @catalog.usage(instrument)
}

// The room in unused pages. Each observation takes whole pages.
pub fn Store.free_bytes(self) -> Size fails Fault {
  @check_sound()
  @catalog.free_pages() * @catalog.bounds.page_size
}

fn Store.check_sound(self) {
  if not @is_sound { fail Fault.needs_reopening }
}

// Damage to the last write looks like a reset, and undoes it. If that freed an id that Earth had
// seen, a receipt for it would confirm the next observation. So before the newest one is first
// sent, another write follows the one that recorded it, even if there's nothing to save.
fn Store.save_before_first_frame(edit self, id: Id) {
  if id == @catalog.next_id - 1 and @catalog.observations[id].last_sent is none { @save(none) }
}

fn Store.note_sent(edit self, sending: Sending) {
  // A later frame of an observation implies those just before it.
  if @unsaved.last()?.id == sending.id { @unsaved.pop() }
  if block.header_size + (@unsaved.size + 1) * change.largest_sending > @catalog.bounds.page_size {
    @flush()
  }

  @catalog.mark_sent(sending)
  @unsaved.push(sending)
}

// Saves the unsaved frames and then a change, all of which the catalog already has.
fn Store.save(edit self, latest: Change?) {
  claim @catalog.differs_only_in_just_freed(old @catalog)
  claim Memory.write called
  claim if fails { fails Fault.memory_failed and not @is_sound }
  claim before Journal.append(_, entry) {
    entry
      == (old @unsaved).flat_map(sending => change_bytes(:sent(sending)))
        + if latest is some(made) { change_bytes(made) } else { [] }
  }

  claim if succeeds {
    block.write returned _ and every Memory.write(_, _) returned answer { answer == :done }
  }

  var entry = Writer.new()
  for sending in @unsaved { Change.sent(sending).encode(edit entry) }
  if latest is some(made) { made.encode(edit entry) }

  @is_sound = false
  if @journal.may_append(entry.bytes.size) {
    @journal.append(entry.bytes)
  } else {
    @journal.replace_with(checkpoint.encode(@catalog).bytes)
  }

  @unsaved.clear()
  @catalog.note_saved()
  @is_sound = true
}
