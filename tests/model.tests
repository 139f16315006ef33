// A slow, plain store, written from the rules and not from the code. It keeps a state for each
// byte.

import ../downlink {
  Frame, Id, Instrument, Loss, Outcome, Priority, Range, Receipt, Refusal, Span, Status, Usage,
}
import ./helpers { max_losses, page_size, range }

pub type State = due | awaiting | confirmed

pub data Item {
  id: Id,
  instrument: Instrument?,
  priority: Priority,
  bytes: List<State>,
  last_sent: Moment? = none,
}

// What the memory's bad pages come to just now.
pub data Wear {
  // How many pages would take a write, and hold no unconfirmed byte.
  good_free_pages: Int,
  // The pages that can't be read, each by its observation and its place in that.
  unreadable: Set<(Id, Int)>,
}

pub type Recorded = stored(Id) | refused(Refusal) | memory_failed

pub type Sent = frame(Frame) | unreadable(Id) | nothing

pub data Model {
  capacity: Int,
  next_id: Id = 0,
  items: List<Item> = [],
  losses: List<Loss> = [],
  loss_count: Size = 0,
  receipts: List<u32> = [],
  limits: Map<Instrument, Size> = Map(),
}

// Says for each of its pages whether that has an unconfirmed byte.
pub fn Item.pages_owed(self) -> List<Bool> {
  @bytes.chunks(page_size).map(page => page.any(state => state != :confirmed))
}

fn Item.pages(self) -> Int { @pages_owed().count(is_owed => is_owed) }

// Lower priorities are worth less, and so are the newer among equals.
fn Item.value(self) -> (Priority, Int) { (@priority, -@id) }

fn Item.runs(self, wanted: [State]) -> List<Range> {
  var found = List<Range>()
  for at, state in @bytes {
    if not wanted.has(state) { continue }
    from = if found.last()?.end == at { found.remove(found.size - 1).start } else { at }
    found.push(range(from, at + 1))
  }

  found
}

pub fn Item.status(self) -> Status {
  unconfirmed = @runs([:due, :awaiting])
  Status {
    priority: @priority,
    size: @bytes.size,
    unconfirmed,
    due: @runs([:due]),
    instrument: @instrument,
  }
}

pub fn Model.free_pages(self) -> Int { @capacity - @items.sum(item => item.pages()) }

pub fn Model.usage(self, instrument: Instrument) -> Usage {
  own = @items.filter(item => item.instrument == instrument)
  Usage {
    observations: own.size,
    pages: own.sum(item => item.pages()),
    unconfirmed_bytes: own.sum(item => item.bytes.count(state => state != :confirmed)),
    due_bytes: own.sum(item => item.bytes.count(state => state == :due)),
    limit: @limits.get(instrument),
  }
}

fn Model.has_room(self, pages: Int, evicted: [Item]) -> Bool {
  @free_pages() + evicted.sum(item => item.pages()) >= pages
}

fn Model.is_within_limit(self, instrument: Instrument?, pages: Int, evicted: [Item]) -> Bool {
  named = instrument else return true
  limit = @limits.get(named) else return true
  kept = @items.filter(item => item.instrument == named and not evicted.has(item))
  kept.sum(item => item.pages()) + pages <= max(limit, @usage(named).pages)
}

pub fn Model.record(
  edit self,
  priority: Priority,
  size: Size,
  instrument: Instrument?,
  replaces: Id?,
  wear: Wear,
) -> Recorded {
  if replaces is some(id) and id >= @next_id { return :refused(:no_such_observation(id)) }
  var victims = @items.filter(item => item.id == replaces)
  if victims.any(item => item.instrument != instrument) { return :refused(:wrong_instrument) }
  if victims.any(item => item.priority >= priority) { return :refused(:priority_too_low) }

  pages = size.ceil_div(page_size)
  lower = @items.filter(item => item.priority < priority).sorted_by(item => item.value())
  for item in lower {
    if item.instrument == instrument and not @is_within_limit(instrument, pages, victims) {
      victims.push_unique(item)
    }
  }

  if not @is_within_limit(instrument, pages, victims) { return :refused(:over_limit) }
  for item in lower {
    if not @has_room(pages, victims) { victims.push_unique(item) }
  }

  if not @has_room(pages, victims) { return :refused(:full) }
  victims.sort_by(item => item.value())
  for at in reverse 0..victims.size {
    if victims[at].id == replaces { continue }
    others = victims[..at] + victims[at + 1..]
    if @is_within_limit(instrument, pages, others) and @has_room(pages, others) { victims = others }
  }

  if @losses.size + victims.size > max_losses { return :refused(:loss_log_full) }
  if wear.good_free_pages < pages { return :memory_failed }
  for victim in victims {
    @items.retain(item => item.id != victim.id)
    @losses.push(Loss {
      number: @loss_count,
      id: victim.id,
      instrument: victim.instrument,
      priority: victim.priority,
      size: victim.bytes.size,
      lost: victim.status().unconfirmed,
      displaced_by: @next_id,
      displaced_by_priority: priority,
    })

    @loss_count += 1
  }

  @items.push(Item { id: @next_id, instrument, priority, bytes: List.filled(size, State.due) })
  @next_id += 1
  :stored(@next_id - 1)
}

pub fn Model.send(edit self, limit: Size, now: Moment, only: Instrument?, wear: Wear) -> Sent {
  waiting =
    @items.filter(item => item.bytes.has(:due) and (only is none or item.instrument == only))
  id = waiting.min_by(item => (-Int(item.priority), item.id))?.id else return :nothing
  edit item = @items.first_where(each => each.id == id) else panic("it's held")
  offset = item.runs([:due])[0].start
  is_unreadable = wear.unreadable.has((id, offset / page_size))
  if not (is_unreadable and item.bytes.has(:awaiting)) { item.last_sent = now }

  var size = 0
  while size < limit and item.bytes.get(offset + size) == :due {
    page = (offset + size) / page_size
    if page > offset / page_size and (is_unreadable or wear.unreadable.has((id, page))) { break }
    item.bytes[offset + size] = :awaiting
    size += 1
  }

  if is_unreadable { return :unreadable(id) }
  :frame(Frame { id, offset, size, total: item.bytes.size, instrument: item.instrument })
}

fn Model.mark(edit self, span: Span, state: State) {
  edit item = @items.first_where(each => each.id == span.id) else return
  for edit byte in item.bytes[span.offset..span.offset + span.size] {
    if byte != :confirmed { byte = state }
  }
}

fn Model.is_garbled(self, span: Span) -> Bool {
  span.id >= @next_id
    or @items.any(item => item.id == span.id and span.offset + span.size > item.bytes.size)
}

// Returns none if it's refused.
pub fn Model.receive(edit self, receipt: Receipt) -> Outcome? {
  if @receipts.has(receipt.number) { return :repeated }
  @receipts.push(receipt.number)
  if (receipt.confirmed + receipt.missing).any(span => @is_garbled(span)) { return none }
  for span in receipt.missing { @mark(span, :due) }
  for span in receipt.confirmed { @mark(span, :confirmed) }
  @items.retain(item => item.pages() > 0)
  :applied
}

pub fn Model.resend(edit self, cutoff: Moment) {
  for item in copy @items {
    if item.last_sent is some(time) and time <= cutoff {
      @mark(Span { id: item.id, offset: 0, size: item.bytes.size }, :due)
    }
  }
}

pub fn Model.set_priority(edit self, id: Id, priority: Priority) {
  if edit @items.first_where(item => item.id == id) is some(item) { item.priority = priority }
}

pub fn Model.set_limit(edit self, instrument: Instrument, pages: Size?) {
  if pages is some(limit) { @limits[instrument] = limit } else { @limits.swap_remove(instrument) }
}

pub fn Model.revise(edit self, instrument: Instrument, priority: Priority) -> Int {
  before = copy @items
  for edit item in @items {
    if item.instrument == instrument { item.priority = priority }
  }

  @items.count(item => not before.has(item))
}
