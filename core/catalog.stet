// All that the store knows about its observations, and the steps that change it. It never touches
// the memory. eviction.stet, receiving.stet and replay.stet decide which steps to take.

import ./change { Admission, Sending }
import ./fault { Inconsistent }
import ./index { Indexes, pages_of, rank }
import ./loss { Loss }
import ./observation { Id, Observation, Parts, Priority, Requeuing }
import ./plan { Bounds, Instrument }
import ./pool { Pool }
import ./ranges { Range, RangeSet, are_apart }
import ./receipt { Span }
import ./refusal { Refusal }

// What one instrument holds. The due bytes are among the unconfirmed, and the limit is in pages.
pub data Usage {
  observations: Size = 0,
  pages: Size = 0,
  unconfirmed_bytes: Size = 0,
  due_bytes: Size = 0,
  limit: Size? = none,
}

pub type Catalog {
  pub readonly bounds: Bounds,
  pub readonly next_id: Id,
  // The numbers of the receipts that have been seen.
  pub readonly receipts: RangeSet,
  // The losses that haven't been acknowledged, and the number of the first.
  pub readonly losses: List<Loss> = [],
  pub readonly first_loss: Size,
  pub readonly observations: Map<Id, Observation> = Map(),
  // Each instrument's limit, in pages.
  pub readonly limits: List<Size?>,
  // The rest is worked out from the fields above, and isn't saved.
  pub readonly pool: Pool,
  splits: Size = 0,
  pub readonly indexes: Indexes,
}
  // No id is given out twice.
  claim every id, _ in @observations { id < @next_id }
  claim every pub method { @next_id >= old @next_id }

  // Only the plan's instruments are named.
  claim @limits.size == @bounds.plan.instruments
  claim @indexes.by_instrument.size == @bounds.plan.instruments
  claim every _, held in @observations { @bounds.plan.allows(held.instrument) }
  claim every loss in @losses { @bounds.plan.allows(loss.instrument) }

  // Losses are numbered in order, with none left out.
  claim every at, loss in @losses { loss.number == @first_loss + at }
  claim every loss in @losses { are_apart(loss.lost) }

  // The plan's limits are kept, and `splits` counts every range that a checkpoint would have to
  // save.
  claim @splits
    == @observations.values()
        .sum(held => extra(held.unconfirmed.ranges) + extra(held.queued.ranges))
      + @losses.sum(loss => extra(loss.lost))
  claim @splits <= @bounds.plan.max_splits
  claim @losses.size <= @bounds.loss_log_size()
  claim extra(@receipts.ranges) <= @bounds.plan.max_receipt_gaps

  // Each index has just its own observations to send.
  claim @indexes.all.has_those_due(@observations, none)
  claim every named, index in @indexes.by_instrument { index.has_those_due(@observations, named) }

  // The count that a limit is held against is that of the pages that the instrument has.
  claim every named, index in @indexes.by_instrument {
    index.pages == pages_of(@observations, named)
  }

  // Only an eviction or a receipt can make the catalog let go of a byte. The two that are left
  // out each claim which bytes that may be.
  claim every pub method except [admit, confirm] {
    every id: Id, n: Int {
      if (old self).is_unconfirmed(id, n) { @is_unconfirmed(id, n) }
    }
  }

  claim every pub method except [set_priority, set_priorities] { keeps_priorities(old self, self) }

  claim every pub method except [set_limit] { @limits == old @limits }

  // A receipt's number is never forgotten.
  claim every pub method {
    every n: Int {
      if (old @receipts).holds(n) { @receipts.holds(n) }
    }
  }

  // Only an acknowledgment takes a loss off the log.
  claim every pub method except [acknowledge_losses] { @losses.starts_with(old @losses) }

spec fn extra(ranges: [Range]) -> Int { max(ranges.size - 1, 0) }

// Whether the instrument holds no more than its limit, or else no more than it did.
pub spec fn keeps_to_limit(before: Catalog, instrument: Instrument?, after: Catalog) -> Bool {
  if instrument is some(named) and before.limits.get(named) is some(some(limit)) {
    pages_of(after.observations, named) <= max(limit, pages_of(before.observations, named))
  }
}

pub spec fn Catalog.is_unconfirmed(self, id: Id, n: Int) -> Bool {
  @observations.get(id) is some(held) and held.unconfirmed.holds(n)
}

// Whether each observation that's in both has the same priority in both.
pub spec fn keeps_priorities(before: Catalog, after: Catalog) -> Bool {
  every id, held in before.observations {
    if after.observations.get(id) is some(now) { now.priority == held.priority }
  }
}

// The same, and none is new. Unlike that, it holds of two steps if it holds of each.
pub spec fn adds_and_revises_none(before: Catalog, after: Catalog) -> Bool {
  every id, held in after.observations { before.observations.get(id)?.priority == held.priority }
}

// Whether these observations now have this priority, and the others are as they were.
pub spec fn revises_just(before: Catalog, ids: [Id], priority: Priority, after: Catalog) -> Bool {
  every id, held in before.observations {
    after.observations.get(id) is some(now)
      and if ids.has(id) { now.priority == priority } else { now == held }
  }
}

// Whether this instrument now has this limit, and the others have the ones that they had.
pub spec fn limits_just(
  before: Catalog,
  instrument: Instrument,
  pages: Size?,
  after: Catalog,
) -> Bool {
  instrument < after.limits.size and every at, limit in after.limits {
    before.limits.get(at) is some(was) and limit == if at == instrument { pages } else { was }
  }
}

// Whether the log has this observation's instrument, its priority and all of its unconfirmed bytes.
pub spec fn is_logged(losses: [Loss], id: Id, held: Observation) -> Bool {
  any loss in losses {
    loss.id == id
      and loss.instrument == held.instrument
      and loss.priority == held.priority
      and loss.lost == held.unconfirmed.ranges
  }
}

// Whether it holds an observation that has yet to have any of its bytes confirmed.
pub spec fn Catalog.holds_whole(
  self,
  id: Id,
  priority: Priority,
  size: Size,
  instrument: Instrument?,
) -> Bool {
  @observations.get(id) is some(held)
    and held.instrument == instrument
    and held.priority == priority
    and held.size == size
    and held.unconfirmed.ranges is [whole]
    and whole.start == 0
    and whole.end == size
}

// Whether none that a request could send has a higher priority, or an equal one and is older.
pub spec fn Catalog.is_next_to_send(self, id: Id, only: Instrument?) -> Bool {
  @observations.get(id) is some(next)
    and next.is_due_for(only)
    and every other, held in @observations {
      if held.is_due_for(only) {
        held.priority < next.priority or (held.priority == next.priority and other >= id)
      }
    }
}

pub fn Catalog.new(
  bounds: Bounds,
  next_id: Id,
  take receipts: RangeSet = RangeSet.new(),
  first_loss: Size = 0,
) -> Catalog {
  require receipts.gap_count() <= bounds.plan.max_receipt_gaps

  limits: List<Size?> = List.filled(bounds.plan.instruments, none)
  indexes = Indexes.new(bounds.plan.instruments)
  Catalog { bounds, next_id, receipts, first_loss, limits, pool: Pool.new(bounds.pages), indexes }
}

pub fn Catalog.free_pages(self) -> Int { @bounds.capacity() - @pool.used }

// Unlike `free_pages`, this counts the spare ones.
pub fn Catalog.unused_pages(self) -> Int { @bounds.pages.size() - @pool.used }

// Notes a write that saved every change so far. pool.stet says why.
pub fn Catalog.note_saved(edit self) {
  claim @differs_only_in_just_freed(old self)

  @pool.note_saved()
}

pub spec fn Catalog.differs_only_in_just_freed(self, other: Catalog) -> Bool {
  identical(self, Catalog { ..other, pool: @pool }) and @pool.differs_only_in_just_freed(other.pool)
}

pub fn Catalog.next_loss(self) -> Size { @first_loss + @losses.size }

pub fn Catalog.check_instrument(self, instrument: Instrument) {
  if not @bounds.plan.allows(instrument) { fail Refusal.no_such_instrument(instrument) }
}

pub fn Catalog.usage(self, instrument: Instrument) -> Usage {
  @check_instrument(instrument)
  own = @indexes.of(instrument)
  var total = Usage { pages: own.pages, limit: @limits[instrument] }
  for (_, id) in own.by_value.iter() {
    held = @observations[id]
    total.observations += 1
    total.unconfirmed_bytes += held.unconfirmed_bytes()
    total.due_bytes += held.due().sum(bytes => bytes.size())
  }

  total
}

// Returns the first due bytes of the most valuable observation that has any, among one instrument's
// or among all.
pub fn Catalog.next_due(self, only: Instrument? = none) -> (Id, Range)? {
  claim if result is none {
    every _, held in @observations { not held.is_due_for(only) }
  }

  claim if result is some((chosen, _)) { @is_next_to_send(chosen, only) }

  (_, id) = (try @indexes.of(only).to_send.first()).key
  (id, @observations[id].next_due() else panic("to_send only has observations with due bytes"))
}

// Finds unused pages, and leaves them so. None is found twice until all have been.
pub fn Catalog.find_pages(edit self, count: Size) -> List<Range> { @pool.find(count) }

// The most pages that an instrument may hold after its next recording, if it has a limit.
pub fn Catalog.allowance(self, instrument: Instrument?) -> Size? {
  named = try instrument
  max(try @limits[named], @indexes.of(named).pages)
}

pub fn Catalog.admit(edit self, admission: Admission) {
  claim if succeeds {
    @holds_whole(old @next_id, admission.priority, admission.size, admission.instrument)
  }

  claim if succeeds {
    every id, held in old @observations {
      @observations.get(id) == held
        or (held.priority < admission.priority and is_logged(@losses, id, held))
    }
  }

  claim every id, held in old @observations {
    admission.victims.has(id) or @observations.get(id) == held
  }

  claim if succeeds {
    every id in admission.victims { id == old @next_id or not @observations.has(id) }
  }

  claim if succeeds { keeps_to_limit(old self, admission.instrument, self) }

  Admission { priority, size, runs, victims, instrument } = admission
  if size == 0 or not @bounds.plan.allows(instrument) { fail Inconsistent {} }

  allowed = @allowance(instrument)
  id = @next_id
  @next_id = Id.of(id + 1) else fail Inconsistent {}
  for at, victim in victims {
    invariant every gone in victims[..at] { not @observations.has(gone) }
    invariant every other, held in old @observations {
      victims.has(other) or @observations.get(other) == held
    }

    @evict(victim, id, priority)
  }

  @insert(id, Parts.fresh(priority, size, runs, instrument))
  if instrument is some(named) and allowed is some(most) and @indexes.of(named).pages > most {
    fail Inconsistent {}
  }
}

fn Catalog.evict(edit self, id: Id, displaced_by: Id, displaced_by_priority: Priority) {
  claim if succeeds { not @observations.has(id) }
  claim @losses.starts_with(old @losses)
  claim adds_and_revises_none(old self, self)
  claim every other, before in old @observations {
    other == id or @observations.get(other) == before
  }

  claim if succeeds {
    every other, before in old @observations {
      @observations.get(other) == before
        or (before.priority < displaced_by_priority and is_logged(@losses, other, before))
    }
  }

  held = @observations.get(id) else fail Inconsistent {}
  if held.priority >= displaced_by_priority { fail Inconsistent {} }

  loss = Loss {
    number: @next_loss(),
    id,
    instrument: held.instrument,
    priority: held.priority,
    size: held.size,
    lost: held.unconfirmed.ranges,
    displaced_by,
    displaced_by_priority,
  }

  @remove(id)
  @log(loss)
}

// Adds a loss that's new, or that comes from a checkpoint.
pub fn Catalog.log(edit self, take loss: Loss) {
  proved require are_apart(loss.lost)

  claim if succeeds { @losses == old @losses + [loss] }

  if loss.number != @next_loss() or not @bounds.plan.allows(loss.instrument) {
    fail Inconsistent {}
  }

  if @losses.size >= @bounds.loss_log_size() or Size.of(loss.number + 1) is none {
    fail Inconsistent {}
  }

  if @splits + loss.splits() > @bounds.plan.max_splits { fail Inconsistent {} }

  @splits += loss.splits()
  @losses.push(loss)
}

// Forgets the losses up to and including this number. Returns false if that was done already.
pub fn Catalog.acknowledge_losses(edit self, through: Size) -> Bool {
  claim every loss in old @losses {
    if loss.number > through { @losses.has(loss) }
  }

  claim if succeeds {
    every loss in @losses { loss.number > through }
  }

  // Accepting it would let a repeat of the command wipe out losses that nobody has seen.
  if through >= @next_loss() { fail Refusal.no_such_loss(through) }
  if through < @first_loss { return false }

  count = through + 1 - @first_loss
  @splits -= @losses[..count].sum(loss => loss.splits())
  @losses.remove_range(0, count)
  @first_loss = through + 1
  true
}

// Adds an observation that's new, or that comes from a checkpoint.
pub fn Catalog.insert(edit self, id: Id, take parts: Parts) {
  claim every other: Id {
    other == id or @observations.get(other) == (old @observations).get(other)
  }

  claim every other, held in old @observations { @observations.get(other) == held }
  claim if succeeds {
    @observations.get(id) is some(held)
      and held.instrument == parts.instrument
      and held.priority == parts.priority
      and held.size == parts.size
      and held.unconfirmed == parts.unconfirmed
      and @observations.size == old @observations.size + 1
  }

  if id >= @next_id or @observations.has(id) { fail Inconsistent {} }
  if parts.size > @bounds.plan.largest_observation { fail Inconsistent {} }
  if not @bounds.plan.allows(parts.instrument) { fail Inconsistent {} }

  added = Observation.of(parts, @bounds.page_size) else fail Inconsistent {}
  for extent in added.extents {
    if not @pool.occupy(extent.pages) { fail Inconsistent {} }
  }

  if @free_pages() < 0 or @splits + added.splits() > @bounds.plan.max_splits {
    fail Inconsistent {}
  }

  @splits += added.splits()
  @indexes.edit_each(added.instrument, (edit index) => index.add(id, added))
  @observations.put(id, added)
}

// Edits an observation's ranges, and keeps what's worked out from them in step. `change` returns
// the pages that it no longer needs.
fn Catalog.update(edit self, id: Id, change: fn(edit Observation) -> List<Range>) {
  edit held = @observations[id]
  had_due = held.has_due()
  @splits -= held.splits()
  freed = change(edit held)
  @splits += held.splits()
  if held.has_due() != had_due {
    @indexes.edit_each(held.instrument, (edit index) => index.note_due(id, held))
  }

  if freed.is_empty() { return }
  for run in freed { @pool.release(run) }
  pages = freed.sum(run => run.size())
  @indexes.edit_each(held.instrument, (edit index) => index.note_freed(pages))
}

pub fn Catalog.mark_sent(edit self, sending: Sending) {
  @update(sending.id, (edit held) => {
    held.mark_sent(sending.end, sending.time)
    []
  })
}

pub fn Catalog.may_split(self) -> Bool { @splits < @bounds.plan.max_splits }

// Uses up a receipt's number. Returns false, and changes nothing, if that was done already.
pub fn Catalog.note_receipt(edit self, number: u32) -> Bool {
  claim result == not (old @receipts).holds(number)
  claim @receipts.holds(number) and @differs_only_in_receipts(old self)
  claim result or identical(self, old self)
  claim if (old @receipts).gap_count() < @bounds.plan.max_receipt_gaps {
    every n: Int {
      if @receipts.holds(n) { n == number or (old @receipts).holds(n) }
    }
  }

  if @receipts.has(number) { return false }

  @receipts.add(Range { start: number, end: Int(number) + 1 })
  if @receipts.gap_count() > @bounds.plan.max_receipt_gaps { @receipts.close_gap(0) }
  true
}

pub spec fn Catalog.differs_only_in_receipts(self, other: Catalog) -> Bool {
  identical(self, Catalog { ..other, receipts: @receipts })
}

// Marks the span's bytes as received. Returns false if there's no room to remember that.
pub fn Catalog.confirm(edit self, span: Span) -> Bool {
  claim adds_and_revises_none(old self, self)
  claim every id: Id, n: Int {
    if (old self).is_unconfirmed(id, n) and not span.covers(id, n) { @is_unconfirmed(id, n) }
  }

  claim every id: Id, n: Int {
    if @is_unconfirmed(id, n) {
      (old self).is_unconfirmed(id, n) and not (result and span.covers(id, n))
    }
  }

  held = @observations.get(span.id) else return true
  bytes = span.range() else return true
  if not @may_split() and held.would_split(bytes) { return false }

  @mark_confirmed(span.id, bytes)
  if @observations[span.id].unconfirmed.is_empty() { @remove(span.id) }
  true
}

fn Catalog.mark_confirmed(edit self, id: Id, bytes: Range) {
  proved require @observations.get(id) is some(held)
    and (@may_split() or not held.unconfirmed.surrounds(bytes))

  claim adds_and_revises_none(old self, self)
  claim every other: Id, n: Int {
    @is_unconfirmed(other, n)
      == ((old self).is_unconfirmed(other, n)
        and not (other == id and bytes.start <= n < bytes.end))
  }

  page_size = @bounds.page_size
  @update(id, (edit held) => held.confirm(bytes, page_size))
}

// Makes the span's unconfirmed bytes due again. Returns false, and changes nothing, if there are no
// splits left and other bytes would come due with them. Only old journals need `may_widen`.
pub inline fn Catalog.requeue(edit self, span: Span, may_widen: Bool = false) -> Bool {
  claim adds_and_revises_none(old self, self)

  held = @observations.get(span.id) else return true
  bytes = span.range() else return true
  requeuing = held.to_requeue(bytes, @may_split()) else return true
  if requeuing.is_widened and not may_widen { return false }

  @mark_due(span.id, requeuing)
  true
}

fn Catalog.mark_due(edit self, id: Id, requeuing: Requeuing) {
  proved require @observations.get(id) is some(held)
    and (@may_split() or held.queued.would_join(requeuing.range))

  claim adds_and_revises_none(old self, self)

  @update(id, (edit held) => {
    held.requeue(requeuing)
    []
  })
}

pub fn Catalog.overdue(self, cutoff: Moment) -> List<Id> {
  @observations.filter_map((id, held) => if held.is_overdue(cutoff) { some(id) } else { none })
}

pub fn Catalog.requeue_whole(edit self, ids: [Id]) {
  for id in ids {
    held = @observations.get(id) else continue
    _ = @requeue(Span { id, offset: 0, size: held.size })
  }
}

// Returns false if it had that priority already.
pub fn Catalog.set_priority(edit self, id: Id, priority: Priority) -> Bool {
  edit held = @observations.get(id) else fail Refusal.no_such_observation(id)
  if held.priority == priority { return false }

  before = rank(id, held.priority)
  after = rank(id, priority)
  held.priority = priority
  @indexes.edit_each(held.instrument, (edit index) => index.move(before, after))
  true
}

// Lists the instrument's observations that have some other priority.
pub fn Catalog.to_revise(self, instrument: Instrument, priority: Priority) -> List<Id> {
  @check_instrument(instrument)
  @observations.filter_map((id, held) => {
    if held.instrument == instrument and held.priority != priority { some(id) } else { none }
  })
}

pub fn Catalog.set_priorities(edit self, ids: [Id], priority: Priority) {
  claim if succeeds { revises_just(old self, ids, priority, self) }

  for id in ids { _ = @set_priority(id, priority) }
}

// Returns false if it had that limit already.
pub fn Catalog.set_limit(edit self, instrument: Instrument, pages: Size?) -> Bool {
  @check_instrument(instrument)
  if @limits[instrument] == pages { return false }

  @limits[instrument] = pages
  true
}

fn Catalog.remove(edit self, id: Id) {
  claim not @observations.has(id)
  claim every other: Id {
    other == id or @observations.get(other) == (old @observations).get(other)
  }

  removed = @observations.swap_remove(id) else panic("only what's held is removed")
  for extent in removed.extents { @pool.release(extent.pages) }
  @splits -= removed.splits()
  @indexes.edit_each(removed.instrument, (edit index) => index.remove(id, removed))
}
