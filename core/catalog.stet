// All that the store knows about its observations. It never touches the memory.

import sorted { SortedSet }
import ./change { Admission, Change, Sending }
import ./fault { Inconsistent }
import ./observation { Id, Observation, Parts, Priority }
import ./plan { Bounds }
import ./pool { Pool }
import ./ranges { Range }
import ./refusal { Refusal }

// Sorts the most valuable first: by priority, and then the oldest.
type Rank = (u8, Id)

fn rank(id: Id, priority: Priority) -> Rank { (255 - priority, id) }

pub type Catalog {
  pub readonly bounds: Bounds,
  pub readonly next_id: Id,
  pub readonly observations: Map<Id, Observation> = Map(),
  // The rest is worked out from the fields above, and isn't saved.
  pool: Pool,
  to_send: SortedSet<Rank> = SortedSet.new(),
}

pub fn Catalog.new(bounds: Bounds, next_id: Id) -> Catalog {
  Catalog { bounds, next_id, pool: Pool.new(bounds.pages) }
}

pub fn Catalog.free_pages(self) -> Int { @bounds.capacity() - @pool.used }

// Returns the first due bytes of the most valuable observation that has any.
pub fn Catalog.next_due(self) -> (Id, Range)? {
  (_, id) = try @to_send.first()
  (id, @observations[id].next_due() else panic("to_send only has observations with due bytes"))
}

// Decides where a new observation would go. Nothing that's saved changes until that is applied.
pub fn Catalog.propose(edit self, priority: Priority, size: Size) -> Admission {
  if size == 0 { fail Refusal.empty }
  if size > @bounds.plan.largest_observation { fail Refusal.too_large }

  pages = @bounds.pages_for(size)
  if pages > @free_pages() { fail Refusal.full }
  Admission { priority, size, runs: @pool.find(pages) }
}

// A Refusal leaves the catalog as it was. After an Inconsistent, it has to be thrown away.
pub fn Catalog.apply(edit self, change: Change) {
  match change {
    :admitted(admission) => @admit(admission)
    :sent(sending) => @mark_sent(sending)
  }
}

fn Catalog.admit(edit self, admission: Admission) {
  Admission { priority, size, runs } = admission
  if size == 0 { fail Inconsistent {} }

  id = @next_id
  @next_id = Id.of(id + 1) else fail Inconsistent {}
  @insert(id, Parts.fresh(priority, size, runs))
}

// Adds an observation that's new, or that comes from a checkpoint.
pub fn Catalog.insert(edit self, id: Id, take parts: Parts) {
  if id >= @next_id or @observations.has(id) { fail Inconsistent {} }
  if parts.size > @bounds.plan.largest_observation { fail Inconsistent {} }

  added = Observation.of(parts, @bounds.page_size) else fail Inconsistent {}
  for extent in added.extents {
    if not @pool.occupy(extent.pages) { fail Inconsistent {} }
  }

  if @free_pages() < 0 { fail Inconsistent {} }
  if added.has_due() { _ = @to_send.add(rank(id, added.priority)) }
  @observations.put(id, added)
}

// Edits an observation's ranges, and keeps what's worked out from them in step.
fn Catalog.update(edit self, id: Id, change: fn(edit Observation)) {
  edit held = @observations.get(id) else fail Inconsistent {}
  had_due = held.has_due()
  change(edit held)
  if held.has_due() != had_due {
    key = rank(id, held.priority)
    _ = if had_due { @to_send.remove(key) } else { @to_send.add(key) }
  }
}

fn Catalog.mark_sent(edit self, sending: Sending) {
  if sending.end == 0 { fail Inconsistent {} }
  @update(sending.id, (edit held) => held.mark_sent(sending.end, sending.time))
}
