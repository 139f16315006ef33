// Keeps observations in order of value: all of them together, and each instrument's apart, so that
// the others' observations don't slow a call that names it.

import sorted { SortedMap, SortedSet }
import ./observation { Id, Observation, Priority, pages_in }
import ./plan { Instrument, InstrumentCount }

// Sorts the most valuable first: by priority, and then the oldest.
pub type Rank = (u8, Id)

pub fn rank(id: Id, priority: Priority) -> Rank { (255 - priority, id) }

pub type Index {
  pub readonly pages: Size = 0,
  pub readonly by_value: SortedSet<Rank> = SortedSet.new(),
  // Those that have bytes due. It's a map because proofs can't see into a SortedSet.
  pub readonly to_send: SortedMap<Rank, ()> = SortedMap.new(),
}
  claim @to_send.is_valid()

pub fn Index.add(edit self, id: Id, held: Observation) {
  key = rank(id, held.priority)
  @pages += held.page_count()
  _ = @by_value.add(key)
  if held.has_due() { _ = @to_send.put(key, ()) }
}

pub fn Index.remove(edit self, id: Id, held: Observation) {
  key = rank(id, held.priority)
  @pages -= held.page_count()
  _ = @by_value.remove(key)
  if held.has_due() { _ = @to_send.remove(key) }
}

// Notes that an observation has come to have bytes due, or to have none.
pub fn Index.note_due(edit self, id: Id, held: Observation) {
  key = rank(id, held.priority)
  _ = if held.has_due() { @to_send.put(key, ()) } else { @to_send.remove(key) }
}

pub fn Index.note_freed(edit self, pages: Size) { @pages -= pages }

pub fn Index.move(edit self, before: Rank, after: Rank) {
  if @by_value.remove(before) { _ = @by_value.add(after) }
  if @to_send.remove(before) is not none { _ = @to_send.put(after, ()) }
}

// Whether `to_send` has just the observations that have bytes due, among one instrument's or all.
pub spec fn Index.has_those_due(self, observations: Map<Id, Observation>, only: Int?) -> Bool {
  (every id, held in observations {
    if held.has_due() and is_among(held, only) { @to_send.has(rank(id, held.priority)) }
  })
    and every key: Rank {
      if @to_send.has(key) {
        observations.get(key.1) is some(held)
          and held.has_due()
          and is_among(held, only)
          and key == rank(key.1, held.priority)
      }
    }
}

spec fn is_among(held: Observation, only: Int?) -> Bool {
  if only is some(named) { held.instrument is some(owner) and owner == named }
}

pub spec fn pages_of(observations: Map<Id, Observation>, instrument: Int) -> Int {
  observations.values().sum(held => {
    if held.instrument is some(owner) and owner == instrument { pages_in(held.extents) } else { 0 }
  })
}

pub type Indexes { pub readonly all: Index, pub readonly by_instrument: List<Index> }

pub fn Indexes.new(instruments: InstrumentCount) -> Indexes {
  Indexes { all: Index {}, by_instrument: List.filled_by(instruments, _ => Index {}) }
}

// Returns one instrument's index, or with none, that of all the observations.
pub fn Indexes.of(self, only: Instrument?) -> read Index {
  if only is some(named) { @by_instrument[named] } else { @all }
}

// Makes a change to each index that lists the observations with this instrument.
pub fn Indexes.edit_each(edit self, instrument: Instrument?, change: fn(edit Index)) {
  change(edit @all)
  if instrument is some(named) { change(edit @by_instrument[named]) }
}
