// What is given up when the store is full or an instrument is at its limit, and the record of it.

import ./observation { Id, Priority }
import ./plan { Instrument }
import ./ranges { Range }

// An observation that was evicted. `lost` is the bytes that were unconfirmed at the time, though
// some may have been on their way to Earth. Losses are numbered from 0, with none left out.
pub data Loss {
  number: Size,
  id: Id,
  instrument: Instrument? = none,
  priority: Priority,
  size: Size,
  lost: List<Range> where not it.is_empty(),
  displaced_by: Id,
  displaced_by_priority: Priority,
}

// Its ranges take room in a checkpoint, just as they did while the observation was held.
pub fn Loss.splits(self) -> Size { @lost.size - 1 }

// `is_own` says that it belongs to the instrument that's recording.
pub data Candidate { id: Id, pages: Size, is_own: Bool }

pub fn Candidate.own_pages(self) -> Size {
  if @is_own { @pages } else { 0 }
}

// The pages that have to be freed: anyone's for the room, and the instrument's own for its limit.
// A page of its own counts toward both.
pub data Need { for_room: Size, for_limit: Size }

// Takes candidates, least valuable first, that together free what's needed. Spares as many as it
// can, starting with the most valuable, since a large one may make small ones unnecessary.
pub fn choose(candidates: [Candidate], need: Need) -> List<Candidate> {
  require candidates.sum(each => each.pages) >= need.for_room
  require candidates.sum(each => each.own_pages()) >= need.for_limit

  claim every victim in result { candidates.has(victim) }
  claim result.sum(each => each.pages) >= need.for_room
  claim result.sum(each => each.own_pages()) >= need.for_limit
  claim every victim in result {
    result.sum(each => each.pages) - victim.pages < need.for_room
      or (victim.is_own and result.sum(each => each.own_pages()) - victim.pages < need.for_limit)
  }

  var surplus = candidates.sum(each => each.pages) - need.for_room
  var own_surplus = candidates.sum(each => each.own_pages()) - need.for_limit
  var victims = List<Candidate>()
  for at, candidate in reverse candidates {
    invariant surplus >= 0 and own_surplus >= 0
    invariant victims.all(victim => victim.pages > surplus or victim.own_pages() > own_surplus)
    invariant candidates[..at].sum(each => each.pages) + victims.sum(each => each.pages)
      == need.for_room + surplus
    invariant candidates[..at].sum(each => each.own_pages()) + victims.sum(each => each.own_pages())
      == need.for_limit + own_surplus

    if candidate.pages <= surplus and candidate.own_pages() <= own_surplus {
      surplus -= candidate.pages
      own_surplus -= candidate.own_pages()
    } else {
      victims.push(candidate)
    }
  }

  victims.reverse()
  victims
}
