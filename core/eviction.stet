// What is given up when the store is full, and the record of it.

import ./observation { Id, Priority }
import ./plan { Instrument }
import ./ranges { Range }

// An observation that was evicted. `lost` is the bytes that were unconfirmed at the time, though
// some may have been on their way to Earth. Losses are numbered from 0, with none left out.
pub data Loss {
  number: Size,
  id: Id,
  instrument: Instrument? = none,
  priority: Priority,
  size: Size,
  lost: List<Range> where not it.is_empty(),
  displaced_by: Id,
  displaced_by_priority: Priority,
}

// Its ranges take room in a checkpoint, just as they did while the observation was held.
pub fn Loss.splits(self) -> Size { @lost.size - 1 }

pub data Candidate { id: Id, pages: Size }

// Takes candidates, least valuable first, that together free at least `needed` pages. Spares as
// many as it can, starting with the most valuable, since a large one may make small ones
// unnecessary.
pub fn choose(candidates: [Candidate], needed: Size) -> List<Candidate> {
  require candidates.sum(each => each.pages) >= needed

  claim every victim in result { candidates.has(victim) }
  claim result.sum(each => each.pages) >= needed
  claim every victim in result { result.sum(each => each.pages) - victim.pages < needed }

  var surplus = candidates.sum(each => each.pages) - needed, victims = List<Candidate>()
  for at, candidate in reverse candidates {
    invariant surplus >= 0 and victims.all(victim => victim.pages > surplus)
    invariant candidates[..at].sum(each => each.pages) + victims.sum(each => each.pages)
      == needed + surplus

    if candidate.pages <= surplus { surplus -= candidate.pages } else { victims.push(candidate) }
  }

  victims.reverse()
  victims
}
