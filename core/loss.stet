import ./observation { Id, Priority }
import ./plan { Instrument }
import ./ranges { Range }

// An observation that was evicted. `lost` is the bytes that were unconfirmed at the time, though
// some may have been on their way to Earth. Losses are numbered from 0, with none left out.
pub data Loss {
  number: Size,
  id: Id,
  instrument: Instrument? = none,
  priority: Priority,
  size: Size,
  lost: List<Range> where not it.is_empty(),
  displaced_by: Id,
  displaced_by_priority: Priority,
}

// Its ranges take room in a checkpoint, just as they did while the observation was held.
pub fn Loss.splits(self) -> Size { @lost.size - 1 }
