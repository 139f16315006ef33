// The changes that the journal holds. Recovery replays them through the code that first made them.

import ./observation { Id, Priority }
import ./ranges { Range }

// A new observation, whose bytes are already in the pages of `runs`. It gets the next id.
pub data Admission { priority: Priority, size: Size, runs: List<Range> }

// Every due byte of the observation before `end` was sent.
pub data Sending { id: Id, end: Size, time: Moment }

pub type Change = admitted(Admission) | sent(Sending)
