# Notes

## Open questions
- **Can a garbled receipt reach the store?** It assumes not. Each garbled number takes one of `max_receipt_gaps` for good, even if its receipt is refused. One more than that, 257 by default, closes the gap that Earth's real numbers are in, and every receipt is then a repeat until Earth skips past a garbled number. The alternative is to forget refused numbers, which would let a repeat of one take effect and so break rule 4.
- **Can a page go bad for good?** The store assumes that the memory remaps those, and retires none itself. One unreadable page in the journal or a slot's header fails every `open`. The alternative is a saved list of bad pages, and a second copy of the records.
- **Must a call that has returned survive damage, as well as resets?** Damage to the last write undoes it silently, and that can lose an observation that hasn't been sent. The alternative is to follow every save with a second write, which doubles the journal's wear.
- **What kind of memory is it?** SPEC.md only says "page". The store assumes pages that can be rewritten one at a time, such as MRAM or flash behind a translation layer, and that a reset can ruin only the pages being written.
- **What if the loss log fills?** Memory is finite, and every loss has to be recorded. The store then refuses to evict until operators acknowledge some losses, even though that turns away better data.
- **What makes a receipt a repeat?** Its number, which Earth assigns. Contents alone can't tell an old report of missing bytes from a new report that they went missing again.
- **Should a good copy of a refused receipt count?** It doesn't. It has the same number, so it's a repeat, and rule 4 comes first. The cost is that of a lost receipt: its bytes are sent again.

## Rules that must always hold
1. Data that Earth hasn't confirmed is only given up for something of strictly higher priority.
2. Every such loss is on record, with the exact bytes, until operators acknowledge it.
3. No byte counts as received unless a receipt confirmed it, whenever a reset strikes.
4. A repeated receipt changes nothing.
5. A reset undoes no call that has returned, except that bytes may be sent again. A call that it interrupts happens completely or not at all.
6. What is sent is exactly what was recorded, most valuable first.
7. Recovery reads one checkpoint and a journal of fixed size, however long the mission has run.
8. A store whose label is damaged doesn't pass for a blank memory, which a caller would format, while any of its records is whole.
9. An id that Earth has seen isn't given out again, even if one of the store's records is damaged.
10. An observation is stored only if all its bytes went into writes that succeeded, and a frame has only bytes from reads that succeeded.
11. A reset while `record` is working round a bad page leaves that call done completely or not at all.
12. A bad data page costs no unconfirmed byte on any other page, and never keeps one from being sent.

## Other rules
- A reset during `format` leaves the old store, the new one, or a memory that's `:not_formatted`. If the old store was damaged, or a read failed during this `format` or the last, it can also leave one that's `:damaged`.
- With no whole label, `open` reads through the memory once in search of records, and any that's whole makes it `:damaged`. `format` makes the same search, and erases what it finds.
- A `:damaged` store can be formatted. Its data then goes with no loss on record, and the caller has to choose a `first_id` that's above its ids.
- Among equal priorities, the oldest is sent first and the newest is evicted first. Within an observation, the lowest due offset goes first.
- The first frame of the newest observation costs a journal page, for rule 9, and isn't given out if that can't be written.
- An observation is evicted whole. A less valuable one is spared if those that have to go anyway make enough room.
- A new observation that can't displace enough is refused. That isn't logged as a loss, since the caller still has it.
- A failed read or write of several data pages is tried again a page at a time. Only a page that fails by itself ends a frame, or counts toward `record`'s 256.
- An empty observation is refused.
- Once ids run out, at 2^56, an observation is refused as `:full`.
- A receipt that arrives after an eviction doesn't change the loss's record.
- Earth is believed even about bytes that the store doesn't remember sending, since a reset may have forgotten that.
- A receipt that names an id not yet given out, or bytes past a held observation's end, is refused whole, and its number is used up.
- A new receipt that reports bytes missing makes them due, even if they were just sent again.
- At `max_splits`, a confirmation that would split a range is skipped and counted in the outcome, and a report of missing bytes is widened to the neighboring range.
- `resend_unanswered` goes by when any part of an observation was last sent. An `:unreadable` frame counts for that, unless it's in a gap, with later bytes that are confirmed or await a receipt, and some of the observation awaits a receipt already. That's for rule 12.
