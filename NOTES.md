# Notes

## Open questions
- **Is one exception to rule 12 acceptable?** A stalled observation's wait isn't saved, since rule 16 leaves no place for it. So its lost frames can wait for as long as three things all last: no split is freed, the link has no lull, and resets come more often than twice the stalled bytes are sent. README.md gives this as a limit. Closing it would take a new field in the checkpoint.

## Rules that must always hold
1. Data that Earth hasn't confirmed is only given up for something of strictly higher priority.
2. Every such loss is on record, with the exact bytes, until operators acknowledge it.
3. No byte counts as received unless a receipt confirmed it, whenever a reset strikes.
4. A repeated receipt changes nothing.
5. A reset undoes no call that has returned, except that bytes may be sent again. A call that it interrupts happens completely or not at all.
6. What is sent under an id is exactly what was recorded under it, even after resets and one damaged record. It's sent most valuable first, among the observations that the request is for.
7. Recovery reads one checkpoint and a journal of fixed size, however long the mission has run.
8. A store whose label is damaged doesn't pass for a blank memory, which a caller would format, while any of its records is whole and can be read.
9. An id that Earth has seen isn't given out again, even if one of the store's records is damaged.
10. An observation is stored only if all its bytes went into writes that succeeded, and a frame has only bytes from reads that succeeded.
11. A reset while `record` is working round a bad page leaves that call done completely or not at all.
12. A bad data page costs no unconfirmed byte on any other page, and never keeps one from reaching Earth, even at `max_splits`.
13. Recording never takes an instrument above its limit, or further above it.
14. A limit never costs another instrument a byte: an observation that isn't the recording instrument's goes only if the store would be short of room with it. Rules 1 and 2 hold for whatever a limit evicts. One that's replaced is always the recorder's own, even if neither has an instrument.
15. Limits, revisions and each observation's and loss's instrument survive a reset. A revision that's interrupted changes all of its observations or none.
16. A store with no instruments is saved just as it was before there were any, so one in flight opens with all that it held, and has as much room.
17. A replacement happens completely or not at all, whenever a reset strikes. If the new observation is refused or can't be written, the old one stays as it was. Rules 1 and 2 hold for the old one.
18. Recording that replaces nothing works as it did before there were replacements, and is as fast, but for the one page that rule 6 may cost.

## Other rules
- The memory's pages can be rewritten one at a time, and a reset can ruin only those being written.
- A data page may go bad for good, but the memory has to keep the pages of the store's own records good. With a whole label, one that can't be read fails `open`.
- Damage to the last write may undo it, even though its call has returned.
- The caller drops garbled receipts. A repeat is known by its number, and a refused receipt uses its number up, so a good copy of it is a repeat.
- By default, the loss log holds 4,096 losses, or one for each page of the largest observation, whichever is more. A store keeps the number that it was formatted with.
- Eviction stops while the loss log is full, even though that turns away better data.
- A reset during `format` leaves the old store, the new one, or a memory that's `:not_formatted`. If the old store was damaged, or a read failed during this `format` or the last, it can also leave one that's `:damaged`.
- With no whole label, `open` reads through the memory once in search of records, and any that's whole makes it `:damaged`. It passes over pages that can't be read, and stops at the 256th. It's `:memory_failed` only if it has found no record by then, or can't read the label's own page. `format` makes the same search, and erases what it finds.
- A `:damaged` store can be formatted. Its data then goes with no loss on record, and the caller has to choose a `first_id` that's above its ids.
- Among equal priorities, the oldest is sent first and the newest is evicted first. Within an observation, the lowest due offset goes first.
- The first frame of the newest observation costs a journal page, for rule 9, and isn't given out if that can't be written.
- For rule 6, `record` writes one more journal page before it reuses a page that the last write freed, even if it then fails. If `open` finds that the last write was a checkpoint, other than `format`'s, any free page counts as such a page.
- Also for rule 6, the first change after a checkpoint is saved as another checkpoint if its entry would overwrite the last entry from before.
- An observation is evicted whole. A less valuable one is spared if those that have to go anyway make enough room.
- A new observation that can't displace enough is refused. That isn't logged as a loss, since the caller still has it.
- A failed read or write of several data pages is tried again a page at a time. Only a page that fails by itself ends a frame, or counts toward `record`'s 256.
- An empty observation is refused.
- Once ids run out, at 2^56, an observation is refused as `:full`.
- A receipt that arrives after an eviction doesn't change the loss's record.
- Earth is believed even about bytes that the store doesn't remember sending, since a reset may have forgotten that.
- A receipt that names an id not yet given out, or bytes past a held observation's end, is refused whole.
- Below `max_splits`, a new receipt that reports bytes missing makes them due, even if they were just sent again.
- At `max_splits`, a confirmation that would split a range is skipped and counted in the outcome, and a report of missing bytes is passed over, uncounted, unless it can join the due ones without taking in any others. Bytes that a receipt both confirms and reports missing never come due by it.
- At `max_splits`, an overdue observation whose first unconfirmed byte can't be read is *stalled*. `resend_unanswered` resends the stalled ones only if no readable byte is due, or if since it last resent any or was opened, `next_frame` has returned none or the store has sent twice their unconfirmed bytes. That factor doubles each time, and starts again after a lull, a reset, or a call that finds a split to spare.
- `resend_unanswered` goes by when any part of an observation was last sent. An `:unreadable` frame counts for that only if no other bytes of the observation await a receipt, since Earth may keep reporting any page as missing. That's for rule 12.
- A plan has 0 to 64 instruments. A call that names another is refused as `:no_such_instrument`, before any other refusal. `:needs_reopening` still comes first.
- `record`'s other refusals come in the order `:empty`, `:too_large`, `:no_such_observation`, `:wrong_instrument`, `:priority_too_low`, `:over_limit`, `:full`, `:loss_log_full`.
- To make room, `record` takes the instrument's own observations until it's within its limit or what it held, whichever is more, and then anyone's until the store has room. It spares each that neither still needs, most valuable first, and logs the rest, least valuable first. So a limit may change which of the others' observations a full store gives up.
- An observation may not replace one of the same or a higher priority. That's refused as `:priority_too_low`, by rule 1.
- An observation that's replaced goes before those steps, and is never spared. The pages that it still has count toward both the room and the limit, and they're part of what its instrument held. Its loss takes its place among the others, least valuable first.
- Replacing an observation that has gone is plain recording, whatever its instrument and priority were. An id below the store's `first_id` counts as one that has gone, as it does in a receipt.
- A limit may be 0, or more than the store has. An instrument that's above its limit stays there until receipts or evictions bring it down.
- Revising an instrument counts only the observations whose priority was different. A revision or a limit that changes nothing writes nothing.
