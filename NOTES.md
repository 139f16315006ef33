# Notes

## Rules that must always hold
1. Data that Earth hasn't confirmed is only given up for something of strictly higher priority, whether that's for room, for a limit or for a replacement.
2. Every such loss is on record, with the exact bytes, until operators acknowledge it.
3. No byte counts as received unless a receipt confirmed it, whenever a reset strikes.
4. A repeated receipt changes nothing.
5. A reset undoes no call that has returned, except that bytes may be sent again. So limits, revisions and each observation's and loss's instrument survive it. A call that it interrupts happens completely or not at all, even a replacement, a revision of many observations, or a `record` that's working round a bad page.
6. What is sent under an id is exactly what was recorded under it, and an id that Earth has seen isn't given out again. Both hold even after resets and one damaged record.
7. Data is sent most valuable first, among the observations that the request is for.
8. Recovery reads one checkpoint and a journal of fixed size, however long the mission has run.
9. A store whose label is damaged doesn't pass for a blank memory, which a caller would format, while any of its records is whole and can be read.
10. An observation is stored only if all its bytes went into writes that succeeded, and a frame has only bytes from reads that succeeded. If an observation is refused or can't be written, all that it would have evicted or replaced stays as it was.
11. A bad data page costs no unconfirmed byte on any other page, and never keeps one from reaching Earth, even at `max_splits`. There's one exception, which the owner has accepted. A stalled observation's wait isn't saved, so its lost frames can wait for as long as no split is freed, the link has no lull, and each reset comes before twice the stalled bytes have been sent.
12. Recording never takes an instrument above its limit, or further above it. A limit never costs another instrument a byte: an observation that isn't the recording instrument's goes only if the store would be short of room with it. One that's replaced is always the recorder's own, even if neither has an instrument.
13. A store in flight opens with all that it held. One with no instruments is saved in the first version's format, and has as much room.

## Other rules
Formatting and opening:
- The memory's pages can be rewritten one at a time, and a reset can ruin only those being written.
- A reset during `format` can leave a store that's `:damaged`, but only if the old one was, or a read failed during this `format` or the last.
- A `:damaged` store can be formatted, and its data then goes with no loss on record. `format` searches for records as `open` does when there's no label, and erases those that it finds.

Recording:
- An empty observation is refused. Once ids run out, at 2^56, an observation is refused as `:full`.
- A new observation that can't displace enough is refused. That isn't logged as a loss, since the caller still has it.
- A call that names an instrument outside the plan is refused before any other refusal, though `:needs_reopening` comes first. `record`'s other refusals come in the order `:empty`, `:too_large`, `:no_such_observation`, `:wrong_instrument`, `:priority_too_low`, `:over_limit`, `:full`, `:loss_log_full`.
- An observation is evicted whole, and among equal priorities the newest goes first.
- To make room, `record` takes the instrument's own observations until it's within its limit or what it held, whichever is more, and then anyone's until the store has room. It spares each that neither still needs, most valuable first, and logs the rest, least valuable first. So a limit may change which of the others' observations a full store gives up.
- An observation that's replaced goes before those steps, and is never spared. Its pages are part of what its instrument held. Its loss takes its place among the others, least valuable first.
- Replacing an observation that has gone is plain recording, whatever its instrument and priority were.
- A limit may be 0, or more than the store has. An instrument that's above its limit stays there until receipts or evictions bring it down.
- A revision or a limit that changes nothing writes nothing.

Sending and receipts:
- Within an observation, the lowest due offset is sent first.
- A failed read or write of several data pages is tried again a page at a time. Only a page that fails by itself ends a frame, or counts toward `record`'s 256.
- A receipt that names an id not yet given out, or bytes past a held observation's end, is refused whole. An id below the store's `first_id` counts as one that has gone.
- A receipt that arrives after an eviction doesn't change the loss's record.
- Earth is believed even about bytes that the store doesn't remember sending, since a reset may have forgotten that.
- Below `max_splits`, a new receipt that reports bytes missing makes them due, even if they were just sent again. At `max_splits`, a report is still followed if it can join the due bytes without taking in any others. Bytes that a receipt both confirms and reports missing never come due by it.
- `resend_unanswered` goes by when any part of an observation was last sent. For rule 11, an `:unreadable` frame counts for that only if no other bytes of the observation await a receipt, since Earth may keep reporting any page as missing.
- `resend_unanswered` resends the stalled observations only if no readable byte is due, or if since it last resent any or was opened, `next_frame` has returned none or the store has sent twice their unconfirmed bytes. That factor doubles each time, and starts again after a lull, a reset, or a call that finds a split to spare.

The extra writes that rule 6 costs:
- The first frame of the newest observation costs a journal page, and isn't given out if that can't be written.
- `record` writes one more journal page before it reuses a page that the last write freed, even if it then fails. If `open` finds that the last write was a checkpoint, other than `format`'s, any free page counts as such a page.
- The first change after a checkpoint is saved as another checkpoint if its entry would overwrite the last entry from before.
