# Reviews

## 2027-01-07, of 3cbe7cb
Two bugs, and each takes two faults. None was found in replacement itself, or on a memory that only suffers resets.

### What was tried
- About 4,000 random missions of 400 calls, against a new model written from NOTES.md. They had replacements, limits, tied priorities, odd page sizes, tight plans and 34,000 power cuts. Refusals, losses, free room, and the frames' order and bytes all agreed.
- The last ids, the largest receipt number, span and limit, and the earliest and latest times.
- A 1 GiB memory: replacing 250,000 observations of one priority, a receipt of 176,000 spans, and 300 MiB in 76,800 scattered pages. Nothing was slow.
- README.md's three examples, the demo, a reset at each write of `format`, and the gaps that README.md and NOTES.md name.

The cases below use 1,024 pages of 4,096 bytes, `Plan { largest_observation: 65_536, instruments: 3 }` and, for bad pages, `WornMemory` from tests/worn.tests.

### Bugs
**1. After one flipped bit and a reset, another observation's bytes are sent under an old id.**
1. Record 16 pages of `R` at priority 50 for instrument 0 (id 0). Fill the free room at priority 1, 16 pages at a time.
2. Record 16 pages of `C` at 60 for instrument 0, replacing id 0. Its journal entry is on page 6.
3. Call `cut_power_after(1, :untouched)`, and record 16 pages of `S` at 70 for instrument 1, which fails. Restore the power.
4. Flip the low bit of byte 21 of page 6. Open the store, and call `next_frame` with a buffer of 65,536 bytes.

*Right:* `open` fails with `:damaged`, or id 0 stays gone, or it's back with its own bytes. README.md lets such damage undo the replacement, but by rule 6 what's sent is what was recorded, and by rule 2 a loss is on record. No data page was damaged.

*Seen:* `open` succeeds, and the frame is id 0, with 65,536 bytes of `S`. A receipt for it frees id 0, and `losses()` is empty. So both pictures are gone, and Earth has a wrong one with no warning. Wrong bytes are sent too if the damaged entry is a plain eviction of id 0, or a receipt for it.

**2. With one unreadable data page, a reset during `format` makes every `open` fail.**

Format, record one page, and make the unused data page 900 unreadable. The store still opens. Call `cut_power_after(n, :untouched)` with any n from 19 to 37, format again, restore the power and open. That's 19 of `format`'s 39 writes.

*Right:* the old store, the new one or `:not_formatted`, or at worst `:damaged`. Those are all that NOTES.md allows, even when a read has failed, and it lets a data page go bad for good.

*Seen:* `:memory_failed`, each time. README.md's start-up code formats only on `:not_formatted`, so it never gets a store again, though calling `format` would work. The caller can't tell this from a failed read of a store that still has data. A new memory with that one bad page gives the same answer.

### For the owner to decide
Each of these was seen. README.md or NOTES.md allows it, but it could hurt.
1. **A better version at the same priority is refused,** as `:priority_too_low`, though the ticket has no such condition (the open question in NOTES.md). README.md's way round, lowering the old one first, takes two calls. When the second was refused, the old one stayed at the lower priority. There's no way round for a new one at priority 0.
2. **A few bad pages stop a full store from evicting.** With one page that won't take a write, a store full of priority 0 fails a 16-page observation at 255 with `:memory_failed`. With 16 scattered ones, it fails even one page, on each try.
3. **Damage to the last write frees numbers that are already in use elsewhere.** If it undoes a `record`, the id goes to the next picture, and a later `replaces:` with that id evicts the wrong one. If it undoes an eviction, the loss's number is used again, and acknowledging the first loss clears the second, which nobody has seen.
4. **A reset during `format(plan, first_id: 1000)` forgets `first_id`.** README.md's start-up code then formats from id 0. A late receipt for the old id 0 confirmed the new id 0, which had never been sent, and it went with no loss on record.
5. **A full loss log refuses a replacement in a store that's nearly empty.** Each replacement takes a place in the log, so routine ones can also use up the places that evictions need.
6. **If the first 256 data pages won't take a write, the first `record` after each `open` fails.** A second try works, but a caller that reopens on `:memory_failed` never records.
7. **257 garbled receipt numbers can make real receipts count as repeats.** After number 0 and each multiple of 1,000,000 up to 257,000,000, number 1 is `:repeated`.
8. **Replacing an id below `first_id` is plain recording,** though the ticket refuses an id that hasn't been given out. With `first_id: 100`, `replaces: 7` is accepted.
