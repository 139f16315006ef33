# Reviews
These are as they were written. Bugs 1 to 4 and gaps 9 and 11 have since been fixed, and gap 1 is settled.

## 2027-01-07, of 3cbe7cb
Two bugs, and each takes two faults. None was found in replacement itself, or on a memory that only suffers resets.

### What was tried
- About 4,000 random missions of 400 calls, against a new model written from NOTES.md. They had replacements, limits, tied priorities, odd page sizes, tight plans and 34,000 power cuts. Refusals, losses, free room, and the frames' order and bytes all agreed.
- The last ids, the largest receipt number, span and limit, and the earliest and latest times.
- A 1 GiB memory: replacing 250,000 observations of one priority, a receipt of 176,000 spans, and 300 MiB in 76,800 scattered pages. Nothing was slow.
- README.md's three examples, the demo, a reset at each write of `format`, and the gaps that README.md and NOTES.md name.

The cases below use 1,024 pages of 4,096 bytes, `Plan { largest_observation: 65_536, instruments: 3 }` and, for bad pages, `WornMemory` from tests/worn.tests.

### Bugs
**1. After one flipped bit and a reset, another observation's bytes are sent under an old id.**
1. Record 16 pages of `R` at priority 50 for instrument 0 (id 0). Fill the free room at priority 1, 16 pages at a time.
2. Record 16 pages of `C` at 60 for instrument 0, replacing id 0. Its journal entry is on page 6.
3. Call `cut_power_after(1, :untouched)`, and record 16 pages of `S` at 70 for instrument 1, which fails. Restore the power.
4. Flip the low bit of byte 21 of page 6. Open the store, and call `next_frame` with a buffer of 65,536 bytes.

*Right:* `open` fails with `:damaged`, or id 0 stays gone, or it's back with its own bytes. README.md lets such damage undo the replacement, but by rule 6 what's sent is what was recorded, and by rule 2 a loss is on record. No data page was damaged.

*Seen:* `open` succeeds, and the frame is id 0, with 65,536 bytes of `S`. A receipt for it frees id 0, and `losses()` is empty. So both pictures are gone, and Earth has a wrong one with no warning. Wrong bytes are sent too if the damaged entry is a plain eviction of id 0, or a receipt for it.

**2. With one unreadable data page, a reset during `format` makes every `open` fail.**

Format, record one page, and make the unused data page 900 unreadable. The store still opens. Call `cut_power_after(n, :untouched)` with any n from 19 to 37, format again, restore the power and open. That's 19 of `format`'s 39 writes.

*Right:* the old store, the new one or `:not_formatted`, or at worst `:damaged`. Those are all that NOTES.md allows, even when a read has failed, and it lets a data page go bad for good.

*Seen:* `:memory_failed`, each time. README.md's start-up code formats only on `:not_formatted`, so it never gets a store again, though calling `format` would work. The caller can't tell this from a failed read of a store that still has data. A new memory with that one bad page gives the same answer.

### For the owner to decide
Each of these was seen. README.md or NOTES.md allows it, but it could hurt.
1. **A better version at the same priority is refused,** as `:priority_too_low`, though the ticket has no such condition (the open question in NOTES.md). README.md's way round, lowering the old one first, takes two calls. When the second was refused, the old one stayed at the lower priority. There's no way round for a new one at priority 0.
2. **A few bad pages stop a full store from evicting.** With one page that won't take a write, a store full of priority 0 fails a 16-page observation at 255 with `:memory_failed`. With 16 scattered ones, it fails even one page, on each try.
3. **Damage to the last write frees numbers that are already in use elsewhere.** If it undoes a `record`, the id goes to the next picture, and a later `replaces:` with that id evicts the wrong one. If it undoes an eviction, the loss's number is used again, and acknowledging the first loss clears the second, which nobody has seen.
4. **A reset during `format(plan, first_id: 1000)` forgets `first_id`.** README.md's start-up code then formats from id 0. A late receipt for the old id 0 confirmed the new id 0, which had never been sent, and it went with no loss on record.
5. **A full loss log refuses a replacement in a store that's nearly empty.** Each replacement takes a place in the log, so routine ones can also use up the places that evictions need.
6. **If the first 256 data pages won't take a write, the first `record` after each `open` fails.** A second try works, but a caller that reopens on `:memory_failed` never records.
7. **257 garbled receipt numbers can make real receipts count as repeats.** After number 0 and each multiple of 1,000,000 up to 257,000,000, number 1 is `:repeated`.
8. **Replacing an id below `first_id` is plain recording,** though the ticket refuses an id that hasn't been given out. With `first_id: 100`, `replaces: 7` is accepted.

## 2027-01-07, second review, of 850f3fe
Two more bugs, and each takes just one unreadable data page, with no reset. The code hasn't changed since the review above, so its findings still stand.

### What was tried
- Whether data still gets through: long missions with short passes, late receipts, lost frames, a bad page and `max_splits` used up. README.md's `send_pass` with bad pages.
- About 2,400 tight plans and odd page sizes, filled with the largest ids, times, limits and receipt numbers. Every checkpoint fitted its slot.
- 120,000 formats, each with a new plan and many cut short, over stores whose observations were dumps of the memory itself. None looked damaged, or mixed two stores.
- On a 1 GiB memory, confirming 300 MiB of scattered pages forwards, backwards and shuffled (3 s at worst), and acknowledging 76,800 losses one at a time (9 s).
- A flipped bit in each record page of a new store, a clock that jumps, and two stores on one memory.

Unless a case says otherwise, it uses a `WornMemory` (tests/worn.tests) of 1,024 pages of 4,096 bytes, `Plan { largest_observation: 65_536 }` and frames of 1,024 bytes.

### Bugs
**3. At `max_splits`, one unreadable page stops all new data from reaching Earth, for good.**
1. Make page 133 unreadable. Record 65,536 bytes at priority 1 (id 0), and send them all.
2. Receive receipt 0, which confirms 4 bytes of id 0 at offset `8 * i + 4`, for each i in `0..4096`. That's a quick way to reach the default `max_splits`.
3. Record 65,536 bytes at 200 (id 1, which starts on page 133), and 65,536 at 100 (id 2).
4. Each hour, call `next_frame` until it has given 40 frames, carrying on after `:unreadable`. Receive a new receipt that confirms those frames and reports bytes 0 up to 4,096 of id 1 as missing. Call `resend_unanswered(now - 10h)`.

*Right:* all but the bad page arrives. By rule 12 a bad page never keeps another page's byte from being sent, and NOTES.md says that Earth may keep reporting any page as missing. With 4,095 spans in step 2, all the rest does arrive.

*Seen:* 1,000 passes send the same 40 frames of id 1, and each receipt is `:partly_applied(40)`. Id 1's last 20 frames are never sent, nor is any of id 2 or the rest of id 0. Reopening doesn't help.

An ordinary lossy link gets there too, on 65,536 pages with `Plan { largest_observation: 16 << 20 }`:
- Record four observations of 16 MiB at priority 1, and at hour 7 eight more at 200. Make page 100 of the sixth of those unreadable.
- Send 8,000 frames an hour, and lose 5%. For each observation that it heard from in a pass, Earth confirms all that it has and reports the holes. That receipt arrives 8 hours later. Resend after 10 hours.

Of 12 such missions, with three seeds and the bad page in four places, one stuck. Nothing new arrived from hour 77 to hour 5,000, with the link full and 44 MiB still owed. With `max_splits: 100_000`, the same mission was done at hour 40.

**4. README.md's `send_pass` gives the camera less than its part, or nothing, if it has unreadable pages.**

Format with `instruments: 3`. Record ten observations of 65,536 bytes for the camera at 50, and then ten for the spectrometer at 100. Make the first n data pages unreadable, from page 119 on. After each `send_pass`, receive a receipt that confirms its frames and reports those pages as missing.

*Right:* "the camera has at least 25" frames of each pass, as the example says, since it has hundreds that can be read. By rule 12, they all arrive in the end.

*Seen:* with n = 1, the camera has 21 frames of a pass, and with n = 7 it has none while the spectrometer has data. With n = 17, none of its 143 good pages is sent in 100 passes. Without the spectrometer's data, those passes are wholly empty.

### For the owner to decide
Each of these was seen. The documents allow it or warn of it, but it could hurt.

9. **Reaching `max_splits` can cost most of the airtime.** With no bad page, bug 3's lossy mission took 770,000 to 853,000 frames to deliver 196,608. With `max_splits: 100_000` it took 222,000, even with the bad page. The default doesn't grow with the memory.
10. **One flipped bit after `format(plan, first_id: 1000)` forgets `first_id`.** This is gap 4 with no reset. Before anything is recorded, flip the low bit of byte 21 of page 67, and `open` says `:not_formatted`. README.md's start-up code gave out id 0 again, and the old store's late receipt freed it, unsent and with no loss on record. Damage may undo the last write, but this is hard to square with rule 9.
11. **An empty loss log can be "full".** On 32,768 pages with `Plan { largest_observation: 32 << 20 }`, fill the store with one-page observations at priority 0. Then 20 MiB at 255 is refused as `:loss_log_full`, with nothing to acknowledge. Only a comment in core/plan.stet warns of it, and `format` accepts the plan.
12. **New data is written to pages that can't be read.** With page 118 unreadable, record one page and then replace it. The call succeeds, the readable old version is gone, and the new one can't be sent.
13. **One wrong `now` holds up resending.** A frame that was sent with the clock a year ahead, and then lost, isn't resent until the cutoff catches up, even after a reset. `status` doesn't show the time.
14. **A `Store` that's out of date still accepts data.** After a `format` failed at its fourth write, `record` on the old `Store` returned an id, and the next `open` said `:not_formatted`. With two stores open on one memory, both gave out id 0, and one sent the other's bytes. Only a comment in downlink.stet says to have one at a time.
