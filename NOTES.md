# Notes

## Open questions
- **What kind of memory is it?** SPEC.md only says "page". The store assumes pages that can be rewritten one at a time, such as MRAM or flash behind a translation layer, and that a reset can ruin only the pages being written.
- **What if the loss log fills?** Memory is finite, and every loss has to be recorded. The store then refuses to evict until operators acknowledge some losses, even though that turns away better data.
- **What makes a receipt a repeat?** Its number, which Earth assigns. Contents alone can't tell an old report of missing bytes from a new report that they went missing again.

## Rules that must always hold
1. Data that Earth hasn't confirmed is only given up for something of strictly higher priority.
2. Every such loss is on record, with the exact bytes, until operators acknowledge it.
3. No byte counts as received unless a receipt confirmed it, whenever a reset strikes.
4. A repeated receipt changes nothing.
5. A reset undoes no call that has returned, except that bytes may be sent again. A call that it interrupts happens completely or not at all.
6. What is sent is exactly what was recorded, most valuable first.
7. Recovery reads one checkpoint and a journal of fixed size, however long the mission has run.
