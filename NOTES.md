# Notes

## Open questions about the spec
- **Which writes count toward a gap move?** I count the pages that the user commits, and not the
  engine's own journal entries and copies. A commit's pages count all at once, so the moves that
  they earn come straight after it.
- **What does a worn-out spot do?** I let it keep its contents and take no more writes. There are no
  spare slots, since finding one would need a mapping table.
- **What does a cut do to the byte that's being written?** I take each byte to be written whole or
  not at all, and a slot's bytes to be written in order.

## Rules that must always hold
1. After a power cut at any byte, every page is in exactly one slot, and no two pages share one.
2. A commit is all there or not there at all, and one that was reported as done is never lost.
3. Moving the gap never changes what a page reads as.
4. The gap moves once for each set number of page writes. If a cut holds a move up, it's made before
   the next commit.
5. No address is rewritten on every commit to keep the counters or the journal.
6. No slot is written more often than it tolerates, and a worn-out chip can still be read.
7. The report shows every write that each slot has taken.
