# Notes

## Rules that must always hold
1. After a power cut at any byte, every page is in exactly one slot, and no two pages share one.
2. A commit is all there or not there at all, whatever checksums its records carry, so `read` never
   prints new contents for one of its pages and old contents for another.
3. A commit or an addition that was reported as done is never lost, even when runs overlap.
4. The gap moves once for each set number of page writes, and that never changes what a page reads as.
   If a cut holds a move up, it's made before the next commit.
5. No address is rewritten on every commit to keep the counters or the journal.
6. No slot is written more often than it tolerates, and a worn-out chip can still be read.
7. The report shows every write that each slot has taken.
8. Where the wear of a round is at most half the endurance, and the power stays on, one busy page visits
   every slot of a new chip before any wears out.
9. With one damaged slot, cut or no cut, `read` prints every page but the one in that slot and those of
   an unfinished commit.
10. With `--mark`, each commit of a log is made exactly once and in order, however often `play` is cut,
    killed, repeated or run twice at once.
11. A mark tells its log from another, whatever checksums their records carry.
12. `forecast` gives exactly how many commits or faults the chip would really take.
13. With `--if-changed`, a change is left out just when it alters nothing.
14. While `play` waits for a piped log, other commands can use the chip.

## Other rules that a user would notice

### Commits and wear
- Only the user's pages count toward a move, and not the engine's own journal entries and copies. A
  commit's pages count all at once, so the moves that they earn come straight after it.
- A journal slot isn't copied when it moves into the gap, since the move's note replaces its contents.
- Formatting doesn't count as wear. A byte is written whole or not at all, and a write that's cut counts
  once any byte of it has landed.
- A worn slot keeps its contents, and there are no spare slots. A commit is refused whole if any slot that
  it or its moves would write is too worn. Commits to other pages go on until the gap or the journal needs
  that slot. But if a cut leaves a page or a move waiting for a worn-out slot, every commit is refused. The
  page is still read from the journal.
- A commit that's wrong whatever the pages hold exits with 2, even if it also adds to a damaged page.
  Otherwise, the first addition that fails decides the exit code.
- `station` keeps the faults that it committed before a cut or wear stopped it, but doesn't print them.

### Damage
- A damaged page stays damaged until it's written again, unless a restart finds its latest contents in
  the journal or the gap.
- If a journal entry is damaged, and a cut kept its page from its own slot, that commit is undone. It was
  never reported as done. A page whose slot the cut tore may then read as damaged. If none of its pages
  had reached their own slots, nothing is said of the commit, and the chip goes on taking commits.
- If some had, it's a lost commit, and `read` names those pages as damaged, even if they were given the
  contents that they had, or the journal still has their old ones. If it's asked for a page that the chip
  doesn't have, it exits with 2 and not 5.
- Damage to several slots only undoes a finished commit without warning if it takes both its entries and
  all its pages. And where `read` then says that the last commit is lost, that one may have been reported
  as done, and others may be lost with it.
- With a wear count that's above the endurance, `read` prints the pages and exits with 5.

### The file
- `format` never replaces a file. The upper limits on pages, the journal and endurance come from the widths
  of the fields on the chip. A page holds at most 4,096 bytes, since a whole chip is read into memory.
- Runs on one chip take turns, and `station` or `play` holds it until its last commit.
- `play` reads an ordinary file once its turn has come, but reads a pipe or a terminal to its end before it
  opens the chip. So it only then says what's wrong with the chip, and it refuses the log if another run
  has marked more of it meanwhile.
- A commit that ends in a disk error may still have happened, and `read` may show one that a power loss
  would still undo. The next `write`, `play`, `recover` or `station` first saves the latest cells again,
  which isn't wear.

### Logs
- A line is checked by itself, so an overflow that earlier lines make certain only stops the run when
  its turn comes. Lines that the mark skips are checked too, and the first wrong line is the one named.
- A comment may hold any bytes but a stray CR. A `#` after spaces or tabs doesn't begin one, so that line
  is wrong.
- Lines are numbered by their LFs. A CR that's the log's very last byte may still get its LF, so it's fine
  in a comment or with `--mark`. Without `--mark`, it makes any other line wrong.
- With `--mark`, any bytes after the last LF, even a comment, make `play` and `forecast` say "unfinished
  line". Those bytes are only checked for a stray CR.
- A cut or wear that stops `play` as it finishes an earlier run's commit names the line that's next.
- For the mark, two commits are the same if they have the same changes in the same order. The case of
  hex digits, zeros before a number and zeros at the end of a page's contents may differ. Changes
  that are left out count too, so runs with and without `--if-changed` can share a mark.
- The rest of the mark's page is zeros, and a page with anything else there isn't a mark.
- An older build's mark is only replaced by the log's next commit.

### `--if-changed`
- `--cut-after` can stop a `write` or a line with nothing left, as it finishes what a cut left undone. If
  wear keeps it from that, it succeeds, unless it names a page of a commit that's only partly in its own
  slots. It then exits with 4, since one damaged entry could lose that page.
- A last line that commits the mark alone is stopped by a cut or wear like any other line.
- If damage, an overflow or wear stops a run with `--mark`, it first marks the lines before the one that it
  names, unless the chip is too worn. Lines that a cut, a kill, a disk error or wear leaves unmarked have
  written nothing. The next run plays them, against the pages as they are then.
