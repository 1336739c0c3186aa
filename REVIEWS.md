# Reviews

## 2027-01-08, of commit 32c928e

Two bugs: a hang and a slow forecast. I found no lost commit, wrong page or panic beyond the gaps below.

I ran the built program against a separate model, in 3,000 random histories on small chips. They mixed
`write`, `recover` and `play --mark` of a growing log, with and without `--if-changed`, under cuts, wear
and one damaged slot at a time, and all matched. By hand I tried README.md's first examples, odd numbers,
hex and line endings, closed standard streams, links, a chip that's cut short or replaced while in use, a
chip as its own log, pipes, and one busy page on chips of several shapes.

### Bugs

1. **`play` hangs for good if its log is piped from a `read` of the same chip.** This copies page 8 to 9:

       gapring format chip
       gapring write chip 8=c0ffee
       { sleep 1; gapring read chip 8; } | sed 's/^8=/9=/' | gapring play chip /dev/stdin

   It should print `played 1 commit, skipped 0`, or at least fail. `read` prints just what `play` takes,
   `play` takes a pipe, and NOTES.md says that runs on one chip take turns. But neither command had ended
   after 60 s, and a `write` and a `report` of that chip hung behind them. All that's printed is "waiting
   for the lock". Without the `sleep` it's a race, so a script works until one day it doesn't. The pipe
   then hung in 2 runs of 130, and `gapring play chip <(gapring read chip 8 | sed 's/^8=/9=/')` in 7 of 20.

2. **`forecast` takes minutes on an ordinary chip, where seconds would do.** This one holds 32 KB:

       gapring format chip --pages 512 --page-size 64 --endurance 1000000
       echo '0+1 1+1' > log
       gapring forecast chip --log log

   It rightly says `slot 1 wears out after 122,944,055 more commits`, but takes 120 s and prints nothing
   meanwhile. A few lines of C that count each slot's writes give the same slot and number in 1.1 s. The
   station's forecast takes 118 s on that chip, and 206 s on README.md's chip of 8,192 pages.

### Gaps for the owner to decide

README.md or NOTES.md gives the rule behind each of these, except the file that's cut short. I saw each
one, and it could hurt a user. Each starts from a new default chip, and a mark is `--mark 31`.

- **A new log that begins like the last one loses those lines.** Play two lines of `0+1` with a mark, and
  then another file of three, without clearing the mark. It says `played 1 commit, skipped 2` and exits with
  0, and the count is 3, not 5. Fault logs repeat themselves, so the checksum can't be relied on to notice.
- **One damaged slot can lose a log's place.** Play 20 lines of `0+1` with a mark, write another page,
  damage the mark's slot and add a line. `play` exits with 5. The only way on that's offered is to clear the
  mark, and then the count is 41, not 21.
- **A line that was left out can undo a later write.** Play the lines `0=00` and `1=01` with a mark,
  `--if-changed` and `--cut-after 1`. It names line 2. Write `0=ff` and play again, and page 0 is zeros.
- **Playing often wears more than the forecast says** (question 2 in NOTES.md). 1,000 lines of the ticket's
  kind of status log take 119 page writes in one `play --mark --if-changed`, which is what `forecast` goes by.
  They take 1,059 with a run after each line.
- **Without a mark, an addition can be wrong.** `write chip 0+1 --cut-after 67` exits with 3, and repeating
  it leaves 2. And a half-written last line, such as `0+30` for `0+300`, is played with no warning.
- **A commented log whose lines end in a bare CR is all one comment.** `play` plays nothing, and exits with 0.
- **Repeated cuts end a fresh chip.** With `--endurance 200`, after 200 writes with `--cut-after 1`, a write
  to any page exits with 4, though the mean wear is 4.
- **A cut and one damaged entry leave a chip that only `read` accepts,** and lose the old contents of a page
  that the commit had reached.
- **Two damaged slots can give an old page with no warning.** Write `0=01` and then `0=02`, and damage slots 0
  and 33. `read chip 0` prints `01` and exits with 0.
- **A damaged wear count stops commits.** One bad byte can make every command but `read` refuse the chip. A
  count that's damaged to 100,000 is believed, and its page takes no more writes.
- **One bad byte in the label, or one missing from the file's end, hides every page.** Even `read` refuses.
- **A forecast plays every pass, even once nothing changes.** 100,000 passes of 1,440 identical lines take
  39 s with `--if-changed`, so a generous `--passes` can take hours.

## 2027-01-08, again, of commit e349e5e

Two more bugs, both with pages that hold a record and then its own checksum, as records on such chips
often do. The code is unchanged since the review above, so its two bugs are still open.

I looked where that review didn't. The main thing was the real disk: 2,955 random histories of `write` and
`recover`, with failed syncs, a full disk, kills, cuts, and power losses that kept only some of a batch's
slots or sectors. With random contents, each commit was whole or absent, and none that was reported as done
was lost. By hand I tried contents that resemble the chip's own, signals, a full standard output, several
`format`s of one name at once, copying the largest chip by `read` and `play`, logs of up to 80 MB, logs that
keep step with the gap, and README.md's figures for a chip's life and a log's memory, which are right.

### Bugs

Each value below is one byte and then that byte's CRC-32C, low byte first, which is the usual way to store it.

1. **`play --mark` takes a different log for the one that it marked, and drops its lines without a word.**

       gapring format chip
       printf '0=0152d016a0\n1=02a62346b3\n' > monday
       printf '0=03a5a02d41\n1=044ec4e795\n' > tuesday
       gapring play chip monday --mark 31
       gapring play chip tuesday --mark 31

   The last command should exit with 2, since the logs have no commit in common. README.md says that `play`
   refuses a log that doesn't begin with the marked commits, and misses about one edit in four billion. It
   prints `played 0 commits, skipped 2` and exits with 0, and the pages keep Monday's values. This isn't a
   lucky pair. I played 100 logs of 20 random records, each of 28 bytes and their CRC-32C, and then replaced
   one record in each. All 100 edits were missed. With 32 random bytes for a record, none was.

2. **Two commits that were cut can be joined into one that nobody made.** This takes one damaged slot:

       gapring format chip
       gapring write chip 0=0152d016a0 1=02a62346b3 --cut-after 134
       printf X | dd of=chip bs=1 seek=2324 conv=notrunc    # damages slot 32
       gapring read chip 0 1                                # zeros: that commit is undone
       gapring write chip 0=03a5a02d41 1=044ec4e795 --cut-after 67
       gapring read chip 0 1

   Both pages should still be zeros, since a commit is all there or not there at all (rules 2 and 10 in
   NOTES.md). They are if the values are just `01` to `04`. But `read` prints `0=03a5a02d41…` and
   `1=02a62346b3…`, and exits with 0. That's half of the second commit, and half of the first, which it had
   shown as undone. `recover` then keeps the mix. The same happens with no damage, if the first `write` meets
   a power loss in which the disk keeps slot 33 and not slot 32, which README.md says that the file survives.
   I made that file by copying just that cell into a new chip.

### Gaps for the owner to decide

- **A log that keeps step with the gap ends a chip eight times sooner.** Give the default chip 784 lines of
  `31+1`, then 784 of `30+1`, and so on down to page 0. `forecast` says that slot 48 wears out after 295,878
  commits, at a mean wear of 12,705. With 392 or 1,440 lines to a page, it lasts 2.3 million. 784 writes is one
  lap of the gap. The forecast shows it, but README.md doesn't warn that the order of writes can matter so much.
- **One slot that goes back to its earlier bytes gives an old page with no warning,** as when a disk drops a
  write that it reported as saved. Write `0=01`, then `0=02 1=02`, then `5=01`, and put back what slot 0 held
  after the first. `read chip 0 1` prints `01` and `02`, which is half of a commit, and exits with 0. README.md
  says that a chip survives one damaged slot, and doesn't say whether this counts as one.
