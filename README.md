# gapring

gapring keeps numbered pages of data on a small rewritable memory chip, which it simulates in a file.
Each *slot* of such a chip tolerates only so many writes, so a station that rewrites the same fault
counters all day would soon wear one out. gapring spreads the wear by slowly rotating every page past one
empty slot, the *gap*, and it needs no mapping table. It changes pages in *commits*, each of which happens
whole or not at all, even if the power is cut.

## Try it

Build it with `stet build`, and put tmp/main on your PATH as `gapring`. The examples on this page run in
order, starting in an empty folder. First make a chip, and then write and read some of its pages.

    gapring format chip                  # 32 pages of 32 bytes, and 100,000 writes to a slot
    gapring write chip 8=c0ffee 9=01     # one commit, and short pages are padded with zeros
    gapring write chip 10+1 11+300       # add to the count in each page's first 8 bytes
    gapring read chip 8 9

You can cut the power partway through a commit, here after 150 bytes have reached the chip.

    gapring write chip 8=aa 9=bb --cut-after 150   # exits with 3
    gapring read chip 8 9                # both pages are new, or both are old
    gapring recover chip                 # finish the commit, as the next write would

A simulated station shows how the wear spreads.

    gapring station chip --faults 5000   # count faults in pages 0 to 3, one commit each
    gapring report chip                  # the wear on every slot
    gapring forecast chip                # how many more faults it would take to wear out

The forecast is about 1,150,000 faults, where a counter at a fixed address would last for 100,000.
It leaves the chip alone, and works through some 30 million commits a second.

`gapring COMMAND --help` lists the options. The exit code is 1 for a file error, 2 for a wrong
request, 3 for a power cut, 4 for a worn-out slot and 5 for damage.

## Playing a station's own log

A log is a text file with one commit on each line. `play` makes those commits, and with `--mark` it
remembers in one page how far it has got.

    printf '0+1 1+1\n0+1 2+1\n' > day.log
    gapring play chip day.log --mark 31            # prints: played 2 commits, skipped 0
    printf '0+1 3+1\n' >> day.log
    gapring play chip day.log --mark 31            # prints: played 1 commit, skipped 2
    gapring forecast chip --log day.log --mark 31  # how long it would last under this log

A line has changes as `write` takes them, between spaces or tabs. Lines end in LF or CRLF, and blank ones
and those that begin with `#` are ignored. A stray CR, which is followed by any byte but LF, makes its
line wrong, even in a comment or an unfinished last line. `play` checks the whole log first, and writes
nothing if a line is wrong whatever the pages hold. A cut, wear, damage or a count that would reach 2^64
stops it at the line that it names, and earlier commits stay. With nothing to play, it does what `recover`
does. The whole log is held in memory, at about 130 bytes for a line of two additions. It may come through
a pipe, as `/dev/stdin`, and other commands can use the chip until that has ended.

With `--mark PAGE`, each commit also writes that page, the *mark*. Its first 8 bytes count the commits
made, and the next 4 are a hash of them. So the same command can be repeated after a cut, or once the log
has grown, and it skips what's been played. The mark counts toward each commit's size and wear, and no line
may name it. `play` refuses a log that doesn't begin with the commits that were marked, and leaves a last
line with no ending for the next run. Before you start a new log, clear the mark.

    gapring write chip 31=

`forecast --log` plays the whole log over and over, whatever the mark holds, until a commit is refused for
wear or `--passes` are done. It prints how many more commits and whole passes the chip takes, and its wear
then. With `--mark`, it leaves out a last line with no ending, as `play` does.

## Writing only what has changed

A log that mostly repeats itself wears the chip far less with `--if-changed`.

    gapring write chip 8=c0ffee 10+0 --if-changed
    printf '4=01 5=05\n4=01 5=05\n4=02 5=05\n' > status.log
    gapring play chip status.log --mark 31 --if-changed  # prints: played 3 commits, skipped 0
    gapring forecast chip --log status.log --if-changed --passes 100000

The option leaves out each change that would leave its page as it reads: `PAGE+0`, or `PAGE=HEX` with the
same bytes once it's padded. Such a change is otherwise written like any other, and counts toward a move of
the gap. The rest are one commit. The request is still checked as given, and a damaged page never counts as
unchanged. Under three pages that each change on two lines in a hundred, the default chip lasts about 38
million lines, or 19 million with a mark, where it lasts 769,361 without the option or a mark.

A `write` or a line with nothing left makes no commit, and only finishes what a cut left undone. `play` and
`forecast` count such a line all the same. With `--mark`, the next commit's mark covers it, and a run that
ends on such lines commits the mark alone, once. So the more often you run `play`, the more the mark can
wear the chip. `forecast` takes each pass as one run, and needs `--log` and `--passes`, since the chip may
never wear out.

## What it doesn't protect you from

With logs and additions:

- **An addition that you repeat without a mark may count twice.** A `write` or a line that ends in a cut
  may still have happened, and `read` shows whether it did. Only `play --mark` is safe to repeat.
- **A mark doesn't say which file it's of.** Unless you clear it, a new log that begins with all the commits
  of the last one has those lines skipped.
- **A damaged mark loses the log's place.** `play` then exits with 5, and clearing the mark plays the whole
  log again, additions and all.
- **A write between a cut and the next `play --mark --if-changed` can be undone.** Lines that had nothing
  left just before the cut aren't marked yet, so they count as not played. If you write one of their pages
  meanwhile, the next run plays them over it, as it does the lines after the cut.

With wear:

- **Cuts that come again and again can end a chip.** Attempts that are cut go back to the same journal
  slot. So a station whose power fails at every start wears that slot out, and the chip then takes no more
  commits, however fresh its other slots are. 200 such cuts end a chip of endurance 200. It can still be
  read.
- **A log that keeps step with the gap can end a chip eight times sooner,** which `forecast` shows. A lap
  of the default chip's gap is 784 writes. With 784 lines of `31+1`, then 784 of `30+1` and so on down, it
  lasts 295,878 commits, where it lasts 2.3 million with 1,440 lines to a page.

With damage, where `read` prints the pages that were spared and names the others:

- **A chip is meant to survive only one damaged slot,** and journal entries have no second copy. One
  damaged entry can cost a commit that was cut, along with the old contents of the pages that it had begun
  to replace. If only part of it is left, `read` says that the commit is lost, prints each page whose own
  slot still has what it held before, and exits with 5. Every other command refuses that chip, so write
  the pages to a new one. Two damaged slots can get the whole chip refused, or undo a finished commit, so
  that `read` prints the old page and exits with 0.
- **A slot that goes back to its earlier bytes isn't noticed,** as when a disk drops a write that it
  reported as saved. `read` can then print an old page, even half of a commit, and exit with 0.
- **A file that's cut short is refused, even by `read`.** So is one whose label, at its start, is damaged.
- **A damaged wear count is believed,** since the counts have no checksum, and the report and the forecast
  go by it. One that's too high retires its slot early, which can stop all commits, and one that's too low
  lets the slot be written more often than it tolerates. If it's above the endurance, only `read` accepts
  the chip.
- **The hash misses about one difference in four billion.** A slot that's damaged or that the disk tore,
  an entry of an abandoned commit and a log that isn't the marked one are each told from the real thing by
  32 bits of it. A miss can show half a commit, or skip a log's lines. The hash is SipHash, so a checksum
  in your own records doesn't raise the chance. What an older build wrote has CRCs, which a record with
  its own CRC can fool, until it's next written. A mark doesn't say which build wrote it, so `play` tries
  the CRC as well, and mistakes another log about twice in four billion. The same goes for an abandoned
  entry if several slots are damaged.

## How it works

- **Two counters locate any page.** With N places in N + 1 slots, place p is in slot
  (p + start) mod N, or the next one if that's at or past the gap. After every `--gap-every` page
  writes, the gap's neighbor moves into it, and each time the gap laps the chip, start goes up by one.
- **A commit** goes first to the *journal*, as an entry for each page, and then to its pages' own slots. It
  can have as many pages as a quarter of the journal's slots. **A move** copies the neighbor and then notes
  the new counters in the journal. Neither writes over what a restart would need.
- **The journal wanders twice over.** Its records take its positions in turn, and those positions are
  places in the same ring as the pages. The counters live only in its records, and a restart finds
  the newest by reading every slot.

While a busy page goes once round the chip, each slot takes about 2 × (pages + journal + 1) ×
(gap-every + 1) writes, which is *the wear of a round*. Without `--gap-every`, `format` picks the
largest number from 1 to 16 for which that's at most half the endurance, or 1 if there's none. So the
default chip gets 16, and one of 8,192 pages gets 2. A pace that you give is used as given, and a chip
keeps its pace for life. If the wear of a round is more than the endurance, `format` still makes the
chip, but warns that it may wear out early, and names the pace that it would have picked if that differs.

Each slot is 35 bytes longer than a page, for the journal's fields and a hash. Chips and marks from older
builds still work. But those builds take this one's slots for damage, so don't go back to them.

## What's proved

The proofs are about the engine and its chip in memory, for a chip of any shape, and not about the commands
that drive it. They suppose that bytes land in order, that there are fewer than 68 billion commits, that a
commit doesn't panic, and that no slot is damaged unless a rule speaks of damage.

- **A power cut at any byte loses nothing.** However a new chip's commits and recoveries are cut, it
  restarts, each commit is all there or not there at all, and each one that was reported as done is there.
  Only a commit changes a page. A slot write that's cut is never taken for a whole one, whatever the data.
- **Each page has one slot,** which is neither the gap, another page's nor the journal's.
- **The gap keeps time.** After a commit succeeds, it has moved once for each `--gap-every` page writes, and
  it has never moved more often. The default pace is worked out as given above.
- **No slot takes a journal entry or a note in three commits in a row,** as long as the power stays on. The
  chip counts each write against the slot that took it, and no other.
- **A refused commit changes nothing,** whether it's wrong or the chip is worn. It's wrong just when it's
  over the engine's limit of pages, has a page that's repeated, too long or not on the chip, adds to a page
  of under 8 bytes, or would make a count of 2^64 or more. An addition gives the exact sum, and leaves the
  page's other bytes alone.
- **A log that passes its check has no wrong commit,** unless a count overflows. It has no stray CR, and no
  line that names the mark or leaves no room for it.
- **A mark says just which commits were made,** however they're cut, when a log's lines are committed in
  turn on a new chip with no other writes. A page is taken as a mark just when it has a count of the log's
  commits, their hash or an older build's CRC, and then zeros.
- **`--if-changed` picks out just the changes that alter nothing.** The rest give the pages that all of them
  would have, and a page that reads as damaged is never left out.
- **Whatever the damage, a restart's search for the pages never panics or hangs.** The last commit is called
  lost only on a chip that can't restart, and a page is then read just when its own slot has it whole from
  before that commit.
- **A slot's contents, its wear count and the file's label decode to what was encoded.** Loading the file
  syncs it, and saving a batch of slots ends with a sync.

Some other rules are checked on every call. A write checks that its slot has life left, and a restart
checks that the counters it reads could have been reached. It also checks that no slot has a page from a
later commit than the one that it settles on or calls lost, and that a lost commit has an entry left. It's
proved that the chip is refused if those checks for a later page or an entry fail.

## What's only tested

These are tried on worked cases and on small generated chips.

- **The commands** read changes and logs rightly, hand the right pages to the engine, and print what this
  page says. That takes in the station, the report, `format`'s warning, the limit on a commit's pages, which
  wrong line is named, what's done when `--if-changed` leaves nothing, and the examples above.
- **A commit never panics, and is refused for wear only when it would outwear a slot.** The proofs would
  allow an engine that called every chip worn out.
- **Wear is even.** One busy page wears all slots alike, and visits them all before any wears out if the
  wear of a round is at most half the endurance.
- **One damaged slot costs at most the page in it and those of an unfinished commit.** Half a commit is
  called lost, and doesn't get the whole chip refused. Even with several damaged slots, `read` doesn't mix a
  commit's new pages with its old ones.
- **The file survives a real disk's faults:** kills, power losses, failed syncs, and a disk that keeps
  only some of the slots that it was given. Runs that overlap lose nothing, and none holds the chip while
  it waits on a pipe.
- **`play --mark` makes each commit once and in order,** with or without `--if-changed`, as a log grows
  and runs are cut, killed or overlap. It has marked every earlier line when it ends, or when damage, an
  overflow or wear stops it on a chip that can still take the mark.
- **The hash tells torn slots, abandoned commits and other logs from the real ones,** with records that
  carry any of ten kinds of checksum. The chip's bytes are as the code documents, and older builds' chips
  and marks work.
- **A forecast gives just what the engine then does,** and a long one comes in seconds.

## Finding your way in the code

In src/, start with rotation.stet, plan.stet and recovery.stet.

- store.stet is the engine. factory.stet formats its chip, request.stet checks what it's asked, and
  salvage.stet reads a chip that it refuses.
- chip.stet is the simulated chip, and image.stet is its file. record.stet and frame.stet give a slot's
  bytes, and older_format.stet lists all that's kept for older builds.
- change.stet, log.stet and mark.stet turn what the user writes into commits, and player.stet makes a log's.
- forecast.stet doesn't run the engine, but counts its writes with gauge.stet and follows its pages with
  draft.stet. They repeat the engine's choices on purpose, and tests compare the two.
- promise.stet states the main proofs as short programs. They rest on soundness.stet, which says what a chip
  is like after any cut, and on steps.stet, which shows that each write keeps it so.

`stet prove` checks the proofs, and `stet test --scripts` runs the tests. The engine's tests share
helpers.tests, the commands' tests share commands.tests, and the scripts in test/ run the built program.
