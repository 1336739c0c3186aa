# gapring

A store for small rewritable memory chips, with a command that drives it. It spreads wear by slowly
rotating every page past one empty slot, and keeps no mapping table. The chip is simulated in a file.

## Try it

Build it with `stet build`, and put tmp/main on your PATH as `gapring`.

    gapring format chip                  # 32 pages of 32 bytes, and 100,000 writes to a slot
    gapring write chip 8=c0ffee 9=01     # one commit, and short pages are padded with zeros
    gapring write chip 10+1 11+300       # add to the count in each page's first 8 bytes
    gapring read chip 8 9

    gapring write chip 8=aa 9=bb --cut-after 150   # cut the power after 150 bytes: exits with 3
    gapring read chip 8 9                # both pages are new, or both are old
    gapring recover chip                 # finish the commit, as the next write would

    gapring station chip --faults 5000   # count faults in pages 0 to 3, one commit each
    gapring report chip                  # the wear on every slot
    gapring forecast chip                # how many more faults it would take to wear out

The forecast is about 1,150,000 faults, where a counter at a fixed address would last for 100,000.
It leaves the chip alone, and works through some 30 million commits a second.
`gapring COMMAND --help` lists the options. The exit code is 1 for a file error, 2 for a wrong
request, 3 for a power cut, 4 for a worn-out slot and 5 for damage.

`read` prints the pages that damage has spared, and names the others. If a cut and a damaged journal
entry leave only part of the last commit, it says that the commit is lost, prints each page whose own
slot still has what it held before, and exits with 5. Every other command refuses that chip, so write
the pages to a new one.

## A station's own log

    gapring play chip day.log --mark 31            # prints: played 2 commits, skipped 0
    gapring forecast chip --log day.log --mark 31  # how long it would last under this log

Each line of a log is one commit: changes as `write` takes them, between spaces or tabs. Lines end in LF
or CRLF, and blank ones and those that begin with `#` are ignored. A CR that's followed by any byte but LF
makes its line wrong, even in a comment or an unfinished last line. `play` checks the whole log first, and
writes nothing if a line is wrong whatever the pages hold. A cut, wear, damage or a count that would reach
2^64 stops it at the line that it names, and earlier commits stay. With nothing to play, it does what
`recover` does. The whole log is held in memory, at about 140 bytes for a line of two additions.
It may come through a pipe, as `/dev/stdin`, and other commands can use the chip until that has ended.

With `--mark PAGE`, each commit also writes that page, which counts the commits made (8 bytes) and has
a hash of them (4). So the same command can be repeated after a cut, or once the log has grown, and skips
what's been played. The page counts toward each commit's size and wear, and no line may name it. `play`
refuses a log that doesn't begin with the commits that were marked, and leaves a last line with no ending
for the next run. To start a new log, clear the page: `gapring write chip 31=`.

`forecast --log` plays the whole log, whatever the mark holds, until a commit is refused for wear or
`--passes` are done. It prints how many more commits and whole passes the chip takes, and its wear then.
With `--mark`, it leaves out a last line with no ending, as `play` does.

## Writing only what has changed

    gapring write chip 8=c0ffee 10+0 --if-changed
    gapring play chip status.log --mark 31 --if-changed
    gapring forecast chip --log status.log --if-changed --passes 100000

`--if-changed` leaves out each change that would leave its page as it reads: `PAGE+0`, or `PAGE=HEX` with
the same bytes once it's padded. Those aren't written and don't count toward a move, and the rest are one
commit. The request is still checked as given, and a damaged page never counts as unchanged. Under three
pages that each change on two lines in a hundred, the default chip lasts about 38 million lines, or 19
million with a mark, where it lasts 769,361 without the option or a mark.

A `write` or a line with nothing left makes no commit, and only finishes what a cut left undone. `play` and
`forecast` count such a line all the same. With `--mark`, the next commit's mark covers it, and a run that
ends on such lines commits the mark alone, once. So the more often you run `play`, the more the mark can
wear the chip. `forecast` takes each pass as one run, and needs `--log` and `--passes`, since the chip may
never wear out.

## What it doesn't protect you from

- **Repeating an addition without a mark.** A `write` or a line that ends in a cut may still have
  happened, so running it again may count it twice. Only `play --mark` is safe to repeat.
- **Writing between a cut and the next `play --mark --if-changed`.** Lines that had nothing left just
  before the cut aren't marked yet, so they count as not played. If you write one of their pages
  meanwhile, the next run plays them over it, as it does the lines after the cut.
- **Cuts that come again and again.** Attempts that are cut go back to the same journal slot. So a
  station whose power fails at every start wears that slot out, and the chip then takes no more commits,
  however fresh its other slots are. 200 such cuts end a chip of endurance 200. It can still be read.
- **More than one damaged slot.** A chip is meant to survive one, and journal entries have no second
  copy. One damaged entry can cost a commit that was cut, along with the old contents of the pages that
  it had begun to replace, and can leave a chip that only `read` accepts. Two damaged slots can get the
  whole chip refused, or undo a finished commit, so that `read` prints the old page and exits with 0.
- **A chance of about one in four billion.** A slot that's damaged or that the disk tore, an entry of an
  abandoned commit and a log that isn't the marked one are each told from the real thing by 32 bits of a
  hash. A miss can show half a commit, or skip a log's lines. The hash is SipHash, so a checksum in your
  own records doesn't raise the chance. What an earlier build wrote has CRCs, which a record with its own
  CRC can fool, until it's next written. A mark doesn't say which build wrote it, so `play` tries the CRC
  as well, and another log gets that chance twice. So does an abandoned entry if several slots are damaged.
- **A damaged wear count.** The counts have no checksum, so a wrong one is believed, and the report and
  the forecast go by it. One that's too high retires its slot early, which can stop all commits, and one
  that's too low lets the slot be written more often than it tolerates. If it's above the endurance, only
  `read` accepts the chip.

## How it works

- **Two counters locate any page.** With N places in N + 1 slots, place p is in slot
  (p + start) mod N, or the next one if that's at or past the gap. After every `--gap-every` page
  writes, the gap's neighbor moves into it, and each time the gap laps the chip, start goes up by one.
- **The journal wanders twice over.** Its records take its positions in turn, and those positions are
  places in the same ring as the pages. The counters live only in its records, and a restart finds
  the newest by reading every slot.
- **A commit** goes to the journal and then to its pages' own slots. **A move** copies the neighbor
  and then notes the new counters in the journal. Neither writes over what a restart would need.

While a busy page goes once round the chip, each slot takes about 2 × (pages + journal + 1) ×
(gap-every + 1) writes, which is *the wear of a round*. Without `--gap-every`, `format` picks the
largest number from 1 to 16 for which that's at most half the endurance, or 1 if there's none. So the
default chip gets 16, and one of 8,192 pages gets 2. A pace that you give is used as given, and a chip
keeps its pace for life. If the wear of a round is more than the endurance, `format` still makes the
chip, but warns that it may wear out early, and names the pace that it would have picked if that differs.

Each slot is 35 bytes longer than a page, for the journal's fields and a hash. Chips from earlier builds
are still read. But those builds take this one's slots for damage, so don't go back to them.

In src/, start with rotation.stet, plan.stet and recovery.stet. store.stet is the engine, chip.stet the
simulated chip, and image.stet its file. change.stet, log.stet and mark.stet turn what the user writes
into commits, and player.stet makes a log's. forecast.stet doesn't run the engine, but counts its writes
with gauge.stet and follows its pages with draft.stet. promise.stet states the main proofs as short
programs. They rest on soundness.stet, which says what a chip is like after any cut, and on steps.stet,
which shows that each write keeps it so.

## What's proved

The proofs are about the engine and its chip in memory, for a chip of any shape. They share four limits:

- The commands themselves are only tested: how they read changes and logs from text, what they hand to the
  engine, and what they print. That includes `play`'s loop over a log's lines.
- They suppose that no slot is damaged, unless a rule speaks of damage.
- They suppose that bytes land in order, and that there are fewer than 68 billion commits.
- That a commit never panics, and that it's refused for wear only when it has to be, are only tested.

Power cuts:

- **A power cut at any byte loses nothing.** Take a new chip through any commits and recoveries, cut any of
  them at any byte, and restart after each. The restart succeeds, each commit is all there or not there at
  all, and each one that was reported as done is there. Nothing else changes a page, not even a move.
- Writes come in a safe order: what a cut left undone, then a commit's journal entries, then its pages to
  their own slots, and then each move's copy and its note.
- A slot write that's cut between any two bytes is never taken for a whole one, whatever the data.

The gap and wear:

- **Each page has one slot,** which is neither the gap, another page's nor the journal's. A move shifts just
  one page, or one position of the journal.
- **The gap keeps time.** After a commit succeeds, it has moved once for each `--gap-every` page writes, and
  a restart finds it so. It has never moved more often.
- **No slot takes a journal entry or a note in three commits in a row,** as long as the power stays on.
  Attempts that are cut go back to the same slot each time.
- The simulated chip counts each write against the slot that took it, and no other.
- The default pace is worked out as given above. When `format` warns is only tested.

Changes and logs:

- A commit is refused as a wrong request just when it has too many pages, or a page that's repeated, too
  long or not on the chip, or it adds to a page of under 8 bytes, or a sum would be 2^64 or more. That "too
  many" means more than a quarter of the journal's slots is only tested.
- A commit that's refused, as wrong or for wear, changes nothing.
- An addition gives the exact sum, and leaves the page's other bytes alone.
- If a log passes its check, only an overflow can make one of its lines a wrong request. No line names the
  mark or leaves no room for it, and no CR in it is followed by any byte but LF. Which wrong line is named
  is only tested.
- **A mark says just which commits were made.** Commit a log's lines in turn on a new chip, with a mark and
  no other writes, and cut any of them at any byte. After each restart, the mark is accepted, and counts the
  lines up to the last commit that happened. With `--if-changed`, the log's last line always writes the mark.
  That `play` carries on from the mark, also once the log has grown, and that it has marked every earlier
  line when it ends or when damage, an overflow or wear stops it, are only tested.
- A page is taken as a log's mark just when it has a count of that log's commits, their hash or an earlier
  build's CRC of them, and then zeros. What goes into those is only tested, and so is that they tell logs
  apart, with records that carry any of ten kinds of checksum. The mark doesn't say which file it's of, so
  unless you clear it, a new log that begins with all the commits of the last one has those lines skipped.
- **`--if-changed` picks out just the changes that alter nothing.** The rest keep their order, and give the
  pages that all of them would have. An addition alters nothing just when it adds 0. Whatever the damage, a
  page that reads as damaged is never left out. That `write` and `play` then commit just the rest, and what
  they do when none is left, are only tested.

Damage and the file:

- Whatever bytes the slots hold, a restart's search for the pages never panics or hangs.
- The last commit is called lost only on a chip that's too damaged to restart. A page can then be read just
  when its own slot has it whole from before that commit. That half a commit is always called lost in this
  way, and doesn't get the whole chip refused, is only tested.
- A slot's contents, its wear count and the file's label decode to what was encoded.
- Loading the file syncs it, and saving a batch of slots ends with a sync.

## What's checked as it runs

- That a slot has life left, on every write.
- That counters read from a slot are ones that the engine could have reached.
- That no slot has a page from a later commit than the one that a restart settles on.
- That before `read` calls the last commit lost, a journal entry of it is left, and no slot has a page from
  a later one.

It's proved that the chip is refused if either of the last two checks fails, however many slots are damaged.

## What's only tested

- **Damage.** One damaged slot costs at most the page in it and those of an unfinished commit.
  The tests cut each commit before and inside each slot write, through two laps of the gap on four
  small chips and in generated runs. They damage each slot in turn, and then cut the next commit too.
  Others damage each byte of a small file's cells. That `read` never mixes a commit's new pages with its
  old ones is tested with damage to each stretch of the journal's latest records, and to any set of slots.
- **The real disk.** That each batch is saved before the next begins, and each cell in its place in the
  file. That the file survives kills, power losses, runs of failed syncs, a disk that keeps only some
  of a batch's slots, and runs that overlap. That torn slots and the entries of abandoned commits
  are noticed there, with records that carry any of ten kinds of checksum.
- **Wear.** That a commit is refused for wear just when it would outwear a slot, that one busy page
  wears all slots alike, and that the report shows every write. The proofs would allow an engine that
  called every chip worn out. On small generated chips, that a busy page visits every slot before any
  wears out, where the wear of a round is at most half the endurance.
- **Logs and overlapping runs.** That `play --mark` makes each commit once and in order, against a plain
  model, as a log grows by any bytes and runs are cut, killed, overlap or meet a failing disk. That runs
  which overlap lose no addition. That `forecast --log` gives the commits, the slot and the wear that
  `play` then reaches, on small generated chips that a cut may have left unfinished.
- **Forecasts.** That the station's and a log's are just what the engine does when it makes each commit, on
  small generated chips with cut commits, uneven wear, nearly full counts or a damaged page. That long
  ones come within seconds.
- **Pipes.** That no run holds the chip while it waits for a piped log, or for its output to be read.
- **`--if-changed`.** That `play --mark` still makes each commit once through cuts, kills, disk faults and
  overlapping runs, and that a line which a finished run left out isn't played later. That without a mark,
  the file is as if just the changes that alter a plain model had been given. That a `write` with nothing
  left survives a power loss, and that `forecast` gives what a `play` of each pass then reaches.
- The command line, the station, that the records' bytes are as documented, and that an earlier build's
  file and marks are still read.
