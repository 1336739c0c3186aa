# gapring

A store for small rewritable memory chips, with a command that drives it. It spreads wear by slowly
rotating every page past one empty slot, and keeps no mapping table. The chip is simulated in a file.

## Try it

Build it with `stet build`, and put tmp/main on your PATH as `gapring`.

    gapring format chip                  # 32 pages of 32 bytes, and 100,000 writes to a slot
    gapring write chip 8=c0ffee 9=01     # one commit, and short pages are padded with zeros
    gapring read chip 8 9

    gapring write chip 8=aa 9=bb --cut-after 150   # cut the power after 150 bytes: exits with 3
    gapring read chip 8 9                # both pages are new, or both are old
    gapring recover chip                 # finish the commit, as the next write would

    gapring station chip --faults 5000   # count faults in pages 0 to 3, one commit each
    gapring report chip                  # the wear on every slot
    gapring forecast chip                # run the station on a copy until it wears out

The forecast is about 1,150,000 faults, where a counter at a fixed address would last for 100,000.
`gapring COMMAND --help` lists the options. The exit code is 1 for a file error, 2 for a wrong
request, 3 for a power cut, 4 for a worn-out slot and 5 for damage.

## How it works

- **Two counters locate any page.** With N places in N + 1 slots, place p is in slot
  (p + start) mod N, or the next one if that's at or past the gap. After every `--gap-every` page
  writes, the gap's neighbor moves into it, and each time the gap laps the chip, start goes up by one.
- **The journal wanders twice over.** Its records take its positions in turn, and those positions are
  places in the same ring as the pages. The counters live only in its records, and a restart finds
  the newest by reading every slot.
- **A commit** goes to the journal and then to its pages' own slots. **A move** copies the neighbor
  and then notes the new counters in the journal. Neither writes over what a restart would need.

A busy page stays in one slot for (pages + journal + 1) × gap-every writes, so keep that well below
the endurance. Each slot is 35 bytes longer than a page, for the journal's fields and a checksum.

In src/, start with rotation.stet, plan.stet and recovery.stet. store.stet is the engine, chip.stet
the simulated chip, and image.stet its file.

## What's proved

- Whatever the counters are, each page has one slot, which is neither the gap, another page's nor the
  journal's.
- A move changes the slot of just one place, and if that's a page, the copy that's planned for it goes
  from its old slot to its new one.
- The writes that are planned for journal entries, move notes and the copy into the gap never land on a
  page's current slot, or on the journal's latest records.
- A slot write that's cut between any two bytes is never taken for a whole one, whatever the data.
- After a commit succeeds, the counters have one move for each `--gap-every` page writes. They never
  have more.
- Between moves, the journal uses all of its slots before it repeats one, and a commit with its move
  notes needs at most half of them.
- The simulated chip counts each write against the slot that took it, and no other. That a slot has
  life left is checked on every write.

## What's only tested

- That a restart finds the right counters and contents, so that commits are all or nothing and moves
  lose nothing. The tests cut the power at every byte of every commit on four small chips, until every
  page has been in every slot, and cut it again during recovery.
- That the file survives kills, power losses and errors of the disk that it's on, and runs that
  overlap.
- That no slot takes bookkeeping in three commits in a row, and that one busy page wears all slots
  alike.
- The refusal of a commit on a worn chip, the handling of damage, the records' bytes, the report, the
  station and the forecast.
