#!/bin/sh
# Takes the largest chip, a file of 200 MB, through its largest commit, a power cut and damage.
set -eu
. "$(dirname "$0")/helpers.sh"
trap 'rm -f chip pages log' EXIT

"$PROGRAM" format chip --pages 32768 --page-size 4096 --journal 16384 --gap-every 1

# The cut comes just after the commit's 4,096 entries, of 4,131 bytes each.
code=0
"$PROGRAM" write chip $(seq -f %.0f=ff 28672 32767) --cut-after $((4096 * 4131 + 5)) 2> err || code=$?
expect "$code" 3
expect "$("$PROGRAM" report chip | sed -n 3p)" \
  "unfinished: 4,096 pages only in the journal, 4,096 moves due"

"$PROGRAM" recover chip
expect "$("$PROGRAM" report chip | sed -n 2p)" "start 0, gap 45056, after 4,096 writes and 4,096 moves"
expect "$("$PROGRAM" read chip | grep -c =ff00)" 4096
expect "$("$PROGRAM" station chip --faults 10 | tail -n 1)" "total: 10"
expect "$("$PROGRAM" forecast chip --faults 1000 | sed -n 1p)" "nothing wears out in 1,000 more faults"

# Cut another such commit with half of its pages in their own slots, and damage the entry of one of
# the rest. The journal starts at slot 32,768, and has taken 8,232 records before this commit.
code=0
"$PROGRAM" write chip $(seq -f %.0f=ee 28672 32767) --cut-after $((6144 * 4131)) 2> err || code=$?
expect "$code" 3
printf X | dd of=chip bs=1 seek=$((32 + (32768 + 8232 + 3000) * 4135 + 100)) conv=notrunc 2> err
code=0
"$PROGRAM" read chip > pages 2> err || code=$?
expect "$code" 5
expect "$(head -n 1 err)" "gapring: the last commit is lost, since only part of it is left"
expect "$(grep -c 'is damaged' err) $(grep -c =ff00 pages) $(grep -c = pages)" "2048 2048 30720"

# A log of the largest commits that leave room for a mark, cut just after the entries of its second.
rm chip
"$PROGRAM" format chip --pages 32768 --page-size 4096 --journal 16384 --gap-every 1 --endurance 200000
for _ in 1 2 3; do seq -s ' ' -f %.0f+1 4095; done > log
code=0
"$PROGRAM" play chip log --mark 0 --cut-after $((4 * 4096 * 4131 + 5)) 2> err || code=$?
expect "$code $(cat err)" "3 gapring: line 2: the power was cut"
expect "$("$PROGRAM" play chip log --mark 0)" "played 1 commit, skipped 2"
expect "$("$PROGRAM" read chip 4095 | cut -c 1-21)" 4095=0000000000000003
expect "$("$PROGRAM" forecast chip --log log --mark 0 --passes 2 | sed -n 1p)" \
  "nothing wears out in 6 more commits"

# The same width with --if-changed. Only page 4,096 is written, and then one mark for all three lines.
"$PROGRAM" write chip $(seq -f %.0f=0000000000000003 4096) --if-changed
for _ in 1 2 3; do seq -s ' ' -f %.0f=0000000000000003 4095; done > log
expect "$("$PROGRAM" play chip log --mark 5000 --if-changed)" "played 3 commits, skipped 0"
expect "$("$PROGRAM" report chip | sed -n 2p | cut -d , -f 3-)" " after 12,290 writes and 12,290 moves"
expect "$("$PROGRAM" forecast chip --log log --if-changed --passes 2 | sed -n 1p)" \
  "nothing wears out in 6 more commits"
