#!/bin/sh
# Joins runs on one chip by pipes. A run that holds the chip while it waits on a pipe can hang them all.
set -eu
. "$(dirname "$0")/helpers.sh"

# A run that hangs is stopped, and so doesn't print what's expected.
gapring() { timeout 20 "$PROGRAM" "$@"; }

gapring format chip --page-size 12
gapring write chip 8=c0ffee
expect "$({ sleep 1; gapring read chip 8; } | sed 's/^8=/9=/' | gapring play chip /dev/stdin)" \
  "played 1 commit, skipped 0"
expect "$(gapring read chip 9)" 9=c0ffee000000000000000000

# A piped log's last line needs no ending, and the station counts on from what it added.
gapring format counted --pages 2 --page-size 8 --journal 8
expect "$(printf '0+5 1+5\r\n0+2\t1+2' | gapring play counted /dev/stdin)" "played 2 commits, skipped 0"
expect "$(gapring station counted --kinds 1 --faults 3)" "fault 1: 10
total: 10"

# Every command gets its turn while a run waits for more of its log, however that's piped to it.
use_chip() {
  sleep 1
  echo 0+1 > other
  for command in 'write chip 0+1' 'play chip other' 'read chip' 'recover chip' 'report chip' \
      'station chip --faults 1' 'forecast chip --faults 1'; do
    gapring $command > /dev/null || { echo "$command was held up" >&2; return 1; }
  done
}

slow_log() { echo 5+1; use_chip && echo 5+1; }

expect "$(slow_log | gapring play chip /dev/stdin --mark 6)" "played 2 commits, skipped 0"
expect "$(slow_log | gapring play chip /dev/fd/3 3<&0 < /dev/null)" "played 2 commits, skipped 0"
expect "$(slow_log | gapring forecast chip --log /dev/stdin --passes 1 | head -n 1)" \
  "nothing wears out in 2 more commits"

# A named pipe is also waited for before it has a writer.
mkfifo named
{ use_chip && slow_log > named; } &
expect "$(gapring play chip named)" "played 2 commits, skipped 0"
wait $!

# Nor does a run hold the chip while its output waits for a reader. `yes` keeps the pipe full.
for waiting in 'play chip other' 'station chip --faults 1' 'read chip' 'report chip' \
    'forecast chip --faults 1'; do
  { yes & sleep 0.2; timeout 60 "$PROGRAM" $waiting; } 2> /dev/null | use_chip
done
