#!/bin/sh
# Drives the built program, $PROGRAM, on real files. It runs in an empty folder.
set -eu
. "$(dirname "$0")/helpers.sh"

# Cut the power at every fifth byte of a commit and its moves, each time on the same worn chip.
"$PROGRAM" format chip --pages 2 --page-size 2 --journal 8 --gap-every 1
held=0000
for bytes in $(seq 0 5 450); do
  value=$(printf %04x $((bytes + 1)))
  code=0
  "$PROGRAM" write chip "0=$value" "1=$value" --cut-after "$bytes" 2> err || code=$?
  if [ "$code" != 0 ]; then expect "$code" 3; fi
  found=$("$PROGRAM" read chip | tr '\n' ' ')
  if [ "$code" = 0 ] || [ "$found" != "0=$held 1=$held " ]; then held=$value; fi
  expect "$found" "0=$held 1=$held "
done
expect "$held" "$value"

# Stations that run at the same time lose none of each other's faults.
"$PROGRAM" format shared
for seed in 1 2 3 4; do "$PROGRAM" station shared --faults 50 --seed "$seed" > /dev/null & done
wait
expect "$("$PROGRAM" station shared --faults 0 | tail -n 1)" "total: 200"

# A station that's killed leaves counts that add up.
for delay in 0.02 0.05 0.1; do
  "$PROGRAM" station shared --faults 1000000 > /dev/null &
  sleep "$delay"
  kill -9 $!
  wait $! 2> err || true
  "$PROGRAM" station shared --faults 0 > counts
  expect "total: $(awk '/^fault/ { sum += $3 } END { print sum }' counts)" "$(tail -n 1 counts)"
done

# A large chip's default pace moves a busy page on before it wears its slot out.
"$PROGRAM" format big --pages 8192 2> err
expect "$(cat err)" ""
expect "$("$PROGRAM" forecast big --kinds 1 --faults 500000)" "nothing wears out in 500,000 more faults
a total at a fixed address would last for 100,000 in all
wear: least 60, mean 365, most 41,084, of 100,000 tolerated"

# Two scripts that add to one count at the same time lose none of their 400 faults.
"$PROGRAM" format added --page-size 8
for _ in 1 2; do (for _ in $(seq 200); do "$PROGRAM" write added 0+1; done) & done
wait
expect "$("$PROGRAM" read added 0)" "0=$(printf %016x 400)"

# Plays of one marked log, two at once and killed again and again, make each commit once.
"$PROGRAM" format played --page-size 12
seq -f '0+%.0f 1+1' 1200 > log
for delay in 0.01 0.02 0.05; do
  "$PROGRAM" play played log --mark 2 > /dev/null &
  first=$!
  "$PROGRAM" play played log --mark 2 > /dev/null &
  sleep "$delay"
  kill -9 "$first" $! 2> err || true
  wait 2> err
done
"$PROGRAM" play played log --mark 2 > /dev/null &
"$PROGRAM" play played log --mark 2 > /dev/null
wait $!
expect "$("$PROGRAM" play played log --mark 2)" "played 0 commits, skipped 1,200"
expect "$("$PROGRAM" read played 0 1)" "$(printf '0=%016x00000000\n1=%016x00000000' 720600 1200)"

# A log that's longer than the default chip's life.
"$PROGRAM" format usual
yes '0+1 1+1' | head -n 1000000 > log
expect "$("$PROGRAM" forecast usual --log log --mark 9 | head -n 2)" "slot 9 wears out after 771,308 more commits
that is 0 whole passes of the log"
rm log

# Three status pages that each change on two lines in a hundred, and a long log where none does.
awk 'BEGIN {
  for (n = 0; n < 1000; n++) printf "0=%02x 1=%02x 2=%02x\n", n / 50, (n + 17) / 50 % 20, (n + 33) / 50 % 20
}' > log
expect "$("$PROGRAM" forecast usual --log log | sed -n 1p)" "slot 2 wears out after 769,361 more commits"
expect "$("$PROGRAM" forecast usual --log log --if-changed --passes 5000 | sed -n 1p)" \
  "nothing wears out in 5,000,000 more commits"
yes '0=01 1=05 2+0' | head -n 1000000 > log
expect "$("$PROGRAM" play usual log --mark 9 --if-changed)" "played 1,000,000 commits, skipped 0"
expect "$("$PROGRAM" report usual | sed -n 2p)" "start 0, gap 48, after 4 writes and 0 moves"
rm log
