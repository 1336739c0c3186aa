#!/bin/sh
# Forecasts of a long life have to come soon. Each answer is what the engine itself reached.
set -eu
. "$(dirname "$0")/helpers.sh"

# It's stopped after this many seconds of the processor's time, so a busy machine doesn't count.
forecast_within() { (ulimit -t "$1"; shift; "$PROGRAM" forecast "$@" | sed -n '1p;$p'); }

"$PROGRAM" format chip --pages 512 --page-size 64 --endurance 1000000
echo '0+1 1+1' > log
expect "$(forecast_within 11 chip --log log)" "slot 1 wears out after 122,944,055 more commits
wear: least 986,491, mean 986,855, most 1,000,000, of 1,000,000 tolerated"
expect "$(forecast_within 11 chip)" "slot 4 wears out after 122,952,542 more faults
wear: least 985,354, mean 986,924, most 1,000,000, of 1,000,000 tolerated"

# The same goes for each other way to run it.
"$PROGRAM" format quarter --pages 512 --page-size 64 --endurance 250000
"$PROGRAM" format wide --pages 512 --page-size 4096
"$PROGRAM" format restless --pages 512 --page-size 64 --gap-every 1 --endurance 250000
printf '0=01 1=05 2+0\n0=01 1=05 2+0\n0=02 1=05 2+1\n' > status
expect "$(forecast_within 4 quarter --log log)" "slot 1 wears out after 29,120,196 more commits
wear: least 233,184, mean 233,744, most 250,000, of 250,000 tolerated"
expect "$(forecast_within 4 quarter --log log --mark 9)" "slot 9 wears out after 19,436,162 more commits
wear: least 233,193, mean 234,017, most 250,000, of 250,000 tolerated"
expect "$(forecast_within 5 quarter --log status --mark 9 --if-changed --passes 100000000)" \
  "slot 9 wears out after 34,985,165 more commits
wear: least 233,191, mean 234,018, most 250,000, of 250,000 tolerated"
expect "$(forecast_within 4 wide --log status)" "slot 2 wears out after 7,466,229 more commits
wear: least 89,686, mean 89,896, most 100,000, of 100,000 tolerated"
expect "$(forecast_within 4 restless --kinds 500)" "slot 524 wears out after 16,619,410 more faults
wear: least 248,785, mean 249,429, most 250,000, of 250,000 tolerated"
