#!/bin/sh
# Forecasts of a long life have to come soon. Each answer is what the engine itself reached.
set -eu

expect() {
  [ "$1" = "$2" ] || { echo "expected '$2', but got '$1'"; exit 1; }
}

# It's stopped after this many seconds of the processor's time, so a busy machine doesn't count.
forecast_within() { (ulimit -t "$1"; shift; "$PROGRAM" forecast "$@" | sed -n '1p;$p'); }

"$PROGRAM" format chip --pages 512 --page-size 64 --endurance 1000000
echo '0+1 1+1' > log
expect "$(forecast_within 11 chip --log log)" "slot 1 wears out after 122,944,055 more commits
wear: least 986,491, mean 986,855, most 1,000,000, of 1,000,000 tolerated"
expect "$(forecast_within 11 chip)" "slot 4 wears out after 122,952,542 more faults
wear: least 985,354, mean 986,924, most 1,000,000, of 1,000,000 tolerated"
