#!/bin/sh
# Joins runs on one chip by pipes. A run that holds the chip while it waits on a pipe can hang them all.
set -eu

expect() {
  [ "$1" = "$2" ] || { echo "expected '$2', but got '$1'"; exit 1; }
}

# A run that hangs is stopped, and so doesn't print what's expected.
gapring() { timeout 20 "$PROGRAM" "$@"; }

gapring format chip --page-size 12
gapring write chip 8=c0ffee
expect "$({ sleep 1; gapring read chip 8; } | sed 's/^8=/9=/' | gapring play chip /dev/stdin)" \
  "played 1 commit, skipped 0"
expect "$(gapring read chip 9)" 9=c0ffee000000000000000000
