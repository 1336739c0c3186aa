#!/bin/sh
# Runs README.md's examples in order. Each has to succeed, unless its comment says "exits with", and
# has to print what its comment says after "prints:".
set -eu
. "$(dirname "$0")/helpers.sh"

gapring() { "$PROGRAM" "$@"; }

examples=$(grep '^    ' "$(dirname "$0")/../README.md")
printf '%s\n' "$examples" | while read -r line; do
  code=0
  output=$(eval "$line" < /dev/null) || code=$?
  case $line in
    *'# exits with '*) expect "$line: $code" "$line: ${line##*# exits with }" ;;
    *) expect "$line: $code" "$line: 0" ;;
  esac
  case $line in *'# prints: '*) expect "$output" "${line##*# prints: }" ;; esac
done
