#!/bin/sh
# Checks that a bad page count, count of places or depth stops the built program.
set -eu

stet build tests/programs/making.stet --quiet -o tmp/making
status=0

# Takes PAGES PLACES DEPTH, the exit code, and something that the program should print.
check() {
  code=0
  output=$(tmp/making "$1" "$2" "$3" 2>&1) || code=$?
  case "$code $output" in
    "$4 "*"$5"*) ;;
    *)
      echo "$1 pages, $2 places, depth $3: exited with $code, and printed $output"
      status=1
      ;;
  esac
}

check 1 1 0 0 made
check 1 65536 0 0 made
check 0 1 0 101 "not a valid FrameCount"
check 1 0 0 101 "not a valid PlaceCount"
check 1 65537 0 101 "not a valid PlaceCount"
check 1 1 -1 101 "not a valid Depth"

exit $status
