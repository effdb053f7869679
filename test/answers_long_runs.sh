#!/bin/sh
# The long drain and the long outage have to print what they did before they were made fast. That's
# over 70 MB each, so this keeps only what `cksum` says of all of standard output: its CRC and its size.
#
# If a change is meant to alter a trace or a report, compare the output of the old build and the new:
#     (. test/clusters; long_drain 3) | tmp/main > new.out
# Once every difference is one that you meant, put the numbers that this script reports below.
set -eu
. "$(dirname "$0")/clusters"

# expect_checksum SCENARIO SETTING EXIT_CODE CHECKSUM
expect_checksum() {
  "$1" "$2" > scenario
  code=0
  "$PROGRAM" scenario > out || code=$?
  checksum=$(cksum < out)
  if [ "$code" != "$3" ] || [ "$checksum" != "$4" ]; then
    echo "$1: it exited with $code, and its output's checksum is \"$checksum\""
    exit 1
  fi
}

expect_checksum long_drain 3 1 "796987864 72951972"
expect_checksum long_outage 1m 0 "3502213085 78473802"
