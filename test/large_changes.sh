#!/bin/sh
# Thousands of services wait for a host, while something changes in most seconds, so
# the scheduler has to plan again each time. That mustn't cost as much as every waiting service times
# every host.
set -eu
. "$(dirname "$0")/twins"

# The awk code has `gap`, which is the seconds between changes. In the twin it's 0.
expect_cheap() {
  cluster 1000 5000 "gap = 1; $2; print \"at 12m explain\"" > slow
  cluster 1000 5000 "gap = 0; $2; print \"at 12m explain\"" > quick
  expect_ratio "$1"
}

all_run='for (s = 0; s < 5000; s++) print "run s" s " anywhere"'
drains='for (h = 0; h < 500; h++) print "at " 60 + gap * h "s drain h" h'
deadlines="$drains"' " within 0s"'

expect_cheap "plain drains" "$all_run; $drains"

expect_cheap "deadlines, with spread groups" "$all_run; $deadlines"'
  for (g = 0; g < 1666; g++) {
    print "group g" g " needs 0 of s" 3 * g " s" 3 * g + 1 " s" 3 * g + 2 "\nspread g" g " by host"
  }'

expect_cheap "deadlines, with a free slot on each host that's too small" "$deadlines"'
  for (s = 0; s < 2000; s++) {
    print "disk a" s " in z\ndisk b" s " in z\nservice two" s " uses a" s " b" s
    print "run two" s " anywhere"
  }'

expect_cheap "deadlines, while services in another zone wait to move" "$all_run; $deadlines"'
  print "host full in y slots 1\nhost left in y slots 1\ndisk A in y\ndisk B in y"
  print "service a uses A\nservice b uses B\nrun a on full\nrun b on left"
  print "at 30s slow A 10m\nat 30s stop a\nat 30s move b to full"'
