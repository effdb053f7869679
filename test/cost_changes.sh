#!/bin/sh
# Thousands of services wait for a host, while something changes in most seconds, so the scheduler has
# to plan again each time. That mustn't cost as much as every waiting service times every host.
#
# Each scenario's setting is the seconds between its changes, which in the twin is 0.
set -eu
. "$(dirname "$0")/clusters"
. "$(dirname "$0")/twins"

# half_drained GAP [DEADLINE]
half_drained() {
  cluster 1000 5000
  for h in $(below 500); do echo "at $((60 + $1 * h))s drain h$h ${2:+within $2}"; done
  echo "at 12m explain"
}

plain_drains() {
  half_drained "$1"
  run_anywhere 5000 s
}

deadlines_with_spread_groups() {
  half_drained "$1" 0s
  run_anywhere 5000 s
  groups_of_three 1666 0
}

# Each host is left with a free slot that's too small for any of these.
deadlines_with_two_disks() {
  half_drained "$1" 0s
  services 2000 two z a b
  run_anywhere 2000 two
}

deadlines_beside_a_waiting_move() {
  half_drained "$1" 0s
  run_anywhere 5000 s
  cat <<'END'
host full in y slots 1
host left in y slots 1
disk A in y
disk B in y
service a uses A
service b uses B
run a on full
run b on left
at 30s slow A 10m
at 30s stop a
at 30s move b to full
END
}

expect_cheap plain_drains 1 0
expect_cheap deadlines_with_spread_groups 1 0
expect_cheap deadlines_with_two_disks 1 0
expect_cheap deadlines_beside_a_waiting_move 1 0
