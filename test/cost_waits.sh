#!/bin/sh
# Thousands of services wait for slots for ten minutes. That mustn't cost each of them a look at all
# the others in every second.
#
# Each scenario's setting is when the waiting services are started. In the twins of the first three,
# that's only when the wait would have ended.
set -eu
. "$(dirname "$0")/clusters"
. "$(dirname "$0")/twins"

attacher_is_down() {
  replacement "$1"
  echo "at 1m crash attacher"
  echo "at 11m restart attacher"
}

slots_come_free_slowly() {
  replacement "$1"
  for s in $(below 5000); do echo "at 1m slow d$s $((s % 600))s"; done
}

# Each host in z has 4 free slots, which movers from y have stopped for, and one that's being cleared.
slots_are_kept_for_movers() {
  cluster 1000 10000
  services 4000 m "z y" e
  echo "at 1m crash storage"
  echo "at 11m restart storage"
  for h in $(below 1000); do
    echo "host y$h in y slots 4"
    echo "run s$h on h$h"
    echo "at 1m stop s$h"
    echo "at $1 run s$((h + 1000)) on h$h"
  done
  for s in $(below 4000); do
    echo "run m$s in y"
    echo "at 1m run m$s on h$((s / 4))"
  done
}

# A chain of 1,000 moves waits for one slot. Two services are then started, and the chain gives way.
# In the twin they were started first.
chain_gives_way() {
  echo "zones z"
  hosts 1001 1 z
  services 1003 s z d
  for h in $(below 1001); do echo "run s$h on h$h"; done
  for h in $(below 1000); do echo "at 30s move s$h to h$((h + 1))"; done
  echo "at 20s slow d1000 5m"
  echo "at 30s stop s1000"
  echo "at $1 run s1001 anywhere"
  echo "at $1 run s1002 anywhere"
}

expect_cheap attacher_is_down 70s 11m
expect_cheap slots_come_free_slowly 70s 11m 6  # It also has to plan for all of them in every second.
expect_cheap slots_are_kept_for_movers 70s 11m
expect_cheap chain_gives_way 40s 30s
