#!/bin/sh
# Thousands of services wait for slots for ten minutes. That mustn't cost each of them a look at all
# the others in every second. In each twin, they're started only when the wait would have ended.
set -eu
. "$(dirname "$0")/twins"

# The awk code has `start`, which is when the waiting services are started.
expect_cheap() {
  cluster 1000 10000 "start = \"at 70s\"; $2" > slow
  cluster 1000 10000 "start = \"at 11m\"; $2" > quick
  expect_ratio "$1" "${3:-}"
}

replacing='for (s = 0; s < 5000; s++) {
  print "run s" s " anywhere\nat 1m stop s" s "\n" start " run s" s + 5000 " anywhere"
}'

expect_cheap "the attacher is down" "$replacing"'
  print "at 1m crash attacher\nat 11m restart attacher"'

# This one also has to plan for all of them in every second.
expect_cheap "slots come free a few at a time" "$replacing"'
  for (s = 0; s < 5000; s++) print "at 1m slow d" s " " s % 600 "s"' 6

# Each host in z has 4 free slots, which movers from y have stopped for, and one that's being cleared.
expect_cheap "the free slots are kept for movers" '
  print "at 1m crash storage\nat 11m restart storage"
  for (h = 0; h < 1000; h++) print "host y" h " in y slots 4\nrun s" h " on h" h "\nat 1m stop s" h
  for (s = 0; s < 4000; s++) {
    print "disk e" s " in z y\nservice m" s " uses e" s
    print "run m" s " in y\nat 1m run m" s " on h" int(s / 4)
  }
  for (h = 0; h < 1000; h++) print start " run s" h + 1000 " on h" h'

# A chain of 1,000 moves waits for one slot. Two services are then started, and the chain gives way.
# In the twin they were started first.
chain() {
  cluster 0 1003 'for (h = 0; h <= 1000; h++) print "host h" h " in z slots 1\nrun s" h " on h" h
    for (h = 0; h < 1000; h++) print "at 30s move s" h " to h" h + 1
    print "at 20s slow d1000 5m\nat 30s stop s1000"
    print "at '"$1"' run s1001 anywhere\nat '"$1"' run s1002 anywhere"'
}

chain 40s > slow
chain 30s > quick
expect_ratio "a chain gives way"
