#!/bin/sh
# 999 services on 200 hosts and a bad network, of which the first 498 are in groups of three. Every
# host is drained with a deadline, so only the members that their groups need may be left running.
set -eu
hosts=${HOSTS:-200}
groups=$((hosts * 5 / 6))
services=$((hosts * 5 - 1))

awk -v hosts="$hosts" -v groups="$groups" -v services="$services" 'BEGIN {
  print "zones z\nrepeat 5%\nhold 5% up to 10s"
  for (h = 0; h < hosts; h++) {
    print "host h" h " in z slots 6\nat 5m drain h" h " within " 60 + h % 3 * 30 "s"
  }
  for (s = 0; s < services; s++) {
    print "disk d" s " in z\nservice s" s " uses d" s "\nrun s" s " anywhere"
  }
  for (g = 0; g < groups; g++) {
    print "group g" g " needs 2 of s" 3 * g " s" 3 * g + 1 " s" 3 * g + 2 "\nspread g" g " by host"
  }
}' > scenario

code=0
"$PROGRAM" scenario > out || code=$?
test "$code" = 1
test "$(grep -c 'reaches the deadline' out)" = "$hosts"
test "$(grep -c 'is not running, and is wanted anywhere' out)" = $((services - groups * 2))
test "$(grep -c 'has 2 of 3 running and needs 2: short for 0s in all' out)" = "$groups"
