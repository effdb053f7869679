#!/bin/sh
# 333 groups of three, spread by host, on 200 hosts and a bad network. A whole zone is drained, and
# every member has to end up in the other, with no group ever short.
set -eu
hosts=${HOSTS:-200}
groups=$((hosts * 5 / 3))

awk -v hosts="$hosts" -v groups="$groups" 'BEGIN {
  print "zones z0 z1\nrepeat 5%\nhold 5% up to 10s"
  for (h = 0; h < hosts; h++) {
    print "host z" h % 2 "-h" h " in z" h % 2 " slots 11"
    if (h % 2 == 0) print "at 5m drain z0-h" h
  }
  for (s = 0; s < groups * 3; s++) {
    print "disk d" s " in z0 z1\nservice s" s " uses d" s "\nrun s" s " anywhere"
  }
  for (g = 0; g < groups; g++) {
    print "group g" g " needs 2 of s" 3 * g " s" 3 * g + 1 " s" 3 * g + 2 "\nspread g" g " by host"
  }
}' > scenario

"$PROGRAM" scenario > out
test "$(grep -c 'is running on z1-h[0-9]*, as wanted' out)" = $((groups * 3))
test "$(grep -c 'has 3 of 3 running and needs 2: short for 0s in all' out)" = "$groups"
grep -q 'can spare it' out
