#!/bin/sh
# 1,000 services with two disks each, on 200 hosts and a bad network. A whole zone is cut off, and
# every service has to end up running in the other, which has exactly enough slots.
set -eu
hosts=${HOSTS:-200}

awk -v hosts="$hosts" 'BEGIN {
  print "zones z0 z1\nlose 5%\nrepeat 5%\nhold 5% up to 90s"
  for (h = 0; h < hosts; h++) {
    print "host z" h % 2 "-h" h " in z" h % 2 " slots 20"
    if (h % 2 == 0) print "at 5m cut z0-h" h
  }
  for (s = 0; s < hosts * 5; s++) {
    print "disk data" s " in z0 z1\ndisk log" s " in z0 z1"
    print "service s" s " uses data" s " log" s "\nrun s" s " anywhere"
  }
}' > scenario

"$PROGRAM" scenario > out
test "$(grep -c 'is running on z1-h[0-9]*, as wanted' out)" = $((hosts * 5))
grep -q 'BY FORCE' out
