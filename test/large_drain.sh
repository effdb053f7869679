#!/bin/sh
# 10,000 services fill 2,000 hosts, of which half are drained with deadlines 3s apart. In the twin,
# all have the last of those deadlines.
set -eu
. "$(dirname "$0")/twins"

drains() {
  cluster 2000 10000 'for (s = 0; s < 10000; s++) print "run s" s " anywhere"
    for (h = 0; h < 1000; h++) print "at 1m drain h" h " within " '"$1"' "s"'
}

drains '3 * h' > slow
drains 2997 > quick
expect_ratio "deadlines one at a time"
test "$(cksum < out)" = "796987864 72951972"
