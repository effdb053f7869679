#!/bin/sh
# 5,000 services are to replace as many on 1,000 full hosts, while storage is down for 49 minutes. In
# the twin, they're started only once it's back.
set -eu
. "$(dirname "$0")/twins"

outage() {
  cluster 1000 10000 'print "at 1m crash storage\nat 50m restart storage"
    for (s = 0; s < 5000; s++) {
      print "run s" s " anywhere\nat 1m stop s" s "\nat '"$1"' run s" s + 5000 " anywhere"
    }'
}

outage 1m > slow
outage 50m > quick
expect_ratio "waiting through an outage"
test "$(cksum < out)" = "3502213085 78473802"
