#!/bin/sh
# 1,000 services with two disks each, on 200 hosts and a bad network. A whole zone is cut off, and
# every service has to end up running in the other, which has the odd hosts and exactly enough slots.
set -eu
. "$(dirname "$0")/clusters"
host_count=${HOSTS:-200}
service_count=$((host_count * 5))

{
  printf '%s\n' "zones z0 z1" "lose 5%" "repeat 5%" "hold 5% up to 90s"
  hosts "$host_count" 20 z0 z1
  services "$service_count" s "z0 z1" data log
  run_anywhere "$service_count" s
  for h in $(seq 0 2 $((host_count - 1))); do echo "at 5m cut h$h"; done
} > scenario

"$PROGRAM" scenario > out
test "$(grep -c 'is running on h[0-9]*[13579], as wanted' out)" = "$service_count"
grep -q 'BY FORCE' out
