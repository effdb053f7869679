#!/bin/sh
# 333 groups of three, spread by host, on 200 hosts and a bad network. A whole zone is drained, and
# every member has to end up in the other, which has the odd hosts, with no group ever short.
set -eu
. "$(dirname "$0")/clusters"
host_count=${HOSTS:-200}
group_count=$((host_count * 5 / 3))
service_count=$((group_count * 3))

{
  printf '%s\n' "zones z0 z1" "repeat 5%" "hold 5% up to 10s"
  hosts "$host_count" 11 z0 z1
  services "$service_count" s "z0 z1" d
  groups_of_three "$group_count" 2
  run_anywhere "$service_count" s
  for h in $(seq 0 2 $((host_count - 1))); do echo "at 5m drain h$h"; done
} > scenario

"$PROGRAM" scenario > out
test "$(grep -c 'is running on h[0-9]*[13579], as wanted' out)" = "$service_count"
test "$(grep -c 'has 3 of 3 running and needs 2: short for 0s in all' out)" = "$group_count"
grep -q 'can spare it' out
