#!/bin/sh
# 999 services on 200 hosts and a bad network, of which the first 498 are in groups of three. Every
# host is drained with a deadline, so only the members that their groups need may be left running.
set -eu
. "$(dirname "$0")/clusters"
host_count=${HOSTS:-200}
group_count=$((host_count * 5 / 6))
service_count=$((host_count * 5 - 1))

{
  printf '%s\n' "zones z" "repeat 5%" "hold 5% up to 10s"
  hosts "$host_count" 6 z
  services "$service_count" s z d
  groups_of_three "$group_count" 2
  run_anywhere "$service_count" s
  for h in $(below "$host_count"); do echo "at 5m drain h$h within $((60 + h % 3 * 30))s"; done
} > scenario

code=0
"$PROGRAM" scenario > out || code=$?
test "$code" = 1
test "$(grep -c 'reaches the deadline' out)" = "$host_count"
test "$(grep -c 'is not running, and is wanted anywhere' out)" = $((service_count - group_count * 2))
test "$(grep -c 'has 2 of 3 running and needs 2: short for 0s in all' out)" = "$group_count"
