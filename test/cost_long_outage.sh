#!/bin/sh
# 5,000 services wait for slots while storage is down for 49 minutes. In the twin, they're started only
# once it's back.
set -eu
. "$(dirname "$0")/clusters"
. "$(dirname "$0")/twins"

expect_cheap long_outage 1m 50m
