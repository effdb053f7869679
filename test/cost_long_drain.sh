#!/bin/sh
# Half of a full cluster is drained, with deadlines 3s apart. In the twin, all have the last of those.
set -eu
. "$(dirname "$0")/clusters"
. "$(dirname "$0")/twins"

expect_cheap long_drain 3 0
