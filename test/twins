# Compares the cost of a run with that of its twin, which is as long and does as much, but all at
# once. It goes by CPU time, since other scripts run beside it.

# Prints a scenario: the zones z and y, this many hosts of 5 slots in z, this many services with a disk
# each, and then what this awk code prints.
cluster() {
  awk "BEGIN {
    print \"zones z y\"
    for (h = 0; h < $1; h++) print \"host h\" h \" in z slots 5\"
    for (s = 0; s < $2; s++) print \"disk d\" s \" in z\\nservice s\" s \" uses d\" s
    $3
  }"
}

# Runs the scenario in this file, and prints the milliseconds that it took. Its output goes to `out`.
# It's given up after 100 seconds.
cost() (
  ulimit -t 100
  "$PROGRAM" "$1" > out || test $? = 1 || exit 1
  times > times
  awk -F '[ms ]' 'NR == 2 { print int(1000 * (60 * ($1 + $4) + $2 + $5)) }' times
)

# Expects the scenario in the file `slow` to cost at most three times the one in `quick`, or as many
# times as the second argument says.
expect_ratio() {
  quick=$(cost quick)
  slow=$(cost slow)
  if [ "$slow" -gt $((quick * ${2:-3})) ]; then
    echo "$1: it took ${slow}ms, and its twin ${quick}ms"
    exit 1
  fi
}
