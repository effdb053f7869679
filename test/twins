# Compares the cost of a run with that of its twin, which is as long and does as much, but all at
# once. It goes by CPU time, since other scripts run beside it.

# Runs the scenario in this file, and prints the milliseconds that it took.
# It's given up after 100 seconds.
cost() (
  ulimit -t 100
  "$PROGRAM" "$1" > out || test $? = 1 || exit 1
  times > times
  awk -F '[ms ]' 'NR == 2 { print int(1000 * (60 * ($1 + $4) + $2 + $5)) }' times
)

# expect_cheap SCENARIO SETTING TWIN_SETTING [RATIO]
# SCENARIO is a function that prints one for a setting. With the first, it may cost at most RATIO times
# as much as with the twin's, or three times if that's left out.
expect_cheap() {
  "$1" "$2" > slow
  "$1" "$3" > quick
  quick=$(cost quick)
  slow=$(cost slow)
  if [ "$slow" -gt $((quick * ${4:-3})) ]; then
    echo "$1: it took ${slow}ms, and its twin ${quick}ms"
    exit 1
  fi
}
