import ./samples { first, h1 }

fn Watch.wait(edit self, seconds: Int, hears_others: Bool) {
  var steps = List<Step>()
  for _ in 0..seconds {
    if hears_others { @hear_anyone() }
    @pass_tick()
    @count_silence(h1, edit steps)
  }
}

test "a host is silent after 30 seconds, which doesn't end its placements" {
  var watch = Watch(), steps = List<Step>()
  watch.hear_heartbeat(h1, 1, edit steps)
  watch.wait(1, hears_others: true)  // This is the tick in which it came.
  watch.wait(29, hears_others: true)
  expect watch.is_up(h1)
  watch.wait(1, hears_others: true)
  expect watch.of(h1).health == :silent and not watch.has_ended(first)
  watch.hear_heartbeat(h1, 1, edit steps)
  expect watch.is_up(h1) and not watch.has_ended(first)
}

test "no host is blamed while nobody is heard" {
  var watch = Watch()
  watch.wait(600, hears_others: false)
  expect watch.is_up(h1) and watch.of(h1).silence == 5s  // the usual gap between heartbeats
}

test "a late heartbeat doesn't bring back a host that's off" {
  var watch = Watch(), steps = List<Step>()
  watch.hear_powered_off(h1, 1, edit steps)
  watch.hear_heartbeat(h1, 1, edit steps)
  expect watch.of(h1).health == :off and watch.has_ended(first)
}

test "a reboot ends a placement, and a late word that the old boot is off changes nothing" {
  var watch = Watch(), steps = List<Step>()
  watch.hear_heartbeat(h1, 2, edit steps)
  watch.hear_powered_off(h1, 1, edit steps)
  expect watch.is_up(h1) and watch.has_ended(first)
  expect steps == [:scheduler(:host_rebooted(h1))]
}

test "only the confirmation of the latest take-back makes a host safe" {
  var watch = Watch(), steps = List<Step>(), requests = List<PowerRequest>()
  for _ in 0..2 {
    watch.wait(31, hears_others: true)
    requests.push(watch.ask_power_off(first) else panic("it's silent"))
    watch.hear_heartbeat(h1, 1, edit steps)
    expect watch.due_take_back(h1, 0s) == requests.last()
  }

  watch.hear_kept_on(requests[0], edit steps)
  expect watch.may_be_turned_off(h1)
  watch.hear_kept_on(requests[1], edit steps)
  expect not watch.may_be_turned_off(h1) and watch.due_take_back(h1, 1h) is none
}

// How many seconds after messages begin to come again a silent host may be turned off.
fn seconds_to_listen(gap: Int, crashes: Bool) -> Int {
  var watch = Watch(), seconds = 0
  watch.wait(40, hears_others: true)
  if crashes { watch.stop_listening() }
  watch.wait(gap - 1, hears_others: false)
  expect (watch.ask_power_off(first) is none) == (crashes or gap > 15)
  loop {
    watch.wait(1, hears_others: true)
    if watch.ask_power_off(first) is not none { return seconds }
    seconds += 1
  }
}

test seconds_to_listen {
  14, false  => 0
  15, false  => 15
  16, false  => 15
  600, false => 15
  1, true    => 15
  600, true  => 15
}
