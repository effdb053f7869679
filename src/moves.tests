// Tests when a service stops for a move, and that the slots which it stopped for are kept for it.
import ./makers/crowds { crowd, rush }
import ./replay { play }
import ./runs { run_until }
import ./samples { stuck_on_h2 }
import ./scenario
import ./settling_audit { expect_no_idle_room, expect_short_outages }

test "a service takes free slots over those of one that can't leave yet" {
  script = "run b on h0; run x on h1; at 30s slow X 50m; at 30s stop x;"
    + "at 1m move b to h1; at 2m run a anywhere"
  expect play([1, 1, 2], "a b x", script, 3m).places() == "h2 h0 -"
}

test "a service keeps running while the one whose slot it needs can't leave" {
  script = stuck_on_h2 + "run a on h0; run b on h1; at 1m move a to h1; at 1m move b to h2"
  expect play([1, 1, 1], "a b x", script, 30m).places() == "h0 h1 -"
  expect play([1, 1, 1], "a b x", script, 55m).places() == "h1 h2 -"
}

test "two services don't both stop for one free slot" {
  script = stuck_on_h2 + "run a on h0; run b on h1; at 1m move a to h2; at 1m move b to h2"
  expect play([1, 1, 2], "a b x", script, 30m).places() == "h2 h1 -"
  expect play([1, 1, 2], "a b x", script, 55m).places() == "h2 h2 -"
}

test "while detaches are stuck, no service waits beside room that nobody else could use" {
  for seed in 0..1000 {
    text = crowd(seed)
    expect_no_idle_room(run_until(text, 20m, seed).cluster, scenario.parse(text))
  }
}

test "a move never keeps a service down for another's slow detach, and every move ends" {
  set_time_limit(120s)
  for seed in 0..500 { expect_short_outages(crowd(seed), seed) }
}

// a stops at 1m for the one free slot on h2, and its own detach takes a minute.
const moving_to_h2 =
  stuck_on_h2 + "run a on h0; at 1m slow A 1m; at 1m move a to h2;" + "at 90s slow A 0s;"

test "a mover keeps its slot against a service that goes down later" {
  script = moving_to_h2 + "run b on h1; at 1m run b anywhere; at 1m drain h0; at 1m crash h1"
  expect play([1, 1, 2], "b a x", script, 5m).places() == "- h2 -"
}

test "a service that's started during a move goes elsewhere if it can" {
  expect play([1, 2, 2], "b a x", moving_to_h2 + "at 65s run b anywhere", 90s).places() == "h1 - -"
}

test "a mover that may go anywhere isn't sent off to make room for a latecomer" {
  script = stuck_on_h2
    + "run a on h0; drain h1; at 1m run a anywhere; at 1m drain h0;"
    + "at 62s undrain h1; at 62s run b on h2"
  expect play([1, 1, 2], "b a x", script, 5m).places() == "- h2 -"
}

test "a mover gives up its slot if it's no longer wanted there" {
  script = moving_to_h2 + "at 65s run b on h2; at 70s {each("stop a", "move a to h1")}"
  expect play([1, 1, 2], "b a x", script, 90s).places() == "h2 - -"
}

test "a mover gives up its slot if the host can no longer be placed on" {
  script = moving_to_h2 + "at 65s run b on h2; at 70s drain h2; at 71s undrain h2"
  expect play([1, 1, 2], "b a x", script, 90s).places() == "h2 - -"
}

test "a service with no disks isn't held back by a mover's slots" {
  script = "service e;" + moving_to_h2 + "at 65s run e on h2"
  expect play([1, 1, 2], "a x", script, 90s).places() == "- - h2"
}

test "a service that's started during a move never keeps the mover down, and every move ends" {
  set_time_limit(120s)
  for seed in 0..1200 { expect_short_outages(rush(seed), seed) }
}
