// Tests swaps and rings: when they begin, and that they then keep their room and their turn.
import ./makers/trades { reshuffle, scramble }
import ./replay { play }
import ./room_audit { expect_rings_to_finish }
import ./samples { stuck_on_h2 }
import ./settling_audit { expect_short_outages, weather_through }

// The first starts on one host and the second on the other. At 20s they're told to change places.
fn swapping(first: Str, from: Str, second: Str, to: Str) -> Text {
  "run {first} on {from}; run {second} on {to}; at 20s move {first} to {to}; at 20s move {second} to {from};"
}

test "a swap goes ahead though others queue behind it" {
  script = "run a on h0; run b on h1; run c on h2; run d on h3;"
    + "at 1m move a to h1; at 1m move b to h0; at 1m move c to h0; at 1m move d to h2"
  expect play([1, 1, 1, 1], "c d a b", script, 5m).places() == "h2 h3 h1 h0"
}

test "a service that's down doesn't spoil a swap that leaves no room for it" {
  script =
    "run a on h0; run b on h1; at 15s run c anywhere; at 20s move a to h1; at 20s move b to h0"
  expect play([1, 1], "a b c", script, 2m).places() == "h1 h0 -"
}

const swap_with_h2 = "run a on h0; run b on h2; at 1m move a to h2; at 1m move b to h0;"

test "the first of a swap to stop keeps the slot that the second leaves" {
  script = stuck_on_h2 + swap_with_h2 + "at 65s run c on h2"
  expect play([1, 1, 2], "c a b x", script, 5m).places() == "- h2 h0 -"
}

test "a swap doesn't hold back a service that was waiting when it began" {
  script = swap_with_h2 + "at 1m slow A 30m; at 1m run c on h2"
  expect play([1, 1, 2], "a b c", script, 5m).places() == "- h2 h2"
}

// a stops first, and then its host gets a slow detach too.
const swap_from_h2 =
  "run x on h2; run a on h2; run b on h0; at 1m move a to h0; at 1m move b to h2;"
    + "at 61s slow X 50m; at 61s stop x;"

test "the second of a swap gets the slot that the first leaves" {
  (latecomer, stays) = each(("at 65s run c on h2", "-"), ("run c on h1; at 65s move c to h2", "h1"))
  expect play([1, 1, 2], "c a b x", swap_from_h2 + latecomer, 5m).places() == "{stays} h0 h2 -"
}

test "a swap that's called off keeps nothing from its first service" {
  expect play([1, 1, 2], "a b x", swap_from_h2 + "at 65s move a to h2", 5m).places() == "h2 h0 -"
}

test "a swap that has begun keeps its room from a service that's down or on a silent host" {
  script = "run a on h0; run b on h1; at 15s slow A 1m; at 20s move a to h1; at 20s move b to h0;"
    + each("run c on h2; at 15s run c anywhere; at 20s cut h2;", "at 30s run c anywhere")
  expect play([1, 1, 1], "a b c", script + "; at 15s drain h2", 4m).places().starts_with("h1 h0 ")
}

// a stops at 20s to swap with b, and its detach takes a minute.
const a_has_stopped = "at 15s slow A 1m;" + swapping("a", "h0", "b", "h1")

test "a swap's slot doesn't go to a running service in a later swap, until its claim is given up" {
  script = "{a_has_stopped} run c on h2; at 25s move b to h2; at 25s move c to h1;"
  expect play([1, 1, 1], "a b c", script, 3m).places() == "- h1 h2"
  expect play([1, 1, 1], "a b c", script + "at 3m move b to h0", 5m).places() == "h1 h0 h2"
  expect play([1, 1, 1], "a b c", script + "at 3m move a to h0", 5m).places() == "h0 h2 h1"
}

test "a swap that's called off doesn't hold up another on its host" {
  script = "{a_has_stopped} at 25s move b to h1; run c on h1; run d on h2;"
    + "at 30s move c to h2; at 30s move d to h1"
  expect play([1, 2, 1], "a b c d", script, 3m).places() == "- h1 h2 h1"
}

test "a deadline breaks up a swap that has begun" {
  script = "run a on h0; run b on h1; at 20s move a to h1; at 20s move b to h0;"
    + "at 22s drain h1 within 0s"
  expect play([1, 1], "a b", script, 1m).places() == "- h0"
}

test "a member that has stopped for a swap keeps its new zone" {
  script = "group g needs 0 of a b; spread g by zone; run a on h0; run x on h2;"
    + "at 20s move a to h2; at 20s move x to h0; at 21s run b on h3"
  expect play([1, 1, 1, 1], "b a x", script, 2m).places() == "- h2 h0"
}

test "two members swap only if both can be spared" {
  script = "group g needs 1 of a b c;" + swapping("a", "h0", "b", "h1")
  expect play([1, 1, 1], "a b c", script + "run c on h2", 2m).places() == "h1 h0 h2"

  stuck = play([1, 1, 1], "a b c", script, 2m)
  expect stuck.places() == "h0 h1 -"
  expect stuck.reason("a") == "waits for g to spare it: can't count on b, c"
}

test "the members of a swap can't count on each other, even if the group can spare neither" {
  script = "group g needs 2 of a b c;" + swapping("a", "h0", "b", "h1")
  expect play([1, 1], "a b c", script, 1m).reason("b")
    == "waits for g to spare it: can't count on a, c"
}

test "nobody stops for a ring unless each of its groups can spare it" {
  script = "group g needs 1 of a b; group k needs 1 of c d; run b on h2; at 1m run d on h2;"
    + swapping("a", "h0", "c", "h1")
  waiting = play([1, 1, 2], "a b c d", script, 59s)
  expect waiting.places() == "h0 h2 h1 -"
  expect waiting.reason("a") == "waits for a suitable host / h1: 1 slot needed, 0 free"
  expect waiting.reason("c") == "waits for k to spare it: can't count on d"
  expect play([1, 1, 2], "a b c d", script, 2m).places() == "h1 h2 h0 h2"
}

test "a ring holds back the members of each group that can't spare it" {
  script = "group g needs 1 of a b; group k needs 1 of c d; run a on h0; run b on h1; run c on h2;"
    + "at 20s move a to h1; at 20s move b to h2; at 20s move c to h0"
  end = play([1, 1, 1], "a b c d", script, 1m)
  expect end.reason("a") == "waits for g to spare it: can't count on b"
  expect end.reason("c") == "waits for k to spare it: can't count on d"
}

test "a swap that can't be spared doesn't keep another member from moving" {
  script =
    "group g needs 2 of a b c; run c on h2; at 20s move c to h3;" + swapping("a", "h0", "b", "h1")
  expect play([1, 1, 1, 1], "a b c", script, 2m).places() == "h0 h1 h3"
}

test "a swap goes before the group's other moves, even while its member is still running" {
  script =
    "group g needs 1 of a b; run a on h2; at 20s move a to h3;" + swapping("x", "h0", "b", "h1")
  begun = play([1, 1, 1, 1], "x a b", script, 25s)
  expect begun.places() == "- h2 h1"
  expect begun.reason("a") == "waits for g to spare it: can't count on b"
  expect play([1, 1, 1, 1], "x a b", script, 2m).places() == "h1 h3 h0"
}

test "a swap that's called off gives up its turn" {
  script =
    "group g needs 1 of a b; run a on h2; at 20s move a to h3; at 15s slow X 9m; at 25s drain h0;"
      + swapping("x", "h0", "b", "h1")
  expect play([1, 1, 1, 1], "x a b", script, 1m).places() == "- h3 h1"
}

test "swaps between the same two hosts go one at a time" {
  script = "group g needs 2 of a b c;"
    + swapping("a", "h0", "x", "h1")
    + swapping("b", "h0", "y", "h1")
    + swapping("c", "h0", "z", "h1")
  services = "a b c x y z"
  expect play([3, 3], services, script, 25s).reason("b")
    == "waits for g to spare it: can't count on a"
  expect play([3, 3], services, script, 3m).places() == "h1 h1 h1 h0 h0 h0"
}

test "a member swaps with an outsider if it can't with another member" {
  script =
    "group g needs 1 of a b; run x on h0; at 20s move x to h1;" + swapping("a", "h0", "b", "h1")
  expect play([2, 1], "a b x", script, 2m).places() == "h0 h0 h1"
}

test "a member is held back in a swap that has begun, which then keeps its turn and its room" {
  script = "group g needs 2 of a b c; run a on h2; run c on h2; at 22s stop c; at 23s move a to h3;"
    + "at 24s run y on h1; at 1m run c on h2;"
    + swapping("x", "h0", "b", "h1")
  held = play([1, 1, 2, 1], "y x a b c", script, 59s)
  expect held.places() == "- - h2 h1 -"
  expect held.reason("b") == "waits for g to spare it: can't count on c"
  expect play([1, 1, 2, 1], "y x a b c", script, 75s).places() == "- - h2 - h2"
  expect play([1, 1, 2, 1], "y x a b c", script, 3m).places() == "- h1 h3 h0 h2"
}

test "a member that can be spared again takes back its room from one that's only waiting for it" {
  script = "group g needs 1 of b c; {a_has_stopped} run c on h2; run e on h3;"
    + "at 22s stop c; at 25s move e to h0; at 30s run c on h2"
  expect play([1, 1, 1, 1], "a b c e", script, 29s)
    .reason("e")
    .starts_with("waits for 1 slot on h0")
  expect play([1, 1, 1, 1], "a b c e", script, 4m).places() == "h1 h0 h2 h3"
}

test "groups that trade places among faults break no rule, and settle" (seed: u32) {
  _ = weather_through(reshuffle(seed), seed)
}

test "a ring that has begun keeps its turn and its room, whatever other moves become possible" {
  set_time_limit(120s)
  for seed in 0..5000 { expect_rings_to_finish(scramble(seed), seed, 3m) }
}

test "however other moves become possible, a service that has stopped for a swap soon runs again" {
  set_time_limit(120s)
  for seed in 0..1000 { expect_short_outages(scramble(seed), seed) }
  for seed in [14757, 15824] { expect_short_outages(scramble(seed), seed) }  // A ring stops twice.
}
