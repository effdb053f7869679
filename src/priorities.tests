// Tests who gets room that several services want.
import ./makers/maintenance { maintenance }
import ./makers/shortages { shortage }
import ./replay { play }
import ./room_audit { expect_fair_shares }

// x's slot on h1 is free from about 90s. a is running on h0, and waits for that slot from 20s.
const a_waits = "run x on h1; at 15s slow X 1m; at 20s stop x; run a on h0; at 20s move a to h1;"

test "a running service that loses its room goes elsewhere, in the same second" {
  script = "{a_waits} run y on h2; at 15s slow Y 1m; at 20s stop y;"
    + "at 21s run a anywhere; at 21s drain h0; at 30s run c on h1"
  expect play([1, 1, 1], "a c x y", script, 29s).reason("a").starts_with("waits for 1 slot on h1")
  expect play([1, 1, 1], "a c x y", script, 30s).reason("a").starts_with("waits for 1 slot on h2")
  expect play([1, 1, 1], "a c x y", script, 3m).places() == "h2 h1 - -"
}

test "a service that's down takes nothing if it has somewhere to go, or wouldn't fit" {
  script = "disk P in z0; disk Q in z0; service large uses P Q; {a_waits}"
    + "at 30s run large anywhere; at 30s run c anywhere"
  expect play([1, 1], "a c x", script, 3m).places() == "h1 h0 - -"
}

test "a service that's down takes the room of as many as it has to" {
  script = "disk P in z0; disk Q in z0; service large uses P Q; {a_waits}"
    + "run y on h1; run z on h1; at 15s slow Y 1m; at 15s slow Z 1m; at 20s stop y; at 20s stop z;"
    + "run b on h0; run c on h0; at 20s move b to h1; at 20s move c to h1; at 30s run large on h1"
  expect play([3, 3], "a b c x y z", script, 3m).places() == "h1 h0 h0 - - - h1"
}

test "a member that's down takes the zone that a running one is waiting for" {
  script = "group g needs 0 of a c; spread g by zone; run x on h2; at 15s slow X 1m; at 20s stop x;"
    + "run a on h0; at 20s move a to h2; at 30s run c on h3"
  expect play([1, 1, 1, 1], "a c x", script, 3m).places() == "h0 h3 -"
}

// d is down, and waits for the slot that a is to leave.
const d_follows_a = "{a_waits} at 25s run d on h0;"

test "a move that makes room for a service that's down is the last to give way" {
  script = "{d_follows_a} run y on h1; at 15s slow Y 1m; at 20s stop y;"
    + "run b on h2; at 20s move b to h1; at 30s run c on h1"
  expect play([1, 2, 1], "a b c d x y", script, 3m).places() == "h1 h2 h1 h0 - -"
  expect play([1, 2, 1], "b a c d x y", script, 3m).places() == "h2 h1 h1 h0 - -"
}

test "if such a move has to give way, the one that was waiting behind it has the first choice" {
  (wish, places) = each(("on h0", "h0 h1 - -"), ("anywhere", "h0 - h1 -"))
  script = "{d_follows_a} at 26s run d {wish}; at 30s run c on h1"
  expect play([1, 1], "a c d x", script, 3m).places() == places
}

test "a service is down from the second that its host is known to have rebooted" {
  script = "{a_waits} run c on h2; at 21s run c anywhere; at 21s drain h0; at 21s drain h2;"
    + "at 41s crash h2; at 42s restart h2"
  expect play([1, 1, 1], "a c x", script, 45s).reason("a").starts_with("waits for 1 slot on h1")
  expect play([1, 1, 1], "a c x", script, 46s).reason("a").starts_with("waits for a suitable host")
}

test "a member isn't stopped for room if that holds back the move that another was waiting for" {
  script = "group g needs 1 of a b; {a_waits} at 20s drain h0; run b on h2;"
    + "run y on h4; at 15s slow Y 9m; at 20s stop y; at 20s move b to h4;"
    + "disk C in z0 z1; service c uses C; at 30s run c anywhere"
  expect play([1, 1, 1, 0, 1], "a b x y", script, 30s)
    .reason("c")
    .starts_with("waits for 1 slot on h2")
  expect play([1, 1, 1, 0, 1], "a b x y", script, 3m).places() == "h0 h2 - - h1"
}

// c's host is found silent at 46s.
const c_is_cut_off = "run c on h2; at 15s run c anywhere; at 20s cut h2;"

test "a service on a silent host takes no room if a running one's move makes some" {
  expect play([1, 1, 1], "a c x", a_waits + c_is_cut_off, 3m).places() == "h1 h0 -"
}

test "a service takes room from the second that its host is silent, even if it's drained" {
  script = "{a_waits} {c_is_cut_off} at 21s drain h0; at 21s drain h2"
  expect play([1, 1, 1], "a c x", script, 45s).reason("a").starts_with("waits for 1 slot on h1")
  expect play([1, 1, 1], "a c x", script, 46s).reason("a").starts_with("waits for a suitable host")
  expect play([1, 1, 1], "a c x", script, 3m).places() == "h0 h1 -"
}

test "a service that's down goes before one on a silent host, in room that a move leaves too" {
  script = "run a on h0; {c_is_cut_off} drain h1; at 15s run d on h0;"
    + "at 50s undrain h1; at 50s move a to h1; at 50s move c to h0"
  expect play([1, 1, 1], "a c d", script, 3m).places() == "h1 h2 h0"
}

test "a running service gives way, though the one that it made room for then can't use what's left" {
  script = "disk P in z0; disk Q in z0; service large uses P Q; {a_waits} {c_is_cut_off}"
    + "at 25s run large on h0"
  expect play([2, 1, 1], "a c x", script, 46s).reason("a").starts_with("waits for a suitable host")
}

test "when room is short, none goes to a healthy service that would fit one with nowhere to go" {
  set_time_limit(120s)
  for seed in 0..4000 { expect_fair_shares(shortage(seed), seed, 3m) }
}

test "among faults too, no room goes to a healthy service that would fit one with nowhere to go" {
  set_time_limit(120s)
  for seed in 0..600 { expect_fair_shares(maintenance(seed), seed, 6m) }
}
