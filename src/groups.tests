// Examples of how the members of a group are moved and kept apart.
import ./replay { play }

const a_and_b = "group g needs 0 of a b;"

test "members are packed together unless they're spread" {
  (spread, places) =
    each(("", "h0 h0"), ("spread g by host", "h0 h1"), ("spread g by zone", "h0 h2"))
  script = "{a_and_b} {spread}; run a anywhere; run b anywhere"
  expect play([2, 3, 4], "a b", script, 20s).places() == places
}

test "two that want each other's hosts both wait" {
  script =
    "{a_and_b} spread g by host; run a on h0; run b on h1; at 20s move a to h1; at 20s move b to h0"
  end = play([2, 2], "a b", script, 2m)
  expect end.places() == "h0 h1"
  expect end.reason("a") == "waits for a suitable host / h1: too close to b"
  expect end.reason("b") == "waits for a suitable host / h0: too close to a"
}

test "a member may move within its own zone" {
  script = "{a_and_b} spread g by zone; run a on h0; run b on h2; at 20s move a to h1"
  expect play([1, 1, 1], "a b", script, 1m).places() == "h1 h2"
}

test "a member that has stopped for a move keeps its new zone, even if it has no disks" {
  mover = each("a", "e")
  script = "service e; group g needs 0 of b {mover}; spread g by zone; run {mover} on h0;"
    + "at 20s move {mover} to h2; at 21s run b on h3"
  expect play([1, 1, 1, 1], "b a", script, 21s).reason("b")
    == "waits for a suitable host / h3: too close to {mover}"
  expect play([1, 1, 1, 1], "b a", script, 1m).places()
    == if mover == "a" { "- h2 -" } else { "- - h2" }
}

test "a member that has stopped for a swap keeps its new zone" {
  script = "{a_and_b} spread g by zone; run a on h0; run x on h2;"
    + "at 20s move a to h2; at 20s move x to h0; at 21s run b on h3"
  expect play([1, 1, 1, 1], "b a x", script, 2m).places() == "- h2 h0"
}

test "a member gives up its new zone if it's no longer wanted there" {
  script = "{a_and_b} spread g by zone; run a on h0;"
    + "at 20s move a to h2; at 21s run b on h3; at 22s move a to h1"
  expect play([1, 1, 1, 1], "b a", script, 1m).places() == "h3 h1"
}

test "being too close is ranked after a drain, and before a lack of slots" {
  script = "{a_and_b} spread g by zone; run a on h0; drain h1; run b in z0"
  expect play([1, 1], "a b", script, 20s).reason("b")
    == "waits for a suitable host / h0: too close to a / h1: drained"
}

// All of these start on h0, which is drained at 20s.
fn draining(services: Str) -> Text {
  services.words().map(name => "run {name} on h0; at 20s run {name} anywhere;").join("")
    + "at 20s drain h0;"
}

test "as many go at once as can be spared, in the order that the services are listed" {
  (needs, places) = each((0, "- - -"), (1, "- - h0"), (2, "- h0 h0"))
  script = "group g needs {needs} of c b a;" + draining("a b c")
  expect play([3, 3], "a b c", script, 25s).places() == places
  expect play([3, 3], "a b c", script, 2m).places() == "h1 h1 h1"
}

test "the first listed goes, though the planner would put a pinned one first" {
  script = "group g needs 1 of a b;" + draining("a b") + "at 20s move b to h1"
  expect play([2, 1, 2], "a b", script, 2m).places() == "h1 h0"
}

test "one that can't stop doesn't use up the turn, and is then held back" {
  script = "group g needs 2 of a b c;" + draining("a b c") + "at 20s move a to h2"
  expect play([3, 3, 0], "a b c", script, 20s).reason("a")
    == "waits for g to spare it: can't count on b"
  expect play([3, 3, 0], "a b c", script, 2m).places() == "h0 h1 h1"
}

test "one that can stop is found behind many that can't" {
  names = "a b c d e f g h i j k l"
  var script = "group all needs 11 of {names};" + draining(names)
  for name in names.words().list()[..10] { script += "at 20s move {name} to h2;" }
  expect play([12, 2, 0], names, script, 25s).places().ends_with("h0 - h0")
}

test "a member that's held back gives up its promised slots in that second" {
  script = "group g needs 1 of a b; run s on h1; at 15s slow S 9m; at 15s stop s;"
    + "run a on h0; run b on h0; run x on h0;"
    + "at 20s move a to h1; at 21s move x to h1; at 30s move b to h2"
  for (until, promised, other) in [(29s, "a", "x"), (30s, "x", "a")] {
    end = play([3, 1, 1], "a b s x", script, until)
    expect end.reason(promised).starts_with("waits for 1 slot on h1")
    expect not end.reason(other).starts_with("waits for 1 slot")
  }
}

test "a member that's held back keeps no zone from another" {
  script =
    "group g needs 1 of a b; spread g by zone; run a on h0; at 20s move a to h2; at 30s run b on h3"
  expect play([1, 1, 1, 1], "a b", script, 2m).places() == "h0 h3"
}

test "a stop is never held back, and a member that's wanted stopped isn't counted on" {
  script = "group g needs 1 of a b;" + draining("a b") + "at 20s stop b"
  expect play([2, 2], "a b", script, 1m).places() == "h0 -"
}

test "a member that's held back leaves once its drained host is silent, or has rebooted" {
  fault = each("at 30s cut h0", "at 30s crash h0; at 31s restart h0")
  expect play([1, 1], "a b", "group g needs 1 of a b; {draining("a")} {fault}", 2m).places()
    == "h1 -"
}

test "a member isn't counted on from the second that its host is known to have rebooted" {
  script = "group g needs 1 of a b; run a on h0; run b on h1;"
    + "at 22s crash h1; at 23s restart h1; at 26s move a to h2"
  expect play([1, 1, 1], "a b", script, 26s).reason("a")
    == "waits for g to spare it: can't count on b"
}

test "a crash that hasn't been noticed can leave a group short during a move" {
  script = "group g needs 1 of a b; run a on h0; run b on h1; at 20s crash h1; at 21s move a to h2"
  expect play([1, 1, 1], "a b", script, 25s).places() == "- -"
}

// The first starts on one host and the second on the other. At 20s they're told to change places.
fn swapping(first: Str, from: Str, second: Str, to: Str) -> Text {
  "run {first} on {from}; run {second} on {to}; at 20s move {first} to {to}; at 20s move {second} to {from};"
}

test "two members swap only if both can be spared" {
  script = "group g needs 1 of a b c;" + swapping("a", "h0", "b", "h1")
  expect play([1, 1, 1], "a b c", script + "run c on h2", 2m).places() == "h1 h0 h2"

  stuck = play([1, 1, 1], "a b c", script, 2m)
  expect stuck.places() == "h0 h1 -"
  expect stuck.reason("a") == "waits for g to spare it: can't count on b, c"
}

test "the members of a swap can't count on each other, even if the group can spare neither" {
  script = "group g needs 2 of a b c;" + swapping("a", "h0", "b", "h1")
  expect play([1, 1], "a b c", script, 1m).reason("b")
    == "waits for g to spare it: can't count on a, c"
}

test "nobody stops for a ring unless each of its groups can spare it" {
  script = "group g needs 1 of a b; group k needs 1 of c d; run b on h2; at 1m run d on h2;"
    + swapping("a", "h0", "c", "h1")
  waiting = play([1, 1, 2], "a b c d", script, 59s)
  expect waiting.places() == "h0 h2 h1 -"
  expect waiting.reason("a") == "waits for a suitable host / h1: 1 slot needed, 0 free"
  expect waiting.reason("c") == "waits for k to spare it: can't count on d"
  expect play([1, 1, 2], "a b c d", script, 2m).places() == "h1 h2 h0 h2"
}

test "a ring holds back the members of each group that can't spare it" {
  script = "group g needs 1 of a b; group k needs 1 of c d; run a on h0; run b on h1; run c on h2;"
    + "at 20s move a to h1; at 20s move b to h2; at 20s move c to h0"
  end = play([1, 1, 1], "a b c d", script, 1m)
  expect end.reason("a") == "waits for g to spare it: can't count on b"
  expect end.reason("c") == "waits for k to spare it: can't count on d"
}

test "a swap that can't be spared doesn't keep another member from moving" {
  script =
    "group g needs 2 of a b c; run c on h2; at 20s move c to h3;" + swapping("a", "h0", "b", "h1")
  expect play([1, 1, 1, 1], "a b c", script, 2m).places() == "h0 h1 h3"
}

test "a swap goes before the group's other moves, even while its member is still running" {
  script =
    "group g needs 1 of a b; run a on h2; at 20s move a to h3;" + swapping("x", "h0", "b", "h1")
  begun = play([1, 1, 1, 1], "x a b", script, 25s)
  expect begun.places() == "- h2 h1"
  expect begun.reason("a") == "waits for g to spare it: can't count on b"
  expect play([1, 1, 1, 1], "x a b", script, 2m).places() == "h1 h3 h0"
}

test "a swap that's called off gives up its turn" {
  script =
    "group g needs 1 of a b; run a on h2; at 20s move a to h3; at 15s slow X 9m; at 25s drain h0;"
      + swapping("x", "h0", "b", "h1")
  expect play([1, 1, 1, 1], "x a b", script, 1m).places() == "- h3 h1"
}

test "swaps between the same two hosts go one at a time" {
  script = "group g needs 2 of a b c;"
    + swapping("a", "h0", "x", "h1")
    + swapping("b", "h0", "y", "h1")
    + swapping("c", "h0", "z", "h1")
  services = "a b c x y z"
  expect play([3, 3], services, script, 25s).reason("b")
    == "waits for g to spare it: can't count on a"
  expect play([3, 3], services, script, 3m).places() == "h1 h1 h1 h0 h0 h0"
}

test "a member swaps with an outsider if it can't with another member" {
  script =
    "group g needs 1 of a b; run x on h0; at 20s move x to h1;" + swapping("a", "h0", "b", "h1")
  expect play([2, 1], "a b x", script, 2m).places() == "h0 h0 h1"
}

test "a member is held back in a swap that has begun, which then keeps its turn and its room" {
  script = "group g needs 2 of a b c; run a on h2; run c on h2; at 22s stop c; at 23s move a to h3;"
    + "at 24s run y on h1; at 1m run c on h2;"
    + swapping("x", "h0", "b", "h1")
  held = play([1, 1, 2, 1], "y x a b c", script, 59s)
  expect held.places() == "- - h2 h1 -"
  expect held.reason("b") == "waits for g to spare it: can't count on c"
  expect play([1, 1, 2, 1], "y x a b c", script, 75s).places() == "- - h2 - h2"
  expect play([1, 1, 2, 1], "y x a b c", script, 3m).places() == "- h1 h3 h0 h2"
}

// a stops at 20s to swap with b, and its detach takes a minute.
const a_has_stopped = "at 15s slow A 1m;" + swapping("a", "h0", "b", "h1")

test "a swap's slot doesn't go to a running service in a later swap, until its claim is given up" {
  script = "{a_has_stopped} run c on h2; at 25s move b to h2; at 25s move c to h1;"
  expect play([1, 1, 1], "a b c", script, 3m).places() == "- h1 h2"
  expect play([1, 1, 1], "a b c", script + "at 3m move b to h0", 5m).places() == "h1 h0 h2"
  expect play([1, 1, 1], "a b c", script + "at 3m move a to h0", 5m).places() == "h0 h2 h1"
}

test "a swap that's called off doesn't hold up another on its host" {
  script = "{a_has_stopped} at 25s move b to h1; run c on h1; run d on h2;"
    + "at 30s move c to h2; at 30s move d to h1"
  expect play([1, 2, 1], "a b c d", script, 3m).places() == "- h1 h2 h1"
}

test "a member that can be spared again takes back its room from one that's only waiting for it" {
  script = "group g needs 1 of b c; {a_has_stopped} run c on h2; run e on h3;"
    + "at 22s stop c; at 25s move e to h0; at 30s run c on h2"
  expect play([1, 1, 1, 1], "a b c e", script, 29s)
    .reason("e")
    .starts_with("waits for 1 slot on h0")
  expect play([1, 1, 1, 1], "a b c e", script, 4m).places() == "h1 h0 h2 h3"
}
