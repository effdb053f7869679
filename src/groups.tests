// Tests how the members of a group are moved and kept apart. swaps.tests has their swaps.
import ./makers/additions { with_groups }
import ./makers/crowds { rush }
import ./makers/storms { storm }
import ./replay { play }
import ./runs { follow, start }
import ./scenario
import ./settling_audit { expect_short_outages, fellows_hosts, weather_through }

const a_and_b = "group g needs 0 of a b;"

test "members are packed together unless they're spread" {
  (spread, places) =
    each(("", "h0 h0"), ("spread g by host", "h0 h1"), ("spread g by zone", "h0 h2"))
  script = "{a_and_b} {spread}; run a anywhere; run b anywhere"
  expect play([2, 3, 4], "a b", script, 20s).places() == places
}

test "two that want each other's hosts both wait" {
  script =
    "{a_and_b} spread g by host; run a on h0; run b on h1; at 20s move a to h1; at 20s move b to h0"
  end = play([2, 2], "a b", script, 2m)
  expect end.places() == "h0 h1"
  expect end.reason("a") == "waits for a suitable host / h1: too close to b"
  expect end.reason("b") == "waits for a suitable host / h0: too close to a"
}

test "a member may move within its own zone" {
  script = "{a_and_b} spread g by zone; run a on h0; run b on h2; at 20s move a to h1"
  expect play([1, 1, 1], "a b", script, 1m).places() == "h1 h2"
}

test "a member that has stopped for a move keeps its new zone, even if it has no disks" {
  mover = each("a", "e")
  script = "service e; group g needs 0 of b {mover}; spread g by zone; run {mover} on h0;"
    + "at 20s move {mover} to h2; at 21s run b on h3"
  expect play([1, 1, 1, 1], "b a", script, 21s).reason("b")
    == "waits for a suitable host / h3: too close to {mover}"
  expect play([1, 1, 1, 1], "b a", script, 1m).places()
    == if mover == "a" { "- h2 -" } else { "- - h2" }
}

test "a member gives up its new zone if it's no longer wanted there" {
  script = "{a_and_b} spread g by zone; run a on h0;"
    + "at 20s move a to h2; at 21s run b on h3; at 22s move a to h1"
  expect play([1, 1, 1, 1], "b a", script, 1m).places() == "h3 h1"
}

test "being too close is ranked after a drain, and before a lack of slots" {
  script = "{a_and_b} spread g by zone; run a on h0; drain h1; run b in z0"
  expect play([1, 1], "a b", script, 20s).reason("b")
    == "waits for a suitable host / h0: too close to a / h1: drained"
}

// All of these start on h0, which is drained at 20s.
fn draining(services: Str) -> Text {
  services.words().map(name => "run {name} on h0; at 20s run {name} anywhere;").join("")
    + "at 20s drain h0;"
}

test "as many go at once as can be spared, in the order that the services are listed" {
  (needs, places) = each((0, "- - -"), (1, "- - h0"), (2, "- h0 h0"))
  script = "group g needs {needs} of c b a;" + draining("a b c")
  expect play([3, 3], "a b c", script, 25s).places() == places
  expect play([3, 3], "a b c", script, 2m).places() == "h1 h1 h1"
}

test "the first listed goes, though the planner would put a pinned one first" {
  script = "group g needs 1 of a b;" + draining("a b") + "at 20s move b to h1"
  expect play([2, 1, 2], "a b", script, 2m).places() == "h1 h0"
}

test "one that can't stop doesn't use up the turn, and is then held back" {
  script = "group g needs 2 of a b c;" + draining("a b c") + "at 20s move a to h2"
  expect play([3, 3, 0], "a b c", script, 20s).reason("a")
    == "waits for g to spare it: can't count on b"
  expect play([3, 3, 0], "a b c", script, 2m).places() == "h0 h1 h1"
}

test "one that can stop is found behind many that can't" {
  names = "a b c d e f g h i j k l"
  var script = "group all needs 11 of {names};" + draining(names)
  for name in names.words().list()[..10] { script += "at 20s move {name} to h2;" }
  expect play([12, 2, 0], names, script, 25s).places().ends_with("h0 - h0")
}

test "a member that's held back gives up its promised slots in that second" {
  script = "group g needs 1 of a b; run s on h1; at 15s slow S 9m; at 15s stop s;"
    + "run a on h0; run b on h0; run x on h0;"
    + "at 20s move a to h1; at 21s move x to h1; at 30s move b to h2"
  for (until, promised, other) in [(29s, "a", "x"), (30s, "x", "a")] {
    end = play([3, 1, 1], "a b s x", script, until)
    expect end.reason(promised).starts_with("waits for 1 slot on h1")
    expect not end.reason(other).starts_with("waits for 1 slot")
  }
}

test "a member that's held back keeps no zone from another" {
  script =
    "group g needs 1 of a b; spread g by zone; run a on h0; at 20s move a to h2; at 30s run b on h3"
  expect play([1, 1, 1, 1], "a b", script, 2m).places() == "h0 h3"
}

test "a stop is never held back, and a member that's wanted stopped isn't counted on" {
  script = "group g needs 1 of a b;" + draining("a b") + "at 20s stop b"
  expect play([2, 2], "a b", script, 1m).places() == "h0 -"
}

test "a member that's held back leaves once its drained host is silent, or has rebooted" {
  fault = each("at 30s cut h0", "at 30s crash h0; at 31s restart h0")
  expect play([1, 1], "a b", "group g needs 1 of a b; {draining("a")} {fault}", 2m).places()
    == "h1 -"
}

test "a member isn't counted on from the second that its host is known to have rebooted" {
  script = "group g needs 1 of a b; run a on h0; run b on h1;"
    + "at 22s crash h1; at 23s restart h1; at 26s move a to h2"
  expect play([1, 1, 1], "a b", script, 26s).reason("a")
    == "waits for g to spare it: can't count on b"
}

test "a crash that hasn't been noticed can leave a group short during a move" {
  script = "group g needs 1 of a b; run a on h0; run b on h1; at 20s crash h1; at 21s move a to h2"
  expect play([1, 1, 1], "a b", script, 25s).places() == "- -"
}

test "a storm with groups breaks no rule, and the cluster settles after it" (seed: u32) {
  _ = weather_through(with_groups(storm(seed), seed), seed)
}

// The slow services are stopped at 1m, and no other stop or fault can take a member away.
test "in a crowd, no move leaves a group short, or keeps a service down, and all that can move do" {
  set_time_limit(120s)
  for seed in 0..300 {
    text = with_groups(rush(seed), seed)
    expect_short_outages(text, seed)

    var simulation = start(text, seed)
    follow(edit simulation, 5m, (run, steps) => {
      layout = run.cluster.scheduler.layout
      for step in steps {
        :host(_, :stopped(id)) = step else continue
        group = layout.services[id].group else continue
        expect run.now < 2m or fellows_hosts(run.cluster, id).size >= layout.groups[group].needs
      }
    })
  }
}

test "a group that needs nobody, and isn't spread, changes no step" {
  set_time_limit(120s)
  for seed in 0..150 {
    for text in [storm(seed), rush(seed)] {
      names = scenario.parse(text).layout.services.map((_, service) => service.name)
      var plain = start(text, seed)
      var grouped = start("{text}group g needs 0 of {names.join(" ")}", seed)
      while plain.now < 6m { expect grouped.advance() == plain.advance() }
    }
  }
}
