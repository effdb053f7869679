// Tests what a drain's deadline does.
import ./layout { ServiceId }
import ./makers/additions { with_deadlines, with_groups }
import ./makers/crowds { rush }
import ./makers/maintenance { maintenance }
import ./makers/storms { storm }
import ./makers/trades { reshuffle }
import ./replay { play }
import ./runs { follow, start }
import ./settling_audit { fellows_hosts, weather_through }

// The time and the host of each deadline that's reached in two minutes.
fn reached(script: Str) -> Text {
  play([1, 1], "", script, 2m).trace
    .filter_map(line => {
      (time, host) = line.cut_text("  scheduler  reaches the deadline for draining ")
      "{time.trim()} {try host}"
    })
    .join(", ")
}

test reached {
  "at 20s drain h0 within 1m"                     => "80s h0"
  "drain h0 within 0s"                            => "0s h0"
  "drain h1 within 9s; drain h0 within 9s"        => "9s h0, 9s h1"
  "drain h0 within 9s; at 9s undrain h0"          => ""
  "drain h0 within 9s; at 9s undrain h1"          => "9s h0"
  "drain h0 within 9s; at 9s drain h0"            => ""
  "drain h0 within 9s; at 9s drain h0 within 0s"  => "9s h0"
  "drain h0 within 9s; at 5s drain h0 within 1s"  => "6s h0"
  "drain h0 within 9s; at 5s drain h0 within 1m"  => "65s h0"
  "drain h0 within 9s; at 10s drain h0 within 5s" => "9s h0, 15s h0"
  "drain h0 within 9s; cut scheduler"             => "9s h0"
  "drain h0 within 9s; at 10s crash scheduler; at 30s restart scheduler" => "9s h0"
  "crash scheduler; drain h0 within 1m; at 30s restart scheduler" => "60s h0"
  "crash scheduler; drain h0 within 9s; at 30s restart scheduler" => "30s h0"
  "crash scheduler; drain h0 within 9s; at 30s restart scheduler; at 30s undrain h0" => ""
  "crash scheduler; drain h0 within 9s; at 20s drain h0; at 30s restart scheduler" => ""
}

test "a deadline stops nothing early, and nothing on another drained host" {
  script = "run a on h0; run b on h1; at 20s drain h1; at 20s drain h0 within 10s"
  expect play([1, 1], "a b", script, 30s).places() == "h0 h1"
  expect play([1, 1], "a b", script, 31s).places() == "- h1"
  expect play([1, 1], "a b", script, 5m).places() == "- h1"
}

test "a service is taken off in any phase of its start" {
  script = "run a on h0; at {each(1..=10)}s drain h0 within 0s"
  expect play([1], "a", script, 1m).reason("a") == "waits for a suitable host / h0: drained"
}

test "a service doesn't wait past the deadline for another's slow detach" {
  script = "run a on h0; run x on h1; at 15s slow X 2m; at 15s stop x; at 16s run a anywhere;"
    + "at 20s drain h0 within 10s"
  waiting = play([1, 1], "a x", script, 1m)
  expect waiting.places() == "- -" and waiting.reason("a").starts_with("waits for 1 slot on h1")
  expect play([1, 1], "a x", script, 3m).places() == "h1 -"
}

test "a service that's taken off goes before a running one that wants the same slot" {
  script = "run a on h0; run b on h1; at 20s move b to h2; at 20s run a anywhere;"
    + "at 20s drain h0 within 0s; at 20s drain h1"
  expect play([1, 1, 1], "b a", script, 1m).places() == "h1 h2"
}

test "a service that stopped for a move before the deadline keeps its slot" {
  script = "run a on h0; at 15s slow A 30s; at 20s move a to h1; at 20s drain h0 within 1s;"
    + "at 25s run b on h1"
  expect play([1, 1], "b a", script, 2m).places() == "- h1"
}

test "undrain doesn't take back a stop, and the service comes back" {
  script = "run a on h0; at 20s drain h0 within 0s; at 21s undrain h0"
  expect play([1], "a", script, 25s).places() == "-"
  expect play([1], "a", script, 1m).places() == "h0"
}

const three_pinned = "run a on h0; run b on h0; run c on h0; at 20s drain h0 within 10s;"

test "a deadline takes off as many members as can be spared, in listed order" {
  (needs, places) = each((0, "- - -"), (1, "- - h0"), (2, "- h0 h0"))
  script = "group g needs {needs} of c b a; {three_pinned}"
  expect play([3], "a b c", script, 30s).places() == "h0 h0 h0"
  expect play([3], "a b c", script, 31s).places() == places
  expect play([3], "a b c", script, 5m).places() == places
}

// a is taken off at 30s, and b and c are held back. a is running again on h1 by 75s.
const held_past_deadline = "group g needs 2 of a b c; {three_pinned} at 1m move a to h1;"

test "a member that's held back past the deadline goes once it can be spared" {
  expect play([3, 1], "a b c", held_past_deadline, 59s).reason("b")
    == "waits for g to spare it: can't count on a"
  expect play([3, 1], "a b c", held_past_deadline, 2m).places() == "h1 - h0"
}

test "a member that's held back stays if the deadline is then cancelled or replaced" {
  change = each("undrain h0", "drain h0", "drain h0 within 2m")
  script = "{held_past_deadline} at 61s {change}"
  expect play([3, 1], "a b c", script, 3m).places() == "h1 h0 h0"
  expect play([3, 1], "a b c", script, 4m).places()
    == if change.contains("within") { "h1 - h0" } else { "h1 h0 h0" }
}

test "a member that's held back past the deadline leaves if it's stopped, or its host is silent" {
  (event, places) = each(("stop b", "- - h0"), ("cut h0", "- - -"))
  script = "group g needs 2 of a b c; {three_pinned} at 40s {event}"
  expect play([3], "a b c", script, 3m).places() == places
}

test "a member that's past a deadline takes its turn among its group's other moves" {
  (services, places) = each(("a b", "- h1"), ("b a", "- h0"))
  script = "group g needs 1 of a b; run a on h0; run b on h1; at 20s drain h0 within 0s;"
    + "at 20s move b to h2"
  expect play([1, 1, 1], services, script, 25s).places() == places
}

test "two deadlines in one second don't take more than a group can spare" {
  script = "group g needs 1 of a b; run a on h1; run b on h0;"
    + "at 20s drain h0 within 5s; at 20s drain h1 within 5s"
  expect play([1, 1], "a b", script, 2m).places() == "- h0"
}

test "a member that's held back past the deadline keeps no slot" {
  script = "group g needs 1 of a b; run a on h0; run x on h1; at 20s drain h1 within 0s;"
    + "at 20s move a to h2; at 20s move x to h2; at 20s drain h0 within 0s"
  expect play([1, 1, 1], "a b x", script, 1m).places() == "h0 - h2"
}

test "deadlines among faults break no rule, and the cluster settles after them" (seed: u32) {
  _ = weather_through(with_deadlines(with_groups(storm(seed), seed), seed), seed)
  _ = weather_through(with_deadlines(reshuffle(seed), seed), seed)
}

test "until a deadline is reached, its drain is an ordinary one" {
  set_time_limit(120s)
  for seed in 0..240 {
    text = maintenance(seed)
    ordinary = text.lines().map(line => line.cut_text(" within ").0).join("\n")
    var timed = start(text, seed)
    var plain = start(ordinary, seed)
    while plain.now < 6m {
      steps = timed.advance()
      if steps.any(step => step is :scheduler(:reached_deadline(_))) { break }
      expect steps.filter(step => step is not :cue(_))
        == plain.advance().filter(step => step is not :cue(_))
    }
  }
}

// A group has no say in a `stop`, or over a member that hasn't been heard to run.
test "in a crowd, no deadline leaves a group short" {
  set_time_limit(120s)
  var held_back_count = 0
  for seed in 0..300 {
    text = with_deadlines(with_groups(rush(seed), seed), seed)
    var simulation = start(text, seed), serving = Set<ServiceId>()
    follow(edit simulation, 6m, (run, steps) => {
      layout = run.cluster.scheduler.layout
      for step in steps {
        if step is :scheduler(:entered(placement, :running)) { serving.add(placement.service) }
        :host(_, :stopped(id)) = step else continue
        group = layout.services[id].group else continue
        if serving.swap_remove(id) and run.cluster.scheduler.wish(id) != :stopped {
          expect fellows_hosts(run.cluster, id).size >= layout.groups[group].needs
        }
      }
    })

    controller = simulation.cluster.scheduler
    held_back_count += serving.count(
      id => controller.active_host(id) is some(host) and controller.goals.overdue.has(host)
    )
  }

  expect held_back_count >= 20
}
