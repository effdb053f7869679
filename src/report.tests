import ./makers/additions { with_groups }
import ./makers/crowds { crowd, rush }
import ./makers/maintenance { maintenance }
import ./makers/outages { outage }
import ./makers/shortages { shortage }
import ./makers/storms { storm }
import ./makers/trades { reshuffle, scramble }
import ./replay { Replay, play }
import ./report_audit { expect_true }
import ./runs { follow, start }

fn db_waits(script: Str, until: Duration) -> Text {
  play([1, 1], "db search", "run db anywhere; {script}", until).reason("db")
}

test db_waits {
  "", 20s                                       => ""
  "at 20s stop db", 1m                          => ""
  "at 20s crash scheduler", 1m                  => ""
  "at 20s crash scheduler; at 30s drain h0", 1m => "waits for the scheduler [scheduler is down]"
  "at 20s crash scheduler; at 30s stop db", 1m  => "waits for the scheduler [scheduler is down]"
  "crash attacher", 1m                          => "waits for the attacher to answer attach(db#1, h0) [attacher is down]"
  "cut storage", 1m                             => "waits for storage to confirm attach(DB, h0) [not begun; storage is cut off]"
  "", 3s                                        => "waits for storage to confirm attach(DB, h0) [in progress]"
  "", 5s                                        => "waits for storage to confirm attach(DB, h0) [done, but no reply has arrived]"
  "slow DB 5m; at 9s stop db", 1m               => "waits for storage to confirm detach(DB, h0) [still busy with attach(DB, h0)]"
  "cut h0", 20s                                 => "waits for h0 to confirm the start [h0 is cut off]"
  "at 20s crash h0", 30s                        => "waits for the scheduler to notice that h0 lost power [h0 is down]"
  "at 20s stop db", 20s                         => "waits for h0 to confirm the stop and the unmounts"
  "cut power; at 20s cut h0", 1m                => "waits for h0 to confirm the stop, or for that to time out: it's silent [h0 is cut off]"
  "cut power; at 20s cut h0", 2m                => "waits for power to confirm that h0 is off: it's silent, and may be writing [power is cut off]"
  "drain h1; at 20s cut h0", 2m                 => "waits for a suitable host / h0: silent / h1: drained"
  "at 20s cut h0; at 2m move db to h0", 3m      => "waits for a suitable host / h0: off"
  "cut power; at 20s cut h0; at 1m9s lag h0 9m; at 70s heal h0; at 72s cut h0", 3m => "waits for power to confirm that h0 is off: it's silent, and may be writing [power is cut off]"
  "cut power; at 20s cut h0; at 1m9s lag h0 9m; at 70s heal h0; at 72s cut h0", 110s => "waits for h0 to confirm the stop, or for that to time out: it's silent [h0 is cut off]"
  "cut power; at 20s cut h0; at 70s heal h0; at 2m move db to h0", 3m => "waits for a suitable host / h0: may still be turned off"
  "cut power; at 20s cut h0; at 70s heal h0; at 2m move db to h0; at 2m drain h0", 3m => "waits for a suitable host / h0: drained"
  "cut power; at 20s cut h0; at 70s heal h0; at 2m move db to h0; at 2m cut h0", 3m => "waits for a suitable host / h0: silent"
  "run search on h1; at 20s move db to h1", 1m  => "waits for a suitable host / h1: 1 slot needed, 0 free"
  "at 20s run db in z1", 1m                     => "waits for a host, but none is listed where it's wanted"
  "slow SEARCH 5m; run search on h1; at 20s stop search; at 20s drain h0", 1m => "waits for 1 slot on h1, which has 0 free, and holds SEARCH (detaching)"
  "stop db; run search on h0; at 20s move search to h1; at 21s run db on h1", 22s => "waits for a suitable host / h1: 1 slot needed, and the free ones are promised to other services"
}

test "at any moment, a service that isn't as it's wanted has a wait" (seed: u32) {
  var simulation = start(storm(seed), seed)
  follow(edit simulation, 6m, (run, steps) => {
    if steps.is_empty() { return }
    told = of(run)
    controller = run.cluster.scheduler
    for id, service in controller.layout.services {
      host = run.cluster.hosts.keys().first_where(host => run.cluster.hosts[host].is_running(id))
      is_as_wanted = match (controller.wish(id), host) {
        (wish, none) => wish == :stopped
        (wish, some(on)) =>
          controller.layout.allows(wish, on) and not controller.goals.drained.has(on)
      }

      if is_as_wanted { continue }

      (_, some(rest)) = told.text.cut_text("\n  {service.name} is") else panic("it has no line")
      expect rest.lines()[1].starts_with("    waits for") and not told.is_settled
    }
  })
}

// Returns the reports, from each tick in which something happens and from the end.
fn checked_reports(text: Str, seed: Int) -> List<Text> {
  var replay = Replay(text, seed), reports = List<Text>()
  while not replay.run.is_over() {
    if replay.advance().is_empty() and not replay.run.is_over() { continue }
    told = of(replay.run)
    expect_true(told, replay)
    reports.push(told.text)
  }

  reports
}

test "at any moment of a storm, all that the report says is true" (seed: u32) {
  _ = checked_reports(storm(seed), seed)
}

test "in a crowded cluster, all that the report says is true" {
  reports = List.filled_by(100, seed => seed).flat_map(seed => checked_reports(crowd(seed), seed))
  expect reports.any(told => told.contains("free but promised to other services"))
}

test "when services are started during moves, all that the report says is true" {
  for seed in 0..100 { _ = checked_reports(rush(seed), seed) }
}

test "in an outage, all that the report says is true" {
  reports = List.filled_by(100, seed => seed).flat_map(seed => checked_reports(outage(seed), seed))
  expect reports.any(told => told.contains(": may still be turned off"))
}

test "the reports that are checked give every kind of reason" {
  reports = List.filled_by(300, seed => seed).flat_map(seed => checked_reports(storm(seed), seed))
  phrases = [
    "is not running, as wanted",
    "for the scheduler [",
    "to notice that",
    "the attacher to answer",
    "confirm force_detach",
    "not begun",
    "in progress",
    "still busy with",
    "no reply has arrived",
    "confirm the start",
    "and the unmounts",
    "or for that to time out",
    "power to confirm",
    ", which has",
    "none is listed",
    "can't attach",
    " in all",
    ": drained",
    ": silent",
    ": off",
    "needed, 0 free",
    "promised to other",
  ]
  for phrase in phrases { expect reports.any(told => told.contains(phrase)) }
}

test "in a storm with groups, all that the report says is true" {
  set_time_limit(120s)
  reports = List
    .filled_by(200, seed => seed)
    .flat_map(seed => checked_reports(with_groups(storm(seed), seed), seed))
  for phrase in [
    "never had enough", "short for 0s", "short for 10s", "too close to", "to spare it",
  ] {
    expect reports.any(told => told.contains(phrase))
  }
}

test "in a crowd or an outage with groups, all that the report says is true" {
  set_time_limit(120s)
  for seed in 0..60 {
    for text in [rush(seed), outage(seed)] { _ = checked_reports(with_groups(text, seed), seed) }
  }
}

test "while groups trade places among faults, all that the report says is true" {
  set_time_limit(120s)
  for seed in 0..150 { _ = checked_reports(reshuffle(seed), seed) }
}

test "with deadlines, all that the trace and the report say is true" {
  set_time_limit(120s)
  for seed in 0..240 { _ = checked_reports(maintenance(seed), seed) }
}

test "when room is short, all that the trace and the report say is true" {
  set_time_limit(120s)
  for seed in 0..200 { _ = checked_reports(shortage(seed), seed) }
}

test "while swaps overlap, all that the trace and the report say is true" {
  set_time_limit(120s)
  for seed in 0..150 { _ = checked_reports(scramble(seed), seed) }
}
