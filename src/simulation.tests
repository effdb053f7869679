// Tests the simulator itself: what it does with messages and storage, and when it ends a run.
import ./layout { HostId, ServiceId }
import ./runs { follow, one_service, run_to_end, run_until, start }

test "a message that's on its way is lost if its node is down or cut off when it arrives" {
  fault = each("", "at 5s cut attacher", "at 5s crash attacher")
  script = "network takes 10s to 10s; run s on h0; {fault}"
  expect run_until(one_service(script), 9s).cluster.attacher.tasks.is_empty()
  expect run_until(one_service(script), 10s).cluster.attacher.tasks.is_empty() == (fault != "")
}

test "storage takes 3 to 8 seconds unless the script says otherwise" {
  // The command arrives at 2s.
  times = List.filled_by(100, seed => {
    volumes = run_until(one_service("run s on h0"), 2s, seed).cluster.storage.volumes.values()
    (volumes[0].busy_until else panic("it's done already")).seconds() - 2
  })

  expect Set.of(times) == Set.of([3, 4, 5, 6, 7, 8])
}

fn end_of(script: Str) -> Duration { run_to_end(one_service(script)).now }

test "a run that never rests ends an hour after its script" {
  expect end_of("slow S 9h; at 1m run s on h0") == 61m
}

test "a run ends five minutes after its last change" {
  run = run_to_end(one_service("slow S 20m; at 1h run s on h0"))
  expect run.cluster.hosts[HostId(0)].is_running(ServiceId(0))
  expect 85m < run.now < 86m
}

test "a run ends as if a deadline that stands were an event, and any other weren't there" {
  weather = each("", "crash scheduler", "run s on h0; slow S 9h", "run s on h0; lose 50%")
  (script, plain) = each(
    ("drain h0 within 2h", "drain h0; at 2h explain"),
    ("drain h0 within 1m; at 2h explain", "drain h0; at 2h explain"),
    ("drain h0 within 2h; at 1m undrain h0", "drain h0; at 1m undrain h0"),
    ("drain h0 within 2h; at 1m drain h0", "drain h0; at 1m drain h0"),
    ("drain h0 within 2h; at 1m drain h0 within 9m", "drain h0; at 10m explain"),
  )
  expect end_of("{weather};{script}") == end_of("{weather};{plain}")
}

test "a run doesn't end while a restarted attacher is catching up over a slow network" {
  script = "run s on h0; at 3s crash attacher; at 1m network takes 6m to 6m; at 2m restart attacher"
  run = run_to_end(one_service("at 3s cut scheduler; {script}; at 2m heal scheduler"))
  expect run.cluster.hosts[HostId(0)].is_running(ServiceId(0))
}

test "however two nodes fail before the network slows, nothing changes after a run ends" {
  set_time_limit(120s)
  nodes: List<Text> = ["h0", "scheduler", "attacher", "storage", "power"]
  moment = each(1, 4, 9, 15, 21, 24, 27)  // in each phase of a start and a stop
  var script = "run s on h0; at 20s stop s; at 2m network takes 6m to 6m;"
  for node in [nodes[each(0..5)], nodes[each(0..5)]] {
    script += "at {moment}s crash {node}; at 2m restart {node};"
  }

  var run = run_to_end(one_service(script))
  end = run.now
  if end == 2m + overtime { return }  // It was cut short.
  follow(edit run, end + 30m, (_, steps) => { expect not steps.any(step => step.is_progress()) })
}

test "on a lossy network, a run ends at the first quiet moment with nobody waiting, or the limit" {
  set_time_limit(120s)
  loss = each(1, 50, 80, 99)
  for seed in 0..50 {
    var simulation = start(one_service("lose {loss}%; run s on h0"), seed)
    while simulation.now < overtime {
      is_quiet =
        simulation.now >= simulation.last_progress + 5m + 3 * simulation.network.longest_trip
      expect simulation.is_over() == (is_quiet and report.of(simulation).is_settled)
      if simulation.is_over() { break }
      _ = simulation.advance()
    }

    expect simulation.is_over()
  }
}

test "a wait that can't end is seen through to the limit only while some messages get lost" {
  (losses, is_seen_through) = each(
    ("lose 1%", true),
    ("lose 99%", true),
    ("lose 0%", false),
    ("lose 100%", false),
    ("lose 50%; lose 0%", false),
  )
  end = end_of("{losses}; drain h0; run s on h0")
  expect end == 1h or end < 6m
  expect (end == 1h) == is_seen_through
}
