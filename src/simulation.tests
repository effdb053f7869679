import ./audit { expect_safe }
import ./layout { HostId, ServiceId, Wish }
import ./makers/additions { with_deadlines, with_groups }
import ./makers/crowds { crowd, rush }
import ./makers/maintenance { maintenance }
import ./makers/outages { outage }
import ./makers/shortages { shortage }
import ./makers/storms { storm }
import ./makers/trades { reshuffle, scramble }
import ./replay { play }
import ./report
import ./room_audit { expect_fair_shares, expect_rings_to_finish }
import ./runs { follow, one_service, run_to_end, run_until, small_cluster, start }

// The hosts that the script's last words allow for a service, or none if it's to be stopped.
fn allowed_hosts(given: Scenario, service: ServiceId) -> List<HostId>? {
  var wish = Wish.stopped, drained = List<HostId>()
  for cue in given.script {
    match cue.event {
      :instruct(:want(named, wanted)) if named == service => wish = wanted
      :instruct(:drain(host, _)) => drained.push(host)
      :instruct(:undrain(host)) => drained.retain(other => other != host)
      else => {}
    }
  }

  if wish == :stopped { return none }
  given.layout.hosts.keys().filter(host => {
    zone = given.layout.hosts[host].zone
    (wish == :anywhere or wish == :on_host(host) or wish == :in_zone(zone))
      and not drained.has(host)
      and given.layout.services[service].disks.all(disk => disk.zones.has(zone))
  })
}

fn running_on(cluster: Cluster, service: ServiceId) -> List<HostId> {
  cluster.hosts.keys().filter(host => cluster.hosts[host].is_running(service))
}

fn unused_slots(cluster: Cluster, host: HostId) -> Int {
  used = cluster.storage.volumes.count((_, volume) => volume.attached_to.has(host))
  cluster.scheduler.layout.hosts[host].slots - used
}

// The hosts on which the other members of the service's group are running.
fn fellows_hosts(cluster: Cluster, service: ServiceId) -> List<HostId> {
  services = cluster.scheduler.layout.services
  group = services[service].group else return []
  services.keys()
    .filter(other => other != service and services[other].group == group)
    .flat_map(other => running_on(cluster, other))
}

// Whether the service's group is a reason not to go to this host, once all is at rest.
fn is_barred(cluster: Cluster, service: ServiceId, host: HostId) -> Bool {
  layout = cluster.scheduler.layout
  group = layout.groups[layout.services[service].group else return false]
  others = fellows_hosts(cluster, service)
  if not running_on(cluster, service).is_empty() and others.size < group.needs { return true }
  match group.spread {
    some(:host) => others.has(host)
    some(:zone) => others.any(other => layout.hosts[other].zone == layout.hosts[host].zone)
    none => false
  }
}

// Each service is where it's wanted unless there's no room or its group is in the way, and no other
// attachment is left over.
fn expect_settled(cluster: Cluster, given: Scenario) {
  for service, needs in given.layout.services {
    hosts = running_on(cluster, service)
    expect hosts.size <= 1
    for disk, volume in cluster.storage.volumes {
      if disk.service == service { expect volume.attached_to.keys() == hosts }
    }

    allowed = allowed_hosts(given, service) else {
      expect hosts == []
      continue
    }

    if hosts.any(host => allowed.has(host)) { continue }
    for host in allowed {
      expect unused_slots(cluster, host) < needs.disks.size or is_barred(cluster, service, host)
    }
  }
}

fn weather(seed: Int) -> List<Step> { weather_through(storm(seed), seed) }

fn weather_through(text: Str, seed: Int) -> List<Step> {
  var simulation = start(text, seed), history = List<Step>()
  follow(edit simulation, none, (run, steps) => {
    if not steps.is_empty() { expect_safe(run.cluster) }
    history.extend(steps)
  })

  expect simulation.now < overtime
  expect_settled(simulation.cluster, scenario.parse(text))
  expect simulation.cluster.mail.messages.all((_, message) => message.is_heartbeat())
  history
}

test "a storm breaks no rule, and the cluster settles after it" (seed: u32) { _ = weather(seed) }

test "storms reach the dangerous cases" {
  history = List.filled_by(500, seed => seed).flat_map(seed => weather(seed))
  expect history.count(step => step is :power_cut(_)) >= 5
  expect history.count(step => step is :scheduler(:entered(_, :force_detaching))) >= 5
  expect history.count(step => step is :scheduler(:waits(_, :for_slots(_)))) >= 5
  expect history.count(step => step is :attacher(:confirmed(_, _, true))) >= 5
  expect history.count(step => step is :storage(:refused_late(_, _))) >= 5
  expect history.count(step => step is :host(_, :ignored_late(_))) >= 5
}

test "the same seed gives the same run" { expect weather(7) == weather(7) }

fn end_of(script: Str) -> Duration { run_to_end(one_service(script)).now }

test "a run that never rests ends an hour after its script" {
  expect end_of("slow S 9h; at 1m run s on h0") == 61m
}

test "a run ends five minutes after its last change" {
  run = run_to_end(one_service("slow S 20m; at 1h run s on h0"))
  expect run.cluster.hosts[HostId(0)].is_running(ServiceId(0))
  expect 85m < run.now < 86m
}

test "a run ends as if a deadline that stands were an event, and any other weren't there" {
  weather = each("", "crash scheduler", "run s on h0; slow S 9h", "run s on h0; lose 50%")
  (script, plain) = each(
    ("drain h0 within 2h", "drain h0; at 2h explain"),
    ("drain h0 within 1m; at 2h explain", "drain h0; at 2h explain"),
    ("drain h0 within 2h; at 1m undrain h0", "drain h0; at 1m undrain h0"),
    ("drain h0 within 2h; at 1m drain h0", "drain h0; at 1m drain h0"),
    ("drain h0 within 2h; at 1m drain h0 within 9m", "drain h0; at 10m explain"),
  )
  expect end_of("{weather};{script}") == end_of("{weather};{plain}")
}

test "a host is silent a full 30 seconds after its last heartbeat arrived" {
  // The last one is sent at 25s, and takes a second.
  expect run_until(one_service("at 30s cut h0"), 55s).cluster.scheduler.watch.is_up(HostId(0))
  expect run_until(one_service("at 30s cut h0"), 56s).cluster.scheduler.watch.is_silent(HostId(0))
}

test "a late request turns off a host that has come back, but not one that has rebooted" {
  reboots = each(false, true)
  script = "service s; run s on h0; lag power 2m;"
    + "at 10s cut h0; at 10s stop s; at 1m heal h0; at 90s run s on h0;"
    + if reboots { "at 70s crash h0; at 71s restart h0" } else { "" }
  text = small_cluster([1], "", script)
  expect run_until(text, 2m).cluster.hosts[HostId(0)].is_running(ServiceId(0)) == reboots

  host = run_to_end(text).cluster.hosts[HostId(0)]
  expect host.is_on == reboots
  expect host.is_running(ServiceId(0)) == reboots
}

test "a message that's on its way is lost if its node is down or cut off when it arrives" {
  fault = each("", "at 5s cut attacher", "at 5s crash attacher")
  script = "network takes 10s to 10s; run s on h0; {fault}"
  expect run_until(one_service(script), 9s).cluster.attacher.tasks.is_empty()
  expect run_until(one_service(script), 10s).cluster.attacher.tasks.is_empty() == (fault != "")
}

test "the only host is found silent only if the attacher can still be heard" {
  expect run_until(one_service("cut h0"), 5m).cluster.scheduler.watch.is_silent(HostId(0))
  expect run_until(one_service("cut h0; crash attacher"), 5m).cluster.scheduler.watch
    .is_up(HostId(0))
}

test "storage takes 3 to 8 seconds unless the script says otherwise" {
  // The command arrives at 2s.
  times = List.filled_by(100, seed => {
    volumes = run_until(one_service("run s on h0"), 2s, seed).cluster.storage.volumes.values()
    (volumes[0].busy_until else panic("it's done already")).seconds() - 2
  })

  expect Set.of(times) == Set.of([3, 4, 5, 6, 7, 8])
}

test "a service takes free slots over those of one that can't leave yet" {
  script = "run b on h0; run x on h1; at 30s slow X 50m; at 30s stop x;"
    + "at 1m move b to h1; at 2m run a anywhere"
  expect play([1, 1, 2], "a b x", script, 3m).places() == "h2 h0 -"
}

// No service waits beside a suitable host with more unused slots than all who wait for it need,
// unless it's waiting for its own disks.
fn expect_no_idle_room(cluster: Cluster, given: Scenario) {
  var needed = Map<HostId, Int>(), awaited = Set<HostId>()
  for service, needs in given.layout.services {
    allowed = allowed_hosts(given, service) else continue
    if running_on(cluster, service).any(host => allowed.has(host)) { continue }
    for host in allowed { needed.get_or_insert(host, 0) += needs.disks.size }

    is_busy = cluster.storage.volumes.any(
      (disk, volume) => disk.service == service and volume.busy_until is not none
    )
    if not is_busy { awaited.extend(allowed) }
  }

  for host in awaited { expect unused_slots(cluster, host) < needed[host] }
}

test "while detaches are stuck, no service waits beside room that nobody else could use" {
  for seed in 0..1000 {
    text = crowd(seed)
    expect_no_idle_room(run_until(text, 20m, seed).cluster, scenario.parse(text))
  }
}

const stuck_on_h2 = "run x on h2; at 30s slow X 50m; at 30s stop x;"

test "a service keeps running while the one whose slot it needs can't leave" {
  script = stuck_on_h2 + "run a on h0; run b on h1; at 1m move a to h1; at 1m move b to h2"
  expect play([1, 1, 1], "a b x", script, 30m).places() == "h0 h1 -"
  expect play([1, 1, 1], "a b x", script, 55m).places() == "h1 h2 -"
}

test "two services don't both stop for one free slot" {
  script = stuck_on_h2 + "run a on h0; run b on h1; at 1m move a to h2; at 1m move b to h2"
  expect play([1, 1, 2], "a b x", script, 30m).places() == "h2 h1 -"
  expect play([1, 1, 2], "a b x", script, 55m).places() == "h2 h2 -"
}

// Slow moves that take turns can outlast the hour at which a run is cut short.
fn Simulation.is_at_rest(self) -> Bool {
  @is_over()
    and @now >= @last_progress + patience
    and @cluster.storage.volumes.all((_, volume) => volume.busy_until is none)
}

fn expect_short_outages(text: Str, seed: Int) {
  given = scenario.parse(text)
  var simulation = Simulation(given, seed), stopped_at = Map<ServiceId, Duration>()
  while not simulation.is_at_rest() {
    for step in simulation.advance() {
      match step {
        :host(_, :stopped(id)) if not given.layout.service_name(id).starts_with("slow") =>
          stopped_at[id] = simulation.now
        :host(_, :started(id)) if stopped_at.swap_remove(id) is some(since) =>
          expect simulation.now - since < 3m
        else => {}
      }
    }
  }

  expect stopped_at.is_empty()
  expect_settled(simulation.cluster, given)
}

test "a move never keeps a service down for another's slow detach, and every move ends" {
  set_time_limit(120s)
  for seed in 0..500 { expect_short_outages(crowd(seed), seed) }
}

test "a swap goes ahead though others queue behind it" {
  script = "run a on h0; run b on h1; run c on h2; run d on h3;"
    + "at 1m move a to h1; at 1m move b to h0; at 1m move c to h0; at 1m move d to h2"
  expect play([1, 1, 1, 1], "c d a b", script, 5m).places() == "h2 h3 h1 h0"
}

test "a run doesn't end while a restarted attacher is catching up over a slow network" {
  script = "run s on h0; at 3s crash attacher; at 1m network takes 6m to 6m; at 2m restart attacher"
  run = run_to_end(one_service("at 3s cut scheduler; {script}; at 2m heal scheduler"))
  expect run.cluster.hosts[HostId(0)].is_running(ServiceId(0))
}

test "however two nodes fail before the network slows, nothing changes after a run ends" {
  set_time_limit(120s)
  nodes: List<Text> = ["h0", "scheduler", "attacher", "storage", "power"]
  moment = each(1, 4, 9, 15, 21, 24, 27)  // in each phase of a start and a stop
  var script = "run s on h0; at 20s stop s; at 2m network takes 6m to 6m;"
  for node in [nodes[each(0..5)], nodes[each(0..5)]] {
    script += "at {moment}s crash {node}; at 2m restart {node};"
  }

  var run = run_to_end(one_service(script))
  end = run.now
  if end == 2m + overtime { return }  // It was cut short.
  follow(edit run, end + 30m, (_, steps) => { expect not steps.any(step => step.is_progress()) })
}

// Delivers a copy of each message that's on its way to power, in a copy of the cluster. None may
// turn off a host that has been given a service since it was sent.
fn expect_no_request_hurts_newcomers(cluster: Cluster, mail_at_placing: Map<HostId, Int>) {
  for number, message in cluster.mail.messages {
    if message.route().1 != :power { continue }
    var trial = copy cluster, steps = List<Step>()
    trial.deliver(number, 0s, edit steps)
    for host, sent_count in mail_at_placing {
      if number < sent_count { expect trial.hosts[host].boot == cluster.hosts[host].boot }
    }
  }
}

test "no request to turn a host off can end a later placement, and no host is kept empty for good" {
  set_time_limit(120s)
  for seed in 0..300 {
    text = outage(seed)
    var simulation = start(text, seed), mail_at_placing = Map<HostId, Int>(), sent_before = 0
    follow(edit simulation, none, (run, steps) => {
      for step in steps {
        if step is :scheduler(:entered(placement, :attaching)) {
          mail_at_placing[placement.host] = sent_before
        }
      }

      sent_before = run.cluster.mail.sent_count
      if steps.is_empty() { return }
      expect_safe(run.cluster)
      expect_no_request_hurts_newcomers(run.cluster, mail_at_placing)
    })

    expect_settled(simulation.cluster, scenario.parse(text))
    expect simulation.cluster.mail.messages.all((_, message) => message.is_heartbeat())
  }
}

// h0 is asked to be turned off at 66s, and is heard again at 71s.
const heard_again = "run s on h0; at 20s cut h0; at 51s stop s; at 70s heal h0;"

test "a host that falls silent again is turned off, whatever became of the last take-back" {
  // The take-back is confirmed, or it or its confirmation arrives after the new request at 126s.
  fate = each(
    "",
    "at 70s lag power 1m; at 72s lag power 0s",
    "at 72s lag scheduler 1m; at 73s lag scheduler 0s",
  )
  script = "{heard_again}crash power; at 70s restart power; at 72s cut h0; {fate};"
    + "at 80s cut power; at 125s heal power; at 125s lag power 20s"
  expect run_until(one_service(script), 146s).cluster.hosts[HostId(0)].is_on
  expect run_until(one_service(script), 146s).cluster.scheduler.watch.may_be_turned_off(HostId(0))
  expect not run_until(one_service(script), 147s).cluster.hosts[HostId(0)].is_on
}

test "a take-back that comes too late is told that the host is off" {
  // The request arrives at 77s, and the reply to it is lost.
  script = "{heard_again}lag power 10s; at 77s cut scheduler; at 78s heal scheduler"
  expect run_until(one_service(script), 82s).cluster.scheduler.watch.is_up(HostId(0))
  expect run_until(one_service(script), 83s).cluster.scheduler.watch.of(HostId(0)).health == :off
}

test "a scheduler that was away turns a host off only if it's still cut off" {
  (fault, repair) = each(("crash", "restart"), ("cut", "heal"))
  heals = each(true, false)
  for leaves in 45..66 by 2 {
    for away in 15..80 by 4 {
      // h0 is silent from 46s, and its stop times out at 66s.
      script = "run s on h0; at 20s cut h0; at 51s stop s; at {leaves}s {fault} scheduler;"
        + "at {leaves + away}s {repair} scheduler;"
        + if heals { "at {leaves + away}s heal h0" } else { "" }
      expect run_until(one_service(script), 4m).cluster.hosts[HostId(0)].is_on == heals
    }
  }
}

test "restarting a scheduler that's up doesn't make it listen" {
  script = "run s on h0; at 20s cut h0; at 51s stop s; at 60s restart scheduler"
  expect not run_until(one_service(script), 67s).cluster.hosts[HostId(0)].is_on
  expect run_until(one_service("at 60s crash scheduler; {script}"), 96s).cluster.hosts[HostId(
    0
  )].is_on
}

test "a service that's started during a move never keeps the mover down, and every move ends" {
  set_time_limit(120s)
  for seed in 0..1200 { expect_short_outages(rush(seed), seed) }
}

// a stops at 1m for the one free slot on h2, and its own detach takes a minute.
const moving_to_h2 =
  stuck_on_h2 + "run a on h0; at 1m slow A 1m; at 1m move a to h2;" + "at 90s slow A 0s;"

test "a mover keeps its slot against a service that goes down later" {
  script = moving_to_h2 + "run b on h1; at 1m run b anywhere; at 1m drain h0; at 1m crash h1"
  expect play([1, 1, 2], "b a x", script, 5m).places() == "- h2 -"
}

test "a service that's started during a move goes elsewhere if it can" {
  expect play([1, 2, 2], "b a x", moving_to_h2 + "at 65s run b anywhere", 90s).places() == "h1 - -"
}

test "a mover that may go anywhere isn't sent off to make room for a latecomer" {
  script = stuck_on_h2
    + "run a on h0; drain h1; at 1m run a anywhere; at 1m drain h0;"
    + "at 62s undrain h1; at 62s run b on h2"
  expect play([1, 1, 2], "b a x", script, 5m).places() == "- h2 -"
}

test "a mover gives up its slot if it's no longer wanted there" {
  script = moving_to_h2 + "at 65s run b on h2; at 70s {each("stop a", "move a to h1")}"
  expect play([1, 1, 2], "b a x", script, 90s).places() == "h2 - -"
}

test "a mover gives up its slot if the host can no longer be placed on" {
  script = moving_to_h2 + "at 65s run b on h2; at 70s drain h2; at 71s undrain h2"
  expect play([1, 1, 2], "b a x", script, 90s).places() == "h2 - -"
}

test "a service with no disks isn't held back by a mover's slots" {
  script = "service e;" + moving_to_h2 + "at 65s run e on h2"
  expect play([1, 1, 2], "a x", script, 90s).places() == "- - h2"
}

const swap_with_h2 = "run a on h0; run b on h2; at 1m move a to h2; at 1m move b to h0;"

test "the first of a swap to stop keeps the slot that the second leaves" {
  script = stuck_on_h2 + swap_with_h2 + "at 65s run c on h2"
  expect play([1, 1, 2], "c a b x", script, 5m).places() == "- h2 h0 -"
}

// a stops first, and then its host gets a slow detach too.
const swap_from_h2 =
  "run x on h2; run a on h2; run b on h0; at 1m move a to h0; at 1m move b to h2;"
    + "at 61s slow X 50m; at 61s stop x;"

test "the second of a swap gets the slot that the first leaves" {
  (latecomer, stays) = each(("at 65s run c on h2", "-"), ("run c on h1; at 65s move c to h2", "h1"))
  expect play([1, 1, 2], "c a b x", swap_from_h2 + latecomer, 5m).places() == "{stays} h0 h2 -"
}

test "a swap that's called off keeps nothing from its first service" {
  expect play([1, 1, 2], "a b x", swap_from_h2 + "at 65s move a to h2", 5m).places() == "h2 h0 -"
}

test "a swap doesn't hold back a service that was waiting when it began" {
  script = swap_with_h2 + "at 1m slow A 30m; at 1m run c on h2"
  expect play([1, 1, 2], "a b c", script, 5m).places() == "- h2 h2"
}

test "on a lossy network, a run ends at the first quiet moment with nobody waiting, or the limit" {
  set_time_limit(120s)
  loss = each(1, 50, 80, 99)
  for seed in 0..50 {
    var simulation = start(one_service("lose {loss}%; run s on h0"), seed)
    while simulation.now < overtime {
      is_quiet =
        simulation.now >= simulation.last_progress + 5m + 3 * simulation.network.longest_trip
      expect simulation.is_over() == (is_quiet and report.of(simulation).is_settled)
      if simulation.is_over() { break }
      _ = simulation.advance()
    }

    expect simulation.is_over()
  }
}

test "a wait that can't end is seen through to the limit only while some messages get lost" {
  (losses, is_seen_through) = each(
    ("lose 1%", true),
    ("lose 99%", true),
    ("lose 0%", false),
    ("lose 100%", false),
    ("lose 50%; lose 0%", false),
  )
  end = end_of("{losses}; drain h0; run s on h0")
  expect end == 1h or end < 6m
  expect (end == 1h) == is_seen_through
}

test "a storm with groups breaks no rule, and the cluster settles after it" (seed: u32) {
  _ = weather_through(with_groups(storm(seed), seed), seed)
}

// The slow services are stopped at 1m, and no other stop or fault can take a member away.
test "in a crowd, no move leaves a group short, or keeps a service down, and all that can move do" {
  set_time_limit(120s)
  for seed in 0..300 {
    text = with_groups(rush(seed), seed)
    expect_short_outages(text, seed)

    var simulation = start(text, seed)
    follow(edit simulation, 5m, (run, steps) => {
      layout = run.cluster.scheduler.layout
      for step in steps {
        :host(_, :stopped(id)) = step else continue
        group = layout.services[id].group else continue
        expect run.now < 2m or fellows_hosts(run.cluster, id).size >= layout.groups[group].needs
      }
    })
  }
}

test "a group that needs nobody, and isn't spread, changes no step" {
  set_time_limit(120s)
  for seed in 0..150 {
    for text in [storm(seed), rush(seed)] {
      names = scenario.parse(text).layout.services.map((_, service) => service.name)
      var plain = start(text, seed)
      var grouped = start("{text}group g needs 0 of {names.join(" ")}", seed)
      while plain.now < 6m { expect grouped.advance() == plain.advance() }
    }
  }
}

test "groups that trade places among faults break no rule, and settle" (seed: u32) {
  _ = weather_through(reshuffle(seed), seed)
}

test "deadlines among faults break no rule, and the cluster settles after them" (seed: u32) {
  _ = weather_through(with_deadlines(with_groups(storm(seed), seed), seed), seed)
  _ = weather_through(with_deadlines(reshuffle(seed), seed), seed)
}

test "until a deadline is reached, its drain is an ordinary one" {
  set_time_limit(120s)
  for seed in 0..240 {
    text = maintenance(seed)
    ordinary = text.lines().map(line => line.cut_text(" within ").0).join("\n")
    var timed = start(text, seed)
    var plain = start(ordinary, seed)
    while plain.now < 6m {
      steps = timed.advance()
      if steps.any(step => step is :scheduler(:reached_deadline(_))) { break }
      expect steps.filter(step => step is not :cue(_))
        == plain.advance().filter(step => step is not :cue(_))
    }
  }
}

// A group has no say in a `stop`, or over a member that hasn't been heard to run.
test "in a crowd, no deadline leaves a group short" {
  set_time_limit(120s)
  var held_past_deadline = 0
  for seed in 0..300 {
    text = with_deadlines(with_groups(rush(seed), seed), seed)
    var simulation = start(text, seed), serving = Set<ServiceId>()
    follow(edit simulation, 6m, (run, steps) => {
      layout = run.cluster.scheduler.layout
      for step in steps {
        if step is :scheduler(:entered(placement, :running)) { serving.add(placement.service) }
        :host(_, :stopped(id)) = step else continue
        group = layout.services[id].group else continue
        if serving.swap_remove(id) and run.cluster.scheduler.wish(id) != :stopped {
          expect fellows_hosts(run.cluster, id).size >= layout.groups[group].needs
        }
      }
    })

    controller = simulation.cluster.scheduler
    held_past_deadline += serving.count(
      id => controller.active_host(id) is some(host) and controller.goals.overdue.has(host)
    )
  }

  expect held_past_deadline >= 20
}

test "when room is short, none goes to a healthy service that would fit one with nowhere to go" {
  set_time_limit(120s)
  for seed in 0..4000 { expect_fair_shares(shortage(seed), seed, 3m) }
}

test "among faults too, no room goes to a healthy service that would fit one with nowhere to go" {
  set_time_limit(120s)
  for seed in 0..600 { expect_fair_shares(maintenance(seed), seed, 6m) }
}

test "a ring that has begun keeps its turn and its room, whatever other moves become possible" {
  set_time_limit(120s)
  for seed in 0..5000 { expect_rings_to_finish(scramble(seed), seed, 3m) }
}

test "however other moves become possible, a service that has stopped for a swap soon runs again" {
  set_time_limit(120s)
  for seed in 0..1000 { expect_short_outages(scramble(seed), seed) }
  for seed in [14757, 15824] { expect_short_outages(scramble(seed), seed) }  // A ring stops twice.
}
