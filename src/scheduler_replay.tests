// Rebuilds the scheduler's record from its lines of the trace, and expects each decision that it
// announces to follow from the lines before.
import ./layout { ServiceId }
import ./scheduler { Scheduler }
import ./world_replay { World, unknown }

// A placement. Its label is such as "db#2", and `since` is when its phase began.
pub data Stay {
  label: Text,
  number: Int,
  host: Text,
  phase: Text,
  since: Duration,
  has_lost_power: Bool = false,       // as the scheduler has learned
  has_asked_power_off: Bool = false,  // and not taken that back
}

pub fn Stay.is_active(self) -> Bool { @phase is "attaching" | "starting" | "running" }

pub data Beliefs {
  stays: Map<Text, Stay> = Map(),  // by service
  health: Map<Text, Text> = Map(),  // by host, unless it's up
  shutdowns: Map<Text, Text> = Map(),  // by host, "asked" or "taken back" until that's settled
  waits: Map<Text, Text> = Map(),  // by service, the host or the group that it waits for, or "any"
  last_heard: Map<Text, Duration> = Map(),  // by host. This is from the mail, and not the trace.
  orders: Map<Text, (Text, Text)> = Map(),  // by service or host, this tick's receiver and order
}

pub fn service_of(label: Str) -> Str { label.cut('#').0 }

pub fn slot_words(count: Int) -> Text {
  if count == 1 { "1 slot" } else { "{count} slots" }
}

pub fn Beliefs.free_slots(self, world: World, host: Str) -> Int {
  var free = world.hosts[host].slots
  for service, stay in @stays {
    if stay.host == host and stay.phase != "released" { free -= world.disks[service].size }
  }

  free
}

// Whether the service could stay on this host, if it were there.
pub fn Beliefs.could_stay(self, world: World, service: Str, host: Str) -> Bool {
  world.allows(service, host)
    and world.suits(service, host)
    and not world.drained.has(host)
    and not @health.has(host)
}

// Whether this host would do for the service, if it had room.
pub fn Beliefs.would_do(self, world: World, service: Str, host: Str) -> Bool {
  @could_stay(world, service, host)
    and not @shutdowns.has(host)
    and @neighbor(world, service, host) is none
}

// Another member whose placement is too close to this host.
pub fn Beliefs.neighbor(self, world: World, service: Str, host: Str) -> Text? {
  world.fellows(service).first_where(other => {
    @stays.get(other) is some(stay)
      and stay.phase != "released"
      and world.are_close(service, host, stay.host)
  })
}

pub fn Beliefs.is_serving(self, service: Str) -> Bool {
  @stays.get(service) is some(stay)
    and stay.phase == "running"
    and not @health.has(stay.host)
    and not stay.has_lost_power
}

pub fn Beliefs.counts_on(self, world: World, service: Str) -> Bool {
  @is_serving(service)
    and world.wishes[service] != "stopped"
    and not @shutdowns.has(@stays[service].host)
}

// Whether the service is a serving member that has to move, and too few others are counted on.
pub fn Beliefs.is_needed(self, world: World, service: Str) -> Bool {
  group = world.group_of(service) else return false
  @has_to_move(world, service)
    and world.fellows(service).count(other => @counts_on(world, other)) < world.groups[group].needs
}

pub fn Beliefs.has_to_move(self, world: World, service: Str) -> Bool {
  @is_serving(service)
    and world.wishes[service] != "stopped"
    and not @could_stay(world, service, @stays[service].host)
}

pub fn Beliefs.read(edit self, world: World, now: Duration, words: [Str]) {
  match words {
    ["places", label, "on", host, "taking", count, slots] => {
      expect "{count} {slots}" == slot_words(world.disks[service_of(label)].size)
      @place(world, now, label, host)
    }
    ["tells", host, "to", "run", label, "all", "its", "disks", "are", "attached"] => {
      expect world.disks[service_of(label)].all(disk => world.machines.attached.get(disk) == host)
      @move_on(now, label, host, ["attaching"], "starting")
    }
    ["learns", "that", label, "is", "running", "on", host] => {
      machines = world.machines
      expect machines.running.get(service_of(label)) == host or machines.power_losses.has(host)
      @move_on(now, label, host, ["starting"], "running")
    }
    ["tells", host, "to", "stop", label] => {
      expect @has_reason_to_stop(world, service_of(label), host)
      expect not @is_needed(world, service_of(label))
      @move_on(now, label, host, ["starting", "running"], "stopping")
    }
    ["orders", label, "detached", "from", host, "where", ..] => {
      expect words[6..].join(" ") == "none of its disks is mounted"
      expect_idle(world, service_of(label))
      stay = @stays[service_of(label)]
      if stay.phase == "attaching" and not stay.has_lost_power and not @health.has(host) {
        expect @has_reason_to_stop(world, service_of(label), host)
      }

      @move_on(now, label, host, ["attaching", "stopping"], "detaching")
    }
    [
      "orders",
      label,
      "detached",
      "BY",
      "FORCE",
      host,
      "is",
      "confirmed",
      "unable",
      "to",
      "write",
    ] => {
      expect_idle(world, service_of(label))
      expect world.machines.power_losses.has(host)
      @move_on(now, label, host, ["starting", "running", "stopping"], "force-detaching")
    }
    ["ends", label, "freeing", count, slots, "on", host] => {
      disks = world.disks[service_of(label)]
      expect "{count} {slots}" == slot_words(disks.size)
      expect not disks.any(disk => world.machines.attached.has(disk))
      @move_on(now, label, host, ["detaching", "force-detaching"], "released")
    }
    else => @read_remark(world, now, words)
  }
}

fn Beliefs.place(edit self, world: World, now: Duration, label: Str, host: Str) {
  service = service_of(label)
  earlier = @stays.get(service)
  number = (earlier?.number else 0) + 1
  expect label == "{service}#{number}" and (earlier?.phase else "released") == "released"
  expect @would_do(world, service, host) and @free_slots(world, host) >= world.disks[service].size
  @stays[service] = Stay { label, number, host, phase: "attaching", since: now }
  @send_order(service)
}

fn Beliefs.move_on(edit self, now: Duration, label: Str, host: Str, from: [Str], to: Str) {
  edit stay = @stays[service_of(label)]
  expect stay.label == label and stay.host == host and from.has(stay.phase)
  stay.phase = to
  stay.since = now
  @send_order(service_of(label))
}

// An order that's overtaken within its tick is never sent.
fn Beliefs.send_order(edit self, service: Str) {
  Stay { label, host, phase, .. } = @stays[service]
  @orders[service] = match phase {
    "attaching" => ("attacher", "attach {label} {host}")
    "starting" => (host, "run {label} {host}")
    "stopping" => (host, "stop {label} {host}")
    "detaching" => ("attacher", "detach {label} {host}")
    "force-detaching" => ("attacher", "force_detach {label} {host}")
    else => return
  }
}

pub fn Beliefs.take_orders(edit self) -> List<(Text, Text)> {
  replace(edit @orders, Map()).values()
}

fn Beliefs.has_reason_to_stop(self, world: World, service: Str, host: Str) -> Bool {
  if world.wishes[service] == "stopped" or world.overdue.has(host) { return true }
  not @could_stay(world, service, host)
    and world.hosts.any((other, _) => @would_do(world, service, other))
}

fn expect_idle(world: World, service: Str) {
  expect not world.machines.running.has(service)
  expect not world.disks[service].any(disk => world.machines.mounted.has(disk))
}

// The lines that change no phase.
fn Beliefs.read_remark(edit self, world: World, now: Duration, words: [Str]) {
  match words {
    ["asks", "again", label, "is", "still", phase] => {
      stay = @stays[service_of(label)]
      expect stay.label == label and stay.phase == phase and now >= stay.since + 15s
      @send_order(service_of(label))
    }
    ["asks", "to", "turn", host, "off", label, "may", "still", "be", "running"] => {
      stay = @stays[service_of(label)]
      expect stay.label == label and stay.host == host and stay.phase == "stopping"
      expect now >= stay.since + 15s and @health.get(host) == "silent"
      @stays[service_of(label)].has_asked_power_off = true
      @shutdowns[host] = "asked"
      @orders[service_of(label)] = ("power", "power_off {host}")
    }
    ["takes", "back", "its", "request", "to", "turn", host, "off"] => {
      expect @shutdowns.get(host) == "taken back"
      @orders[host] = ("power", "keep_on {host}")
    }
    ["learns", "that", host, "will", "stay", "on"] =>
      expect @shutdowns.swap_remove(host) == "taken back"
    ["finds", "no", "suitable", "host", "for", service] => @waits[service] = "any"
    ["holds", service, "back", "until", "slots", "on", host, "are", "free"] => {
      expect @would_do(world, service, host)  // `compare` checks that it has no room.
      @waits[service] = host
    }
    ["holds", service, "back", "until", group, "can", "spare", "it"] => {
      expect world.group_of(service) == group and @has_to_move(world, service)
      expect @waits.put(service, group) != group
    }
    ["has", "had", "no", "heartbeat", "from", host, "for", "30s"] => {
      expect now >= (@last_heard.get(host) else 0s) + 30s
      expect @health.put(host, "silent") is none
    }
    ["hears", "from", host, "again"] => {
      expect @health.swap_remove(host) is not none
      if @shutdowns.has(host) { @shutdowns[host] = "taken back" }
      for _, edit stay in @stays {
        if stay.host == host { stay.has_asked_power_off = false }
      }
    }
    ["learns", "that", host, "has", "rebooted"] => {
      expect world.machines.power_losses.has(host)
      @end_boot(host)
      _ = @health.swap_remove(host)
      _ = @shutdowns.swap_remove(host)
    }
    ["learns", "that", host, "is", "off"] => {
      expect world.machines.power_losses.has(host)
      @end_boot(host)
      @health[host] = "off"
      _ = @shutdowns.swap_remove(host)
    }
    else => unknown(words)
  }
}

fn Beliefs.end_boot(edit self, host: Str) {
  for _, edit stay in @stays {
    if stay.host == host { stay.has_lost_power = true }
  }
}

// The slots on this host that a running service has to leave for others, which the plan sends there
// and which have left their old hosts. A service that isn't running leaves only those that movers
// own. One that has come late to a ring's host leaves those of all the others.
pub fn Beliefs.awaited_slots(self, real: Scheduler, service: ServiceId, host: Str) -> Int {
  is_running = @stays.get(real.layout.services[service].name)?.phase == "running"
  reserved = real.decided.reserved
  var slots = 0
  for id, destination in real.decided.plan {
    other = real.layout.services[id]
    has_a_host = @stays.get(other.name) is some(stay) and stay.is_active()
    is_ahead = reserved.latecomers.has(service)
      or if is_running { not has_a_host } else { reserved.owners.has(id) }

    if real.layout.hosts[destination].name == host and id != service and is_ahead {
      slots += other.disks.size
    }
  }

  slots
}

pub fn Beliefs.compare(edit self, world: World, real: Scheduler) {
  hosts = real.layout.hosts
  for id, host in hosts {
    expect (@health.get(host.name) else "up") == real.watch.of(id).health.name
    expect @shutdowns.has(host.name) == real.watch.may_be_turned_off(id)
  }

  for id, service in real.layout.services {
    told = @stays.get(service.name).map(stay => (stay.number, stay.host, stay.phase))
    expect told == real.assignments.get(id).map(assignment => {
      placement = assignment.placement
      (placement.number, hosts[placement.host].name, assignment.phase.name.replace("_", "-"))
    })

    // The report's audit checks the reason of one that's held back for a ring.
    if not world.is_down("scheduler") and @is_needed(world, service.name) {
      expect real.waits.get(id) is some(:for_group(_))
    }

    // Only its group can keep a service on a host past the deadline.
    if not world.is_down("scheduler")
        and @stays.get(service.name) is some(stay)
        and stay.is_active()
        and world.overdue.has(stay.host) {
      expect @is_serving(service.name) and real.waits.get(id) is some(:for_group(_))
    }

    // The end of a wait has no line of its own.
    match real.waits.get(id) {
      none => _ = @waits.swap_remove(service.name)
      some(:for_a_host) => expect @waits.get(service.name) == "any"
      some(:for_group(_)) => {
        expect @waits.get(service.name) == world.group_of(service.name)
        expect not real.decided.plan.has(id) and not real.decided.reserved.owners.has(id)
      }
      some(:for_slots(host)) => {
        name = hosts[host].name
        expect @waits.get(service.name) == name
        expect @free_slots(world, name) - @awaited_slots(real, id, name) < service.disks.size
      }
    }
  }
}
