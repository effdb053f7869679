// Reads a report as a user would, and expects every statement in it to be true. It judges by the
// replayed trace where it can, and calls none of the report's helpers.
import ./layout { DiskId, ServiceId }
import ./replay { Replay }
import ./report { Report }
import ./scheduler_replay { slot_words }
import ./world_replay { unknown, words_of }

pub fn expect_true(told: Report, replay: Replay) {
  lines = told.text.lines()
  var at = 1, waiting = 0
  for id, service in replay.run.cluster.scheduler.layout.services {
    below = lines[at + 1..]
    waits = below[..below.find_where(line => not line.starts_with("    ")) else below.size]
    Subject { replay, id, name: service.name }.expect_entry(lines[at], waits)
    if not waits.is_empty() { waiting += 1 }
    at += 1 + waits.size
  }

  for group in replay.world.groups.keys() {
    expect lines[at] == group_line(replay, group)
    at += 1
  }

  expect lines[at..].map(line => Text(line)) == replay.world.hosts.map((host, listed) => {
    free = "{replay.beliefs.free_slots(replay.world, host)} of {slot_words(listed.slots)} free"
    "  {host} has {free}{holdings(replay, host)}{brackets(replay, [host])}"
  })

  count = match waiting {
    0 => "no service is"
    1 => "1 service is"
    else => "{waiting} services are"
  }

  expect lines[0] == "At {replay.run.now.seconds()}s, {count} waiting."
  expect told.is_settled == (waiting == 0)
}

fn group_line(replay: Replay, name: Str) -> Text {
  group = replay.world.groups[name]
  seconds = replay.had_enough[name]
  record: Text = match seconds.find(true) {
    some(first) => "short for {seconds[first..].count(had_enough => not had_enough)}s in all"
    none => "never had enough"
  }

  count = "{replay.world.running_count(name)} of {group.members.size}"
  "  {name} has {count} running and needs {group.needs}: {record}"
}

fn holdings(replay: Replay, host: Str) -> Text {
  var disks = List<Text>()
  for service, stay in replay.beliefs.stays {
    if stay.host != host or stay.phase == "released" { continue }
    mark = if stay.phase.ends_with("taching") {
      " ({stay.phase.trim_prefix("force-")})"
    } else {
      ""
    }

    for disk in replay.world.disks[service] { disks.push("{disk}{mark}") }
  }

  if disks.is_empty() { "" } else { ", and holds {disks.join(", ")}" }
}

fn brackets(replay: Replay, nodes: [Str], take facts: List<Text> = []) -> Text {
  for node in nodes {
    if replay.world.is_down(node) {
      facts.push("{node} is down")
    } else if replay.world.cut_off.has(node) {
      facts.push("{node} is cut off")
    }
  }

  if facts.is_empty() { "" } else { " [{facts.join("; ")}]" }
}

// The service that a part of the report is about.
type Subject { replay: read Replay, id: ServiceId, name: Str }

fn Subject.expect_entry(self, heading: Str, waits: [Str]) {
  world = @replay.world
  place = world.machines.running.get(@name).map(host => "running on {host}") else "not running"
  if @is_at_rest() {
    expect heading == "  {@name} is {place}, as wanted" and waits.is_empty()
    return
  }

  expect heading == "  {@name} is {place}, and is wanted {world.wishes[@name]}"
  if world.is_down("scheduler") {
    expect waits == ["    waits for the scheduler [scheduler is down]"]
    return
  }

  if world.group_of(@name) is some(group) and @replay.beliefs.waits.get(@name) == group {
    [only] = waits else unknown(waits)
    @expect_held(group, only)
    return
  }

  replies = @awaited_replies().map(line => "    waits for {line}")
  expect waits.first_items(replies.size).map(line => Text(line)) == replies

  rest = waits[replies.size..]
  expect not waits.is_empty() and rest.is_empty() != @is_looking_for_a_host()
  if not rest.is_empty() { @expect_no_room(rest) }
}

// It names all that aren't counted on, any other that it names may be in a ring, and the rest are
// too few.
fn Subject.expect_held(self, group: Str, line: Str) {
  Replay { world, beliefs, .. } = @replay
  fellows = world.fellows(@name)
  named = fellows.filter(other => words_of(line).has(other))
  expect line == "    waits for {group} to spare it: can't count on {named.join(", ")}"
  expect fellows.size - named.size < world.groups[group].needs
  for other in fellows {
    if not beliefs.counts_on(world, other) {
      expect named.has(other)
    } else if named.has(other) {
      expect beliefs.has_to_move(world, other) and not world.drained.has(beliefs.stays[other].host)
    }
  }
}

fn Subject.is_at_rest(self) -> Bool {
  Replay { world, beliefs, .. } = @replay
  stay = beliefs.stays.get(@name)
  if world.wishes[@name] == "stopped" {
    if stay is some(last) and last.phase != "released" { return false }
    expect not world.machines.running.has(@name)
    for disk in world.disks[@name] {
      expect not world.machines.attached.has(disk) and not world.machines.in_progress.has(disk)
    }

    return true
  }

  host = world.machines.running.get(@name) else return false
  stay?.phase == "running" and beliefs.could_stay(world, @name, host)
}

fn Subject.is_looking_for_a_host(self) -> Bool {
  Replay { world, beliefs, .. } = @replay
  if world.wishes[@name] == "stopped" { return false }
  stay = beliefs.stays.get(@name) else return true
  stay.phase == "released" or (stay.is_active() and not beliefs.could_stay(world, @name, stay.host))
}

// The answers that are due to the last order in the trace.
fn Subject.awaited_replies(self) -> List<Text> {
  stay = @replay.beliefs.stays.get(@name) else return []
  host = stay.host
  is_up = not @replay.beliefs.health.has(host)
  troubles = brackets(@replay, ["scheduler", host])
  match stay.phase {
    "attaching" => @awaited_disks("attach")
    "detaching" => @awaited_disks("detach")
    "force-detaching" => @awaited_disks("force_detach")
    "starting" => ["{host} to confirm the start{troubles}"]
    "running" if is_up and not @replay.world.machines.running.has(@name) => {
      expect @replay.world.machines.power_losses.has(host)
      ["the scheduler to notice that {host} lost power{troubles}"]
    }
    "stopping" if is_up => ["{host} to confirm the stop and the unmounts{troubles}"]
    "stopping" if stay.has_asked_power_off => {
      reason = "it's silent, and may be writing{brackets(@replay, ["scheduler", "power"])}"
      ["power to confirm that {host} is off: {reason}"]
    }
    "stopping" => ["{host} to confirm the stop, or for that to time out: it's silent{troubles}"]
    else => []
  }
}

fn Subject.awaited_disks(self, action: Str) -> List<Text> {
  cluster = @replay.run.cluster
  stay = @replay.beliefs.stays[@name]
  var lines = List<Text>()
  if cluster.attacher.tasks.get(@id)?.order is some(order)
      and order.placement.number == stay.number
      and order.action.name == action {
    for index, disk in @replay.world.disks[@name] {
      id = DiskId { service: @id, index }
      if cluster.attacher.observed.get(id) == order { continue }
      is_taken = cluster.storage.volumes.get(id)?.order == order
      progress: Text = match @replay.world.machines.in_progress.get(disk) {
        some(_) if is_taken => "in progress"
        some((other, host)) => "still busy with {other}({disk}, {host})"
        none if is_taken => "done, but no reply has arrived"
        none => "not begun"
      }

      facts = brackets(@replay, ["attacher", "storage"], [progress])
      lines.push("storage to confirm {action}({disk}, {stay.host}){facts}")
    }
  }

  if not lines.is_empty() { return lines }
  troubles = brackets(@replay, ["scheduler", "attacher"])
  ["the attacher to answer {action}({stay.label}, {stay.host}){troubles}"]
}

fn Subject.expect_no_room(self, lines: [Str]) {
  Replay { world, beliefs, .. } = @replay
  needed = world.disks[@name].size
  allowed = world.hosts.keys().filter(host => world.allows(@name, host))
  words = words_of(lines[0])
  match words {
    ["waits", "for", "a", "host", "but", "none", "is", "listed", ..] =>
      expect allowed.is_empty() and lines.size == 1
    ["waits", "for", "a", "suitable", "host"] => {
      var named = List<Text>()
      for line in lines[1..] {
        (hosts, some(obstacle)) = line.cut(':') else unknown([line])
        for host in words_of(hosts) {
          @expect_obstacle(host, words_of(obstacle))
          named.push(host)
        }
      }

      expect not named.is_empty() and named.sorted() == allowed.sorted()
    }
    ["waits", "for", _, _, "on", host, ..] => {
      free = beliefs.free_slots(world, host)
      expect beliefs.would_do(world, @name, host) and beliefs.waits.get(@name) == host
      expect lines.size == 1
      expect free - beliefs.awaited_slots(@replay.run.cluster.scheduler, @id, host) < needed
      promised = if free < needed { "" } else { " but promised to other services" }
      state = "which has {free} free{promised}{holdings(@replay, host)}"
      expect lines[0] == "    waits for {slot_words(needed)} on {host}, {state}"
    }
    else => unknown(words)
  }
}

fn Subject.expect_obstacle(self, host: Str, words: [Str]) {
  Replay { world, beliefs, .. } = @replay
  listed = world.hosts[host]
  needed = world.disks[@name].size
  free = beliefs.free_slots(world, host)
  if words is [count, slots, "needed", ..] { expect "{count} {slots}" == slot_words(needed) }
  match words {
    [disk, "can't", "attach", "in", zone] => expect world.disks[@name].has(disk)
      and zone == listed.zone
      and not world.zones[disk].has(zone)
    ["drained"] => expect world.drained.has(host)
    [health] => expect beliefs.health.get(host) == health
    ["may", "still", "be", "turned", "off"] =>
      expect beliefs.shutdowns.has(host) and beliefs.could_stay(world, @name, host)
    ["too", "close", "to", other] => {
      expect beliefs.could_stay(world, @name, host) and not beliefs.shutdowns.has(host)
      expect @crowders(host) == [other]
    }
    [_, _, "needed", all, "in", "all"] =>
      expect all.to_int() == listed.slots and listed.slots < needed
    [_, _, "needed", count, "free"] =>
      expect count.to_int() == free and free < needed and @crowders(host) == []
    [_, _, "needed", "and", "the", "free", "ones", "are", "promised", ..] =>
      expect free - @promised_slots(host) < needed <= free and @crowders(host) == []
    else => unknown(words)
  }
}

// The other members that are placed too close to this host, or are promised such a place.
fn Subject.crowders(self, host: Str) -> List<Text> {
  Replay { world, beliefs, .. } = @replay
  controller = @replay.run.cluster.scheduler
  promised = Map.of_pairs(controller.decided.plan.map((id, destination) => {
    (controller.layout.services[id].name, controller.layout.hosts[destination].name)
  }))

  world.fellows(@name).filter(other => {
    beliefs.neighbor(world, @name, host) == other
      or (promised.get(other) is some(destination) and world.are_close(@name, host, destination))
  })
}

// The slots that the plan keeps on this host for services that don't hold them yet.
fn Subject.promised_slots(self, host: Str) -> Int {
  controller = @replay.run.cluster.scheduler
  var promised = 0
  for id, destination in controller.decided.plan {
    service = controller.layout.services[id]
    has_come = @replay.beliefs.stays.get(service.name) is some(stay)
      and stay.host == host
      and stay.is_active()
    if controller.layout.hosts[destination].name == host and not has_come {
      promised += service.disks.size
    }
  }

  promised
}
