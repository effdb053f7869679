// Says where each service is and what it's waiting for. That's what the controllers believe. What
// only the simulator can know about a wait, such as that a node is down, is in square brackets.
import ./cluster { Cluster }
import ./layout { Area, DiskId, GroupId, HostId, Layout, ServiceId, Wish }
import ./narration { slot_count }
import ./protocol { DiskOrder, Node, Placement }
import ./scheduler { Assignment, Scheduler }
import ./simulation { Simulation }

pub data Report { text: Text, is_settled: Bool }

type Reporter {
  run: read Simulation,
  scheduler: read Scheduler,
  layout: read Layout,
  free_slots: Map<HostId, Int>,
  members: Map<GroupId, List<ServiceId>>,
  occupants: Map<Area, ServiceId>,
}
  claim identical(@scheduler, @run.cluster.scheduler)

// What "as wanted" promises about the real hosts and disks, whatever the controllers believe.
pub spec fn is_as_wanted(real: Cluster, service: ServiceId) -> Bool {
  if real.scheduler.goals.wishes.get(service) is none | some(:stopped) {
    return holds_nothing(real, service)
  }

  any id, machine in real.hosts {
    machine.is_running(service) and real.scheduler.is_wanted_on(service, id)
  }
}

// It isn't running, and none of its disks is mounted, attached, attaching or detaching.
spec fn holds_nothing(real: Cluster, service: ServiceId) -> Bool {
  (every _, machine in real.hosts { not machine.is_running(service) })
    and every index: Int { is_unused(real, DiskId { service, index }) }
}

spec fn is_unused(real: Cluster, disk: DiskId) -> Bool {
  (every _, machine in real.hosts { not machine.can_write(disk) })
    and every host: HostId { not real.storage.takes_slot(disk, host) }
}

pub fn of(run: Simulation) -> Report {
  claim if result.is_settled {
    every id, _ in run.cluster.scheduler.layout.services { is_as_wanted(run.cluster, id) }
  }

  Reporter(run).report()
}

// Whether the report would say that a service is waiting. This is cheap enough to ask in each tick.
pub fn finds_a_wait(run: Simulation) -> Bool {
  reporter = Reporter(run)
  reporter.layout.services.any((id, _) => not reporter.waits(id).is_empty())
}

fn Reporter.new(run: Simulation) -> Reporter {
  scheduler = run.cluster.scheduler
  Reporter {
    run,
    scheduler,
    layout: scheduler.layout,
    free_slots: scheduler.free_slots(),
    members: scheduler.layout.members(),
    occupants: scheduler.occupants(scheduler.decided.plan),
  }
}

fn Reporter.report(self) -> Report {
  claim if result.is_settled {
    every id, _ in @layout.services { is_as_wanted(@run.cluster, id) }
  }

  var lines = List<Text>(), waiting = 0
  for id, service in @layout.services {
    waits = @waits(id)
    if waits.is_empty() {
      lines.push("{service.name} is {@whereabouts(id)}, as wanted")
    } else {
      waiting += 1
      lines.push(
        "{service.name} is {@whereabouts(id)}, and is wanted {@wish_words(@scheduler.wish(id))}"
      )
      for wait in waits { lines.push("  {wait}") }
    }
  }

  for group, running in @run.running_members() { lines.push(@group_line(group, running)) }
  for id, host in @layout.hosts {
    free = "{@free_slots[id]} of {slot_count(host.slots)} free"
    lines.push("{host.name} has {free}{@holders(id)}{@hidden([:host(id)])}")
  }

  verdict = if waiting == 0 {
    "no service is"
  } else {
    waiting.with_noun("service is", "services are")
  }

  var text = "At {@run.now}, {verdict} waiting."
  for line in lines { text += "\n  {line}" }
  Report { text, is_settled: waiting == 0 }
}

fn Reporter.whereabouts(self, service: ServiceId) -> Text {
  for id, host in @run.cluster.hosts {
    if host.is_running(service) { return "running on {@layout.host_name(id)}" }
  }

  "not running"
}

fn Reporter.wish_words(self, wish: Wish) -> Text {
  match wish {
    :stopped => "stopped"
    :anywhere => "anywhere"
    :in_zone(zone) => "in {@layout.zones[zone]}"
    :on_host(host) => "on {@layout.host_name(host)}"
  }
}

fn Reporter.group_line(self, id: GroupId, running: Int) -> Text {
  group = @layout.groups[id]
  record = @run.time_short.get(id).map(time => "short for {time.seconds()}s in all")
    else "never had enough"
  "{group.name} has {running} of {@members[id].size} running and needs {group.needs}: {record}"
}

// The disks that hold a host's slots.
fn Reporter.holders(self, host: HostId) -> Text {
  var names = List<Text>()
  for _, assignment in @scheduler.assignments {
    if assignment.slots_on(host) == 0 { continue }
    mark = match assignment.phase {
      :attaching => " (attaching)"
      :detaching | :force_detaching => " (detaching)"
      :starting | :running | :stopping | :released => ""
    }

    for disk in assignment.placement.disks() { names.push("{@layout.disk_name(disk)}{mark}") }
  }

  if names.is_empty() { "" } else { ", and holds {names.join(", ")}" }
}

// Returns no lines if the service is as the operator wants it.
fn Reporter.waits(self, service: ServiceId) -> List<Text> {
  claim if result.is_empty() { is_as_wanted(@run.cluster, service) }

  var lines =
    @scheduler.assignments.get(service).map(assignment => @reply_waits(assignment)) else []
  match @scheduler.wait(service) {
    some(:for_slots(host)) => lines.push(@slot_wait(service, host))
    some(:for_a_host) => lines.append(@host_waits(service))
    some(:for_group(group)) => lines = [@group_wait(service, group)]
    none => {}
  }

  // A scheduler that's up acts on a stop at once.
  is_stop_unread =
    @scheduler.wish(service) == :stopped and @scheduler.active_host(service) is not none
  if is_stop_unread or (not lines.is_empty() and @run.trouble(:scheduler) is some(:down)) {
    return ["waits for the scheduler{@hidden([:scheduler])}"]
  }

  lines
}

fn Reporter.reply_waits(self, assignment: Assignment) -> List<Text> {
  match assignment.order() {
    some(:order_disks(order)) => @disk_waits(order)
    some(:order_host(order)) if order.action == :run => [@start_wait(order.placement)]
    some(:order_host(_)) => [@stop_wait(assignment)]
    _ if assignment.phase == :running => @unnoticed_crash(assignment.placement)
    else => []
  }
}

fn Reporter.start_wait(self, placement: Placement) -> Text {
  host = placement.host
  "waits for {@layout.host_name(host)} to confirm the start{@hidden([:scheduler, :host(host)])}"
}

fn Reporter.stop_wait(self, assignment: Assignment) -> Text {
  id = assignment.placement.host
  host = @layout.host_name(id)
  troubles = @hidden([:scheduler, :host(id)])
  if @scheduler.watch.is_up(id) {
    "waits for {host} to confirm the stop and the unmounts{troubles}"
  } else if assignment.power_request is some(request) and @scheduler.watch.stands_by(request) {
    hidden = @hidden([:scheduler, :power])
    "waits for power to confirm that {host} is off: it's silent, and may be writing{hidden}"
  } else {
    "waits for {host} to confirm the stop, or for that to time out: it's silent{troubles}"
  }
}

fn Reporter.unnoticed_crash(self, placement: Placement) -> List<Text> {
  host = placement.host
  if @run.cluster.hosts[host].is_running(placement.service) or not @scheduler.watch.is_up(host) {
    return []
  }

  hidden = @hidden([:scheduler, :host(host)])
  ["waits for the scheduler to notice that {@layout.host_name(host)} lost power{hidden}"]
}

fn Reporter.disk_waits(self, order: DiskOrder) -> List<Text> {
  attacher = @run.cluster.attacher
  disks = attacher.unconfirmed(order)
  if attacher.tasks.get(order.placement.service)?.order != order or disks.is_empty() {
    hidden = @hidden([:scheduler, :attacher])
    return ["waits for the attacher to answer {narration.disk_order(@layout, order)}{hidden}"]
  }

  disks.map(disk => {
    hidden = @hidden([:attacher, :storage], [@command_progress(disk, order)])
    "waits for storage to confirm {narration.command(@layout, disk, order)}{hidden}"
  })
}

fn Reporter.command_progress(self, disk: DiskId, order: DiskOrder) -> Text {
  volume = @run.cluster.storage.volumes.get(disk) else return "not begun"
  match (volume.order == order, volume.busy_until is not none) {
    (true, true) => "in progress"
    (true, false) => "done, but no reply has arrived"
    (false, true) => "still busy with {narration.command(@layout, disk, volume.order)}"
    (false, false) => "not begun"
  }
}

fn Reporter.slot_wait(self, service: ServiceId, host: HostId) -> Text {
  needed = @layout.services[service].disks.size
  free = @free_slots[host]
  promised = if free >= needed { " but promised to other services" } else { "" }
  wait = "waits for {slot_count(needed)} on {@layout.host_name(host)}"
  "{wait}, which has {free} free{promised}{@holders(host)}"
}

fn Reporter.group_wait(self, service: ServiceId, group: GroupId) -> Text {
  names = @scheduler.uncounted(service, @members[group]).map(other => @layout.service_name(other))
  "waits for {@layout.groups[group].name} to spare it: can't count on {names.join(", ")}"
}

// Says what's wrong with each host that the wish allows.
fn Reporter.host_waits(self, service: ServiceId) -> List<Text> {
  var by_obstacle = Map<Text, List<Text>>()
  for id, host in @layout.hosts {
    if @layout.allows(@scheduler.wish(service), id) {
      by_obstacle.get_or_insert(@obstacle(service, id), []).push(host.name)
    }
  }

  if by_obstacle.is_empty() {
    return ["waits for a host, but none is listed where it's wanted"]
  }

  var lines: List<Text> = ["waits for a suitable host"]
  for obstacle, hosts in by_obstacle { lines.push("  {hosts.join(", ")}: {obstacle}") }
  lines
}

// The obstacles that can never go away come first.
fn Reporter.obstacle(self, service: ServiceId, id: HostId) -> Text {
  host = @layout.hosts[id]
  disks = @layout.services[service].disks
  if disks.first_where(disk => not disk.zones.has(host.zone)) is some(disk) {
    return "{disk.name} can't attach in {@layout.zones[host.zone]}"
  }

  needed = "{slot_count(disks.size)} needed"
  if host.slots < disks.size { return "{needed}, {host.slots} in all" }
  if @scheduler.goals.drained.has(id) { return "drained" }
  if not @scheduler.watch.is_up(id) { return @scheduler.watch.of(id).health.name }
  if @scheduler.watch.may_be_turned_off(id) { return "may still be turned off" }
  if @layout.area(service, id) is some(area)
      and @occupants.get(area) is some(other)
      and other != service {
    return "too close to {@layout.service_name(other)}"
  }

  if @free_slots[id] < disks.size { return "{needed}, {@free_slots[id]} free" }
  "{needed}, and the free ones are promised to other services"
}

// These facts, and what's wrong with any of these nodes.
fn Reporter.hidden(self, nodes: [Node], take facts: List<Text> = []) -> Text {
  for node in nodes {
    trouble = @run.trouble(node) else continue
    name = if node is :host(id) { "{@layout.host_name(id)}" } else { "{node}" }
    facts.push("{name} is {trouble.name.replace("_", " ")}")
  }

  if facts.is_empty() { "" } else { " [{facts.join("; ")}]" }
}
