// Checks how a run comes to rest: that each service gets where it can, and that no move keeps one
// down for long. It reads the script and the real hosts and disks.
import ./audit { expect_safe }
import ./cluster { Cluster }
import ./layout { HostId, ServiceId, Wish }
import ./runs { follow, start }
import ./scenario { Scenario }
import ./simulation { Simulation }
import ./steps { Step }

// The hosts that the script's last words allow for a service, or none if it's to be stopped.
fn allowed_hosts(given: Scenario, service: ServiceId) -> List<HostId>? {
  var wish = Wish.stopped, drained = List<HostId>()
  for cue in given.script {
    match cue.event {
      :instruct(:want(named, wanted)) if named == service => wish = wanted
      :instruct(:drain(host, _)) => drained.push(host)
      :instruct(:undrain(host)) => drained.retain(other => other != host)
      else => {}
    }
  }

  if wish == :stopped { return none }
  given.layout.hosts.keys().filter(host => {
    zone = given.layout.hosts[host].zone
    (wish == :anywhere or wish == :on_host(host) or wish == :in_zone(zone))
      and not drained.has(host)
      and given.layout.services[service].disks.all(disk => disk.zones.has(zone))
  })
}

fn running_on(cluster: Cluster, service: ServiceId) -> List<HostId> {
  cluster.hosts.keys().filter(host => cluster.hosts[host].is_running(service))
}

fn unused_slots(cluster: Cluster, host: HostId) -> Int {
  used = cluster.storage.volumes.count((_, volume) => volume.attached_to.has(host))
  cluster.scheduler.layout.hosts[host].slots - used
}

// The hosts on which the other members of the service's group are running.
pub fn fellows_hosts(cluster: Cluster, service: ServiceId) -> List<HostId> {
  services = cluster.scheduler.layout.services
  group = services[service].group else return []
  services.keys()
    .filter(other => other != service and services[other].group == group)
    .flat_map(other => running_on(cluster, other))
}

// Whether the service's group is a reason not to go to this host, once all is at rest.
fn is_barred(cluster: Cluster, service: ServiceId, host: HostId) -> Bool {
  layout = cluster.scheduler.layout
  group = layout.groups[layout.services[service].group else return false]
  others = fellows_hosts(cluster, service)
  if not running_on(cluster, service).is_empty() and others.size < group.needs { return true }
  match group.spread {
    some(:host) => others.has(host)
    some(:zone) => others.any(other => layout.hosts[other].zone == layout.hosts[host].zone)
    none => false
  }
}

// Each service is where it's wanted unless there's no room or its group is in the way, and no other
// attachment is left over.
pub fn expect_settled(cluster: Cluster, given: Scenario) {
  for service, needs in given.layout.services {
    hosts = running_on(cluster, service)
    expect hosts.size <= 1
    for disk, volume in cluster.storage.volumes {
      if disk.service == service { expect volume.attached_to.keys() == hosts }
    }

    allowed = allowed_hosts(given, service) else {
      expect hosts == []
      continue
    }

    if hosts.any(host => allowed.has(host)) { continue }
    for host in allowed {
      expect unused_slots(cluster, host) < needs.disks.size or is_barred(cluster, service, host)
    }
  }
}

// No service waits beside a suitable host with more unused slots than all who wait for it need,
// unless it's waiting for its own disks.
pub fn expect_no_idle_room(cluster: Cluster, given: Scenario) {
  var needed = Map<HostId, Int>(), awaited = Set<HostId>()
  for service, needs in given.layout.services {
    allowed = allowed_hosts(given, service) else continue
    if running_on(cluster, service).any(host => allowed.has(host)) { continue }
    for host in allowed { needed.get_or_insert(host, 0) += needs.disks.size }

    is_busy = cluster.storage.volumes.any(
      (disk, volume) => disk.service == service and volume.busy_until is not none
    )
    if not is_busy { awaited.extend(allowed) }
  }

  for host in awaited { expect unused_slots(cluster, host) < needed[host] }
}

// Expects a run to break no rule, and to settle within an hour. Returns its steps.
pub fn weather_through(text: Str, seed: Int) -> List<Step> {
  var simulation = start(text, seed), history = List<Step>()
  follow(edit simulation, none, (run, steps) => {
    if not steps.is_empty() { expect_safe(run.cluster) }
    history.extend(steps)
  })

  expect simulation.now < 1h
  expect_settled(simulation.cluster, scenario.parse(text))
  expect simulation.cluster.mail.messages.all((_, message) => message.is_heartbeat())
  history
}

// Slow moves that take turns can outlast the hour at which a run is cut short.
fn is_at_rest(run: Simulation, last_progress: Duration) -> Bool {
  run.is_over()
    and run.now >= last_progress + 5m
    and run.cluster.storage.volumes.all((_, volume) => volume.busy_until is none)
}

// Expects each service that stops to be running again within three minutes, unless it's a slow one.
pub fn expect_short_outages(text: Str, seed: Int) {
  given = scenario.parse(text)
  var simulation = start(text, seed), stopped_at = Map<ServiceId, Duration>()
  var last_progress = 0s
  while not is_at_rest(simulation, last_progress) {
    for step in simulation.advance() {
      if step.is_progress() { last_progress = simulation.now }
      match step {
        :host(_, :stopped(id)) if not given.layout.service_name(id).starts_with("slow") =>
          stopped_at[id] = simulation.now
        :host(_, :started(id)) if stopped_at.swap_remove(id) is some(since) =>
          expect simulation.now - since < 3m
        else => {}
      }
    }
  }

  expect stopped_at.is_empty()
  expect_settled(simulation.cluster, given)
}
