// Rebuilds the hosts and disks from the printed trace alone, as its reader would, and expects each
// line to make sense after those before it. Everything is known by its name.
import time
import ./cluster { Cluster }
import ./layout { Layout }

// Punctuation is dropped, so "attach(data, h1)" is three words.
pub fn words_of(text: Str) -> List<Str> {
  text.split_in(punctuation).filter(word => not word.is_empty())
}

const punctuation = ascii_set(" (),:")

pub data Machines {
  attached: Map<Text, Text> = Map(),             // by disk, its host
  in_progress: Map<Text, (Text, Text)> = Map(),  // by disk, the action and its host
  mounted: Map<Text, Text> = Map(),              // by disk, its host
  running: Map<Text, Text> = Map(),              // by service, its host
  power_losses: Map<Text, Int> = Map(),          // by host
  off: Set<Text> = Set(),
}

pub fn real_machines(cluster: Cluster) -> Machines {
  hosts = cluster.scheduler.layout.hosts
  services = cluster.scheduler.layout.services
  var real = Machines {}
  for id, volume in cluster.storage.volumes {
    disk = services[id.service].disks[id.index].name
    for host in volume.attached_to { real.attached[disk] = hosts[host].name }
    if volume.busy_until is not none {
      real.in_progress[disk] = (volume.order.action.name, hosts[volume.order.placement.host].name)
    }
  }

  for id, machine in cluster.hosts {
    host = hosts[id].name
    if machine.boot > 1 { real.power_losses[host] = machine.boot - 1 }
    if not machine.is_on { real.off.add(host) }
    for service, workload in machine.workloads {
      if workload.is_running { real.running[services[service].name] = host }
      for disk in services[service].disks[..workload.mounted] { real.mounted[disk.name] = host }
    }
  }

  real
}

pub data ListedHost { zone: Text, slots: Int }

pub data ListedGroup { needs: Int, spread: Text, members: List<Text> = [] }

pub data World {
  hosts: Map<Text, ListedHost> = Map(),
  disks: Map<Text, List<Text>> = Map(),  // by service
  zones: Map<Text, List<Text>> = Map(),  // by disk
  groups: Map<Text, ListedGroup> = Map(),
  wishes: Map<Text, Text> = Map(),  // by service, such as "on h1"
  drained: Set<Text> = Set(),
  deadlines: Map<Text, Duration> = Map(),  // by host, until the scheduler reaches it
  overdue: Set<Text> = Set(),  // the hosts whose latest drain has had its deadline reached
  crashed: Set<Text> = Set(),  // the nodes other than hosts
  cut_off: Set<Text> = Set(),
  machines: Machines = Machines {},
}

pub fn World.new(layout: Layout) -> World {
  var world = World {}
  for _, host in layout.hosts {
    world.hosts[host.name] = ListedHost { zone: layout.zones[host.zone], slots: host.slots }
  }

  for _, group in layout.groups {
    world.groups[group.name] = ListedGroup {
      needs: group.needs,
      spread: group.spread.map(spread => Text(spread.name)) else "",
    }
  }

  for _, service in layout.services {
    if service.group is some(id) {
      world.groups[layout.groups[id].name].members.push(service.name)
    }

    world.wishes[service.name] = "stopped"
    world.disks[service.name] = service.disks.map(disk => disk.name)
    for disk in service.disks {
      world.zones[disk.name] = disk.zones.map(zone => layout.zones[zone])
    }
  }

  world
}

pub fn World.is_down(self, node: Str) -> Bool { @crashed.has(node) or @machines.off.has(node) }

pub fn World.running_count(self, group: Str) -> Int {
  @groups[group].members.count(member => @machines.running.has(member))
}

// The other members of the service's group, in listed order.
pub fn World.fellows(self, service: Str) -> List<Text> {
  group = @group_of(service) else return []
  @groups[group].members.filter(member => member != service)
}

pub fn World.group_of(self, service: Str) -> Text? {
  @groups.keys().first_where(group => @groups[group].members.has(service))
}

// Whether the service on one host would be too close to another member on the other.
pub fn World.are_close(self, service: Str, host: Str, other: Str) -> Bool {
  match @groups[@group_of(service) else return false].spread {
    "host" => host == other
    "zone" => @hosts[host].zone == @hosts[other].zone
    else => false
  }
}

pub fn World.allows(self, service: Str, host: Str) -> Bool {
  wish = @wishes[service]
  wish == "anywhere" or wish == "on {host}" or wish == "in {@hosts[host].zone}"
}

// Whether the service could attach there if the host were empty.
pub fn World.suits(self, service: Str, host: Str) -> Bool {
  disks = @disks[service]
  disks.size <= @hosts[host].slots and disks.all(disk => @zones[disk].has(@hosts[host].zone))
}

pub fn World.read_operator(edit self, now: Duration, words: [Str]) {
  if words is ["drain" | "undrain", host, ..] {
    _ = @deadlines.swap_remove(host)
    _ = @overdue.swap_remove(host)
  }

  match words {
    ["run", service, "anywhere"] => @wishes[service] = "anywhere"
    ["run", service, "in", zone] => @wishes[service] = "in {zone}"
    ["run", service, "on", host] | ["move", service, "to", host] => @wishes[service] = "on {host}"
    ["stop", service] => @wishes[service] = "stopped"
    ["drain", host] => @drained.add(host)
    ["drain", host, "within", length] => {
      @drained.add(host)
      @deadlines[host] = now + (time.parse_duration(length) else unknown(words))
    }
    ["undrain", host] => _ = @drained.swap_remove(host)
    else => expect words == ["explain"]
  }
}

pub fn World.read_deadline(edit self, now: Duration, host: Str) {
  expect @deadlines.swap_remove(host) is some(deadline) and deadline <= now
  @overdue.add(host)
}

pub fn World.read_fault(edit self, words: [Str]) {
  match words {
    ["crash", node] => if @hosts.has(node) { @lose_power(node) } else { @crashed.add(node) }
    ["restart", node] => {
      _ = @crashed.swap_remove(node)
      _ = @machines.off.swap_remove(node)
    }
    ["cut", node] => @cut_off.add(node)
    ["heal", node] => _ = @cut_off.swap_remove(node)
    else => expect words[0] is "lag" | "lose" | "repeat" | "hold" | "network" | "storage" | "slow"
  }
}

fn World.lose_power(edit self, host: Str) {
  if @machines.off.has(host) { return }
  @machines.off.add(host)
  @machines.power_losses.increment(host)
  @machines.mounted.retain((_, on) => on != host)
  @machines.running.retain((_, on) => on != host)
}

pub fn World.read_power(edit self, words: [Str]) {
  if words is ["refuses", "the", "late", "power_off", _] { return }
  ["turns", host, "off"] = words else unknown(words)
  expect not @is_down(host)
  @lose_power(host)
}

pub fn World.read_storage(edit self, words: [Str]) {
  edit now = @machines
  match words {
    ["begins", action, disk, host] => {
      expect not now.in_progress.has(disk) and not now.mounted.has(disk)
      expect (now.attached.get(disk) else host) == host
      if action == "force_detach" { expect now.power_losses.has(host) }
      now.in_progress[disk] = (action, host)
    }
    ["finishes", action, disk, host] => {
      expect now.in_progress.swap_remove(disk) == (Text(action), Text(host))
      if action == "attach" {
        now.attached[disk] = host
      } else {
        _ = now.attached.swap_remove(disk)
      }
    }
    else => expect words is ["refuses", "the", "late", _, _, _]
  }
}

pub fn World.read_host(edit self, host: Str, words: [Str]) {
  edit now = @machines
  match words {
    ["mounts", disk] => {
      expect now.attached.get(disk) == host and not now.in_progress.has(disk)
      expect now.mounted.put(disk, host) is none
    }
    ["starts", service] => {
      expect @disks[service].all(disk => now.mounted.get(disk) == host)
      expect now.running.put(service, host) is none
    }
    ["stops", service] => expect now.running.swap_remove(service) == host
    ["unmounts", disk] => {
      expect now.running.all((service, _) => not @disks[service].has(disk))
      expect now.mounted.swap_remove(disk) == host
    }
    else => expect words is ["ignores", "the", "late", _, _, _] and words[5] == host
  }
}

pub fn unknown(words: [Str]) -> never { panic("an unknown line: {words.join(" ")}") }
