// Finds each service's candidates, and goes through the hosts only once for all that are alike.
part of scheduler

// What decides which hosts are in a service's pool.
data Reach {
  wish: Wish,
  zones: List<ZoneId>?,       // those where all its disks can attach, if it has any
  taken_zones: List<ZoneId>,  // those that other members of its group have
}

type Pools {
  by_reach: Map<Reach, Frozen<Pool>> = Map(),
  areas: Map<GroupId, List<(Area, ServiceId)>> = Map(),  // the areas that each group's members have
}

fn Pools.new(occupants: Map<Area, ServiceId>) -> Pools {
  var pools = Pools {}
  for area, member in occupants {
    :host(group, _) | :zone(group, _) = area
    pools.areas.get_or_insert(group, []).push((area, member))
  }

  pools
}

// The open hosts where the service is wanted, that its disks can attach to, and that aren't too
// close to another member.
fn Scheduler.candidates(self, service: ServiceId, edit pools: Pools) -> Candidates {
  needs = @layout.services[service]
  var taken_hosts = List<HostId>(), taken_zones = List<ZoneId>()
  if needs.group is some(group) {
    for (area, member) in pools.areas.get(group) else [] {
      if member == service { continue }
      match area {
        :host(_, host) => taken_hosts.push(host)
        :zone(_, zone) => taken_zones.push(zone)
      }
    }
  }

  zones = needs.disks.first().map(disk => disk.zones.filter(zone => needs.can_attach_in(zone)))
  reach = Reach {
    wish: @wish(service),
    zones,
    taken_zones: taken_zones.sorted_by(zone => Int(zone)),
  }

  // A pinned service's one host is quicker to look at than to remember.
  number = if reach.wish is :on_host(_) { none } else { some(pools.by_reach.size) }
  pool = pools.by_reach.get_or_insert_by(reach, () => Frozen.of(Pool {
    number,
    hosts: @hosts_in(reach),
  }))

  Candidates { pool, excluded: Set.of(taken_hosts.filter(host => pool.hosts.has(host))) }
}

fn Scheduler.hosts_in(self, reach: Reach) -> Set<HostId> {
  hosts: List<HostId> = if reach.wish is :on_host(pinned) { [pinned] } else { @outlook.open.keys() }
  Set.of(hosts.filter(host => {
    zone = @layout.hosts[host].zone
    @outlook.open.has(host)
      and @layout.allows(reach.wish, host)
      and (reach.zones.map(zones => zones.has(zone)) else true)
      and not reach.taken_zones.has(zone)
  }))
}
