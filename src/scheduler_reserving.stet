// Keeps room for the services that have stopped for a move, until they're placed.
//
// One that stopped for free slots is their *owner*, and has its area too if it's in a spread group.
//
// A ring's slots aren't free yet, so nobody can own them. Instead its members yield to nobody, and
// its hosts hold back *latecomers*, which a later plan has sent where the ring needs the room.
//
// A member that has stopped for a ring is a *creditor* of the host that it stopped for, and a
// member that's still running there is a *debtor*. They stay so even if the ring can't be finished,
// to keep a debtor from giving its slots away in another ring.
part of scheduler

pub data Reservations {
  owners: Owners = Owners(),
  in_rings: Set<ServiceId> = Set(),  // the members of rings that have begun, even if still running
  latecomers: Set<ServiceId> = Set(),
  creditors: Map<ServiceId, HostId> = Map(),
  debtors: Set<ServiceId> = Set(),
}

// Drops the reservations of services that have been placed, or can't go where they were planned to.
fn Scheduler.drop_reservations(edit self) {
  var kept = copy @decided.reserved
  kept.owners = kept.owners.filter(service => @destination(service) is not none)
  kept.in_rings.retain(service => @destination(service) is not none or @is_still_held(service))

  // One that's still running is part of a ring only while another waits for its slots.
  awaited = Set.of(kept.in_rings.filter_map(service => @decided.plan.get(service)))
  kept.in_rings.retain(service => @active_host(service).map(host => awaited.has(host)) else true)

  kept.creditors.retain((service, host) => @needs_host(service) and @may_go_to(service, host))
  owed = Set.of(kept.creditors.values())
  kept.debtors.retain(service => @active_host(service) is some(host) and owed.has(host))
  @decided.reserved = kept
}

fn Scheduler.is_still_held(self, service: ServiceId) -> Bool {
  @decided.held_back.has(service) and @outlook.members.has(service) and @needs_host(service)
}

// A service that owns slots goes there, and the planner places the rest.
fn Scheduler.plan_around_owners(self, left_out: Set<ServiceId>) -> Map<ServiceId, HostId> {
  owners = @decided.reserved.owners.hosts()
  var rooms = @rooms(), requests = List<Request>(), pools = Pools(@occupants(owners))
  for service, needs in @layout.services {
    if owners.get(service) is some(host) {
      rooms[host].free -= needs.disks.size
    } else if not left_out.has(service) and @needs_host(service) {
      requests.push(@request(service, @candidates(service, edit pools)))
    }
  }

  var plan = @plan_minding_debts(requests, rooms)
  for service, host in owners { plan[service] = host }
  plan
}

// A new ring gives its members' slots to each other. So a debtor may join one only if those who
// have stopped for its slots still get hosts.
fn Scheduler.plan_minding_debts(
  self,
  take requests: List<Request>,
  rooms: Map<HostId, Room>,
) -> Map<ServiceId, HostId> {
  Reservations { creditors, debtors, .. } = @decided.reserved
  loop {
    plan = planner.plan(requests, copy rooms)
    unmet =
      Set.of(creditors.filter_map((service, host) => if plan.has(service) { none } else { host }))
    if unmet.is_empty() { return plan }

    var is_final = true
    for edit request in requests {
      is_owed = debtors.has(request.service) and request.current is some(host) and unmet.has(host)
      if is_owed and request.may_circle and plan.has(request.service) {
        request.may_circle = false
        request.promised = none
        is_final = false
      }
    }

    if is_final { return plan }
  }
}

// When a ring begins, its hosts have room for all who wait for them, with no detach but its own.
// Returns the services that a new plan adds to those hosts, and that would spoil that.
fn Scheduler.find_latecomers(self, plan: Map<ServiceId, HostId>) -> Set<ServiceId> {
  Reservations { owners, in_rings, latecomers, .. } = @decided.reserved
  ring_hosts = Set.of(in_rings.filter_map(service => plan.get(service)))
  var room = @free_slots(), added = List<ServiceId>(), late = Set<ServiceId>()
  for service in in_rings {
    assignment = @assignments[service]
    room[assignment.placement.host] += assignment.slots_on(assignment.placement.host)
  }

  for service, host in plan {
    if not ring_hosts.has(host) { continue }
    was_waiting = @decided.plan.get(service) == host and not latecomers.has(service)
    if was_waiting or in_rings.has(service) or owners.has(service) {
      room[host] -= @slots_needed(service)
    } else {
      added.push(service)
    }
  }

  for service in added {
    slots = @slots_needed(service)
    if slots > max(room[plan[service]], 0) {
      late.add(service)
    } else {
      room[plan[service]] -= slots
    }
  }

  late
}

fn Scheduler.reserve(edit self, leaving: Set<ServiceId>, in_rings: Set<ServiceId>) {
  @decided.reserved.in_rings.add_all(in_rings)
  @decided.reserved.debtors.add_all(in_rings.difference(leaving))
  for service in in_rings.intersection(leaving) {
    @decided.reserved.creditors[service] = @decided.plan[service]
  }

  for service in leaving.difference(in_rings) {
    if @is_overdue(service) { continue }  // It waits like any service that's down.
    slots = @slots_needed(service)
    if slots > 0 or @layout.spacing(service) is not none {
      @decided.reserved.owners.put(service, Stake { host: @decided.plan[service], slots })
    }
  }
}

// Whether the service can be placed on a host with this many free slots, and take none that's kept
// for another.
fn Scheduler.spares_reservations(self, service: ServiceId, host: HostId, free: Int) -> Bool {
  Reservations { owners, latecomers, .. } = @decided.reserved
  if owners.has(service) or @slots_needed(service) == 0 { return true }
  if latecomers.has(service) { return false }

  @slots_needed(service) <= free - owners.slots_on(host)
}

// A service that has been placed needs nothing kept for it.
fn Scheduler.use_reservation(edit self, service: ServiceId) {
  _ = @decided.reserved.creditors.swap_remove(service)
  @decided.reserved.owners.remove(service)
}
