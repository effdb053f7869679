// Keeps room for the services that have stopped for a move, until they're placed.
//
// One that stopped for free slots is their *owner*, and has its area too if it's in a spread group.
//
// A ring's slots aren't free yet, so nobody can own them. Instead its members yield to nobody, and
// its hosts hold back *latecomers*, which a later plan has sent where the ring needs the room.
//
// A member that has stopped for a ring is a *creditor* of the host that it stopped for, and a
// member that's still running there is a *debtor*. They stay so even if the ring can't be finished,
// to keep a debtor from giving its slots away in another ring.
part of scheduler

pub data Reservations {
  owners: Owners = Owners(),
  in_rings: Set<ServiceId> = Set(),  // the members of rings that have begun, even if still running
  latecomers: Set<ServiceId> = Set(),
  creditors: Map<ServiceId, HostId> = Map(),
  debtors: Set<ServiceId> = Set(),
}

// Drops the reservations of services that have been placed, or can't go where they were planned to.
fn Planning.drop_reservations(edit self) {
  var kept = copy @decided.reserved
  kept.owners = kept.owners.filter(service => @has_destination(service))
  kept.in_rings.retain(service => @has_destination(service) or @is_still_held(service))

  // One that's still running is part of a ring only while another waits for its slots.
  awaited = Set.of(kept.in_rings.filter_map(service => @decided.plan.get(service)))
  kept.in_rings.retain(
    service => @scheduler.active_host(service).map(host => awaited.has(host)) else true
  )

  kept.creditors.retain((service, host) => @scheduler.still_seeks(service, host))
  owed = Set.of(kept.creditors.values())
  kept.debtors.retain(service => @scheduler.active_host(service) is some(host) and owed.has(host))
  @decided.reserved = kept
}

fn Planning.has_destination(self, service: ServiceId) -> Bool {
  @decided.plan.get(service) is some(host) and @scheduler.still_seeks(service, host)
}

fn Planning.is_still_held(self, service: ServiceId) -> Bool {
  @decided.held_back.has(service)
    and @scheduler.outlook.members.has(service)
    and @scheduler.needs_host(service)
}

// The debtors that this plan may have put in a new ring, while it leaves a creditor of theirs with
// no host.
fn Reservations.defaulters(
  self,
  requests: [Request],
  plan: Map<ServiceId, HostId>,
) -> Set<ServiceId> {
  unpaid =
    Set.of(@creditors.filter_map((service, host) => if plan.has(service) { none } else { host }))
  if unpaid.is_empty() { return Set() }

  Set.of(requests.filter_map(request => {
    service = request.service
    owes = @debtors.has(service) and request.kept_host() is some(host) and unpaid.has(host)
    if owes and request.may_circle and plan.has(service) { service } else { none }
  }))
}

// When a ring begins, its hosts have room for all who wait for them, with no detach but its own.
// Returns the services that a new plan adds to those hosts, and that would spoil that.
fn Planning.find_latecomers(self, plan: Map<ServiceId, HostId>) -> Set<ServiceId> {
  Reservations { owners, in_rings, latecomers, .. } = @decided.reserved
  ring_hosts = Set.of(in_rings.filter_map(service => plan.get(service)))
  var room = @scheduler.free_slots(), added = List<ServiceId>(), late = Set<ServiceId>()
  for service in in_rings {
    assignment = @scheduler.assignments[service]
    room[assignment.placement.host] += assignment.slots_on(assignment.placement.host)
  }

  for service, host in plan {
    if not ring_hosts.has(host) { continue }
    was_waiting = @decided.plan.get(service) == host and not latecomers.has(service)
    if was_waiting or in_rings.has(service) or owners.has(service) {
      room[host] -= @scheduler.slots_needed(service)
    } else {
      added.push(service)
    }
  }

  for service in added {
    slots = @scheduler.slots_needed(service)
    if slots > max(room[plan[service]], 0) {
      late.add(service)
    } else {
      room[plan[service]] -= slots
    }
  }

  late
}

fn Planning.reserve(edit self, leaving: Set<ServiceId>, in_rings: Set<ServiceId>) {
  @decided.reserved.in_rings.add_all(in_rings)
  @decided.reserved.debtors.add_all(in_rings.difference(leaving))
  for service in in_rings.intersection(leaving) {
    @decided.reserved.creditors[service] = @decided.plan[service]
  }

  for service in leaving.difference(in_rings) {
    if @scheduler.is_overdue(service) { continue }  // It waits like any service that's down.
    slots = @scheduler.slots_needed(service)
    if slots > 0 or @scheduler.layout.spacing(service) is not none {
      @decided.reserved.owners.put(service, Stake { host: @decided.plan[service], slots })
    }
  }
}

// Whether the service can be placed on a host with this many free slots, and take none that's kept
// for another.
fn Scheduler.spares_reservations(self, service: ServiceId, host: HostId, free: Int) -> Bool {
  Reservations { owners, latecomers, .. } = @decided.reserved
  if owners.has(service) or @slots_needed(service) == 0 { return true }
  if latecomers.has(service) { return false }

  @slots_needed(service) <= free - owners.slots_on(host)
}

// A service that has been placed needs nothing kept for it.
fn Scheduler.use_reservation(edit self, service: ServiceId) {
  _ = @decided.reserved.creditors.swap_remove(service)
  @decided.reserved.owners.remove(service)
}
