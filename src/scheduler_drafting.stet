// Makes one draft of a plan.
part of scheduler

// A plan, and who could stop for it if no group minded.
data Draft { plan: Map<ServiceId, HostId>, latecomers: Set<ServiceId>, choice: Choice }

fn Planning.draft(self, left_out: Set<ServiceId>) -> Draft {
  plan = @plan_around_owners(left_out)
  latecomers = @find_latecomers(plan)
  var choice = @choose_departures(plan, latecomers)
  choice.leaving.add_all(@scheduler.overdue_services().difference(left_out))
  Draft { plan, latecomers, choice }
}

// A service that owns slots goes there, and the planner places the rest.
fn Planning.plan_around_owners(self, left_out: Set<ServiceId>) -> Map<ServiceId, HostId> {
  owners = @decided.reserved.owners.hosts()
  var rooms = @rooms(), requests = List<Request>(), pools = Pools(@scheduler.occupants(owners))
  for service, needs in @scheduler.layout.services {
    if owners.get(service) is some(host) {
      rooms[host].free -= needs.disks.size
    } else if not left_out.has(service) and @scheduler.needs_host(service) {
      requests.push(@request(service, @scheduler.candidates(service, edit pools)))
    }
  }

  var plan = @plan_minding_debts(requests, rooms)
  for service, host in owners { plan[service] = host }
  plan
}

// A new ring gives its members' slots to each other. So a debtor may join one only if its creditors
// still get hosts. This ends because each try keeps at least one more debtor out of new rings.
fn Planning.plan_minding_debts(
  self,
  take requests: List<Request>,
  rooms: Map<HostId, Room>,
) -> Map<ServiceId, HostId> {
  loop {
    plan = planner.plan(requests, copy rooms)
    defaulters = @decided.reserved.defaulters(requests, plan)
    if defaulters.is_empty() { return plan }

    for edit request in requests {
      if not defaulters.has(request.service) { continue }
      request.may_circle = false
      request.promised = none
    }
  }
}

fn Planning.request(self, service: ServiceId, take candidates: Candidates) -> Request {
  counts_as_down = @is_sure_to_leave(service) or @scheduler.is_overdue(service)
  Request {
    service,
    slots: @scheduler.slots_needed(service),
    candidates,
    current: if counts_as_down { none } else { @scheduler.active_host(service) },
    promised: @decided.plan.get(service),
    spacing: @scheduler.layout.spacing(service),
    need: @need(service),
    is_in_ring: @decided.reserved.in_rings.has(service),
  }
}

// One that's about to be taken off its host counts as down.
fn Planning.need(self, service: ServiceId) -> Need {
  assignment = @scheduler.assignments.get(service) else return :down
  is_down = not assignment.is_active() or @scheduler.watch.has_ended(assignment.placement)
  if is_down or @decided.may_stop.has(service) or @scheduler.is_overdue(service) { return :down }
  if not @scheduler.watch.is_up(assignment.placement.host) {
    return if assignment.phase == :attaching { :down } else { :on_silent_host }
  }

  if @decided.reserved.in_rings.has(service) { :awaited } else { :healthy }
}

// Whether the slots that the service runs in can be promised, though it has no host in the plan. A
// ring that has begun keeps its claim on those of a member that's held back.
fn Planning.is_sure_to_leave(self, service: ServiceId) -> Bool {
  @decided.may_stop.has(service)
    or (@decided.reserved.in_rings.has(service) and @scheduler.outlook.members.has(service))
}

fn Planning.rooms(self) -> Map<HostId, Room> {
  var rooms = Map<HostId, Room>()
  for id, host in @scheduler.layout.hosts { rooms[id] = Room { zone: host.zone, free: host.slots } }
  for service, assignment in @scheduler.assignments {
    host = assignment.placement.host
    slots = assignment.slots_on(host)
    may_stay = assignment.is_active()
      and @scheduler.wish(service) != :stopped
      and not @is_sure_to_leave(service)
    if may_stay { rooms[host].free -= slots } else { rooms[host].clearing += slots }
  }

  rooms
}

// Services that aren't serving have the first call on free slots, and a ring's latecomers the last.
fn Planning.choose_departures(
  self,
  plan: Map<ServiceId, HostId>,
  latecomers: Set<ServiceId>,
) -> Choice {
  var spare = @scheduler.free_slots(), moves = List<Move>()
  for service, to in plan {
    slots = @scheduler.slots_needed(service)
    if @scheduler.assignments.get(service) is some(assignment)
        and @scheduler.is_serving(assignment)
        and not @decided.may_stop.has(service)
        and not @scheduler.is_overdue(service) {
      moves.push(Move {
        service,
        slots,
        from: assignment.placement.host,
        to,
        is_late: latecomers.has(service),
      })
    } else if not latecomers.has(service) {
      spare[to] -= slots
    }
  }

  moves.sort_by(move => move.is_late)
  departures.choose(moves, spare)
}
