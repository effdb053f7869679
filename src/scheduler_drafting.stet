// Makes one draft of a plan.
part of scheduler

// A plan, and who could stop for it if no group minded.
data Draft { plan: Map<ServiceId, HostId>, latecomers: Set<ServiceId>, choice: Choice }

fn Planning.draft(self, left_out: Set<ServiceId>) -> Draft {
  plan = @plan_around_owners(left_out)
  latecomers = @find_latecomers(plan)
  var choice = @choose_departures(plan, latecomers)
  choice.leaving.add_all(@scheduler.overdue_services().difference(left_out))
  Draft { plan, latecomers, choice }
}

// A service that owns slots goes there, and the planner places the rest.
fn Planning.plan_around_owners(self, left_out: Set<ServiceId>) -> Map<ServiceId, HostId> {
  owners = @decided.reserved.owners.hosts()
  var rooms = @rooms(), requests = List<Request>(), pools = Pools(@scheduler.occupants(owners))
  for service, needs in @scheduler.layout.services {
    if owners.get(service) is some(host) {
      rooms[host].free -= needs.disks.size
    } else if not left_out.has(service) and @scheduler.needs_host(service) {
      requests.push(@request(service, @scheduler.candidates(service, edit pools)))
    }
  }

  var plan = @plan_minding_debts(requests, rooms)
  for service, host in owners { plan[service] = host }
  plan
}

// A new ring gives its members' slots to each other. So a debtor may join one only if its creditors
// still get hosts. This ends because each try keeps at least one more debtor out of new rings.
fn Planning.plan_minding_debts(
  self,
  take requests: List<Request>,
  rooms: Map<HostId, Room>,
) -> Map<ServiceId, HostId> {
  loop {
    plan = planner.plan(requests, copy rooms)
    defaulters = @decided.reserved.defaulters(requests, plan)
    if defaulters.is_empty() { return plan }

    for edit request in requests {
      if not defaulters.has(request.service) { continue }
      request.may_circle = false
      request.promised = none
    }
  }
}

fn Planning.request(self, service: ServiceId, take candidates: Candidates) -> Request {
  Request {
    service,
    slots: @scheduler.slots_needed(service),
    standing: @standing(service),
    candidates,
    promised: @decided.plan.get(service),
    spacing: @scheduler.layout.spacing(service),
  }
}

fn Planning.standing(self, service: ServiceId) -> Standing {
  Standing { footing: @footing(service), is_in_ring: @decided.reserved.in_rings.has(service) }
}

fn Planning.footing(self, service: ServiceId) -> Footing {
  Scheduler { assignments, goals, outlook, watch, .. } = @scheduler
  assignment = assignments.get(service) else return :off_host
  Assignment { placement, phase, .. } = assignment
  host = placement.host
  is_leaving = not assignment.is_active()
    or @scheduler.wish(service) == :stopped
    or @decided.may_stop.has(service)
    or goals.overdue.has(host)
  if is_leaving { return :off_host }

  if watch.is_live(placement) {
    if phase != :running { return :starting(host) }
    return if outlook.members.has(service) { :serving_member(host) } else { :serving(host) }
  }

  if watch.has_ended(placement) {
    return if phase == :running and watch.is_up(host) { :rebooted(host) } else { :lost(host) }
  }

  if phase == :attaching { :lost(host) } else { :on_silent_host(host) }
}

fn Planning.rooms(self) -> Map<HostId, Room> {
  var rooms = Map<HostId, Room>()
  for id, host in @scheduler.layout.hosts { rooms[id] = Room { zone: host.zone, free: host.slots } }
  for service, assignment in @scheduler.assignments {
    host = assignment.placement.host
    slots = assignment.slots_on(host)
    is_kept = @standing(service).kept_host() is not none
    if is_kept { rooms[host].free -= slots } else { rooms[host].clearing += slots }
  }

  rooms
}

// Services that don't wait to leave have the first call on free slots, and a ring's latecomers the
// last.
fn Planning.choose_departures(
  self,
  plan: Map<ServiceId, HostId>,
  latecomers: Set<ServiceId>,
) -> Choice {
  var spare = @scheduler.free_slots(), moves = List<Move>()
  for service, to in plan {
    slots = @scheduler.slots_needed(service)
    is_late = latecomers.has(service)
    if @standing(service).waits_to_leave() is some(from) {
      moves.push(Move { service, slots, from, to, is_late })
    } else if not is_late {
      spare[to] -= slots
    }
  }

  moves.sort_by(move => move.is_late)
  departures.choose(moves, spare)
}
