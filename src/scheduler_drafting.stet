// Makes one draft of a plan.
part of scheduler

// A plan, and who could stop for it if no group minded.
data Draft { plan: Map<ServiceId, HostId>, latecomers: Set<ServiceId>, choice: Choice }

fn Scheduler.draft(self, left_out: Set<ServiceId>) -> Draft {
  plan = @plan_around_owners(left_out)
  latecomers = @find_latecomers(plan)
  var choice = @choose_departures(plan, latecomers)
  choice.leaving.add_all(@overdue_services().difference(left_out))
  Draft { plan, latecomers, choice }
}

fn Scheduler.request(self, service: ServiceId, take candidates: Candidates) -> Request {
  counts_as_down = @is_sure_to_leave(service) or @is_overdue(service)
  Request {
    service,
    slots: @slots_needed(service),
    candidates,
    current: if counts_as_down { none } else { @active_host(service) },
    promised: @decided.plan.get(service),
    spacing: @layout.spacing(service),
    need: @need(service),
    is_in_ring: @decided.reserved.in_rings.has(service),
  }
}

// One that's about to be taken off its host counts as down.
fn Scheduler.need(self, service: ServiceId) -> Need {
  assignment = @assignments.get(service) else return :down
  is_down = not assignment.is_active() or @watch.has_ended(assignment.placement)
  if is_down or @decided.may_stop.has(service) or @is_overdue(service) { return :down }
  if not @watch.is_up(assignment.placement.host) {
    return if assignment.phase == :attaching { :down } else { :on_silent_host }
  }

  if @decided.reserved.in_rings.has(service) { :awaited } else { :healthy }
}

// Whether the slots that the service runs in can be promised, though it has no host in the plan. A
// ring that has begun keeps its claim on those of a member that's held back.
fn Scheduler.is_sure_to_leave(self, service: ServiceId) -> Bool {
  @decided.may_stop.has(service)
    or (@decided.reserved.in_rings.has(service) and @outlook.members.has(service))
}

fn Scheduler.rooms(self) -> Map<HostId, Room> {
  var rooms = Map<HostId, Room>()
  for id, host in @layout.hosts { rooms[id] = Room { zone: host.zone, free: host.slots } }
  for service, assignment in @assignments {
    host = assignment.placement.host
    slots = assignment.slots_on(host)
    may_stay =
      assignment.is_active() and @wish(service) != :stopped and not @is_sure_to_leave(service)
    if may_stay { rooms[host].free -= slots } else { rooms[host].clearing += slots }
  }

  rooms
}

// Services that aren't serving have the first call on free slots, and a ring's latecomers the last.
fn Scheduler.choose_departures(
  self,
  plan: Map<ServiceId, HostId>,
  latecomers: Set<ServiceId>,
) -> Choice {
  var spare = @free_slots(), moves = List<Move>()
  for service, to in plan {
    slots = @slots_needed(service)
    if @assignments.get(service) is some(assignment)
        and @is_serving(assignment)
        and not @decided.may_stop.has(service)
        and not @is_overdue(service) {
      moves.push(Move {
        service,
        slots,
        from: assignment.placement.host,
        to,
        is_late: latecomers.has(service),
      })
    } else if not latecomers.has(service) {
      spare[to] -= slots
    }
  }

  moves.sort_by(move => move.is_late)
  departures.choose(moves, spare)
}
