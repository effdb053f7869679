// The scheduler's policy: where each service should go, and when it should leave. No rule about
// disks or slots depends on anything here.
part of scheduler

// Why a service isn't on its way to where it's wanted.
pub type Wait = for_a_host | for_slots(HostId) | for_group(GroupId)

pub data Goals {
  wishes: Map<ServiceId, Wish> = Map(),
  drained: Set<HostId> = Set(),
  deadlines: Map<HostId, Duration> = Map(),  // those that haven't been cancelled or replaced
  overdue: Set<HostId> = Set(),  // the hosts whose deadlines have been reached
  boots: Map<HostId, Int> = Map(),  // the boot of each host that was up when the plan was made
  open: Set<HostId> = Set(),  // the hosts that could be given a service then
  serving: Map<ServiceId, Bool> = Map(),  // what `serving_members` was then
  plan: Map<ServiceId, HostId> = Map(),  // where the services that need a new host will go
  may_stop: Set<ServiceId> = Set(),  // those that may stop now, though they're serving
  held: Set<ServiceId> = Set(),  // the members that have to move, and can't be spared
  partners: List<Set<ServiceId>> = [],  // members in one ring, who can't all be spared
  reserved: Reservations = Reservations {},
  is_plan_stale: Bool = false,
  waits: Map<ServiceId, Wait> = Map(),
}

// What the operator can ask for. A deadline is a time since the start.
pub type Instruction = want(ServiceId, Wish) | drain(HostId, deadline: Duration?) | undrain(HostId)

pub fn Scheduler.instruct(edit self, instruction: Instruction) {
  claim every id: ServiceId {
    @wish(id) == match instruction {
      :want(named, wish) if named == id => wish
      else => (old self).wish(id)
    }
  }

  claim every id: HostId {
    @goals.drained.has(id) == match instruction {
      :drain(named, _) if named == id => true
      :undrain(named) if named == id => false
      else => (old @goals).drained.has(id)
    }
  }

  // A drain or an undrain does away with the host's last deadline, even if it has been reached.
  claim every id: HostId {
    match instruction {
      :drain(named, deadline) if named == id =>
        @goals.deadlines.get(id) == deadline and not @goals.overdue.has(id)
      :undrain(named) if named == id => not @goals.deadlines.has(id) and not @goals.overdue.has(id)
      else => @goals.deadlines.get(id) == (old @goals).deadlines.get(id)
        and @goals.overdue.has(id) == (old @goals).overdue.has(id)
    }
  }

  match instruction {
    :want(service, wish) => @goals.wishes[service] = wish
    :drain(host, deadline) => {
      @goals.drained.add(host)
      @goals.set_deadline(host, deadline)
    }
    :undrain(host) => {
      _ = @goals.drained.swap_remove(host)
      @goals.set_deadline(host, none)
    }
  }

  @goals.is_plan_stale = true
}

pub fn Scheduler.wish(self, service: ServiceId) -> Wish { @goals.wishes.get(service) else :stopped }

// Begins a tick: notices silent hosts, and plans again if anything has changed.
pub fn Scheduler.survey(edit self, edit steps: List<Step>) {
  claim every id: HostId { @watch.of(id).boot == (old @watch).of(id).boot }
  claim every id: HostId { @watch.of(id).silence <= (old @watch).of(id).silence + 1s }
  claim (@watch.listened else 0s) <= ((old @watch).listened else 0s) + 1s
  claim @watch.since_any_message == (old @watch).since_any_message + 1s

  @watch.pass_tick()
  var boots = Map<HostId, Int>(), open = Set<HostId>()
  for host, _ in @layout.hosts {
    @watch.count_silence(host, edit steps)
    if @watch.is_up(host) { boots[host] = @watch.of(host).boot }
    if @is_open(host) { open.add(host) }
  }

  serving = @serving_members()
  is_same = boots == @goals.boots and open == @goals.open and serving == @goals.serving
  if is_same and not @goals.is_plan_stale { return }
  @goals.boots = boots
  @goals.open = open
  @goals.serving = serving
  @goals.may_stop.clear()
  @replan()
  @count_owned_slots()
  @goals.is_plan_stale = false
}

fn Scheduler.replan(edit self) {
  earlier = copy @goals.reserved
  var rescued = Set<ServiceId>(), is_first = true
  loop {
    @drop_reservations()
    if @plan_in_turns() and (is_first or not @reconsider(earlier, edit rescued)) { return }
    is_first = false
  }
}

// A second draft can leave a service in need with no host, by holding back the move that was to
// make room for it. If it would fit in the room of those that the first let go, it gets that room,
// and who may stop is decided afresh. That's done once for each. Returns false if nothing changes.
fn Scheduler.reconsider(edit self, earlier: Reservations, edit rescued: Set<ServiceId>) -> Bool {
  stranded = @layout.services.keys().filter(service => {
    @needs_host(service)
      and @need(service) != :healthy
      and not @goals.plan.has(service)
      and not @goals.held.has(service)
      and not rescued.has(service)
  })

  if stranded.is_empty() or @goals.may_stop.is_empty() { return false }

  reserved = replace(edit @goals.reserved, earlier)
  let_go = replace(edit @goals.may_stop, Set())
  @drop_reservations()
  draft = @draft(@goals.held)
  found = stranded.filter(service => draft.plan.has(service))
  if found.is_empty() {
    @goals.reserved = reserved
    @goals.may_stop = let_go
    return false
  }

  rescued.extend(found)
  @goals.plan = draft.plan
  @goals.reserved.latecomers = draft.latecomers
  true
}

// A plan, and who could stop for it if no group minded.
data Draft { plan: Map<ServiceId, HostId>, latecomers: Set<ServiceId>, choice: Choice }

fn Scheduler.draft(self, left_out: Set<ServiceId>) -> Draft {
  plan = @plan_around_owners(left_out)
  latecomers = @find_latecomers(plan)
  var choice = @choose_departures(plan, latecomers)
  choice.leaving.add_all(@overdue_services().difference(left_out))
  Draft { plan, latecomers, choice }
}

// If there's another draft in this tick, it takes those that are let go here to have stopped.
fn Scheduler.adopt(edit self, draft: Draft, denied: Set<ServiceId>) {
  @goals.plan = draft.plan
  @goals.reserved.latecomers = draft.latecomers
  leaving = draft.choice.leaving.difference(denied)
  @reserve(leaving, draft.choice.in_rings.difference(denied))
  @goals.may_stop.add_all(leaving)
}

fn Scheduler.is_usable(self, host: HostId) -> Bool {
  @watch.is_up(host) and not @goals.drained.has(host)
}

// A host that may still be turned off keeps its services, but gets no more.
fn Scheduler.is_open(self, host: HostId) -> Bool {
  @is_usable(host) and not @watch.may_be_turned_off(host)
}

fn Scheduler.may_stay_on(self, service: ServiceId, host: HostId) -> Bool {
  @is_usable(host) and @layout.allows(@wish(service), host)
}

fn Scheduler.may_go_to(self, service: ServiceId, host: HostId) -> Bool {
  @is_open(host) and @layout.allows(@wish(service), host)
}

// The plan's host for this service. It's checked again, since the plan may be out of date.
fn Scheduler.destination(self, service: ServiceId) -> HostId? {
  host = try @goals.plan.get(service)
  if @needs_host(service) and @may_go_to(service, host) { host } else { none }
}

pub fn Scheduler.active_host(self, service: ServiceId) -> HostId? {
  assignment = try @assignments.get(service)
  if assignment.is_active() { assignment.placement.host } else { none }
}

// Whether the service is wanted, and has no host or one that it shouldn't stay on.
fn Scheduler.needs_host(self, service: ServiceId) -> Bool {
  if @wish(service) == :stopped { return false }
  host = @active_host(service) else return true
  not @may_stay_on(service, host)
}

fn Scheduler.request(self, service: ServiceId, take candidates: Candidates) -> Request {
  counts_as_down = @is_sure_to_leave(service) or @is_overdue(service)
  Request {
    service,
    slots: @slots_needed(service),
    candidates,
    current: if counts_as_down { none } else { @active_host(service) },
    promised: @goals.plan.get(service),
    spacing: @layout.spacing(service),
    need: @need(service),
    is_in_ring: @goals.reserved.in_rings.has(service),
  }
}

// One that's about to be taken off its host counts as down.
fn Scheduler.need(self, service: ServiceId) -> Need {
  assignment = @assignments.get(service) else return :down
  is_down = not assignment.is_active() or @watch.has_ended(assignment.placement)
  if is_down or @goals.may_stop.has(service) or @is_overdue(service) { return :down }
  if not @watch.is_up(assignment.placement.host) {
    return if assignment.phase == :attaching { :down } else { :on_silent_host }
  }

  if @goals.reserved.in_rings.has(service) { :awaited } else { :healthy }
}

// Whether the slots that the service runs in can be promised, though it has no host in the plan. A
// ring that has begun keeps its claim on those of a member that's held back.
fn Scheduler.is_sure_to_leave(self, service: ServiceId) -> Bool {
  @goals.may_stop.has(service)
    or (@goals.reserved.in_rings.has(service) and @goals.serving.has(service))
}

fn Scheduler.rooms(self) -> Map<HostId, Room> {
  var rooms = Map<HostId, Room>()
  for id, host in @layout.hosts { rooms[id] = Room { zone: host.zone, free: host.slots } }
  for service, assignment in @assignments {
    host = assignment.placement.host
    slots = assignment.slots_on(host)
    may_stay =
      assignment.is_active() and @wish(service) != :stopped and not @is_sure_to_leave(service)
    if may_stay { rooms[host].free -= slots } else { rooms[host].clearing += slots }
  }

  rooms
}

fn Scheduler.is_serving(self, assignment: Assignment) -> Bool {
  assignment.phase == :running and @watch.is_up(assignment.placement.host)
}

fn Scheduler.slots_needed(self, service: ServiceId) -> Size { @layout.services[service].disks.size }

pub fn Scheduler.free_slots(self) -> Map<HostId, Int> {
  var free = Map<HostId, Int>()
  for id, host in @layout.hosts { free[id] = host.slots - @held_slots(id) }
  free
}

// Services that aren't serving have the first call on free slots, and a ring's latecomers the last.
fn Scheduler.choose_departures(
  self,
  plan: Map<ServiceId, HostId>,
  latecomers: Set<ServiceId>,
) -> Choice {
  var spare = @free_slots(), moves = List<Move>()
  for service, to in plan {
    slots = @slots_needed(service)
    if @assignments.get(service) is some(assignment)
        and @is_serving(assignment)
        and not @goals.may_stop.has(service)
        and not @is_overdue(service) {
      moves.push(Move {
        service,
        slots,
        from: assignment.placement.host,
        to,
        is_late: latecomers.has(service),
      })
    } else if not latecomers.has(service) {
      spare[to] -= slots
    }
  }

  moves.sort_by(move => move.is_late)
  departures.choose(moves, spare)
}

// A wanted service leaves only if it has somewhere to go, or is past a deadline. If it's serving,
// it also waits its turn.
fn Scheduler.should_leave(self, assignment: Assignment) -> Bool {
  service = assignment.placement.service
  if @wish(service) == :stopped { return true }
  (not @is_serving(assignment) or @goals.may_stop.has(service))
    and (@is_overdue(service) or (@destination(service) is some(host) and @is_apart(service, host)))
    and @can_spare(assignment)
}

fn Scheduler.note_wait(edit self, service: ServiceId, edit steps: List<Step>) {
  wait = @wait(service) else {
    _ = @goals.waits.swap_remove(service)
    return
  }

  if @goals.waits.put(service, wait) != wait { steps.push(:scheduler(:waits(service, wait))) }
}

pub fn Scheduler.wait(self, service: ServiceId) -> Wait? {
  if not @needs_host(service) { return none }
  if @assignments.get(service)?.phase is some(:stopping | :detaching | :force_detaching) {
    return none
  }

  if @goals.held.has(service) { return :for_group(@group_of(service)) }
  if @goals.plan.get(service) is some(host) { :for_slots(host) } else { :for_a_host }
}
