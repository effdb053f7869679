// Plans again whenever something has changed.
part of scheduler

// What a plan saw of the hosts and the groups. A change in any of it calls for a new plan.
data Outlook {
  boots: Map<HostId, Int> = Map(),          // the boot of each host that's up
  open: Set<HostId> = Set(),                // the hosts that can be given a service
  members: Map<ServiceId, Member> = Map(),  // the serving members of all groups, in listed order
}

// What a plan decided.
pub data Decisions {
  plan: Map<ServiceId, HostId> = Map(),  // where the services that need a new host will go
  may_stop: Set<ServiceId> = Set(),      // those that may stop now, though they're serving
  held_back: Set<ServiceId> = Set(),     // the members that have to move, and can't be spared
  partners: List<Set<ServiceId>> = [],   // members in one ring, who can't all be spared
  reserved: Reservations = Reservations {},
}

// Begins a tick: notices silent hosts, and plans again if anything has changed.
pub fn Scheduler.survey(edit self, edit steps: List<Step>) {
  claim every id: HostId { @watch.of(id).boot == (old @watch).of(id).boot }
  claim every id: HostId { @watch.of(id).silence <= (old @watch).of(id).silence + 1s }
  claim (@watch.listened else 0s) <= ((old @watch).listened else 0s) + 1s
  claim @watch.since_any_message == (old @watch).since_any_message + 1s

  @watch.pass_tick()
  for host, _ in @layout.hosts { @watch.count_silence(host, edit steps) }

  outlook = @current_outlook()
  if outlook == @outlook and not @is_plan_stale { return }
  @outlook = outlook
  @decided.may_stop.clear()
  @replan()
  @is_plan_stale = false
}

fn Scheduler.current_outlook(self) -> Outlook {
  var outlook = Outlook { members: @serving_members() }
  for host, _ in @layout.hosts {
    if @watch.is_up(host) { outlook.boots[host] = @watch.of(host).boot }
    if @is_open(host) { outlook.open.add(host) }
  }

  outlook
}

fn Scheduler.replan(edit self) {
  earlier = copy @decided.reserved
  var rescued = Set<ServiceId>(), is_first = true
  loop {
    @drop_reservations()
    if @plan_in_turns() and (is_first or not @reconsider(earlier, edit rescued)) { return }
    is_first = false
  }
}

// A second draft can leave a service in need with no host, by holding back the move that was to
// make room for it. If it would fit in the room of those that the first let go, it gets that room,
// and who may stop is decided afresh. That's done once for each. Returns false if nothing changes.
fn Scheduler.reconsider(edit self, earlier: Reservations, edit rescued: Set<ServiceId>) -> Bool {
  stranded = @layout.services.keys().filter(service => {
    @needs_host(service)
      and @need(service) != :healthy
      and not @decided.plan.has(service)
      and not @decided.held_back.has(service)
      and not rescued.has(service)
  })

  if stranded.is_empty() or @decided.may_stop.is_empty() { return false }

  reserved = replace(edit @decided.reserved, earlier)
  let_go = replace(edit @decided.may_stop, Set())
  @drop_reservations()
  draft = @draft(@decided.held_back)
  found = stranded.filter(service => draft.plan.has(service))
  if found.is_empty() {
    @decided.reserved = reserved
    @decided.may_stop = let_go
    return false
  }

  rescued.extend(found)
  @decided.plan = draft.plan
  @decided.reserved.latecomers = draft.latecomers
  true
}

// If there's another draft in this tick, it takes those that are let go here to have stopped.
fn Scheduler.adopt(edit self, draft: Draft, denied: Set<ServiceId>) {
  @decided.plan = draft.plan
  @decided.reserved.latecomers = draft.latecomers
  leaving = draft.choice.leaving.difference(denied)
  @reserve(leaving, draft.choice.in_rings.difference(denied))
  @decided.may_stop.add_all(leaving)
}
