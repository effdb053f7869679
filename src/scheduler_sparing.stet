// Holds back the moves that would leave a group with too few members running.
part of scheduler

// Unlike other services, a member stops serving as soon as its host is known to have rebooted.
fn Scheduler.is_serving_member(self, assignment: Assignment) -> Bool {
  @is_serving(assignment) and not @watch.has_ended(assignment.placement)
}

fn Scheduler.counts_on(self, assignment: Assignment) -> Bool {
  Placement { service, host, .. } = assignment.placement
  @is_serving_member(assignment)
    and @wish(service) != :stopped
    and not @watch.may_be_turned_off(host)
}

// Whether the service's group has enough others, or else doesn't have a say.
fn Scheduler.can_spare(self, leaver: Assignment) -> Bool {
  service = leaver.placement.service
  group = @layout.services[service].group else return true
  if not @is_serving_member(leaver) { return true }

  var others = 0
  for other, assignment in @assignments {
    if other != service and @layout.services[other].group == group and @counts_on(assignment) {
      others += 1
    }
  }

  others >= @layout.groups[group].needs
}

// The serving members of all groups, in listed order, and whether each is counted on.
fn Scheduler.serving_members(self) -> Map<ServiceId, Bool> {
  var serving = Map<ServiceId, Bool>()
  if @layout.groups.is_empty() { return serving }
  for service, listed in @layout.services {
    if listed.group is not none
        and @assignments.get(service) is some(assignment)
        and @is_serving_member(assignment) {
      serving[service] = @counts_on(assignment)
    }
  }

  serving
}

// What the groups can spare, once those that have been let go have stopped.
fn Scheduler.allowance(self) -> Allowance {
  var movers = Map<ServiceId, Mover>()
  var surplus = Map.of_pairs(@layout.groups.map((id, group) => (id, 0 - group.needs)))
  for service, is_counted in @goals.serving {
    if @goals.may_stop.has(service) { continue }
    group = @layout.services[service].group else panic("it's a member")
    if is_counted { surplus[group] += 1 }
    if @needs_host(service) { movers[service] = Mover { group, is_counted } }
  }

  Allowance(movers, surplus)
}

// Makes a plan, lets go those that can be spared, and holds back those that then can't. Returns
// false if it has to be called again, because the plan keeps room for a move that isn't to be made.
fn Scheduler.plan_in_turns(edit self) -> Bool {
  var turns = Turns(@allowance())
  loop {
    draft = @draft(turns.left_out())
    choice = turns.review(draft.choice) else continue
    @adopt(draft, choice)
    break
  }

  left = @allowance()
  @goals.held = Set.of(left.movers.keys().filter(service => not left.can_spare(service)))
  not @goals.held.any(service => @goals.plan.has(service))
}

// The other members that keep this one held back.
pub fn Scheduler.uncounted(self, service: ServiceId, members: [ServiceId]) -> List<ServiceId> {
  members.filter(other => {
    other != service
      and not (@assignments.get(other) is some(assignment) and @counts_on(assignment))
  })
}
