// Holds back the moves that would leave a group with too few members running.
part of scheduler

fn Scheduler.group_of(self, member: ServiceId) -> GroupId {
  @layout.services[member].group else panic("it's a member")
}

fn Scheduler.counts_on(self, assignment: Assignment) -> Bool {
  Placement { service, host, .. } = assignment.placement
  @is_serving(assignment) and @wish(service) != :stopped and not @watch.may_be_turned_off(host)
}

// Whether the service's group has enough others, or else doesn't have a say.
fn Scheduler.can_spare(self, leaver: Assignment) -> Bool {
  claim if result { @may_lose(leaver) }

  service = leaver.placement.service
  group = @layout.services[service].group else return true
  if not @is_serving(leaver) { return true }

  var others = 0
  for _, assignment in @assignments {
    other = assignment.placement.service
    is_counted =
      other != service and @layout.services[other].group == group and @counts_on(assignment)
    others += if is_counted { 1 } else { 0 }
  }

  others >= @layout.groups[group].needs
}

data Member { group: GroupId, is_counted_on: Bool }

fn Scheduler.serving_members(self) -> Map<ServiceId, Member> {
  var serving = Map<ServiceId, Member>()
  if @layout.groups.is_empty() { return serving }
  for service, listed in @layout.services {
    if listed.group is some(group)
        and @assignments.get(service) is some(assignment)
        and @is_serving(assignment) {
      serving[service] = Member { group, is_counted_on: @counts_on(assignment) }
    }
  }

  serving
}

// What the groups can spare, once those that have been let go have stopped.
fn Planning.allowance(self) -> Allowance {
  var movers = Map<ServiceId, Mover>()
  var surplus = Map.of_pairs(@scheduler.layout.groups.map((id, group) => (id, 0 - group.needs)))
  for service, member in @scheduler.outlook.members {
    if @decided.may_stop.has(service) { continue }
    Member { group, is_counted_on } = member
    if is_counted_on { surplus[group] += 1 }
    if @scheduler.needs_host(service) {
      movers[service] = Mover {
        group,
        is_counted_on,
        is_in_ring: @decided.reserved.in_rings.has(service),
      }
    }
  }

  Allowance(movers, surplus)
}

// Holds back the movers that can't be spared. That unsettles a plan which counted on their moves.
fn Planning.hold_back(edit self, left: Allowance) -> Outcome {
  refused = Set.of(@decided.partners.flat_map(members => members.keys()))
  var outcome = Outcome.settled
  @decided.held_back.clear()
  for service, mover in left.movers {
    is_planned = @decided.plan.has(service)
    if not left.can_spare(service) {
      @decided.held_back.add(service)
      if is_planned { outcome = :unsettled }
    } else if mover.is_in_ring and not is_planned {
      // It can't finish its ring, so it mustn't keep its turn.
      _ = @decided.reserved.in_rings.swap_remove(service)
      outcome = :unsettled
    } else if refused.has(service) and not is_planned {
      @decided.held_back.add(service)
    }
  }

  outcome
}

// The rings that there would be if nobody were held back. No ring goes through a host that's
// drained.
fn Planning.likely_rings(self, allowance: Allowance) -> List<List<Move>> {
  is_possible = allowance.movers.any(
    (service, _) => @scheduler.is_open(@scheduler.assignments[service].placement.host)
  )
  if is_possible { @draft(Set()).choice.rings } else { [] }
}

// The members that their groups can't spare all at once, in each of these rings. Rings that share a
// host come as one, and are left out, since they may go one at a time.
fn unspared_partners(rings: [List<Move>], left: Allowance) -> List<List<ServiceId>> {
  rings
    .filter(ring => Set.of(ring.map(move => move.from)).size == ring.size)
    .flat_map(ring => left.excess(ring.map(move => move.service)))
}

// The other members that keep this one held back: those that aren't counted on, those that would
// stop with it, and those that go first.
pub fn Scheduler.uncounted(self, service: ServiceId, members: [ServiceId]) -> List<ServiceId> {
  in_rings = @decided.reserved.in_rings
  partners = @decided.partners.filter(ring => ring.has(service))
  members.filter(other => {
    is_counted = @assignments.get(other) is some(assignment) and @counts_on(assignment)
    goes_first =
      in_rings.has(other) and not in_rings.has(service) and not @decided.held_back.has(other)
    other != service and (not is_counted or goes_first or partners.any(ring => ring.has(other)))
  })
}
