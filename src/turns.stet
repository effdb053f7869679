// Decides which of a group's movers the planner is asked about. One that's held back may keep
// nothing from anyone, so it mustn't be in the plan, but only a plan shows who could stop. So the
// movers are called in order, as many as can be spared, and more are called for each that turns out
// not to go.
import ./allowance { Allowance }
import ./departures { Choice, Move }
import ./layout { GroupId, ServiceId }

// Each try costs a plan. So where many of a group's movers are stuck, they're called, or set aside,
// one for every this many.
const batch_ratio = 4

pub type Turns {
  allowance: Allowance,
  line: List<ServiceId>,  // the movers that haven't been called
  called: Map<GroupId, Int> = Map(),
  set_aside: Set<ServiceId> = Set(),
  // For each ring that a group couldn't spare, its members in that ring.
  pub readonly refused: List<List<ServiceId>> = [],
}

// Members of rings that have begun are called first, and then those of the likely ones.
pub fn Turns.new(take allowance: Allowance, likely_rings: [List<Move>]) -> Turns {
  var line = Set.of(allowance.movers.keys().filter(service => allowance.movers[service].is_in_ring))
  for ring in in_order(likely_rings) {
    line.extend(ring.filter(service => allowance.movers.has(service)))
  }

  line.extend(allowance.movers.keys())

  var turns = Turns { line: line.keys(), allowance }
  _ = turns.call_more(copy turns.allowance)
  turns
}

// The services in each ring, and the rings themselves, in listed order.
fn in_order(rings: [List<Move>]) -> List<List<ServiceId>> {
  rings
    .map(ring => ring.map(move => move.service).sorted_by(service => Int(service)))
    .sorted_by(ring => Int(ring[0]))
}

// The movers that the next plan has to leave where they are.
pub fn Turns.left_out(self) -> Set<ServiceId> { Set.of(@line).union(@set_aside) }

// A plan that's accepted may still have services that could stop, but have to wait for others.
pub type Review = accepted(denied: Set<ServiceId>) | needs_new_plan

// Takes in who could stop by the latest plan.
pub fn Turns.review(edit self, choice: Choice) -> Review {
  // A ring with no newcomer to set aside is denied below, until its group can spare it.
  rings = in_order(choice.rings)
  refused = rings
    .flat_map(ring => @allowance.excess(ring))
    .filter(members => not @newcomers(members).is_empty())
  if not refused.is_empty() {
    for members in refused { @refuse(members) }
    return :needs_new_plan
  }

  alone = @allowance.movers.keys()
    .filter(service => choice.leaving.has(service) and not choice.in_rings.has(service))
  var left = copy @allowance, denied = Set<ServiceId>()
  for ring in rings {
    if choice.in_rings.has(ring[0]) and not left.spend(ring) { denied.extend(ring) }
  }

  for service in alone {
    if not left.spend([service]) { denied.add(service) }
  }

  if @call_more(left) { :needs_new_plan } else { :accepted(denied) }
}

// Only some are set aside, since the rest may then find a ring that can be spared.
fn Turns.refuse(edit self, members: [ServiceId]) {
  @refused.push(copy members)
  newcomers = @newcomers(members)
  @set_aside.extend(newcomers[..newcomers.size.ceil_div(batch_ratio)])
}

// A member of a ring that has begun keeps its turn, so only the others can be set aside.
fn Turns.newcomers(self, members: [ServiceId]) -> List<ServiceId> {
  members.filter(service => not @allowance.movers[service].is_in_ring)
}

// Calls as many as the allowance has left. Returns false if there are none to call.
fn Turns.call_more(edit self, left: Allowance) -> Bool {
  var unspent = copy left, extra = copy @called, uncalled = List<ServiceId>()
  for service in @line {
    group = left.movers[service].group
    if not unspent.spend([service]) {
      if not left.can_spare(service) or (extra.get(group) else 0) < batch_ratio {
        uncalled.push(service)
        continue
      }

      extra[group] -= batch_ratio
    }

    @called.increment(group)
  }

  has_called = uncalled.size < @line.size
  @line = uncalled
  has_called
}
