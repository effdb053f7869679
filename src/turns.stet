// Decides which of a group's movers the planner is asked about. One that's held back may keep
// nothing from anyone, so it mustn't be in the plan, but only a plan shows who could stop. So the
// movers are called in order, as many as can be spared, and more are called for each that turns out
// not to go.
import ./allowance { Allowance }
import ./departures { Choice }
import ./layout { GroupId, ServiceId }

// Each call costs a plan. So a group with many stuck movers calls one more for every this many.
const batch_ratio = 4

pub type Turns {
  allowance: Allowance,
  line: List<ServiceId>,  // the movers that haven't been called
  called: Map<GroupId, Int> = Map(),
}

pub fn Turns.new(take allowance: Allowance) -> Turns {
  var turns = Turns { line: allowance.movers.keys(), allowance }
  _ = turns.call_more(copy turns.allowance)
  turns
}

// The movers that the next plan has to leave where they are.
pub fn Turns.left_out(self) -> Set<ServiceId> { Set.of(@line) }

// Takes in who could stop by the latest plan. Returns those that may, or none if it needs a new
// plan.
pub fn Turns.review(edit self, take choice: Choice) -> Choice? {
  var left = copy @allowance
  for service in choice.leaving.keys().sorted_by(service => Int(service)) {
    if not left.spend(service) { choice.leaving.retain(other => other != service) }
  }

  if @call_more(left) { none } else { choice }
}

// Calls as many as the allowance has left. Returns false if there are none to call.
fn Turns.call_more(edit self, left: Allowance) -> Bool {
  var unspent = copy left, extra = copy @called, uncalled = List<ServiceId>()
  for service in @line {
    group = left.movers[service].group
    if not unspent.spend(service) {
      if not left.can_spare(service) or (extra.get(group) else 0) < batch_ratio {
        uncalled.push(service)
        continue
      }

      extra[group] -= batch_ratio
    }

    @called.increment(group)
  }

  has_called = uncalled.size < @line.size
  @line = uncalled
  has_called
}
