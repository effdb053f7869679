// Plans again whenever something has changed. The scheduler checks each stop and placement again,
// so no rule about disks or slots depends on a plan.
//
// A plan and its groups depend on each other: only a plan shows who could stop, and a member that's
// held back mustn't be in the plan. So planning is four loops, each inside the one before:
//
// 1. `replan` holds rounds until one is settled. A *round* lets go those that their groups can
//    spare, and holds back those that then can't be. After a *rescue*, the rounds begin again.
// 2. In a round, `draft_in_turns` makes *drafts* until it has asked about the right members.
// 3. For a draft, `plan_minding_debts` calls the planner until no debtor is in a creditor's way.
// 4. The planner gives out room, and takes some back for services in need (`planner.give_way`).
//
// Each of those functions says why its loop ends.
part of scheduler

// What a plan saw of the hosts and the groups. A change in any of it calls for a new plan.
data Outlook {
  boots: Map<HostId, Int> = Map(),          // the boot of each host that's up
  open: Set<HostId> = Set(),                // the hosts that can be given a service
  members: Map<ServiceId, Member> = Map(),  // the serving members of all groups, in listed order
}

// What a plan decided.
pub data Decisions {
  plan: Map<ServiceId, HostId> = Map(),  // where the services that need a new host will go
  may_stop: Set<ServiceId> = Set(),      // those that may stop now, though they're serving
  held_back: Set<ServiceId> = Set(),     // the members that have to move, and can't be spared
  partners: List<Set<ServiceId>> = [],   // members in one ring, who can't all be spared
  reserved: Reservations = Reservations {},
}

// Begins a tick: notices silent hosts, and plans again if anything has changed.
pub fn Scheduler.survey(edit self, edit steps: List<Step>) {
  claim every id: HostId { @watch.of(id).boot == (old @watch).of(id).boot }
  claim every id: HostId { @watch.of(id).silence <= (old @watch).of(id).silence + 1s }
  claim (@watch.listened else 0s) <= ((old @watch).listened else 0s) + 1s
  claim @watch.since_any_message == (old @watch).since_any_message + 1s

  @watch.pass_tick()
  for host, _ in @layout.hosts { @watch.count_silence(host, edit steps) }

  outlook = @current_outlook()
  if outlook == @outlook and not @is_plan_stale { return }
  @outlook = outlook
  @decided = @replan()
  @is_plan_stale = false
}

fn Scheduler.current_outlook(self) -> Outlook {
  var outlook = Outlook { members: @serving_members() }
  for host, _ in @layout.hosts {
    if @watch.is_up(host) { outlook.boots[host] = @watch.of(host).boot }
    if @is_open(host) { outlook.open.add(host) }
  }

  outlook
}

// The decisions so far. The scheduler keeps those of its last plan until these are final.
type Planning { scheduler: read Scheduler, decided: Decisions }

// A round is unsettled if its plan allows for a move that isn't to be made.
type Outcome = settled | unsettled

// The rounds end, since one is unsettled only if it lets go a service that no earlier one did, or
// takes a member out of a ring, and rings gain members only when a service is let go. Each service
// is rescued at most once.
fn Scheduler.replan(self) -> Decisions {
  var planning = Planning { scheduler: self, decided: Decisions { ..@decided, may_stop: Set() } }

  // A rescue mends what a later round has done, so a plan that takes one round gets none.
  if planning.hold_round() == :settled { return planning.decided }

  var rescued = Set<ServiceId>()
  loop {
    while planning.hold_round() == :unsettled {}
    rescue = planning.find_rescue(rescued) else return planning.decided
    rescued.extend(rescue.services)
    planning.decided = rescue.decided
  }
}

// Drafts a plan, lets go those in it that can be spared, and holds back those that then can't be.
fn Planning.hold_round(edit self) -> Outcome {
  @drop_reservations()
  allowance = @allowance()
  likely_rings = @likely_rings(allowance)
  var turns = Turns(allowance, likely_rings)
  (draft, denied) = @draft_in_turns(edit turns)

  // Unless this draft lets someone else go, the next would deny just the same services.
  could_deny_others =
    not denied.is_empty() and not denied.union(@decided.may_stop).has_all(draft.choice.leaving)
  @adopt(draft, denied)

  left = @allowance()
  @decided.partners =
    (turns.refused + unspared_partners(likely_rings, left)).map(members => Set.of(members))
  outcome = @hold_back(left)
  if could_deny_others { :unsettled } else { outcome }
}

// Returns a draft, and those in it that could stop but have to wait for others. It ends because
// each review that asks for another draft has called a mover or set one aside, each at most once.
fn Planning.draft_in_turns(self, edit turns: Turns) -> (Draft, Set<ServiceId>) {
  loop {
    draft = @draft(turns.left_out())
    if turns.review(draft.choice) is :accepted(denied) { return (draft, denied) }
  }
}

// Later rounds take those that are let go here to have stopped.
fn Planning.adopt(edit self, draft: Draft, denied: Set<ServiceId>) {
  @follow(draft)
  leaving = draft.choice.leaving.difference(denied)
  @reserve(leaving, draft.choice.in_rings.difference(denied))
  @decided.may_stop.add_all(leaving)
}

fn Planning.follow(edit self, draft: Draft) {
  @decided.plan = draft.plan
  @decided.reserved.latecomers = draft.latecomers
}

// Decisions that give these services a host, and in which nobody has been let go yet.
data Rescue { services: List<ServiceId>, decided: Decisions }

// A later round can leave a service in need with no host, by holding back the move that was to make
// room for it. If it would fit in the room of those that were let go, it gets that room, and who
// may stop is decided afresh.
fn Planning.find_rescue(self, already_rescued: Set<ServiceId>) -> Rescue? {
  stranded = @scheduler.layout.services.keys()
    .filter(service => @is_stranded(service) and not already_rescued.has(service))
  if stranded.is_empty() or @decided.may_stop.is_empty() { return none }

  // The trial goes back to the last plan's reservations, as if no round had let anyone go.
  var trial = Planning {
    scheduler: @scheduler,
    decided: Decisions { ..@decided, may_stop: Set(), reserved: @scheduler.decided.reserved },
  }

  trial.drop_reservations()
  draft = trial.draft(@decided.held_back)
  services = stranded.filter(service => draft.plan.has(service))
  if services.is_empty() { return none }

  trial.follow(draft)
  Rescue { services, decided: trial.decided }
}

fn Planning.is_stranded(self, service: ServiceId) -> Bool {
  @scheduler.needs_host(service)
    and @standing(service).need() != :healthy
    and not @decided.plan.has(service)
    and not @decided.held_back.has(service)
}
