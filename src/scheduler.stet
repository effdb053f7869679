// The placement controller. It leads each service through the phases of a placement, and only goes
// on when the last order is confirmed. A service has one placement at a time.
//
// It saves each change before it sends anything, so a crash costs it only the messages that it
// misses.
part scheduler_drafting
part scheduler_draining
part scheduler_goals
part scheduler_placing
part scheduler_planning
part scheduler_pooling
part scheduler_reserving
part scheduler_rules
part scheduler_sparing
part scheduler_spreading
part scheduler_waiting

import ./allowance { Allowance, Mover }
import ./candidates { Candidates, Pool }
import ./departures { Choice, Move }
import ./layout { Area, GroupId, HostId, Layout, ServiceId, Wish, ZoneId }
import ./owners { Owners, Stake }
import ./planner { Request, Room }
import ./protocol { DiskOrder, HostOrder, Message, Placement, PowerRequest }
import ./retry { Retry }
import ./standing { Footing, Standing }
import ./steps { Step }
import ./turns { Turns }
import ./watch { Watch }

pub type Phase = attaching | starting | running | stopping | detaching | force_detaching | released

pub data Assignment {
  placement: Placement,
  phase: Phase,
  retry: Retry,
  power_request: PowerRequest? = none,  // the last one that was sent because this stop timed out
}

// A placement holds its slots from before the first attach is sent until the last detach is
// confirmed, since at any time in between a disk may be attached.
pub fn Assignment.slots_on(self, host: HostId) -> Size {
  if @placement.host == host and @phase != :released { @placement.disk_count } else { 0 }
}

// Whether the service is running or on its way to that, as opposed to leaving or gone.
pub fn Assignment.is_active(self) -> Bool { @phase is :attaching | :starting | :running }

// The order that this phase is waiting on.
pub fn Assignment.order(self) -> Message? {
  placement = @placement
  match @phase {
    :attaching => :order_disks(DiskOrder { placement, action: :attach })
    :starting => :order_host(HostOrder { placement, action: :run })
    :stopping => :order_host(HostOrder { placement, action: :stop })
    :detaching => :order_disks(DiskOrder { placement, action: :detach })
    :force_detaching => :order_disks(DiskOrder { placement, action: :force_detach })
    :running | :released => none
  }
}

pub type Scheduler {
  pub readonly layout: Layout,
  pub readonly assignments: Map<ServiceId, Assignment> = Map(),
  pub readonly watch: Watch = Watch(),
  pub readonly goals: Goals = Goals {},
  pub readonly decided: Decisions = Decisions {},    // by the last plan
  pub readonly waits: Map<ServiceId, Wait> = Map(),  // as the trace last gave them
  outlook: Outlook = Outlook {},                     // when the last plan was made
  is_plan_stale: Bool = false,                       // A goal or a phase has changed since.
  held_slot_counts: Map<HostId, Int> = Map(),        // how many slots the assignments hold
}
  claim every id: HostId {
    (@held_slot_counts.get(id) else 0) == slots_held(@assignments, id)
  }
  // No host's slots are overbooked, counting every placement that hasn't been released.
  claim every id, host in @layout.hosts { slots_held(@assignments, id) <= host.slots }
  // A placement covers all of its service's disks, and each of them can attach to its host.
  claim every service, assignment in @assignments {
    assignment.placement.service == service and suits(@layout, assignment.placement)
  }
  // A service is placed only where the operator wants it at that moment, and never on a host that's
  // drained, silent or off, or that may still be turned off.
  claim every method {
    every service, assignment in @assignments {
      (old @assignments).get(service)?.placement == assignment.placement
        or (old self).welcomes(service, assignment.placement.host)
    }
  }
  // A service that's where it's wanted is left alone, and any other stays until it has somewhere
  // to go or its host's deadline has been reached.
  claim every method {
    every service, assignment in old @assignments {
      if is_coming_or_there(assignment.phase) and not @keeps(service, assignment.placement) {
        (old self).may_end(assignment)
      }
    }
  }
  // No move or drain stops a serving member unless as many others are counted on as its group
  // needs.
  claim every method {
    every service, assignment in old @assignments {
      if not @keeps(service, assignment.placement) { (old self).may_lose(assignment) }
    }
  }
  // Two members of a spread group never have placements on one host, or in one zone if it's spread
  // by zone.
  claim every service, assignment in @assignments {
    assignment.phase == :released or @is_clear_of_others(service, assignment.placement.host)
  }
  // A host's silence is counted only by `survey`, a second at a time.
  claim every method except [survey] {
    every id: HostId {
      @watch.of(id).silence <= max((old @watch).of(id).silence, 0s)
    }
  }
  // So is the time for which it has listened, and only a message ends a spell of hearing nobody.
  claim every method except [survey] {
    (@watch.listened else 0s) <= max((old @watch).listened else 0s, 0s)
  }
  claim every method except [receive] {
    @watch.since_any_message >= (old @watch).since_any_message
      and (@watch.listened is none or (old @watch).listened is not none)
  }
  // A stop's timer starts only when the stop is sent. The two methods that can send one claim that
  // with `is_timed`.
  claim every method except [reconcile, due_order] {
    every id: ServiceId {
      @sent_stop(id) is none or @sent_stop(id) == (old self).sent_stop(id)
    }
  }
  // Only the operator changes what's wanted, and nobody changes the layout.
  claim every method except [instruct] {
    identical(@goals.wishes, old @goals.wishes) and identical(@goals.drained, old @goals.drained)
  }
  claim every method { identical(@layout, old @layout) }
  // Only the operator sets a deadline, and only `reach_deadlines` finds that one has come.
  claim every method except [instruct] { identical(@goals.deadlines, old @goals.deadlines) }
  claim every method except [instruct, reach_deadlines] {
    identical(@goals.overdue, old @goals.overdue)
  }
  // A host is overdue only while it has a deadline, and has one only while it's drained.
  claim every host in @goals.overdue { @goals.deadlines.has(host) }
  claim every host, _ in @goals.deadlines { @goals.drained.has(host) }

pub spec fn slots_held(assignments: Map<ServiceId, Assignment>, host: HostId) -> Int {
  assignments.values().sum(assignment => assignment.slots_on(host))
}

pub spec fn suits(given: Layout, placement: Placement) -> Bool {
  given.services.get(placement.service) is some(service)
    and given.hosts.get(placement.host) is some(host)
    and placement.disk_count == service.disks.size
    and every disk in service.disks { disk.zones.has(host.zone) }
}

pub fn Scheduler.new(take layout: Layout) -> Scheduler { Scheduler { layout } }

pub fn Scheduler.crash(edit self) {
  claim @watch.listened is none

  @watch.stop_listening()
}

pub fn Scheduler.receive(edit self, message: Message, edit steps: List<Step>) {
  // It learns of a boot's end only by being told.
  claim every host: HostId {
    boot = @watch.of(host).boot
    boot == (old @watch).of(host).boot
      or (boot > (old @watch).of(host).boot and announces(message, host, boot))
  }

  // A heartbeat ends a host's silence, unless it's from a boot that's over.
  claim if message is :heartbeat(host, boot) and boot >= (old @watch).of(host).boot {
    @watch.of(host).health == :up and @watch.of(host).silence == 0s
  }

  // The first message after a crash, or after 15s without one, starts the time of listening again.
  claim if (old @watch).listened is none or (old @watch).since_any_message >= 15s {
    @watch.listened == 0s
  }

  // Only the reply to a service's current order moves it on.
  claim every service: ServiceId {
    @stage(service) == (old self).stage(service)
      or is_answered((old self).stage(service), @stage(service), message)
  }

  @watch.hear_anyone()
  match message {
    :heartbeat(host, boot) => @watch.hear_heartbeat(host, boot, edit steps)
    :powered_off(host, boot) => @watch.hear_powered_off(host, boot, edit steps)
    :kept_on(request) => @watch.hear_kept_on(request, edit steps)
    :disks_done(order) if @awaits(order.placement.service, :order_disks(order)) => {
      next: Phase = if order.action == :attach { :starting } else { :released }
      @enter(order.placement, next, edit steps)
    }
    :host_done(order) if @awaits(order.placement.service, :order_host(order)) => {
      next: Phase = if order.action == :run { :running } else { :detaching }
      @enter(order.placement, next, edit steps)
    }
    else => {}
  }
}

fn Scheduler.awaits(self, service: ServiceId, order: Message) -> Bool {
  @assignments.get(service) is some(assignment) and assignment.order() == order
}

spec fn Scheduler.holds_slots(self, placement: Placement) -> Bool {
  @assignments.get(placement.service) is some(assignment)
    and assignment.placement == placement
    and assignment.phase != :released
}

spec fn Scheduler.has_room_for(self, placement: Placement) -> Bool {
  @layout.hosts.get(placement.host) is some(host)
    and slots_held(@assignments, placement.host) + placement.disk_count <= host.slots
}

fn Scheduler.enter(edit self, placement: Placement, phase: Phase, edit steps: List<Step>) {
  proved require suits(@layout, placement)
  proved require @holds_slots(placement)
    or (@has_room_for(placement) and @welcomes(placement.service, placement.host))
  proved require if @assignments.get(placement.service) is some(current) {
    not is_coming_or_there(current.phase)
      or (current.placement == placement and is_coming_or_there(phase))
      or (@may_end(current) and @may_lose(current))
  }

  assignment = Assignment { placement, phase, retry: Retry() }
  if @assignments.put(placement.service, assignment) is some(last) {
    @held_slot_counts.get_or_insert(last.placement.host, 0) -= last.slots_on(last.placement.host)
  }

  @held_slot_counts.get_or_insert(placement.host, 0) += assignment.slots_on(placement.host)
  @is_plan_stale = true
  steps.push(:scheduler(:entered(placement, phase)))
}

// Decides what's next for this service, and returns the order that's due, if one is.
pub fn Scheduler.reconcile(
  edit self,
  service: ServiceId,
  now: Duration,
  edit steps: List<Step>,
) -> Message? {
  claim every other: ServiceId {
    @stage(other) == (old self).stage(other)
      or is_decided((old self).stage(other), @stage(other), @watch)
  }

  claim every id: HostId { @watch.of(id).boot == (old @watch).of(id).boot }

  claim if result is some(message) { @may_send(message) }
  claim if result is some(:power_off(request)) { (old self).may_turn_off(service, request, now) }

  claim every id: ServiceId {
    is_timed((old self).sent_stop(id), @sent_stop(id), result, now)
  }

  if @assignments.get(service) is some(assignment) and assignment.phase != :released {
    if @interruption(assignment) is some(phase) { @enter(assignment.placement, phase, edit steps) }
  } else {
    @place(service, edit steps)
  }

  @note_wait(service, edit steps)
  @due_order(service, now, edit steps)
}

// The phase to go to without waiting for a reply, if this placement has to end.
fn Scheduler.interruption(self, assignment: Assignment) -> Phase? {
  placement = assignment.placement
  match assignment.phase {
    // The host was never told to mount anything, so it needn't be asked.
    :attaching if not @watch.is_live(placement) or @should_leave(assignment) => :detaching
    :starting | :running | :stopping if @watch.has_ended(placement) => :force_detaching
    :starting | :running if @should_leave(assignment) => :stopping
    else => none
  }
}

fn Scheduler.place(edit self, service: ServiceId, edit steps: List<Step>) {
  proved require @assignments.get(service)?.phase is none | some(:released)

  host = @destination(service) else return
  free = @layout.hosts[host].slots - @held_slots(host)
  if not @can_attach(service, host, free) { return }
  if not @spares_reservations(service, host, free) { return }
  if not @is_apart(service, host) { return }

  placement = Placement {
    service,
    number: (@assignments.get(service)?.placement.number else 0) + 1,
    host,
    boot: @watch.of(host).boot,
    disk_count: @layout.services[service].disks.size,
  }

  @enter(placement, :attaching, edit steps)
  @use_reservation(service)
}

// Whether all of the service's disks could attach to this host now.
fn Scheduler.can_attach(self, service: ServiceId, host: HostId, free: Int) -> Bool {
  needs = @layout.services[service]
  needs.can_attach_in(@layout.hosts[host].zone) and needs.disks.size <= free
}

fn Scheduler.held_slots(self, host: HostId) -> Int {
  claim result == slots_held(@assignments, host)

  @held_slot_counts.get(host) else 0
}

fn Scheduler.due_order(
  edit self,
  service: ServiceId,
  now: Duration,
  edit steps: List<Step>,
) -> Message? {
  claim every other: ServiceId { @stage(other) == (old self).stage(other) }
  claim if result is some(message) { @may_send(message) }
  claim if result is some(:power_off(request)) { (old self).may_turn_off(service, request, now) }

  claim every id: ServiceId {
    is_timed((old self).sent_stop(id), @sent_stop(id), result, now)
  }

  edit assignment = @assignments.get(service) else return none
  order = try assignment.order()
  if try assignment.retry.attempt(now) == :first { return order }

  placement = assignment.placement
  if assignment.phase == :stopping and @watch.ask_power_off(placement) is some(request) {
    assignment.power_request = request
    steps.push(:scheduler(:asked_power_off(placement)))
    return :power_off(request)
  }

  steps.push(:scheduler(:timed_out(placement, assignment.phase)))
  order
}

// Returns the message that takes back a request to turn this host off, if one is due.
pub fn Scheduler.take_back(
  edit self,
  host: HostId,
  now: Duration,
  edit steps: List<Step>,
) -> Message? {
  request = try @watch.due_take_back(host, now)
  steps.push(:scheduler(:took_back(host)))
  :keep_on(request)
}
