// Where a service may be, and when it should leave.
part of scheduler

fn Scheduler.is_usable(self, host: HostId) -> Bool {
  @watch.is_up(host) and not @goals.drained.has(host)
}

// A host that may still be turned off keeps its services, but gets no more.
fn Scheduler.is_open(self, host: HostId) -> Bool {
  @is_usable(host) and not @watch.may_be_turned_off(host)
}

fn Scheduler.may_go_to(self, service: ServiceId, host: HostId) -> Bool {
  @is_open(host) and @layout.allows(@wish(service), host)
}

// The plan's host for this service. It's checked again, since the plan may be out of date.
fn Scheduler.destination(self, service: ServiceId) -> HostId? {
  host = try @decided.plan.get(service)
  if @still_seeks(service, host) { host } else { none }
}

// Whether a host that was chosen for the service is still of use to it.
fn Scheduler.still_seeks(self, service: ServiceId, host: HostId) -> Bool {
  @needs_host(service) and @may_go_to(service, host)
}

pub fn Scheduler.active_host(self, service: ServiceId) -> HostId? {
  assignment = try @assignments.get(service)
  if assignment.is_active() { assignment.placement.host } else { none }
}

// Whether the service is wanted, and has no host or one that it shouldn't stay on.
fn Scheduler.needs_host(self, service: ServiceId) -> Bool {
  wish = @wish(service)
  if wish == :stopped { return false }
  host = @active_host(service) else return true
  not (@is_usable(host) and @layout.allows(wish, host))
}

fn Scheduler.is_serving(self, assignment: Assignment) -> Bool {
  assignment.phase == :running and @watch.is_live(assignment.placement)
}

fn Scheduler.slots_needed(self, service: ServiceId) -> Size { @layout.services[service].disks.size }

pub fn Scheduler.free_slots(self) -> Map<HostId, Int> {
  var free = Map<HostId, Int>()
  for id, host in @layout.hosts { free[id] = host.slots - @held_slots(id) }
  free
}

// A wanted service leaves only if it has somewhere to go, or is past a deadline. If it's serving,
// it also waits its turn.
fn Scheduler.should_leave(self, assignment: Assignment) -> Bool {
  service = assignment.placement.service
  if @wish(service) == :stopped { return true }
  (not @is_serving(assignment) or @decided.may_stop.has(service))
    and (@is_overdue(service) or (@destination(service) is some(host) and @is_apart(service, host)))
    and @can_spare(assignment)
}
