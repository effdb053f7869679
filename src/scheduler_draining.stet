// A drain's deadline, after which the host's services don't wait for somewhere to go.
part of scheduler

// Replaces the host's deadline, even if it has been reached.
fn Goals.set_deadline(edit self, host: HostId, deadline: Duration?) {
  _ = @overdue.swap_remove(host)
  if deadline is some(time) { @deadlines[host] = time } else { _ = @deadlines.swap_remove(host) }
}

spec fn Scheduler.is_deadline_due(self, host: HostId, now: Duration) -> Bool {
  @layout.hosts.has(host) and @goals.deadlines.get(host) is some(deadline) and deadline <= now
}

// Reaches each deadline that has come, including any that passed while the scheduler was down.
pub fn Scheduler.reach_deadlines(edit self, now: Duration, edit steps: List<Step>) {
  claim every id: HostId {
    @goals.overdue.has(id) == ((old @goals).overdue.has(id) or @is_deadline_due(id, now))
  }

  if @goals.deadlines.is_empty() { return }
  for host, _ in @layout.hosts {
    deadline = @goals.deadlines.get(host) else continue
    if now < deadline or @goals.overdue.has(host) { continue }
    @goals.overdue.add(host)
    @is_plan_stale = true
    steps.push(:scheduler(:reached_deadline(host)))
  }
}

// Whether the service is still on a host whose deadline has been reached.
fn Scheduler.is_overdue(self, service: ServiceId) -> Bool {
  @active_host(service) is some(host) and @goals.overdue.has(host)
}

fn Scheduler.overdue_services(self) -> Set<ServiceId> {
  if @goals.overdue.is_empty() { return Set() }
  Set.of(@assignments.keys().filter(service => @is_overdue(service)))
}
