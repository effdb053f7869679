// Checks who gets room that's scarce. It reads the scheduler's record and the hosts that it has
// chosen, and calls nothing that chooses them.
import ./layout { HostId, ServiceId }
import ./scenario
import ./scheduler { Scheduler }
import ./simulation { Simulation }

// The scheduler, before and after a second.
type Second { before: read Scheduler, controller: read Scheduler }

// Runs a scenario, and checks each second in which the scheduler is up and something happens.
pub fn expect_fair_shares(text: Str, seed: Int, until: Duration) {
  var run = Simulation(scenario.parse(text), seed)
  while run.now < until {
    before = copy run.cluster.scheduler
    if run.advance().is_empty() or run.trouble(:scheduler) is some(:down) { continue }
    second = Second { before, controller: run.cluster.scheduler }
    expect second.passed_over().map(fault => "with seed {seed}, at {run.now}: {fault}") is none
  }
}

// A service that's down is without a host only if it would be even if no healthy one were moved.
fn Second.passed_over(self) -> Text? {
  layout = @controller.layout
  for service, needs in layout.services {
    if not @is_down(service) or @controller.goals.plan.has(service) { continue }
    for host, listed in layout.hosts {
      if @would_do(service, host) and @room(host) >= needs.disks.size {
        return "{needs.name} would fit on {listed.name}"
      }
    }
  }

  none
}

// The host that the service has, or had until this second's move or fault.
fn Second.home(self, service: ServiceId) -> HostId? {
  if @controller.wish(service) == :stopped { return none }
  if @controller.active_host(service) is some(host) { return host }
  host = try @before.active_host(service)
  if @controller.goals.overdue.has(host) { none } else { host }
}

// One that's lost in a reboot, on a host that would still do, looks for another from the next
// second.
fn Second.is_down(self, service: ServiceId) -> Bool {
  host = @home(service) else return true
  @controller.watch.has_ended(@controller.assignments[service].placement)
    and not @is_welcome(service, host)
}

fn Second.is_healthy(self, service: ServiceId) -> Bool {
  @home(service) is some(host) and @controller.watch.is_up(host) and not @is_down(service)
}

// Those that are going somewhere, and needn't give way.
fn Second.rightful_moves(self) -> Map<ServiceId, HostId> {
  var moves = copy @controller.goals.plan
  moves.retain(
    (service, host) => @home(service) != host
      and (@before.goals.reserved.in_rings.has(service) or not @is_healthy(service))
  )
  moves
}

fn Second.is_welcome(self, service: ServiceId, host: HostId) -> Bool {
  Scheduler { layout, goals, watch, .. } = @controller
  layout.allows(@controller.wish(service), host)
    and layout.services[service].can_attach_in(layout.hosts[host].zone)
    and not goals.drained.has(host)
    and watch.is_up(host)
}

// Whether the service could go to this host, if it had room.
fn Second.would_do(self, service: ServiceId, host: HostId) -> Bool {
  if not @is_welcome(service, host) or @controller.watch.may_be_turned_off(host) { return false }
  layout = @controller.layout
  area = layout.area(service, host) else return true
  placed = @controller.assignments.filter_map(
    (other, assignment) => if assignment.phase == :released {
      none
    } else {
      (other, assignment.placement.host)
    }
  )
  (placed + @rightful_moves().map((other, to) => (other, to))).all(
    ((other, at)) => other == service or layout.area(other, at) != area
  )
}

// The slots that the host would come to have if no healthy service moved, except to finish a ring.
fn Second.room(self, host: HostId) -> Int {
  moves = @rightful_moves()
  var room: Int = @controller.layout.hosts[host].slots
  for service, needs in @controller.layout.services {
    if @home(service) == host or moves.get(service) == host { room -= needs.disks.size }
  }

  room
}
