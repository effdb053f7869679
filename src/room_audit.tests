// Checks who gets room that's scarce. It reads the scheduler's record and the hosts that it has
// chosen, and calls nothing that chooses them.
import ./layout { HostId, ServiceId }
import ./runs { start }
import ./scheduler { Assignment, Scheduler }

// The scheduler, before and after a second.
type Second { before: read Scheduler, controller: read Scheduler }

// Runs a scenario, and checks each second in which the scheduler is up and something happens.
pub fn expect_fair_shares(text: Str, seed: Int, until: Duration) {
  var run = start(text, seed)
  while run.now < until {
    before = copy run.cluster.scheduler
    if run.advance().is_empty() or run.trouble(:scheduler) is some(:down) { continue }
    second = Second { before, controller: run.cluster.scheduler }
    expect (second.passed_over() else second.robbed()).map(
      fault => "with seed {seed}, at {run.now}: {fault}"
    ) is none
  }
}

// A service in need is without a host only if it would be even if none that comes after it moved.
fn Second.passed_over(self) -> Text? {
  layout = @controller.layout
  for service, needs in layout.services {
    if @rank(service) == healthy or @controller.decided.plan.has(service) { continue }
    for host, listed in layout.hosts {
      if @would_do(service, host) and @room(service, host) >= needs.disks.size {
        return "{needs.name} would fit on {listed.name}"
      }
    }
  }

  none
}

// A service that has stopped for a ring doesn't lose its host while healthy ones get the slots that
// the ring leaves there.
fn Second.robbed(self) -> Text? {
  Scheduler { layout, decided, .. } = @controller
  in_rings = @before.decided.reserved.in_rings
  for service in in_rings {
    host = @before.decided.plan.get(service) else continue
    if @home(service) is not none or decided.plan.has(service) { continue }
    if not @would_do(service, host) { continue }

    var room: Int = layout.hosts[host].slots
    for other, needs in layout.services {
      destination = decided.plan.get(other)
      takes_room = if @home(other) == host {
        not in_rings.has(other) or (destination else host) == host
      } else {
        destination == host and @rank(other) != healthy
      }

      if takes_room { room -= needs.disks.size }
    }

    if room >= layout.services[service].disks.size {
      return "{layout.service_name(service)} has lost {layout.host_name(host)}"
    }
  }

  none
}

// The host that the service has, or had until this second's move or fault.
fn Second.home(self, service: ServiceId) -> HostId? {
  if @controller.wish(service) == :stopped { return none }
  if @controller.active_host(service) is some(host) { return host }
  host = try @before.active_host(service)
  if @controller.goals.overdue.has(host) { none } else { host }
}

// A service that's down goes first, then one on a silent host, and then a healthy one.
const down = 0
const on_silent_host = 1
const healthy = 2

// One that's lost in a reboot, on a host that would still do, looks for another from the next
// second.
fn Second.rank(self, service: ServiceId) -> Int {
  host = @home(service) else return down
  Assignment { placement, phase, .. } = @controller.assignments[service]
  if @is_welcome(service, host) { return healthy }
  if @controller.watch.has_ended(placement) { return down }
  if @controller.watch.is_up(host) { return healthy }
  if phase == :detaching { down } else { on_silent_host }
}

// Those that are going somewhere, and needn't give way to this service.
fn Second.moves_before(self, service: ServiceId) -> Map<ServiceId, HostId> {
  var moves = copy @controller.decided.plan
  moves.retain((other, host) => {
    @home(other) != host
      and (@before.decided.reserved.in_rings.has(other) or @rank(other) <= @rank(service))
  })

  moves
}

fn Second.is_welcome(self, service: ServiceId, host: HostId) -> Bool {
  Scheduler { layout, goals, watch, .. } = @controller
  layout.allows(@controller.wish(service), host)
    and layout.services[service].can_attach_in(layout.hosts[host].zone)
    and not goals.drained.has(host)
    and watch.is_up(host)
}

// Whether the service could go to this host, if it had room.
fn Second.would_do(self, service: ServiceId, host: HostId) -> Bool {
  if not @is_welcome(service, host) or @controller.watch.may_be_turned_off(host) { return false }
  layout = @controller.layout
  area = layout.area(service, host) else return true
  placed = @controller.assignments.filter_map(
    (other, assignment) => if assignment.phase == :released {
      none
    } else {
      (other, assignment.placement.host)
    }
  )
  (placed + @moves_before(service).map((other, to) => (other, to))).all(
    ((other, at)) => other == service or layout.area(other, at) != area
  )
}

// The slots that the host would come to have if only those moved that go before this service.
fn Second.room(self, service: ServiceId, host: HostId) -> Int {
  moves = @moves_before(service)
  var room: Int = @controller.layout.hosts[host].slots
  for other, needs in @controller.layout.services {
    if @home(other) == host or moves.get(other) == host { room -= needs.disks.size }
  }

  room
}

// For a scenario in which no group loses a member, and no move is called off. Expects each service
// in a ring that has begun to have a host until it's placed, unless nobody waits for it any more.
pub fn expect_rings_to_finish(text: Str, seed: Int, until: Duration) {
  var run = start(text, seed)
  while run.now < until {
    begun = copy run.cluster.scheduler.decided.reserved.in_rings
    _ = run.advance()

    controller = run.cluster.scheduler
    awaited = begun.filter_map(service => controller.decided.plan.get(service))
    for service in begun {
      needs_room = match controller.active_host(service) {
        some(host) => controller.wait(service) is not none and awaited.has(host)
        none => true
      }

      has_lost = needs_room and not controller.decided.plan.has(service)
      fault =
        "with seed {seed}, at {run.now}: {controller.layout.service_name(service)} has no host"
      expect (if has_lost { fault } else { "" }) == ""
    }
  }
}
