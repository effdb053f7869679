// Chooses hosts for the services that need one. It only proposes: the scheduler checks each
// placement again before it gives any order. It's greedy, so it may miss a tight arrangement.
part planner_yielding

import graph
import ./candidates { Candidates }
import ./layout { Area, HostId, ServiceId, Spacing, ZoneId }
import ./standing { Need, Standing }
import ./standoffs { Standoffs }

pub data Request {
  service: ServiceId,
  slots: Size,
  standing: Standing,
  candidates: Candidates,
  promised: HostId? = none,  // its host in the last plan, for which it may already have stopped
  spacing: Spacing? = none,
  may_circle: Bool = true,  // whether it may be part of a new ring
}

fn Request.need(self) -> Need { @standing.need() }

pub fn Request.kept_host(self) -> HostId? { @standing.kept_host() }

fn Request.only_to(self, host: HostId) -> Request {
  Request { ..self, candidates: Candidates.of([host]) }
}

// Requests are served in this order: those with no host to stay on, and then those that are hardest
// to place.
data QueuePlace { keeps_a_host: Bool, choices: Int, minus_slots: Int }

QueuePlace is Ordered

fn Request.queue_place(self) -> QueuePlace {
  QueuePlace {
    keeps_a_host: @kept_host() is not none,
    choices: @candidates.count(),
    minus_slots: -@slots,
  }
}

pub data Room {
  zone: ZoneId,
  free: Int,          // the slots that will be free once the services that are leaving have left
  clearing: Int = 0,  // how many of those are still held
  vacated: Int = 0,   // how many of those are held by services that this plan moves
}

// This many slots, which have to be free already unless it can wait.
data Fit { slots: Size, can_wait: Bool }

type Plan {
  rooms: Map<HostId, Room>,
  destinations: Map<ServiceId, HostId> = Map(),
  taken: Map<Area, Request> = Map(),
  lacking: Set<(Int, Fit)> = Set(),  // pools, and what none of their hosts has room for
  standoffs: Standoffs = Standoffs(),
}

// Returns a destination for each request that gets one. Together they fit, so no two moves can wait
// for each other forever, and no two of a spread group are in one area.
pub fn plan(requests: [Request], take rooms: Map<HostId, Room>) -> Map<ServiceId, HostId> {
  queue = requests.sorted_by(request => request.queue_place())
  var draft = Plan { rooms }
  draft.keep_promises(queue)
  draft.fill(queue)
  give_way(draft, queue).destinations
}

// Gives out the room that's left, and the room that those moves leave, until no more can be placed.
fn Plan.fill(edit self, requests: [Request]) {
  loop {
    planned = @destinations.size
    for request in @unplanned(requests) { @move_alone(request) }
    if @destinations.size > planned { continue }

    // Moving them all finds trades of several for one, but a bystander can spoil it.
    movers = possible_rings(@unplanned(requests))
    @move_together(movers)
    if @destinations.size == planned { @move_together(@simple_rings(movers)) }
    if @destinations.size == planned { return }
  }
}

fn Plan.unplanned(self, requests: [Request]) -> List<Request> {
  requests.filter(request => not @destinations.has(request.service))
}

// Gives each service the host that it was promised, or else one that it needn't wait for. If
// there's no longer room for all, the rings that have begun keep theirs, and their stopped members
// come first.
fn Plan.keep_promises(edit self, requests: [Request]) {
  var promises = requests.filter_map(request => only_as_promised(request))
  promises.sort_with((first, second) => first.has_firmer_promise_than(second))
  @move_together(promises)

  kept = replace(edit @destinations, Map())
  for request in requests {
    promised = kept.get(request.service) else continue
    @release(request, promised)
    if not @assign(request) { panic("the promised host has room") }
  }
}

fn Request.has_firmer_promise_than(self, other: Request) -> Bool {
  @standing.is_in_ring and (not other.standing.is_in_ring or @need().urgency > other.need().urgency)
}

fn only_as_promised(request: Request) -> Request? {
  host = try request.promised
  if request.candidates.has(host) { request.only_to(host) } else { none }
}

// The services that are on a host which one of the others could use.
fn possible_rings(requests: [Request]) -> List<Request> {
  movers = requests.filter(request => request.kept_host() is not none and request.may_circle)
  wanted = candidates.union(movers.map(mover => mover.candidates))
  movers.filter(mover => mover.kept_host() is some(host) and wanted.has(host))
}

// Rings in which each service fits in place of the next, with that host as its only candidate. If
// there's any such ring, this finds at least one.
fn Plan.simple_rings(self, take movers: List<Request>) -> List<Request> {
  loop {
    largest = largest_on_each_host(movers)
    size = movers.size
    movers.retain(mover => @way_in(mover, largest) is not none)
    if movers.size == size { break }
  }

  // Each host's largest now fits in place of another's, so every path ends in a ring.
  largest = largest_on_each_host(movers)
  var next = Map<HostId, HostId>()
  for host, mover in largest {
    next[host] = @way_in(mover, largest) else panic("it was kept")
  }

  graph.strongly_connected_components(next.keys(), next.map((from, to) => (from, to)))
    .filter(hosts => hosts.size > 1)
    .flat_map(hosts => hosts.map(host => largest[host].only_to(next[host])))
}

fn largest_on_each_host(movers: [Request]) -> Map<HostId, Request> {
  var largest = Map<HostId, Request>()
  for mover in movers {
    host = mover.kept_host() else panic("a mover has a host")
    if mover.slots > (largest.get(host)?.slots else -1) { largest[host] = mover }
  }

  largest
}

// A candidate that would have room if its largest mover left.
fn Plan.way_in(self, mover: Request, largest: Map<HostId, Request>) -> HostId? {
  for host in mover.candidates.pool.hosts {
    if largest.get(host) is some(other)
        and @rooms[host].free + other.slots >= mover.slots
        and @may_have(mover, host) {
      return host
    }
  }

  none
}

fn Plan.move_alone(edit self, request: Request) {
  if @assign(request) { @vacate(request) }
}

// Moves the group at once, so that its members can take each other's slots. Those that find no room
// stay where they are, and the rest try again without them.
fn Plan.move_together(edit self, take group: List<Request>) {
  while not group.is_empty() {
    var trial = copy self
    for request in group { trial.vacate(request) }

    size = group.size
    group.retain(request => trial.assign(request))
    if group.size == size {
      self = trial
      return
    }
  }
}

// Prefers a host whose slots are free already, then the promised one, and then the tightest fit,
// which leaves room for services with many disks. Returns false if no candidate has room.
fn Plan.assign(edit self, request: Request) -> Bool {
  best =
    @best_host(request, can_wait: false) else @best_host(request, can_wait: true) else return false
  @rooms[best].free -= request.slots
  @destinations[request.service] = best
  if @area(request, best) is some(area) { @taken[area] = request }
  true
}

fn Plan.best_host(edit self, request: Request, can_wait: Bool) -> HostId? {
  size = Fit { slots: request.slots, can_wait }
  if request.promised is some(host) and @may_have(request, host) and @rooms[host].has(size) {
    return host
  }

  pool = request.candidates.pool
  if pool.number is some(number) and @lacking.has((number, size)) { return none }
  var roomy = pool.hosts.filter_map(host => if @rooms[host].has(size) { host } else { none })
  if roomy.is_empty() and pool.number is some(number) { @lacking.add((number, size)) }
  roomy.retain(host => @may_have(request, host))
  roomy.min_by(host => @rooms[host].free)
}

fn Room.has(self, fit: Fit) -> Bool {
  @free - (if fit.can_wait { 0 } else { @clearing }) >= fit.slots
}

fn Plan.may_have(self, request: Request, host: HostId) -> Bool {
  request.candidates.has(host)
    and @is_apart(request, host)
    and not @standoffs.bars(request.service, host)
}

// All room is added here, so that `lacking` stays true.
fn Plan.change_room(edit self, host: HostId, slots: Int, is_vacated: Bool) {
  edit room = @rooms[host]
  room.free += slots
  if is_vacated {
    room.clearing += slots
    room.vacated += slots
  }

  @lacking.retain(((_, fit)) => not room.has(fit))
}

// Gives up the room that the request has on this host.
fn Plan.release(edit self, request: Request, host: HostId) {
  @change_room(host, request.slots, is_vacated: false)
  if @area(request, host) is some(area) { _ = @taken.swap_remove(area) }
}

fn Plan.area(self, request: Request, host: HostId) -> Area? {
  (try request.spacing).area(host, @rooms[host].zone)
}

fn Plan.is_apart(self, request: Request, host: HostId) -> Bool {
  area = @area(request, host) else return true
  not @taken.has(area)
}

// The slots that a service leaves behind can be promised, but they're held until it has gone.
fn Plan.vacate(edit self, request: Request) {
  if request.kept_host() is some(host) { @change_room(host, request.slots, is_vacated: true) }
}
