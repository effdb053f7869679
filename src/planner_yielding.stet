// Gives a service that has nowhere to go the room that the plan has for those who need it less.
part of planner

// Makes passes over the services in need, and gives out the room that each pass leaves.
//
// That ends, since a service that only asks gets a host at the cost of nobody as needy. One that
// insists may cost such a service its host, but only by withdrawing a healthy one's move, and
// standoffs.stet says why it can't do that forever.
fn give_way(take draft: Plan, queue: [Request]) -> Plan {
  loop {
    stranded = draft.stranded(queue)
    if stranded.is_empty() { break }

    var pass = Pass(draft, queue)
    has_found_room = pass.find_room(stranded, :asks) or pass.find_room(stranded, :insists)
    draft = take pass.plan
    if not has_found_room { break }
    draft.fill(queue)
  }

  // Those that were barred from a host may have what nobody in need could use.
  if draft.standoffs.has_bars() {
    draft.standoffs.lift_bars()
    draft.fill(queue)
  }

  draft
}

fn Request.yields_to(self, need: Need) -> Bool {
  not @standing.is_in_ring and @need().urgency < need.urgency
}

// The services in need that have no destination, neediest first, unless nobody has room to give up.
fn Plan.stranded(self, requests: [Request]) -> List<Request> {
  if not requests.any(other => other.yields_to(:down) and @destinations.has(other.service)) {
    return []
  }

  @unplanned(requests)
    .filter(request => request.need() != :healthy)
    .sorted_by(request => -request.need().urgency)
}

// A move that has to yield may be making room for a service that doesn't. A service that only asks
// leaves such a move alone. As a last resort it insists, and both are withdrawn.
type Manner = asks | insists

// A service's attempt to take room.
data Bid { request: read Request, manner: Manner }

// Whether the bid may cost this service the slots that a withdrawn move would have left it.
fn Bid.may_displace(self, follower: Request) -> Bool {
  @manner == :insists or follower.yields_to(@request.need())
}

// A plan while room is being taken in it, with the requests that it sends to each host.
type Pass { plan: Plan, arrivals: Map<HostId, List<Request>> = Map() }

fn Pass.new(take draft: Plan, requests: [Request]) -> Pass {
  var pass = Pass { plan: draft }
  for request in requests { pass.note_arrival(request) }
  pass
}

fn Pass.note_arrival(edit self, request: Request) {
  if @plan.destinations.get(request.service) is some(host) {
    @arrivals.get_or_insert(host, []).push(request)
  }
}

// What decides which hosts a request could take room on.
data Kind { pool: Int, slots: Size, need: Need }

fn Request.kind(self) -> Kind? {
  Kind { pool: try @candidates.pool.number, slots: @slots, need: @need() }
}

// Returns whether it found room for any of them.
fn Pass.find_room(edit self, stranded: [Request], manner: Manner) -> Bool {
  var has_found = false, failed = Set<Kind>()
  for request in stranded {
    // Where one has failed, the next that's like it would too.
    kind = request.kind()
    if kind is some(known) and failed.has(known) { continue }

    bid = Bid { request, manner }
    hosts = @contested_hosts(request)
    if @first_upset(bid, hosts) is some(upset) {
      @take_room(bid, upset)
      has_found = true
      failed.clear()
    } else if kind is some(known) and (hosts.is_empty() or request.spacing is none) {
      failed.add(known)
    }
  }

  has_found
}

// What's wrong with a host's room. Slots that are free are best, then those that need no other
// move, and then the tightest fit.
data Drawbacks { has_to_wait: Bool, needs_another_move: Bool, slots_left_over: Int }

Drawbacks is Ordered

// The hosts in the request's pool that would have room if those who have to yield weren't going
// there, with the best first.
fn Pass.contested_hosts(self, request: Request) -> List<HostId> {
  var options = List<(HostId, Drawbacks)>()
  for host in request.candidates.pool.hosts {
    Room { free, clearing, vacated, .. } = @plan.rooms[host]
    var left = free - request.slots
    for other in @arrivals.get(host) else [] {
      if other.yields_to(request.need()) { left += other.slots }
    }

    if left < 0 { continue }
    options.push(
      (
        host,
        Drawbacks {
          has_to_wait: left < clearing,
          needs_another_move: left < vacated,
          slots_left_over: left,
        },
      )
    )
  }

  options.sort_by(((_, drawbacks)) => drawbacks)
  options.map(((host, _)) => host)
}

// What it would take to send one more service to a host.
type Upset {
  host: HostId,
  withdrawn: Map<ServiceId, Request> = Map(),  // the services that would lose their destinations
  gains: Map<HostId, Int> = Map(),             // what that would do to each host's free slots
}

fn Pass.first_upset(self, bid: Bid, hosts: [HostId]) -> Upset? {
  for host in hosts {
    if bid.request.candidates.has(host) and @upset(bid, host) is some(upset) { return upset }
  }

  none
}

// Returns none if the host can't be had, as when its room comes from a swap that would be
// withdrawn.
fn Pass.upset(self, bid: Bid, host: HostId) -> Upset? {
  request = bid.request
  var upset = Upset { host }
  if @plan.area(request, host) is some(area) and @plan.taken.get(area) is some(rival) {
    if not rival.yields_to(request.need()) { return none }
    upset = try @widen(upset, rival, bid)
  }

  for other in reverse (@arrivals.get(host) else []) {
    if @free_after(upset, host) >= request.slots { break }
    if not other.yields_to(request.need()) or not upset.would_gain_by(other) { continue }
    if @widen(copy upset, other, bid) is some(wider) { upset = wider }
  }

  if @free_after(upset, host) >= request.slots { upset } else { none }
}

// How firmly a service holds on to its destination. The weakest grip is the first to lose it.
data Grip { is_in_ring: Bool, urgency: Int }

Grip is Ordered

fn Request.grip(self) -> Grip {
  Grip { is_in_ring: @standing.is_in_ring, urgency: @need().urgency }
}

// Withdraws one more move, and then those that were counting on the slots that it would have left.
fn Pass.widen(self, take upset: Upset, first: Request, bid: Bid) -> Upset? {
  var next = upset.withdrawn.size
  upset.add(first, @plan.destinations[first.service])
  while next < upset.withdrawn.size {
    left = upset.withdrawn.value_at(next).kept_host()
    next += 1
    host = left else continue
    while @free_after(upset, host) < 0 {
      follower = try @arrivals[host]
        .filter(other => upset.would_gain_by(other) and bid.may_displace(other))
        .reversed()
        .min_by(other => other.grip())
      upset.add(follower, host)
    }
  }

  upset
}

fn Pass.free_after(self, upset: Upset, host: HostId) -> Int {
  @plan.rooms[host].free + (upset.gains.get(host) else 0)
}

fn Upset.would_gain_by(self, request: Request) -> Bool {
  request.slots > 0 and not @withdrawn.has(request.service)
}

fn Upset.add(edit self, request: Request, destination: HostId) {
  @withdrawn[request.service] = request
  @gains.get_or_insert(destination, 0) += request.slots
  if request.kept_host() is some(host) { @gains.get_or_insert(host, 0) -= request.slots }
}

fn Pass.take_room(edit self, bid: Bid, upset: Upset) {
  withdrawn = upset.withdrawn.values()
  if bid.manner == :insists {
    losers = withdrawn
      .filter(other => other.need() == :healthy)
      .map(other => (other.service, @plan.destinations[other.service]))
    @plan.standoffs.note(bid.request.service, upset.host, losers)
  }

  @withdraw(upset.withdrawn)
  @resettle(bid.request.only_to(upset.host), withdrawn)
}

fn Pass.withdraw(edit self, movers: Map<ServiceId, Request>) {
  for service, request in movers {
    destination = @plan.destinations[service]
    @plan.release(request, destination)
    @arrivals[destination].retain(other => other.service != service)
    if request.kept_host() is some(host) {
      @plan.change_room(host, -request.slots, is_vacated: true)
    }
  }

  // The others keep their order, which decides who's first to stop for free slots.
  @plan.destinations.retain((service, _) => not movers.has(service))
}

// The newcomer goes first, unless that leaves out one who's as much in need and had a host before.
fn Pass.resettle(edit self, newcomer: Request, withdrawn: [Request]) {
  peers = withdrawn.filter(other => not other.yields_to(newcomer.need()))
  var movers = [newcomer] + withdrawn
  if not peers.is_empty() {
    var trial = copy @plan
    for mover in movers { trial.move_alone(mover) }
    if not trial.unplanned(peers).is_empty() { movers = peers + movers }
  }

  for mover in movers {
    if @plan.destinations.has(mover.service) { continue }
    @plan.move_alone(mover)
    @note_arrival(mover)
  }
}
