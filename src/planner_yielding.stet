// Gives a service that has nowhere to go the room that the plan has for those who need it less.
part of planner

// What it would take to send one more service to a host.
type Upset {
  withdrawn: Map<ServiceId, Request> = Map(),  // the services that would lose their destinations
  gains: Map<HostId, Int> = Map(),             // what that would do to each host's free slots
}

// Returns false if nobody could be given room. A move may be making room for another service in
// need, and a request only *insists* on withdrawing such a move as a last resort.
fn Plan.make_way(edit self, requests: [Request]) -> Bool {
  if not requests.any(other => other.yields_to(:down) and @destinations.has(other.service)) {
    return false
  }

  stranded = neediest_first(@unplanned(requests).filter(request => request.need != :healthy))
  if stranded.is_empty() { return false }

  for request in requests { @note_arrival(request) }
  has_changed = @find_room(stranded, insists: false) or @find_room(stranded, insists: true)
  @arrivals.clear()
  has_changed
}

fn Plan.note_arrival(edit self, request: Request) {
  if @destinations.get(request.service) is some(host) {
    @arrivals.get_or_insert(host, []).push(request)
  }
}

// What decides which hosts a request could take room on.
data Kind { pool: Int, slots: Size, need: Need }

// Returns false if it changes nothing.
fn Plan.find_room(edit self, stranded: [Request], insists: Bool) -> Bool {
  var has_changed = false, failed = Set<Kind>()
  for request in stranded {
    // Where one has failed, the next that's like it would too.
    kind = request.candidates.pool.number.map(pool => Kind {
      pool,
      slots: request.slots,
      need: request.need,
    })

    if kind is some(known) and failed.has(known) { continue }

    hosts = @contested_hosts(request)
    if @take_room(request, hosts, insists) {
      has_changed = true
      failed.clear()
    } else if kind is some(known) and (hosts.is_empty() or request.spacing is none) {
      failed.add(known)
    }
  }

  has_changed
}

fn Request.yields_to(self, need: Need) -> Bool { not @is_in_ring and @need.urgency < need.urgency }

// What's wrong with a host's room. Slots that are free are best, then those that need no other
// move, and then the tightest fit.
data Drawbacks { has_to_wait: Bool, needs_another_move: Bool, slots_left_over: Int }

Drawbacks is Ordered

// The hosts in the request's pool that would have room if those who have to yield weren't going
// there, with the best first.
fn Plan.contested_hosts(self, request: Request) -> List<HostId> {
  var options = List<(HostId, Drawbacks)>()
  for host in request.candidates.pool.hosts {
    Room { free, clearing, vacated, .. } = @rooms[host]
    var left = free - request.slots
    for other in @arrivals.get(host) else [] {
      if other.yields_to(request.need) { left += other.slots }
    }

    if left < 0 { continue }
    options.push(
      (
        host,
        Drawbacks {
          has_to_wait: left < clearing,
          needs_another_move: left < vacated,
          slots_left_over: left,
        },
      )
    )
  }

  options.sort_by(((_, drawbacks)) => drawbacks)
  options.map(((host, _)) => host)
}

// Takes room on the first of these hosts that can be had, or returns false.
fn Plan.take_room(edit self, request: Request, hosts: [HostId], insists: Bool) -> Bool {
  for host in hosts {
    if not request.candidates.has(host) { continue }
    upset = @upset(request, host, insists) else continue

    // Services can take room from each other in a circle, which ends if the healthy ones stay out.
    if insists and not @insisted.add((request.service, host)) {
      for service, other in upset.withdrawn {
        if other.need == :healthy { @barred.add((service, @destinations[service])) }
      }
    }

    @withdraw(upset.withdrawn)
    @resettle(request.only_to(host), upset.withdrawn.values())
    return true
  }

  false
}

// The newcomer goes first, unless that leaves out one who's as much in need and had a host before.
fn Plan.resettle(edit self, newcomer: Request, withdrawn: [Request]) {
  peers = withdrawn.filter(other => not other.yields_to(newcomer.need))
  var movers = [newcomer] + withdrawn
  if not peers.is_empty() {
    var trial = copy self
    for mover in movers { trial.move_alone(mover) }
    if not trial.unplanned(peers).is_empty() { movers = peers + movers }
  }

  for mover in movers {
    if @destinations.has(mover.service) { continue }
    @move_alone(mover)
    @note_arrival(mover)
  }
}

// Returns none if the host can't be had, as when its room comes from a swap that would be
// withdrawn.
fn Plan.upset(self, request: Request, host: HostId, insists: Bool) -> Upset? {
  var upset = Upset {}
  if @area(request, host) is some(area) and @taken.get(area) is some(rival) {
    if not rival.yields_to(request.need) { return none }
    upset = try @widen(upset, rival, request.need, insists)
  }

  for other in reverse (@arrivals.get(host) else []) {
    if @free_after(upset, host) >= request.slots { break }
    if not other.yields_to(request.need) or not upset.would_gain_by(other) { continue }
    if @widen(copy upset, other, request.need, insists) is some(wider) { upset = wider }
  }

  if @free_after(upset, host) >= request.slots { upset } else { none }
}

// How firmly a service holds on to its destination. The weakest grip is the first to lose it.
data Grip { is_in_ring: Bool, urgency: Int }

Grip is Ordered

// Withdraws one more move, and then those that were counting on the slots that it would have left.
fn Plan.widen(self, take upset: Upset, first: Request, need: Need, insists: Bool) -> Upset? {
  var next = upset.withdrawn.size
  upset.add(first, @destinations[first.service])
  while next < upset.withdrawn.size {
    left = upset.withdrawn.value_at(next).current
    next += 1
    host = left else continue
    while @free_after(upset, host) < 0 {
      follower = try @arrivals[host]
        .filter(other => upset.would_gain_by(other) and (insists or other.yields_to(need)))
        .reversed()
        .min_by(other => Grip { is_in_ring: other.is_in_ring, urgency: other.need.urgency })
      upset.add(follower, host)
    }
  }

  upset
}

fn Plan.free_after(self, upset: Upset, host: HostId) -> Int {
  @rooms[host].free + (upset.gains.get(host) else 0)
}

fn Upset.would_gain_by(self, request: Request) -> Bool {
  request.slots > 0 and not @withdrawn.has(request.service)
}

fn Upset.add(edit self, request: Request, destination: HostId) {
  @withdrawn[request.service] = request
  @gains.get_or_insert(destination, 0) += request.slots
  if request.current is some(host) { @gains.get_or_insert(host, 0) -= request.slots }
}

fn Plan.withdraw(edit self, movers: Map<ServiceId, Request>) {
  for service, request in movers {
    destination = @destinations[service]
    @release(request, destination)
    @arrivals[destination].retain(other => other.service != service)
    if request.current is some(host) { @change_room(host, -request.slots, is_vacated: true) }
  }

  // The others keep their order, which decides who's first to stop for free slots.
  @destinations.retain((service, _) => not movers.has(service))
}
