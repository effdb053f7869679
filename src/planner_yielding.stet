// Gives a service that has nowhere to go the room that the plan has for those who need it less.
part of planner

// What it would take to send one more service to a host.
type Upset {
  withdrawn: List<Request> = [],    // the services that would lose their destinations
  gains: Map<HostId, Int> = Map(),  // what that would do to each host's free slots
}

// Returns false if nobody could be given room. A move may be making room for another service in
// need, and a request only *insists* on withdrawing such a move as a last resort.
fn Plan.make_way(edit self, requests: [Request]) -> Bool {
  if @arrivals.all((_, others) => others.all(other => not other.yields_to(:down))) { return false }

  stranded = @unplanned(requests)
    .filter(request => request.need != :healthy)
    .sorted_by(request => Int(request.need))
  for insists in [false, true] {
    var has_changed = false, failed = Set<(Int, Size, Need)>()
    for request in stranded {
      // Where one has failed, the next that's like it would too.
      kind = request.candidates.pool.number.map(pool => (pool, request.slots, request.need))
      if kind is some(known) and failed.has(known) { continue }

      hosts = @contested_hosts(request)
      if @take_room(request, hosts, insists) {
        has_changed = true
        failed.clear()
      } else if kind is some(known) and (hosts.is_empty() or request.spacing is none) {
        failed.add(known)
      }
    }

    if has_changed { return true }
  }

  false
}

fn Request.yields_to(self, need: Need) -> Bool { not @is_in_ring and Int(@need) > Int(need) }

// The hosts in the request's pool that would have room if those who have to yield weren't going
// there, in the order that `assign` would then prefer them.
fn Plan.contested_hosts(self, request: Request) -> List<HostId> {
  var options = request.candidates.pool.hosts.filter_map(host => {
    Room { free, clearing, .. } = @rooms[host]
    room = free + (@arrivals.get(host) else []).sum(other => if other.yields_to(request.need) {
      other.slots
    } else {
      0
    })

    if room < request.slots {
      none
    } else {
      (host, (room - clearing < request.slots, request.promised != host, room))
    }
  })

  options.sort_by(option => option.1)
  options.map(option => option.0)
}

fn Plan.take_room(edit self, request: Request, hosts: [HostId], insists: Bool) -> Bool {
  for host in hosts {
    if not request.candidates.has(host) { continue }
    upset = @upset(request, host, insists) else continue

    // Services can take room from each other in a circle, which ends if the healthy ones stay out.
    is_circling = insists and not @insisted.add((request.service, host))
    for other in upset.withdrawn {
      if is_circling and other.need == :healthy {
        @barred.add((other.service, @destinations[other.service]))
      }

      @withdraw(other)
    }

    @resettle(request.only_to(host), upset.withdrawn)
    return true
  }

  false
}

// The newcomer goes first, unless that leaves out one who's as much in need and had a host before.
fn Plan.resettle(edit self, newcomer: Request, withdrawn: [Request]) {
  peers = withdrawn.filter(other => not other.yields_to(newcomer.need))
  var movers = [newcomer] + withdrawn
  if not peers.is_empty() {
    var trial = copy self
    for mover in movers { trial.move_alone(mover) }
    if not trial.unplanned(peers).is_empty() { movers = peers + movers }
  }

  for mover in movers {
    if not @destinations.has(mover.service) { @move_alone(mover) }
  }
}

// Returns none if the host can't be had, as when its room comes from a swap that would be
// withdrawn.
fn Plan.upset(self, request: Request, host: HostId, insists: Bool) -> Upset? {
  var upset = Upset {}
  if @area(request, host) is some(area) and @taken.get(area) is some(rival) {
    if not rival.yields_to(request.need) { return none }
    upset = try @widen(upset, rival, request.need, insists)
  }

  for other in reverse (@arrivals.get(host) else []) {
    if @free_after(upset, host) >= request.slots { break }
    if not other.yields_to(request.need) or not upset.would_gain_by(other) { continue }
    if @widen(copy upset, other, request.need, insists) is some(wider) { upset = wider }
  }

  if @free_after(upset, host) >= request.slots { upset } else { none }
}

// Withdraws one more move, and then those that were counting on the slots that it would have left.
fn Plan.widen(self, take upset: Upset, first: Request, need: Need, insists: Bool) -> Upset? {
  var next = upset.withdrawn.size
  upset.add(first, @destinations[first.service])
  while upset.withdrawn.get(next) is some(mover) {
    next += 1
    host = mover.current else continue
    while @free_after(upset, host) < 0 {
      follower = try @arrivals[host]
        .filter(other => upset.would_gain_by(other) and (insists or other.yields_to(need)))
        .reversed()
        .min_by(other => (other.is_in_ring, -Int(other.need)))
      upset.add(follower, host)
    }
  }

  upset
}

fn Plan.free_after(self, upset: Upset, host: HostId) -> Int {
  @rooms[host].free + (upset.gains.get(host) else 0)
}

fn Upset.would_gain_by(self, request: Request) -> Bool {
  request.slots > 0 and not @withdrawn.any(other => other.service == request.service)
}

fn Upset.add(edit self, request: Request, destination: HostId) {
  @withdrawn.push(request)
  @gains.get_or_insert(destination, 0) += request.slots
  if request.current is some(host) { @gains.get_or_insert(host, 0) -= request.slots }
}

// The others keep their order, which decides who's first to stop for free slots.
fn Plan.withdraw(edit self, request: Request) {
  @release(request, @destinations[request.service])
  @destinations.retain((service, _) => service != request.service)

  edit room = @rooms[request.current else return]
  room.free -= request.slots
  room.clearing -= request.slots
}
