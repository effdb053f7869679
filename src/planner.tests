import random
import ./candidates { Pool }
import ./layout { GroupId, Spread }

fn wants(
  service: Int,
  slots: Size,
  candidates: [Int],
  on: Int? = none,
  promised: Int? = none,
) -> Request {
  Request {
    service: ServiceId(service),
    slots,
    candidates: Candidates.of(candidates.map(host => HostId(host))),
    standing: Standing {
      footing: if on is some(host) { :serving(HostId(host)) } else { :off_host },
    },
    promised: promised.map(host => HostId(host)),
  }
}

fn on_silent_host(request: Request) -> Request {
  host = request.kept_host() else panic("it's on a host")
  Request { ..request, standing: Standing { footing: :on_silent_host(host) } }
}

// Returns each request's destination. Each zone has two hosts.
fn hosts_for(requests: [Request], free: [Int], clearing: [Int] = []) -> List<Int?> {
  var rooms = Map<HostId, Room>()
  for host, slots in free {
    rooms[HostId(host)] = Room {
      zone: ZoneId(host / 2),
      free: slots,
      clearing: clearing.get(host) else 0,
    }
  }

  destinations = plan(requests, rooms)
  requests.map(request => destinations.get(request.service).map(host => Int(host)))
}

test "the tightest host is chosen, unless its slots are still held" {
  expect hosts_for([wants(0, 2, [0, 1, 2])], [1, 3, 2]) == [2]
  expect hosts_for([wants(0, 2, [0, 1, 2])], [1, 3, 2], clearing: [0, 0, 1]) == [1]
}

test "a service with one choice goes before a service with two" {
  expect hosts_for([wants(0, 1, [0, 1]), wants(1, 1, [0])], [1, 1]) == [1, 0]
}

test "a service that's down goes before one that's running" {
  expect hosts_for([wants(0, 1, [0], on: 1), wants(1, 1, [0])], [1, 0]) == [none, 0]
}

test "services on full hosts swap, or move round in a ring" {
  expect hosts_for([wants(0, 2, [1], on: 0), wants(1, 2, [0], on: 1)], [0, 0]) == [1, 0]

  ring = [wants(0, 1, [1], on: 0), wants(1, 1, [2], on: 1), wants(2, 1, [0], on: 2)]
  expect hosts_for(ring, [0, 0, 0]) == [1, 2, 0]
}

test "a swap isn't begun if only half of it fits" {
  expect hosts_for([wants(0, 2, [1], on: 0), wants(1, 1, [0], on: 1)], [0, 0]) == [none, none]
}

test "a third service that wants one of the hosts doesn't spoil a swap" {
  requests = [wants(0, 1, [0], on: 2), wants(1, 1, [1], on: 0), wants(2, 1, [0], on: 1)]
  expect hosts_for(requests, [0, 0, 0]) == [none, 1, 0]
}

test "promised slots aren't given to another service" {
  expect hosts_for([wants(0, 1, [0]), wants(1, 1, [0], promised: 0)], [1]) == [none, 0]
}

test "a promise of held slots is traded for free ones" {
  expect hosts_for([wants(0, 1, [0, 1], promised: 0)], [1, 1], clearing: [1]) == [1]
}

fn spread_by(spread: Spread, requests: [Request]) -> List<Request> {
  requests.map(request => Request { ..request, spacing: Spacing { group: GroupId(0), spread } })
}

test "members of a spread group get different hosts, or zones" {
  requests = List.filled_by(3, service => wants(service, 1, [0, 1, 2]))
  expect hosts_for(spread_by(:host, requests), [3, 4, 5]) == [0, 1, 2]
  expect hosts_for(spread_by(:zone, requests), [3, 4, 5]) == [0, 2, none]
}

test "a promised zone isn't given to another member, unless it's traded for free slots" {
  requests = spread_by(:zone, [wants(0, 1, [0]), wants(1, 1, [1, 2], promised: 1)])
  expect hosts_for(requests, [1, 1, 1]) == [none, 1]
  expect hosts_for(requests, [1, 1, 1], clearing: [0, 1]) == [0, 2]
}

// Expects the plan to fit, and to leave out nobody who would fit too. Returns the requests that it
// leaves out, and the slots that are left on each host.
fn checked_plan(requests: [Request], free: [Int]) -> (List<Request>, List<Int>) {
  var left = copy free, waiting = List<Request>()
  for index, destination in hosts_for(requests, free) {
    request = requests[index]
    host = destination else {
      waiting.push(request)
      continue
    }

    expect request.candidates.has(HostId(host))
    left[host] -= request.slots
    if request.kept_host() is some(origin) { left[Int(origin)] += request.slots }
  }

  expect left.all(slots => slots >= 0)
  for request in waiting {
    expect request.candidates.pool.hosts.all(host => left[Int(host)] < request.slots)
  }

  (waiting, left)
}

type Small = Int where 0 <= it <= 3
data Sample { slots: Small, candidates: List<Small>, on: Small?, promised: Small? }

test "a plan fits, and leaves nobody out who would fit too" (
  samples: List<Sample>,
  free: [Small; 4],
) {
  var requests = List<Request>()
  for service, sample in samples {
    candidates = sample.candidates.map(host => Int(host)).filter(host => sample.on != host)
    requests.push(wants(service, sample.slots, candidates, sample.on, sample.promised))
  }

  _ = checked_plan(requests, free.map(slots => Int(slots)))
}

// Whether the path leads back to its start, with each service fitting in place of the next.
fn closes_ring(path: [Request], waiting: [Request], left: [Int]) -> Bool {
  last = path[path.size - 1]
  waiting.any(next => {
    host = next.kept_host() else return false
    if not last.candidates.has(host) or left[Int(host)] + next.slots < last.slots { return false }
    next == path[0]
      or (not path.any(step => step.kept_host() == host)
        and closes_ring(path + [next], waiting, left))
  })
}

test "a plan for full hosts fits, and leaves no ring waiting" {
  for seed in 0..5000 {
    var rng = random.new(seed)
    requests = List.filled_by(rng.between(2, 8), service => {
      on = rng.below(5)
      candidates = List.filled_by(rng.between(1, 2), _ => (on + rng.between(1, 4)) % 5)
      wants(service, rng.between(1, 3), candidates, on)
    })

    (waiting, left) = checked_plan(requests, List.filled_by(5, _ => rng.below(2)))
    expect not waiting.any(first => closes_ring([first], waiting, left))
  }
}

test "a plan is made even if services could take room from each other in a circle" {
  movers = List.filled_by(3, host => wants(host, 1, [(host + 1) % 3], on: host))
  down = List.filled_by(3, host => wants(3 + host, 2, [host]))
  (waiting, _) = checked_plan(movers + down, [1, 1, 1])
  expect waiting.count(request => request.need() == :down) == 2
}

// Expects the plan to fit, and to leave out no service in need for the sake of one that needs less.
fn expect_neediest_first(requests: [Request], free: [Int]) {
  destinations = hosts_for(requests, free)
  for request in checked_plan(requests, free).0 {
    if request.need() == :healthy { continue }
    var room = copy free
    for index, other in requests {
      if destinations[index] is some(host) and other.need().urgency >= request.need().urgency {
        room[host] -= other.slots
      }
    }

    expect request.candidates.pool.hosts.all(host => room[Int(host)] < request.slots)
  }
}

test "a healthy service doesn't get the room that two in need keep taking from each other" {
  requests = [
    wants(0, 1, [0], on: 2),
    wants(1, 2, [2, 0], on: 1, promised: 0),
    on_silent_host(wants(2, 1, [2, 0], on: 3)),
    wants(3, 1, [1, 2], on: 0, promised: 2),
    wants(4, 2, [2, 1, 0], promised: 0),
  ]
  expect_neediest_first(requests, [1, 0, 1, 0])
}

// Host 4 is silent.
test "a plan gives no service room that would fit one which needs it more, and has none" {
  for seed in 0..20000 {
    var rng = random.new(seed)
    requests = List.filled_by(rng.between(2, 8), service => {
      on = [none, some(4), some(rng.below(4)), some(rng.below(4))][rng.below(4)]
      candidates = List.filled_by(rng.between(1, 3), _ => rng.below(4)).filter(host => on != host)
      request = wants(service, rng.between(1, 2), candidates, on, rng.below(5))
      if on == 4 { on_silent_host(request) } else { request }
    })

    expect_neediest_first(requests, List.filled_by(5, _ => rng.below(3)))
  }
}

test "sharing pools changes no plan" {
  for seed in 0..5000 {
    var rng = random.new(seed)
    pools = List.filled_by(2, number => {
      hosts = Set.of(List.filled_by(4, _ => HostId(rng.below(5))))
      Frozen.of(Pool { number, hosts })
    })

    var sharing = List<Request>(), apart = List<Request>()
    for service in 0..rng.between(2, 10) {
      pool = pools[rng.below(2)]
      on = [none, some(5), some(rng.below(5)), some(rng.below(5))][rng.below(4)]
      var request = wants(service, rng.between(1, 2), [], on, rng.below(8))
      if on == 5 { request = on_silent_host(request) }

      var excluded = Set<HostId>()
      if rng.below(3) == 0 or (request.kept_host() is some(host) and pool.hosts.has(host)) {
        request.spacing = Spacing { group: GroupId(rng.below(2)), spread: :host }
        excluded = pool.hosts.filter(host => request.kept_host() == host or rng.below(4) == 0)
      }

      sharing.push(Request { ..request, candidates: Candidates { pool, excluded } })
      own = Candidates.of(pool.hosts.difference(excluded).keys())
      apart.push(Request { ..request, candidates: own })
    }

    free = List.filled_by(6, _ => rng.below(3))
    clearing = free.map(slots => rng.below(slots + 1))
    expect hosts_for(sharing, free, clearing) == hosts_for(apart, free, clearing)
  }
}
