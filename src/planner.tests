fn wants(
  service: Int,
  slots: Size,
  candidates: [Int],
  on: Int? = none,
  promised: Int? = none,
) -> Request {
  Request {
    service: ServiceId(service),
    slots,
    candidates: candidates.map(host => HostId(host)),
    current: on.map(host => HostId(host)),
    promised: promised.map(host => HostId(host)),
  }
}

// Returns each request's destination.
fn hosts_for(requests: [Request], free: [Int], clearing: [Int] = []) -> List<Int?> {
  var rooms = Map<HostId, Room>()
  for host, slots in free {
    rooms[HostId(host)] = Room { free: slots, clearing: clearing.get(host) else 0 }
  }

  destinations = plan(requests, rooms)
  requests.map(request => destinations.get(request.service).map(host => Int(host)))
}

test "the tightest host is chosen, unless its slots are still held" {
  expect hosts_for([wants(0, 2, [0, 1, 2])], [1, 3, 2]) == [2]
  expect hosts_for([wants(0, 2, [0, 1, 2])], [1, 3, 2], clearing: [0, 0, 1]) == [1]
}

test "a service with one choice goes before a service with two" {
  expect hosts_for([wants(0, 1, [0, 1]), wants(1, 1, [0])], [1, 1]) == [1, 0]
}

test "a service that's down goes before one that's running" {
  expect hosts_for([wants(0, 1, [0], on: 1), wants(1, 1, [0])], [1, 0]) == [none, 0]
}

test "services on full hosts swap, or move round in a ring" {
  expect hosts_for([wants(0, 2, [1], on: 0), wants(1, 2, [0], on: 1)], [0, 0]) == [1, 0]

  ring = [wants(0, 1, [1], on: 0), wants(1, 1, [2], on: 1), wants(2, 1, [0], on: 2)]
  expect hosts_for(ring, [0, 0, 0]) == [1, 2, 0]
}

test "a swap isn't begun if only half of it fits" {
  expect hosts_for([wants(0, 2, [1], on: 0), wants(1, 1, [0], on: 1)], [0, 0]) == [none, none]
}

test "a third service that wants one of the hosts doesn't spoil a swap" {
  requests = [wants(0, 1, [0], on: 2), wants(1, 1, [1], on: 0), wants(2, 1, [0], on: 1)]
  expect hosts_for(requests, [0, 0, 0]) == [none, 1, 0]
}

test "promised slots aren't given to another service" {
  expect hosts_for([wants(0, 1, [0]), wants(1, 1, [0], promised: 0)], [1]) == [none, 0]
}

test "a promise of held slots is traded for free ones" {
  expect hosts_for([wants(0, 1, [0, 1], promised: 0)], [1, 1], clearing: [1]) == [1]
}

type Small = Int where 0 <= it <= 3
data Sample { slots: Small, candidates: List<Small>, on: Small?, promised: Small? }

test "a plan fits, and leaves nobody out who would fit too" (
  samples: List<Sample>,
  free: [Small; 4],
) {
  var requests = List<Request>()
  for service, sample in samples {
    candidates = sample.candidates.map(host => Int(host)).filter(host => sample.on != host)
    requests.push(wants(service, sample.slots, candidates, sample.on, sample.promised))
  }

  var left = free.map(slots => Int(slots))
  hosts = hosts_for(requests, left)
  for index, sample in samples {
    host = hosts[index] else continue
    expect requests[index].candidates.has(HostId(host))
    left[host] -= sample.slots
    if sample.on is some(origin) { left[origin] += sample.slots }
  }

  expect left.all(slots => slots >= 0)
  for index, request in requests {
    expect hosts[index] is not none
      or request.candidates.all(host => left[Int(host)] < request.slots)
  }
}
