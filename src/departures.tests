// Each move is (slots, from, to). Returns the positions of those that may stop.
fn leaving(moves: [(Size, Int, Int)], spare: [Int]) -> List<Int> {
  listed = List.filled_by(moves.size, index => {
    (slots, from, to) = moves[index]
    Move { service: ServiceId(index), slots, from: HostId(from), to: HostId(to) }
  })

  by_host = Map.of_pairs(List.filled_by(spare.size, host => (HostId(host), spare[host])))
  choose(listed, by_host).leaving.keys().map(service => Int(service))
}

test "a chain moves from its free end, and a free slot is counted once" {
  expect leaving([(1, 0, 1), (1, 1, 2)], [0, 0, 1]) == [1]
  expect leaving([(1, 0, 2), (1, 1, 2)], [0, 0, 1]) == [0]
}

test "a service with no disks never waits" { expect leaving([(0, 0, 1)], [0, -1]) == [0] }

test "one of a swap stops first, and a long ring doesn't go one at a time" {
  expect leaving([(1, 0, 1), (1, 1, 0)], [0, 0]) == [0]
  expect leaving([(1, 0, 1), (1, 1, 2), (1, 2, 3), (1, 3, 0)], [0, 0, 0, 0]) == [0, 1, 2]
}

test "a swap waits while it needs the slot of a detach too" {
  expect leaving([(1, 0, 1), (2, 1, 0)], [0, 0]) == []
  expect leaving([(1, 0, 1), (1, 1, 0)], [-1, 0]) == []
  expect leaving([(1, 0, 1), (1, 1, 0), (1, 2, 0)], [0, 0, 0]) == []
}

test "a service that waits for a ring's slot doesn't stop with it" {
  expect leaving([(1, 2, 0), (2, 0, 1), (1, 1, 0)], [0, 1, 0]) == [1]
}

test "a latecomer doesn't stop for a free slot that a ring needs" {
  late = Move { service: ServiceId(0), slots: 1, from: HostId(0), to: HostId(1), is_late: true }
  expect choose([late], Map.of_pairs([(HostId(0), 0), (HostId(1), 1)])).leaving.is_empty()
}
