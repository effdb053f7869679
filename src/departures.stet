// Decides which running services may stop for their planned moves. A stop can't be taken back, and
// a detach may take any length of time, so a service stops only when there are free slots for it.
// The exception is a ring, whose services would wait for each other forever.
import graph
import ./layout { HostId, ServiceId }

pub data Move {
  service: ServiceId,
  slots: Size,
  from: HostId,
  to: HostId,
  is_late: Bool = false,  // A ring that has begun needs the slots that are free there.
}

pub data Choice {
  leaving: Set<ServiceId>,   // the services that may stop now
  in_rings: Set<ServiceId>,  // all of the rings that begin now. Some have to stop later.
  rings: List<List<Move>>,   // each ring, whether or not it can begin yet
}

// `spare` has each host's free slots, less those that are promised to services that aren't in
// `moves`, so it may be negative.
pub fn choose(moves: [Move], spare: Map<HostId, Int>) -> Choice {
  choice = choose_among(moves, copy spare)
  if not moves.any(move => move.is_late) { return choice }

  // A ring may have to stop more of its members to finish, and latecomers mustn't hold that up.
  early = choose_among(moves.filter(move => not move.is_late), copy spare)
  if choice.leaving.has_all(early.leaving) { choice } else { early }
}

fn choose_among(moves: [Move], take spare: Map<HostId, Int>) -> Choice {
  var leaving = Set<ServiceId>(), blocked = List<Move>()
  for move in moves {
    if move.slots == 0 or (spare[move.to] >= move.slots and not move.is_late) {
      spare[move.to] -= move.slots
      leaving.add(move.service)
    } else {
      blocked.push(move)
    }
  }

  // Rings that share a host count as one.
  var ring_of = Map<HostId, Int>()
  edges = blocked.map(move => (move.from, move.to))
  for ring, hosts in graph.strongly_connected_components(spare.keys(), edges) {
    for host in hosts { ring_of[host] = ring }
  }

  circling = blocked.filter(move => ring_of[move.from] == ring_of[move.to])
  short = short_rings(circling, blocked, ring_of, copy spare)

  // These may count on the slots of one that's still running, which then waits for their detaches.
  in_rings = circling.filter(move => not short.has(ring_of[move.to]))
  for move in in_rings { spare[move.from] += move.slots }
  for move in in_rings {
    if spare[move.to] < move.slots { continue }
    spare[move.to] -= move.slots
    spare[move.from] -= move.slots
    leaving.add(move.service)
  }

  Choice {
    leaving,
    in_rings: Set.of(in_rings.map(move => move.service)),
    rings: circling.group_by(move => ring_of[move.to]).values(),
  }
}

// The rings that need more slots than their own and spare ones. Each host needs room for all who
// wait for it, since any of them may get there first.
fn short_rings(
  circling: [Move],
  blocked: [Move],
  ring_of: Map<HostId, Int>,
  take spare: Map<HostId, Int>,
) -> Set<Int> {
  for move in circling { spare[move.from] += move.slots }
  for move in blocked { spare[move.to] -= move.slots }
  Set.of(spare.filter_map((host, left) => if left < 0 { ring_of[host] } else { none }))
}
