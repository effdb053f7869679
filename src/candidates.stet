// The hosts that a service could go to. Thousands of services may have the same ones, so they share
// a *pool*, and what the planner finds out about a pool holds for all of them.
import ./layout { HostId }

pub data Pool {
  number: Int?,  // It's none if nothing about the pool is worth remembering.
  hosts: Set<HostId>,
}

pub data Candidates {
  pool: Frozen<Pool>,
  excluded: Set<HostId> = Set(),  // those in the pool that this service may not have
}

pub fn Candidates.of(hosts: [HostId]) -> Candidates {
  Candidates { pool: Frozen.of(Pool { number: none, hosts: Set.of(hosts) }) }
}

pub fn Candidates.count(self) -> Int { @pool.hosts.size - @excluded.size }

pub fn Candidates.has(self, host: HostId) -> Bool {
  @pool.hosts.has(host) and not @excluded.has(host)
}

// The hosts that any of these has. It goes through each pool only once.
pub fn union(all: [Candidates]) -> Set<HostId> {
  var found = Set<HostId>(), missed = Map<Int, Set<HostId>>()
  for candidates in all {
    Candidates { pool, excluded } = candidates
    if pool.number is some(number) and edit missed.get(number) is some(hosts) {
      found.add_all(hosts.difference(excluded))
      hosts.retain_all(excluded)
    } else {
      found.add_all(pool.hosts.difference(excluded))
      if pool.number is some(number) { missed[number] = excluded }
    }
  }

  found
}
