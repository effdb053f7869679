// How many of its members each group can spare for their moves.
import ./layout { GroupId, ServiceId }

// A serving member that has to move.
pub data Mover {
  group: GroupId,
  is_counted_on: Bool,  // One that isn't counted on costs its group nothing.
  is_in_ring: Bool,     // Its ring has begun, so it goes before the group's other moves.
}

pub type Allowance {
  pub readonly movers: Map<ServiceId, Mover>,  // in listed order
  surplus: Map<GroupId, Int>,  // the members that are counted on, less those that are needed
  owed: Map<GroupId, Int>,  // how many of those are yet to stop for rings that have begun
}

pub fn Allowance.new(
  take movers: Map<ServiceId, Mover>,
  take surplus: Map<GroupId, Int>,
) -> Allowance {
  var owed = Map.of(surplus.keys(), group => (group, 0))
  for _, mover in movers {
    if mover.is_counted_on and mover.is_in_ring { owed[mover.group] += 1 }
  }

  Allowance { movers, surplus, owed }
}

// The movers among these services whose groups can't spare them all at once, by group.
pub fn Allowance.excess(self, services: [ServiceId]) -> List<List<ServiceId>> {
  services
    .filter(service => @movers.has(service))
    .group_by(service => @movers[service].group)
    .filter_map((group, members) => if @cost(group, members) > @surplus[group] {
      copy members
    } else {
      none
    })
}

// The surplus that a group needs for these members to stop.
fn Allowance.cost(self, group: GroupId, members: [ServiceId]) -> Int {
  counted = members.map(member => @movers[member]).filter(mover => mover.is_counted_on)
  others = counted.count(mover => not mover.is_in_ring)
  if others == 0 { counted.size } else { @owed[group] + others }
}

pub fn Allowance.can_spare(self, service: ServiceId) -> Bool { @excess([service]).is_empty() }

// Takes these services out of the allowance, or returns false if they can't all be spared.
pub fn Allowance.spend(edit self, services: [ServiceId]) -> Bool {
  if not @excess(services).is_empty() { return false }
  for service in services {
    mover = @movers.get(service) else continue
    if not mover.is_counted_on { continue }
    @surplus[mover.group] -= 1
    if mover.is_in_ring { @owed[mover.group] -= 1 }
  }

  true
}
