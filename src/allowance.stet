// How many of its members each group can spare for their moves.
import ./layout { GroupId, ServiceId }

// A serving member that has to move. One that isn't counted on costs its group nothing.
pub data Mover { group: GroupId, is_counted: Bool }

pub type Allowance {
  pub readonly movers: Map<ServiceId, Mover>,  // in listed order
  surplus: Map<GroupId, Int>,  // the members that are counted on, less those that are needed
}

pub fn Allowance.new(
  take movers: Map<ServiceId, Mover>,
  take surplus: Map<GroupId, Int>,
) -> Allowance {
  Allowance { movers, surplus }
}

// Any service that isn't a mover can be spared.
pub fn Allowance.can_spare(self, service: ServiceId) -> Bool {
  mover = @movers.get(service) else return true
  @surplus[mover.group] >= if mover.is_counted { 1 } else { 0 }
}

// Takes the service's stop out of the allowance, or returns false if it can't be spared.
pub fn Allowance.spend(edit self, service: ServiceId) -> Bool {
  if not @can_spare(service) { return false }
  if @movers.get(service) is some(mover) and mover.is_counted { @surplus[mover.group] -= 1 }
  true
}
