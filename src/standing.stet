// Where a service stands while a plan is made. Planning asks three things about it, which differ on
// purpose: how badly it needs a host, whether it keeps its slots, and whether its stop has to wait.
import ./layout { HostId }

pub type Footing =
  | off_host                // It has no host, or is leaving it whether or not it gets another.
  | lost(HostId)            // Its host has lost power, or fell silent while it was attaching.
  | rebooted(HostId)        // It was running, and its host has lost power and is up again.
  | on_silent_host(HostId)  // It was starting or running there, and may still be.
  | starting(HostId)        // It's attaching or starting on a host that's up.
  | serving(HostId)         // It's running on a host that's up, and is in no group.
  | serving_member(HostId)  // The same, in a group.

pub data Standing {
  footing: Footing,
  is_in_ring: Bool = false,  // Its ring has begun, whether or not it has stopped.
}

// One that's `awaited` is healthy, but a ring that has begun is waiting for its slots.
pub table Need   | urgency: Int {
  down           | 3
  on_silent_host | 2
  awaited        | 1
  healthy        | 0
}

pub fn Standing.need(self) -> Need {
  match @footing {
    :off_host | :lost(_) | :rebooted(_) => :down
    :on_silent_host(_) => :on_silent_host
    :starting(_) | :serving(_) | :serving_member(_) => if @is_in_ring { :awaited } else { :healthy }
  }
}

// The host whose slots it keeps unless the plan moves it. A ring that has begun is promised those
// of a member even if its group holds it back, and so leaves it out of the plan.
pub fn Standing.kept_host(self) -> HostId? {
  match @footing {
    :off_host => none
    :serving_member(host) => if @is_in_ring { none } else { host }
    :lost(host) | :rebooted(host) | :on_silent_host(host) | :starting(host) | :serving(host) => host
  }
}

// The host on which it waits to be let go, as a running service does until there are slots for it.
// Any other leaves as soon as it has a destination. One whose host has rebooted is down whatever is
// decided, but like a running service it comes to own any free slots that it's let go for.
pub fn Standing.waits_to_leave(self) -> HostId? {
  match @footing {
    :rebooted(host) | :serving(host) | :serving_member(host) => host
    :off_host | :lost(_) | :on_silent_host(_) | :starting(_) => none
  }
}
