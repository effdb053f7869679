// Services in need can take room from each other in a circle, when each insists on a host and so
// withdraws the move that was making room for the next. The healthy movers keep that going, by
// coming back whenever there's room. So when a service insists on a host for a second time, the
// healthy ones that lose their destinations are *barred* from them. The bars last until nobody in
// need can get any more room.
import ./layout { HostId, ServiceId }

pub type Standoffs {
  insisted: Set<(ServiceId, HostId)> = Set(),
  barred: Set<(ServiceId, HostId)> = Set(),
}

pub fn Standoffs.new() -> Standoffs { Standoffs {} }

// Records that a service has insisted on a host, which costs these healthy ones their destinations.
pub fn Standoffs.note(edit self, service: ServiceId, host: HostId, losers: [(ServiceId, HostId)]) {
  if @insisted.has((service, host)) { @barred.extend(losers) }
  @insisted.add((service, host))
}

pub fn Standoffs.bars(self, service: ServiceId, host: HostId) -> Bool {
  @barred.has((service, host))
}

pub fn Standoffs.has_bars(self) -> Bool { not @barred.is_empty() }

pub fn Standoffs.lift_bars(edit self) { @barred.clear() }
