// The services that have stopped for free slots, and own them until they're placed.
import ./layout { HostId, ServiceId }

pub data Stake { host: HostId, slots: Size }

pub type Owners {
  pub readonly stakes: Map<ServiceId, Stake> = Map(),
  slot_counts: Map<HostId, Int> = Map(),
}
  claim every host: HostId {
    (@slot_counts.get(host) else 0) == slots_owned(@stakes, host)
  }

spec fn slots_owned(stakes: Map<ServiceId, Stake>, host: HostId) -> Int {
  stakes.values().sum(stake => if stake.host == host { stake.slots } else { 0 })
}

pub fn Owners.new() -> Owners { Owners {} }

pub fn Owners.has(self, service: ServiceId) -> Bool { @stakes.has(service) }

pub fn Owners.hosts(self) -> Map<ServiceId, HostId> {
  Map.of_pairs(@stakes.map((service, stake) => (service, stake.host)))
}

pub fn Owners.slots_on(self, host: HostId) -> Int { @slot_counts.get(host) else 0 }

pub fn Owners.put(edit self, service: ServiceId, stake: Stake) {
  if @stakes.put(service, stake) is some(last) {
    @slot_counts.get_or_insert(last.host, 0) -= last.slots
  }

  @slot_counts.get_or_insert(stake.host, 0) += stake.slots
}

pub fn Owners.remove(edit self, service: ServiceId) {
  stake = @stakes.swap_remove(service) else return
  @slot_counts.get_or_insert(stake.host, 0) -= stake.slots
}

pub fn Owners.filter(self, keeps: fn(ServiceId) -> Bool) -> Owners {
  var kept = Owners()
  for service, stake in @stakes {
    if keeps(service) { kept.put(service, stake) }
  }

  kept
}
