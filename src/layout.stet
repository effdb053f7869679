// What the operator lists: zones, hosts, services, their disks and their groups. It never changes
// during a run.

pub type ZoneId = distinct Int
pub type HostId = distinct Int
pub type ServiceId = distinct Int
pub type GroupId = distinct Int

// A disk is known by its place in its service's list, so it can't belong to two services.
pub data DiskId { service: ServiceId, index: Int }

pub data HostSpec { name: Text, zone: ZoneId, slots: Size }

// A disk can attach only to a host in one of its zones.
pub data DiskSpec { name: Text, zones: List<ZoneId> }

pub data ServiceSpec { name: Text, disks: List<DiskSpec>, group: GroupId? = none }

// What no two members of a group may share.
pub type Spread = host | zone

// Replicas, of which `needs` have to be kept running.
pub data GroupSpec { name: Text, needs: Size, spread: Spread? = none }

pub data Layout {
  zones: Map<ZoneId, Text> = Map(),
  hosts: Map<HostId, HostSpec> = Map(),
  services: Map<ServiceId, ServiceSpec> = Map(),
  groups: Map<GroupId, GroupSpec> = Map(),
}

// Whether each of the service's disks is available in this zone.
pub fn ServiceSpec.can_attach_in(self, zone: ZoneId) -> Bool {
  @disks.all(disk => disk.zones.has(zone))
}

// Where the operator wants a service.
pub type Wish = stopped | anywhere | in_zone(ZoneId) | on_host(HostId)

pub fn Layout.allows(self, wish: Wish, host: HostId) -> Bool {
  match wish {
    :stopped => false
    :anywhere => true
    :in_zone(zone) => @hosts[host].zone == zone
    :on_host(wanted) => host == wanted
  }
}

// How a service is kept apart from the other members of its group.
pub data Spacing { group: GroupId, spread: Spread }

// A host or a zone, in which this group may have only one member.
pub type Area = host(GroupId, HostId) | zone(GroupId, ZoneId)

pub fn Spacing.area(self, host: HostId, zone: ZoneId) -> Area {
  match @spread {
    :host => :host(@group, host)
    :zone => :zone(@group, zone)
  }
}

pub fn Layout.spacing(self, service: ServiceId) -> Spacing? {
  group = try @services[service].group
  Spacing { group, spread: try @groups[group].spread }
}

// The area that the service would take up on this host, if it's in a spread group.
pub fn Layout.area(self, service: ServiceId, host: HostId) -> Area? {
  (try @spacing(service)).area(host, @hosts[host].zone)
}

// Each group's members, in the order that the services are listed.
pub fn Layout.members(self) -> Map<GroupId, List<ServiceId>> {
  var members = Map<GroupId, List<ServiceId>>()
  for id, service in @services {
    if service.group is some(group) { members.get_or_insert(group, []).push(id) }
  }

  members
}

pub fn Layout.host_name(self, host: HostId) -> Str { @hosts[host].name }

pub fn Layout.service_name(self, service: ServiceId) -> Str { @services[service].name }

pub fn Layout.disk_name(self, disk: DiskId) -> Str {
  @services[disk.service].disks[disk.index].name
}

pub spec fn Layout.lists(self, disk: DiskId) -> Bool {
  @services.get(disk.service) is some(service) and 0 <= disk.index < service.disks.size
}

pub spec fn Layout.is_available(self, disk: DiskId, zone: ZoneId) -> Bool {
  @lists(disk) and @services[disk.service].disks[disk.index].zones.has(zone)
}
