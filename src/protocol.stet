// What the nodes say to each other. Any message may be lost, repeated or delivered very late.
//
// One idea makes that safe. A service's orders are ranked, a node keeps only the newest that it has
// seen, and a reply names the order that it answers.
import ./layout { DiskId, HostId, ServiceId }

// Each node acts once in each tick.
pub const tick = 1s
pub const heartbeat_interval = 5s

// One stay of a service on a host.
pub data Placement {
  service: ServiceId,
  number: Int,  // Each of a service's placements has a higher number than the one before.
  host: HostId,
  boot: Int,  // It's only good until the host next loses power, which ends this boot.
  disk_count: Size,
}

pub fn Placement.disk(self, index: Int) -> DiskId { DiskId { service: @service, index } }

pub spec fn Placement.has(self, disk: DiskId) -> Bool {
  disk.service == @service and 0 <= disk.index < @disk_count
}

pub fn Placement.disks(self) -> List<DiskId> {
  claim every disk: DiskId { result.has(disk) == @has(disk) }

  List.filled_by(@disk_count, index => @disk(index))
}

// A detach is forced if the host never said that it had unmounted the disk.
pub type DiskAction = attach | detach | force_detach

pub data DiskOrder { placement: Placement, action: DiskAction }

// A later placement outranks an earlier one. Within a placement, detaching outranks attaching.
pub fn DiskOrder.outranks(self, other: DiskOrder) -> Bool {
  if @placement.number != other.placement.number {
    return @placement.number > other.placement.number
  }

  @action != :attach and other.action == :attach
}

pub type HostAction = run | stop

pub data HostOrder { placement: Placement, action: HostAction }

// A later placement outranks an earlier one. Within a placement, stopping outranks running.
pub fn HostOrder.outranks(self, other: HostOrder) -> Bool {
  if @placement.number != other.placement.number {
    return @placement.number > other.placement.number
  }

  @action == :stop and other.action == :run
}

// A request to turn off one boot of a host. Its repeats have the same number, and a request that's
// made after it has been taken back has a higher one.
pub data PowerRequest { host: HostId, boot: Int, number: Int }

pub type Message =
  | order_disks(DiskOrder)  // scheduler to attacher
  | disks_done(DiskOrder)  // attacher to scheduler
  | command(DiskId, DiskOrder)  // attacher to storage
  | command_done(DiskId, DiskOrder)  // storage to attacher, naming the disk's latest command
  | order_host(HostOrder)  // scheduler to host
  | host_done(HostOrder)  // host to scheduler
  | heartbeat(HostId, boot: Int)  // host to scheduler
  | attacher_heartbeat  // attacher to scheduler, so that it hears someone even if no host is up
  | power_off(PowerRequest)  // scheduler to power service
  | powered_off(HostId, boot: Int)  // power service to scheduler
  | keep_on(PowerRequest)  // scheduler to power service, taking the request back
  | kept_on(PowerRequest)  // power service to scheduler

pub type Node = scheduler | attacher | storage | power | host(HostId)

// Returns the sender and the receiver.
pub fn Message.route(self) -> (Node, Node) {
  match self {
    :order_disks(_) => (:scheduler, :attacher)
    :disks_done(_) | :attacher_heartbeat => (:attacher, :scheduler)
    :command(_, _) => (:attacher, :storage)
    :command_done(_, _) => (:storage, :attacher)
    :order_host(order) => (:scheduler, :host(order.placement.host))
    :host_done(order) => (:host(order.placement.host), :scheduler)
    :heartbeat(host, _) => (:host(host), :scheduler)
    :power_off(_) | :keep_on(_) => (:scheduler, :power)
    :powered_off(_, _) | :kept_on(_) => (:power, :scheduler)
  }
}

pub fn Message.is_heartbeat(self) -> Bool { self is :heartbeat(_, _) | :attacher_heartbeat }
