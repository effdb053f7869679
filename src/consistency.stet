// Why the rules hold. These facts tie the scheduler's record to the real hosts and disks, and say
// why each message is harmless whenever it arrives. Cluster proves that every step keeps them true.
import ./attacher { Attacher }
import ./host { Host, Workload }
import ./layout { DiskId, HostId, ServiceId }
import ./power { Power }
import ./protocol { DiskOrder, HostOrder, Message, Placement, PowerRequest }
import ./scheduler { Assignment, Scheduler }
import ./storage { Storage, Volume }

type Hosts = Map<HostId, Host>

// These four stay true once they're true, so a message that says one can never go stale.

spec fn has_done(store: Storage, disk: DiskId, order: DiskOrder) -> Bool {
  store.volumes.get(disk) is some(volume)
    and (volume.order.outranks(order)
      or (not order.outranks(volume.order) and volume.busy_until is none))
}

spec fn has_done_all(store: Storage, order: DiskOrder) -> Bool {
  every disk: DiskId {
    if order.placement.has(disk) { has_done(store, disk, order) }
  }
}

spec fn has_reached_boot(hosts: Hosts, id: HostId, boot: Int) -> Bool {
  machine = hosts.get(id) else return true
  machine.boot >= boot
}

// The host has nothing mounted for this placement, and would ignore an order to run it.
spec fn has_stopped(hosts: Hosts, placement: Placement) -> Bool {
  machine = hosts.get(placement.host) else return true
  if machine.boot != placement.boot { return machine.boot > placement.boot }
  workload = machine.workloads.get(placement.service) else return false
  number = workload.order.placement.number
  number > placement.number or (number == placement.number and is_idle(workload))
}

spec fn is_idle(workload: Workload) -> Bool {
  workload.order.action == :stop and workload.is_done()
}

// The host has been told to run this placement, and isn't yet known to have stopped.
spec fn may_run(control: Scheduler, placement: Placement) -> Bool {
  control.stage(placement.service) is some((current, :starting | :running | :stopping))
    and current == placement
}

// The scheduler allows for this command to be in progress. That includes an attach that it has
// given up on, until the detach is confirmed.
spec fn is_expected(control: Scheduler, order: DiskOrder) -> Bool {
  some((current, phase)) = control.stage(order.placement.service) else return false
  current == order.placement
    and (phase is :detaching | :force_detaching
      or (phase == :attaching and order.action == :attach))
}

spec fn is_fenced_if_forced(hosts: Hosts, order: DiskOrder) -> Bool {
  order.action != :force_detach
    or has_reached_boot(hosts, order.placement.host, order.placement.boot + 1)
}

// An order is one that the scheduler allows for, or else one that can no longer do anything.
spec fn is_sound_disk_order(
  control: Scheduler,
  store: Storage,
  hosts: Hosts,
  order: DiskOrder,
) -> Bool {
  (is_expected(control, order) or has_done_all(store, order)) and is_fenced_if_forced(hosts, order)
}

pub spec fn is_sound_message(
  control: Scheduler,
  store: Storage,
  hosts: Hosts,
  message: Message,
) -> Bool {
  match message {
    :order_disks(order) => is_sound_disk_order(control, store, hosts, order)
    :command(disk, order) =>
      order.placement.has(disk) and is_sound_disk_order(control, store, hosts, order)
    :command_done(disk, order) => has_done(store, disk, order)
    :disks_done(order) => has_done_all(store, order)
    :order_host(order) => may_run(control, order.placement) or has_stopped(hosts, order.placement)
    :host_done(order) => order.action == :run or has_stopped(hosts, order.placement)
    :heartbeat(id, boot) => has_reached_boot(hosts, id, boot)
    :powered_off(id, boot) => has_reached_boot(hosts, id, boot + 1)
    :attacher_heartbeat | :power_off(_) | :keep_on(_) | :kept_on(_) => true
  }
}

// Power would do nothing to the host if this request arrived.
pub spec fn is_harmless(switches: Power, hosts: Hosts, request: PowerRequest) -> Bool {
  switches.refuses(request) or has_reached_boot(hosts, request.host, request.boot + 1)
}

// The scheduler knows of every request that could still turn a host off.
pub spec fn is_sound_power_message(
  control: Scheduler,
  switches: Power,
  hosts: Hosts,
  message: Message,
) -> Bool {
  match message {
    :power_off(request) => is_harmless(switches, hosts, request) or control.watch.fears(request)
    :kept_on(request) => switches.refuses(request)
    else => true
  }
}

// What the attacher remembers is as good as a message in flight.
pub spec fn is_sound_attacher(
  control: Scheduler,
  store: Storage,
  hosts: Hosts,
  relay: Attacher,
) -> Bool {
  (every _, task in relay.tasks { is_sound_disk_order(control, store, hosts, task.order) })
    and every disk, order in relay.observed { has_done(store, disk, order) }
}

pub spec fn is_sound_scheduler(control: Scheduler, store: Storage, hosts: Hosts) -> Bool {
  (every id, machine in hosts { control.watch.of(id).boot <= machine.boot })
    and every _, assignment in control.assignments {
      placement = assignment.placement
      match assignment.phase {
        :starting | :running | :stopping =>
          has_done_all(store, DiskOrder { placement, action: :attach })
        :force_detaching => control.watch.has_ended(placement)
        :attaching | :detaching | :released => true
      }
    }
}

// A disk is attached, or being worked on, only for its service's current placement.
pub spec fn is_sound_volume(
  control: Scheduler,
  hosts: Hosts,
  disk: DiskId,
  volume: Volume,
) -> Bool {
  some((current, phase)) = control.stage(disk.service) else return false
  order = volume.order
  was_ordered = order.placement.number < current.number
    or (order.placement == current
      and (order.action == :attach or phase is :detaching | :force_detaching | :released))
  is_accounted_for = if volume.busy_until is none {
    volume.attached_to.has(order.placement.host) == (order.action == :attach)
  } else {
    is_expected(control, order)
  }

  order.placement.has(disk)
    and was_ordered
    and is_accounted_for
    and is_fenced_if_forced(hosts, order)
    and every id in volume.attached_to {
      id == current.host and phase != :released and current.has(disk)
    }
}

// A host works only on a current placement, which was made for it and for this boot.
pub spec fn is_sound_host(control: Scheduler, id: HostId, machine: Host) -> Bool {
  machine.id == id and every service, workload in machine.workloads {
    placement = workload.order.placement
    placement.service == service
      and placement.host == id
      and placement.boot == machine.boot
      and (is_idle(workload) or may_run(control, placement))
      and workload.mounted <= placement.disk_count
      and (not workload.is_running or workload.mounted == placement.disk_count)
  }
}

// One disk for each slot that the scheduler counts as held on this host.
pub spec fn booked_disks(assignments: [Assignment], id: HostId) -> [DiskId] {
  claim result.size == assignments.sum(assignment => assignment.slots_on(id))
  claim every assignment in assignments {
    every disk: DiskId {
      if assignment.slots_on(id) > 0 and assignment.placement.has(disk) { result.has(disk) }
    }
  }

  last = assignments.last() else return []
  booked_disks(assignments[..assignments.size - 1], id)
    + first_disks(last.placement.service, last.slots_on(id))
}

spec fn first_disks(service: ServiceId, count: Size) -> [DiskId] {
  claim result.size == count
  claim every disk: DiskId {
    if disk.service == service and 0 <= disk.index < count { result.has(disk) }
  }

  if count == 0 { return [] }
  first_disks(service, count - 1) + [DiskId { service, index: count - 1 }]
}
