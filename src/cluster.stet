// All the nodes, and the messages between them. Each method is one thing that can happen, and they
// may be called in any order. There's no clock or network here: a message that has been sent can be
// delivered at any time, any number of times, or never.
import ./attacher { Attacher }
import ./consistency {
  booked_disks, is_harmless, is_sound_power_message, is_sound_attacher, is_sound_host,
  is_sound_message, is_sound_scheduler, is_sound_volume,
}
import ./host { Host }
import ./layout { DiskId, HostId, Layout, ServiceId }
import ./power { Power }
import ./protocol { Message, PowerRequest }
import ./scheduler { Instruction, Scheduler, are_too_close }
import ./steps { Step }
import ./storage { Storage }

// Messages are numbered in the order that they were sent.
pub data Mail { messages: Map<Int, Message> = Map(), sent_count: Int = 0 }

fn Mail.post(edit self, message: Message?) {
  @messages[@sent_count] = message else return
  @sent_count += 1
}

pub type Cluster {
  pub readonly scheduler: Scheduler,
  pub readonly attacher: Attacher,
  pub readonly storage: Storage,
  pub readonly hosts: Map<HostId, Host>,
  pub readonly power: Power,
  pub readonly mail: Mail,
}
  // No disk has two hosts that can write to it.
  claim every disk: DiskId {
    every id, machine in @hosts {
      every other_id, other in @hosts {
        if machine.can_write(disk) and other.can_write(disk) { id == other_id }
      }
    }
  }
  // No service runs on two hosts, even if it has no disks.
  claim every service: ServiceId {
    every id, machine in @hosts {
      every other_id, other in @hosts {
        if machine.is_running(service) and other.is_running(service) { id == other_id }
      }
    }
  }
  // Two members of a spread group never run on one host, or in one zone if it's spread by zone.
  claim every id, machine in @hosts {
    every other_id, other in @hosts {
      every service: ServiceId {
        every fellow: ServiceId {
          if machine.is_running(service) and other.is_running(fellow) {
            not are_too_close(@scheduler.layout, service, id, fellow, other_id)
          }
        }
      }
    }
  }
  // While a host has a disk mounted, it's attached there, and the storage service isn't touching
  // it.
  claim every disk: DiskId {
    every id, machine in @hosts {
      if machine.can_write(disk) {
        @storage.volumes.get(disk) is some(volume)
          and volume.attached_to.has(id)
          and volume.busy_until is none
      }
    }
  }
  // A disk is detached by force only if the boot that it was attached for is really over.
  claim every _, volume in @storage.volumes {
    placement = volume.order.placement
    if volume.order.action == :force_detach and @hosts.get(placement.host) is some(machine) {
      machine.boot > placement.boot
    }
  }
  // A disk is attached, or on its way, only to a host in one of its zones.
  claim every id, listed in @scheduler.layout.hosts {
    every disk, _ in @storage.volumes {
      if @storage.takes_slot(disk, id) { @scheduler.layout.is_available(disk, listed.zone) }
    }
  }
  // A running service has every one of its listed disks attached and mounted.
  claim every id, machine in @hosts {
    every disk: DiskId {
      if machine.is_running(disk.service) and @scheduler.layout.lists(disk) {
        @storage.is_attached(disk, id) and machine.can_write(disk)
      }
    }
  }
  // Only the scheduler asks for a host to be turned off, and `step_scheduler` says when.
  claim every method except [step_scheduler] {
    every number, message in @mail.messages {
      if message is :power_off(_) { (old @mail).messages.get(number) == message }
    }
  }
  // A host loses power only in a crash, or as `deliver` says.
  claim every method except [crash_host, deliver, power_off] {
    every id, machine in old @hosts { keeps_power(machine, @hosts.get(id)) }
  }
  // A service is placed on a host only if every request that was sent to turn it off is harmless.
  claim every method {
    every service, assignment in @scheduler.assignments {
      every _, message in (old @mail).messages {
        if message is :power_off(request)
            and request.host == assignment.placement.host
            and (old @scheduler).assignments.get(service)?.placement != assignment.placement {
          is_harmless(@power, @hosts, request)
        }
      }
    }
  }
  // A request that's harmless stays so, and `deliver` says that it then turns nothing off.
  claim every method {
    every request: PowerRequest {
      if is_harmless(old @power, old @hosts, request) { is_harmless(@power, @hosts, request) }
    }
  }
  // Nothing but the operator's instruction changes what's wanted.
  claim every method except [instruct] {
    identical(@scheduler.goals.wishes, old @scheduler.goals.wishes)
      and identical(@scheduler.goals.drained, old @scheduler.goals.drained)
      and identical(@scheduler.goals.deadlines, old @scheduler.goals.deadlines)
  }
  // These are what the rules above follow from.
  claim is_sound_scheduler(@scheduler, @storage, @hosts)
  claim is_sound_attacher(@scheduler, @storage, @hosts, @attacher)
  claim every disk, volume in @storage.volumes { is_sound_volume(@scheduler, @hosts, disk, volume) }
  claim every id, machine in @hosts { is_sound_host(@scheduler, id, machine) }
  claim every _, message in @mail.messages {
    is_sound_message(@scheduler, @storage, @hosts, message)
  }
  claim every _, message in @mail.messages {
    is_sound_power_message(@scheduler, @power, @hosts, message)
  }

spec fn keeps_power(before: Host, after: Host?) -> Bool {
  after is some(machine) and machine.boot == before.boot and (machine.is_on or not before.is_on)
}

// No host has more disks attached, attaching or detaching than it has slots.
pub proof fn slots_suffice(cluster: Cluster, id: HostId) {
  require cluster.scheduler.layout.hosts.has(id)

  claim cluster.storage.disks_on(id).size <= cluster.scheduler.layout.hosts[id].slots

  assignments = cluster.scheduler.assignments.values()
  prove every disk in cluster.storage.disks_on(id) { booked_disks(assignments, id).has(disk) } by {
    prove cluster.scheduler.assignments.has(disk.service)
    spec owner = cluster.scheduler.assignments[disk.service]
    prove owner.placement.has(disk) and owner.slots_on(id) > 0
    prove assignments.has(owner)
  }

  pigeonhole(cluster.storage.disks_on(id), disk => disk, booked_disks(assignments, id))
}

pub fn Cluster.new(take layout: Layout) -> Cluster {
  var hosts = Map<HostId, Host>()
  for id, _ in layout.hosts { hosts[id] = Host(id) }
  Cluster {
    scheduler: Scheduler(layout),
    attacher: Attacher(),
    storage: Storage(),
    hosts,
    power: Power(),
    mail: Mail {},
  }
}

pub fn Cluster.instruct(edit self, instruction: Instruction) { @scheduler.instruct(instruction) }

pub fn Cluster.reach_deadlines(edit self, now: Duration, edit steps: List<Step>) {
  @scheduler.reach_deadlines(now, edit steps)
}

pub fn Cluster.survey(edit self, edit steps: List<Step>) { @scheduler.survey(edit steps) }

pub fn Cluster.step_scheduler(
  edit self,
  service: ServiceId,
  now: Duration,
  edit steps: List<Step>,
) {
  claim every number, message in @mail.messages {
    if message is :power_off(request) and (old @mail).messages.get(number) != message {
      (old @scheduler).may_turn_off(service, request, now)
    }
  }

  @mail.post(@scheduler.reconcile(service, now, edit steps))

  // The scheduler never starts a service by itself, and forces a detach only once a boot has ended.
  prove every id: HostId {
    @scheduler.watch.of(id).boot == (old @scheduler).watch.of(id).boot
  }

  prove every id, assignment in @scheduler.assignments {
    if assignment.phase is :starting | :running | :stopping {
      (old @scheduler).assignments.get(id) is some(before)
        and before.placement == assignment.placement
        and before.phase is :starting | :running | :stopping
    }
  } by {
    prove @scheduler.stage(id) == (assignment.placement, assignment.phase)
  }

  prove every id, assignment in @scheduler.assignments {
    if assignment.phase == :force_detaching { @scheduler.watch.has_ended(assignment.placement) }
  } by {
    prove @scheduler.stage(id) == (assignment.placement, assignment.phase)
  }
}

pub fn Cluster.step_take_back(edit self, host: HostId, now: Duration, edit steps: List<Step>) {
  @mail.post(@scheduler.take_back(host, now, edit steps))
}

pub fn Cluster.step_attacher(edit self, service: ServiceId, now: Duration, edit steps: List<Step>) {
  for command in @attacher.reconcile(service, now, edit steps) { @mail.post(command) }
}

pub fn Cluster.step_storage(edit self, disk: DiskId, now: Duration, edit steps: List<Step>) {
  @mail.post(@storage.work(disk, now, edit steps))
}

pub fn Cluster.step_host(edit self, host: HostId, service: ServiceId, edit steps: List<Step>) {
  @mail.post(@hosts[host].reconcile(service, edit steps))
}

pub fn Cluster.send_heartbeat(edit self, host: HostId) { @mail.post(@hosts[host].heartbeat()) }

pub fn Cluster.send_attacher_heartbeat(edit self) { @mail.post(:attacher_heartbeat) }

pub fn Cluster.crash_scheduler(edit self) {
  claim @scheduler.watch.listened is none

  @scheduler.crash()
}

pub fn Cluster.crash_attacher(edit self) { @attacher = Attacher() }

pub fn Cluster.crash_host(edit self, host: HostId) { @hosts[host].lose_power() }

pub fn Cluster.turn_on_host(edit self, host: HostId) { @hosts[host].turn_on() }

// Hands a copy of a message to its node. If it begins a storage command, that's done at `done_at`.
pub fn Cluster.deliver(edit self, number: Int, done_at: Duration, edit steps: List<Step>) {
  // The only message that costs a host its power is a request that names it and its current boot,
  // and that hasn't been taken back.
  claim every id, machine in old @hosts {
    keeps_power(machine, @hosts.get(id))
      or ((old @mail).messages.get(number) is some(:power_off(request))
        and request.host == id
        and request.boot == machine.boot
        and not (old @power).refuses(request))
  }

  message = @mail.messages[number]
  match message {
    :order_disks(order) => @mail.post(@attacher.receive_order(order, edit steps))
    :command(disk, order) => @mail.post(@storage.receive(disk, order, done_at, edit steps))
    :command_done(disk, order) => @mail.post(@attacher.receive_reply(disk, order, edit steps))
    :order_host(order) => @mail.post(@hosts[order.placement.host].receive(order, edit steps))
    :power_off(request) => @power_off(request, edit steps)
    :keep_on(request) => @keep_on(request)
    :disks_done(_)
      | :host_done(_)
      | :heartbeat(_, _)
      | :attacher_heartbeat
      | :powered_off(_, _)
      | :kept_on(_) => @scheduler.receive(message, edit steps)
  }
}

// Forgets a message that won't be delivered again.
pub fn Cluster.discard(edit self, number: Int) { _ = @mail.messages.swap_remove(number) }

// The power service, which works even if the host is cut off from the network. A request names one
// boot, so a late one can't hurt a host that has restarted since.
fn Cluster.power_off(edit self, request: PowerRequest, edit steps: List<Step>) {
  PowerRequest { host, boot, .. } = request
  if @power.refuses(request) {
    steps.push(:power_refused_late(host))
    return
  }

  if @hosts[host].boot == boot {
    @crash_host(host)
    steps.push(:power_cut(host))
  }

  if @hosts[host].boot > boot { @mail.post(:powered_off(host, boot)) }
}

// A take-back that comes too late gets the answer that the request got, which may have been lost.
fn Cluster.keep_on(edit self, request: PowerRequest) {
  if @hosts[request.host].boot > request.boot {
    @mail.post(:powered_off(request.host, request.boot))
  } else {
    @power.take_back(request)
    @mail.post(:kept_on(request))
  }
}
