// The storage service. It's slow, works on one command at a time for each disk, and can't be
// interrupted. It refuses a command that a newer one has overtaken, and checks nothing else. It
// would attach a disk to two hosts, or to a full one, so it's up to the controllers never to ask.
import ./layout { DiskId, HostId }
import ./protocol { DiskOrder, Message }
import ./steps { Step }

pub data Volume {
  order: DiskOrder,       // the newest command that was taken
  busy_until: Duration?,  // none once that command is done
  attached_to: Set<HostId>,
}

// A disk has no entry until its first command arrives.
pub type Storage { pub readonly volumes: Map<DiskId, Volume> }

pub fn Storage.new() -> Storage { Storage { volumes: Map() } }

pub fn Storage.is_attached(self, disk: DiskId, host: HostId) -> Bool {
  @volumes.get(disk) is some(volume) and volume.attached_to.has(host)
}

pub spec fn Storage.takes_slot(self, disk: DiskId, host: HostId) -> Bool {
  volume = @volumes.get(disk) else return false
  volume.attached_to.has(host)
    or (volume.busy_until is not none and volume.order.placement.host == host)
}

pub spec fn Storage.disks_on(self, host: HostId) -> [DiskId] {
  @volumes.keys().filter(disk => @takes_slot(disk, host))
}

// Takes a command, which will be done at `done_at` if it's new and the disk isn't busy.
pub fn Storage.receive(
  edit self,
  disk: DiskId,
  order: DiskOrder,
  done_at: Duration,
  edit steps: List<Step>,
) -> Message? {
  if edit @volumes.get(disk) is some(volume) {
    if volume.order.outranks(order) { steps.push(:storage(:refused_late(disk, order))) }
    if volume.busy_until is not none { return none }  // The attacher will ask again.
    if not order.outranks(volume.order) { return :command_done(disk, volume.order) }
    volume.order = order
    volume.busy_until = done_at
  } else {
    @volumes[disk] = Volume { order, busy_until: done_at, attached_to: Set() }
  }

  steps.push(:storage(:began(disk, order)))
  none
}

// Finishes the disk's command if its time has come, whether or not anyone still wants it.
pub fn Storage.work(edit self, disk: DiskId, now: Duration, edit steps: List<Step>) -> Message? {
  edit volume = @volumes.get(disk) else return none
  if now < try volume.busy_until { return none }

  host = volume.order.placement.host
  if volume.order.action == :attach {
    volume.attached_to.add(host)
  } else {
    _ = volume.attached_to.swap_remove(host)
  }

  volume.busy_until = none
  steps.push(:storage(:finished(disk, volume.order)))
  :command_done(disk, volume.order)
}
