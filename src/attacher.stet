// The attach controller. It compares the scheduler's orders with what the storage service last said
// about each disk, and repeats its commands until they agree. It saves nothing: after a crash, the
// scheduler's repeated orders and the storage service's replies tell it all that it needs.
import ./layout { DiskId, ServiceId }
import ./protocol { DiskOrder, Message }
import ./retry { Retry }
import ./steps { Step }

pub data Task { order: DiskOrder, retry: Retry }

pub type Attacher {
  pub readonly tasks: Map<ServiceId, Task> = Map(),
  pub readonly observed: Map<DiskId, DiskOrder> = Map(),  // the newest command known to be done
}

pub fn Attacher.new() -> Attacher { Attacher {} }

// Whether the storage service has said that this order, or a newer one, is done for this disk.
pub fn Attacher.is_confirmed(self, disk: DiskId, order: DiskOrder) -> Bool {
  @observed.get(disk) is some(done) and not order.outranks(done)
}

pub fn Attacher.unconfirmed(self, order: DiskOrder) -> List<DiskId> {
  claim every disk: DiskId {
    result.has(disk) == (order.placement.has(disk) and not @is_confirmed(disk, order))
  }

  order.placement.disks().filter(disk => not @is_confirmed(disk, order))
}

// An order is reported as done only if every one of its disks is confirmed.
pub spec fn Attacher.can_vouch_for(self, reply: Message) -> Bool {
  reply is :disks_done(order) and every disk: DiskId {
    if order.placement.has(disk) { @is_confirmed(disk, order) }
  }
}

fn Attacher.report(self, order: DiskOrder) -> Message? {
  claim if result is some(reply) { @can_vouch_for(reply) }

  if @unconfirmed(order).is_empty() { :disks_done(order) } else { none }
}

pub fn Attacher.receive_order(edit self, order: DiskOrder, edit steps: List<Step>) -> Message? {
  claim if result is some(reply) { @can_vouch_for(reply) }

  edit task = @tasks.get_or_insert(order.placement.service, Task { order, retry: Retry() })
  if task.order.outranks(order) {
    steps.push(:attacher(:ignored_late(order)))
    return none
  }

  if order.outranks(task.order) { task = Task { order, retry: Retry() } }
  @report(order)
}

pub fn Attacher.receive_reply(
  edit self,
  disk: DiskId,
  done: DiskOrder,
  edit steps: List<Step>,
) -> Message? {
  claim if result is some(reply) { @can_vouch_for(reply) }

  if @is_confirmed(disk, done) { return none }
  @observed[disk] = done

  task = try @tasks.get(disk.service)
  if task.order != done { return none }
  steps.push(:attacher(:confirmed(disk, done, task.retry.has_timed_out)))
  @report(done)
}

// Returns the commands that are due for this service's disks.
pub fn Attacher.reconcile(
  edit self,
  service: ServiceId,
  now: Duration,
  edit steps: List<Step>,
) -> List<Message> {
  claim every message in result {
    message is :command(disk, order)
      and order.placement.has(disk)
      and (old @tasks).get(service)?.order == order
  }

  claim every id, task in @tasks { (old @tasks).get(id)?.order == task.order }

  order = @tasks.get(service)?.order else return []
  disks = @unconfirmed(order)
  if disks.is_empty() { return [] }

  attempt = @tasks[service].retry.attempt(now) else return []
  for disk in disks {
    steps.push(
      :attacher(if attempt == :first { :asked(disk, order) } else { :timed_out(disk, order) })
    )
  }

  disks.map(disk => Message.command(disk, order))
}
