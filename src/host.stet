// A host's agent. It takes one step at a time toward the newest order for each service. It trusts
// the scheduler, and goes on running a service for as long as it hears nothing.
import ./layout { DiskId, HostId, ServiceId }
import ./protocol { HostOrder, Message }
import ./steps { Step }

pub data Workload {
  order: HostOrder,
  mounted: Size = 0,  // Disks are mounted in their listed order, and unmounted in reverse.
  is_running: Bool = false,
}

pub fn Workload.is_done(self) -> Bool {
  match @order.action {
    :run => @is_running
    :stop => not @is_running and @mounted == 0
  }
}

pub type Host {
  pub readonly id: HostId,
  pub readonly is_on: Bool = true,
  // This is all that survives a loss of power. It goes up at that moment, so a boot is over
  // exactly when this is higher.
  pub readonly boot: Int = 1,
  // A stopped service keeps its entry, so that a late order can't start it again.
  pub readonly workloads: Map<ServiceId, Workload> = Map(),
}
  // A boot ends only by a loss of power, which leaves nothing mounted or running.
  claim every method { @boot == old @boot or (not @is_on and @workloads.is_empty()) }

pub fn Host.new(id: HostId) -> Host { Host { id } }

// This assumes the worst: that a mounted disk can be written to even after it has been detached.
pub fn Host.can_write(self, disk: DiskId) -> Bool {
  @workloads.get(disk.service) is some(workload) and 0 <= disk.index < workload.mounted
}

pub fn Host.is_running(self, service: ServiceId) -> Bool {
  @workloads.get(service) is some(workload) and workload.is_running
}

pub fn Host.heartbeat(self) -> Message? {
  if @is_on { :heartbeat(@id, @boot) } else { none }
}

pub fn Host.lose_power(edit self) {
  if not @is_on { return }
  @is_on = false
  @boot += 1
  @workloads.clear()
}

pub fn Host.turn_on(edit self) { @is_on = true }

pub fn Host.receive(edit self, order: HostOrder, edit steps: List<Step>) -> Message? {
  if not @is_on { return none }
  if @is_late(order) {
    steps.push(:host(@id, :ignored_late(order)))
    return none
  }

  edit workload = @workloads.get_or_insert(order.placement.service, Workload { order })
  workload.order = order
  if workload.is_done() { :host_done(order) } else { none }
}

fn Host.is_late(self, order: HostOrder) -> Bool {
  if order.placement.boot != @boot { return true }
  @workloads.get(order.placement.service) is some(workload) and workload.order.outranks(order)
}

// Takes the next step for this service, and reports if that was the last.
pub fn Host.reconcile(edit self, service: ServiceId, edit steps: List<Step>) -> Message? {
  edit workload = @workloads.get(service) else return none
  if workload.is_done() { return none }

  placement = workload.order.placement
  match workload.order.action {
    :run if workload.mounted < placement.disk_count => {
      steps.push(:host(@id, :mounted(placement.disk(workload.mounted))))
      workload.mounted += 1
    }
    :run => {
      workload.is_running = true
      steps.push(:host(@id, :started(service)))
    }
    :stop if workload.is_running => {
      workload.is_running = false
      steps.push(:host(@id, :stopped(service)))
    }
    :stop => {
      workload.mounted -= 1
      steps.push(:host(@id, :unmounted(placement.disk(workload.mounted))))
    }
  }

  if workload.is_done() { :host_done(workload.order) } else { none }
}
