// Puts each step into words, as one line of the trace. "db#2" is db's second placement.
import ./layout { DiskId, Layout }
import ./protocol { DiskOrder, HostOrder, Message, Node, Placement }
import ./scheduler { Phase }
import ./steps { AttacherStep, HostStep, Mishap, SchedulerStep, Step, StorageStep }
import ./watch { silence_limit }

pub fn line(layout: Layout, now: Duration, step: Step) -> Text {
  (actor, words) = actor_and_words(layout, step)
  "{"{now}".pad_start(6)}  {actor.pad_end(9)}  {words}"
}

fn actor_and_words(layout: Layout, step: Step) -> (Text, Text) {
  match step {
    :cue(cue) =>
      (if cue.event is :instruct(_) | :explain { "OPERATOR" } else { "WORLD" }, cue.wording)
    :scheduler(done) => ("scheduler", scheduler_words(layout, done))
    :attacher(done) => ("attacher", attacher_words(layout, done))
    :storage(done) => ("storage", storage_words(layout, done))
    :host(host, done) => (layout.host_name(host), host_words(layout, done))
    :power_cut(host) => ("power", "turns {layout.host_name(host)} off")
    :power_refused_late(host) => ("power", "refuses the late power_off({layout.host_name(host)})")
    :network(message, mishap) => ("network", network_words(layout, message, mishap))
  }
}

fn scheduler_words(layout: Layout, step: SchedulerStep) -> Text {
  match step {
    :entered(placement, phase) => phase_words(layout, placement, phase)
    :timed_out(placement, phase) =>
      "asks again: {label(layout, placement)} is still {phase.name.replace("_", "-")}"
    :asked_power_off(placement) => {
      host = layout.host_name(placement.host)
      "asks to turn {host} off: {label(layout, placement)} may still be running"
    }
    :took_back(host) => "takes back its request to turn {layout.host_name(host)} off"
    :reached_deadline(host) => "reaches the deadline for draining {layout.host_name(host)}"
    :waits(service, :for_a_host) => "finds no suitable host for {layout.service_name(service)}"
    :waits(service, :for_slots(host)) =>
      "holds {layout.service_name(service)} back until slots on {layout.host_name(host)} are free"
    :waits(service, :for_group(group)) =>
      "holds {layout.service_name(service)} back until {layout.groups[group].name} can spare it"
    :host_silent(host) => "has had no heartbeat from {layout.host_name(host)} for {silence_limit}"
    :host_back(host) => "hears from {layout.host_name(host)} again"
    :host_rebooted(host) => "learns that {layout.host_name(host)} has rebooted"
    :host_off(host) => "learns that {layout.host_name(host)} is off"
    :host_stays_on(host) => "learns that {layout.host_name(host)} will stay on"
  }
}

fn phase_words(layout: Layout, placement: Placement, phase: Phase) -> Text {
  service = label(layout, placement)
  host = layout.host_name(placement.host)
  slots = slot_count(placement.disk_count)
  match phase {
    :attaching => "places {service} on {host}, taking {slots}"
    :starting => "tells {host} to run {service}: all its disks are attached"
    :running => "learns that {service} is running on {host}"
    :stopping => "tells {host} to stop {service}"
    :detaching => "orders {service} detached from {host}, where none of its disks is mounted"
    :force_detaching => "orders {service} detached BY FORCE: {host} is confirmed unable to write"
    :released => "ends {service}, freeing {slots} on {host}"
  }
}

fn attacher_words(layout: Layout, step: AttacherStep) -> Text {
  match step {
    :asked(disk, order) => "sends {command(layout, disk, order)}"
    :timed_out(disk, order) =>
      "times out on {command(layout, disk, order)}: outcome unknown, sends it again"
    :confirmed(disk, order, false) => "confirms {command(layout, disk, order)}"
    :confirmed(disk, order, true) => "confirms {command(layout, disk, order)}, which had timed out"
    :ignored_late(order) => "ignores the late {disk_order(layout, order)}"
  }
}

fn storage_words(layout: Layout, step: StorageStep) -> Text {
  match step {
    :began(disk, order) => "begins {command(layout, disk, order)}"
    :finished(disk, order) => "finishes {command(layout, disk, order)}"
    :refused_late(disk, order) => "refuses the late {command(layout, disk, order)}"
  }
}

fn host_words(layout: Layout, step: HostStep) -> Text {
  match step {
    :mounted(disk) => "mounts {layout.disk_name(disk)}"
    :started(service) => "starts {layout.service_name(service)}"
    :stopped(service) => "stops {layout.service_name(service)}"
    :unmounted(disk) => "unmounts {layout.disk_name(disk)}"
    :ignored_late(order) => "ignores the late {host_order(layout, order)}"
  }
}

fn network_words(layout: Layout, message: Message, mishap: Mishap) -> Text {
  what = message_words(layout, message)
  match mishap {
    :lost => "loses {what}"
    :repeated => "repeats {what}"
    :held_back(extra) => "delays {what} by {extra}"
  }
}

fn message_words(layout: Layout, message: Message) -> Text {
  match message {
    :order_disks(order) => disk_order(layout, order)
    :disks_done(order) => "the reply to {disk_order(layout, order)}"
    :command(disk, order) => command(layout, disk, order)
    :command_done(disk, order) => "the reply to {command(layout, disk, order)}"
    :order_host(order) => host_order(layout, order)
    :host_done(order) => "the reply to {host_order(layout, order)}"
    :power_off(request) => "power_off({layout.host_name(request.host)})"
    :powered_off(host, _) => "the reply to power_off({layout.host_name(host)})"
    :keep_on(request) => "keep_on({layout.host_name(request.host)})"
    :kept_on(request) => "the reply to keep_on({layout.host_name(request.host)})"
    :heartbeat(_, _) | :attacher_heartbeat => "a heartbeat"
  }
}

pub fn command(layout: Layout, disk: DiskId, order: DiskOrder) -> Text {
  "{order.action.name}({layout.disk_name(disk)}, {layout.host_name(order.placement.host)})"
}

pub fn disk_order(layout: Layout, order: DiskOrder) -> Text {
  order_words(layout, order.action.name, order.placement)
}

fn host_order(layout: Layout, order: HostOrder) -> Text {
  order_words(layout, order.action.name, order.placement)
}

fn order_words(layout: Layout, action: Str, placement: Placement) -> Text {
  "{action}({label(layout, placement)}, {layout.host_name(placement.host)})"
}

fn label(layout: Layout, placement: Placement) -> Text {
  "{layout.service_name(placement.service)}#{placement.number}"
}

pub fn slot_count(count: Int) -> Text { count.with_noun("slot", "slots") }
