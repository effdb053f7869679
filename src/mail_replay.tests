// Compares what the trace says about messages with the cluster's real mail.
import ./cluster { Cluster }
import ./layout { DiskId, Layout, ServiceId }
import ./protocol { DiskOrder, Message, Placement }
import ./simulation { Simulation }
import ./world_replay { World, unknown }

fn about_placement(layout: Layout, action: Str, placement: Placement) -> Text {
  service = layout.services[placement.service].name
  "{action} {service}#{placement.number} {layout.hosts[placement.host].name}"
}

fn about_disk(layout: Layout, disk: DiskId, order: DiskOrder) -> Text {
  name = layout.services[disk.service].disks[disk.index].name
  "{order.action.name} {name} {layout.hosts[order.placement.host].name}"
}

// A message's words in the trace. Heartbeats aren't in it.
fn name_of(layout: Layout, message: Message) -> Text? {
  match message {
    :order_disks(order) => about_placement(layout, order.action.name, order.placement)
    :order_host(order) => about_placement(layout, order.action.name, order.placement)
    :command(disk, order) => about_disk(layout, disk, order)
    :power_off(request) => "power_off {layout.hosts[request.host].name}"
    :keep_on(request) => "keep_on {layout.hosts[request.host].name}"
    :disks_done(order) => "the reply to {try name_of(layout, :order_disks(order))}"
    :host_done(order) => "the reply to {try name_of(layout, :order_host(order))}"
    :command_done(disk, order) => "the reply to {about_disk(layout, disk, order)}"
    :powered_off(host, _) => "the reply to power_off {layout.hosts[host].name}"
    :kept_on(request) => "the reply to {try name_of(layout, :keep_on(request))}"
    :heartbeat(_, _) | :attacher_heartbeat => none
  }
}

// Whether the message's receiver already has a newer order.
fn is_late(cluster: Cluster, message: Message) -> Bool {
  match message {
    :order_disks(order) => cluster.attacher.tasks.get(order.placement.service) is some(task)
      and task.order.outranks(order)
    :command(disk, order) =>
      cluster.storage.volumes.get(disk) is some(volume) and volume.order.outranks(order)
    :order_host(order) => {
      host = cluster.hosts[order.placement.host]
      host.boot > order.placement.boot
        or (host.workloads.get(order.placement.service) is some(workload)
          and workload.order.outranks(order))
    }
    :power_off(request) => cluster.power.refuses(request)
    else => false
  }
}

data Letter { number: Int, message: Message, was_late: Bool }

// The real mail before a tick, and what that tick's lines say of it.
pub type Post {
  in_flight: List<Letter>,
  sent_count: Int,
  tasks: Map<ServiceId, DiskOrder>,  // the attacher's
  observed: Map<DiskId, DiskOrder>,
  sent: List<Text> = [],  // the orders that no cut stopped
  lost: List<Text> = [],
  disturbed: List<Text> = [],  // repeated or delayed
  refused: List<Text> = [],
  confirmed: List<(Text, Bool)> = [],  // with whether it says that the command had timed out
  pub readonly timed_out: Set<Text>,  // commands, since they were first sent. This outlasts a tick.
}

pub fn Post.new(cluster: Cluster, take timed_out: Set<Text>) -> Post {
  Post {
    in_flight: cluster.mail.messages.map((number, message) => Letter {
      number,
      message,
      was_late: is_late(cluster, message),
    }),
    sent_count: cluster.mail.sent_count,
    tasks: Map.of_pairs(cluster.attacher.tasks.map((service, task) => (service, task.order))),
    observed: cluster.attacher.observed,
    timed_out,
  }
}

pub fn Post.read(edit self, world: World, actor: Str, words: [Str]) {
  match actor {
    "WORLD" => if words == ["crash", "attacher"] { @forget_attacher() }
    "network" => match words {
      ["loses", ..] => @lost.push(words[1..].join(" "))
      ["repeats", ..] => @disturbed.push(words[1..].join(" "))
      ["delays", ..] => @disturbed.push(words[1..words.size - 2].join(" "))
      else => unknown(words)
    }
    "attacher" => match words {
      ["sends", action, disk, host] => {
        _ = @timed_out.swap_remove("{action} {disk} {host}")
        @send(world, actor, "storage", "{action} {disk} {host}")
      }
      ["times", "out", "on", action, disk, host, "outcome", "unknown", ..] => {
        @timed_out.add("{action} {disk} {host}")
        @send(world, actor, "storage", "{action} {disk} {host}")
      }
      ["confirms", action, disk, host] => @confirmed.push(("{action} {disk} {host}", false))
      ["confirms", action, disk, host, "which", "had", "timed", "out"] =>
        @confirmed.push(("{action} {disk} {host}", true))
      else => expect words is ["ignores", "the", "late", _, _, _]
    }
    else => {}
  }

  if words is [_, "the", "late", ..] { @refused.push(words[3..].join(" ")) }
}

fn Post.forget_attacher(edit self) {
  @tasks.clear()
  for edit letter in @in_flight {
    if letter.message is :order_disks(_) { letter.was_late = false }
  }
}

pub fn Post.send(edit self, world: World, sender: Str, receiver: Str, order: Str) {
  if not world.cut_off.has(sender) and not world.cut_off.has(receiver) { @sent.push(order) }
}

// The messages whose last copy reached a working node in this tick.
fn Post.arrivals(self, run: Simulation) -> List<Letter> {
  @in_flight.filter(letter => {
    not run.cluster.mail.messages.has(letter.number)
      and run.trouble(letter.message.route().1) is none
  })
}

pub fn Post.heard_hosts(self, run: Simulation) -> List<Text> {
  @arrivals(run).filter_map(letter => {
    :heartbeat(host, boot) = letter.message else return none
    if boot < run.cluster.scheduler.watch.of(host).boot { return none }
    run.cluster.scheduler.layout.hosts[host].name
  })
}

pub fn Post.compare(self, run: Simulation) {
  cluster = run.cluster
  layout = cluster.scheduler.layout
  var posted = List<Text>()
  for number in @sent_count..cluster.mail.sent_count {
    message = cluster.mail.messages.get(number) else continue
    if name_of(layout, message) is some(name) { posted.push(name) }
  }

  orders = (posted + @lost).filter(name => not name.starts_with("the reply to"))
  expect @sent.sorted() == orders.sorted()
  for name in @disturbed { expect posted.has(name) }

  for name in @refused {
    named = @in_flight.filter(letter => name_of(layout, letter.message) == name)
    expect named.any(letter => is_late(cluster, letter.message))
  }

  for letter in @arrivals(run) {
    if letter.was_late {
      expect @refused.any(name => name_of(layout, letter.message) == name)
    }
  }

  @compare_confirmations(cluster)
}

// The attacher confirms only what storage has said, and every answer that it was waiting for.
fn Post.compare_confirmations(self, cluster: Cluster) {
  layout = cluster.scheduler.layout
  for (name, _) in @confirmed {
    expect @in_flight.any(letter => name_of(layout, letter.message) == "the reply to {name}")
  }

  for disk, order in cluster.attacher.observed {
    was_awaited =
      @tasks.get(disk.service) == order and cluster.attacher.tasks.get(disk.service)?.order == order
    if was_awaited and @observed.get(disk) != order {
      name = about_disk(layout, disk, order)
      expect @confirmed.has((name, @timed_out.has(name)))
    }
  }
}
