// Drives a cluster through a scenario, a tick at a time. The same seed gives the same run.
import random { Rng }
import ./cluster { Cluster }
import ./layout { DiskId, GroupId }
import ./network { Network, Span }
import ./protocol { Message, Node, heartbeat_interval, tick }
import ./report
import ./scenario { Cue, Event, Scenario }
import ./steps { Step }

// A run is over when nothing has changed for this long, which is enough for ten retries. On a lossy
// network all of those may fail, so there it also goes on while a service is waiting.
const patience = 5m

// The most messages that it takes to get from one change to the next. A restarted attacher needs an
// order, its own command and the reply before it knows that a disk is done.
const trips_between_changes = 3

// A bad enough network never lets the cluster rest, so a run also ends this long after its script.
const overtime = 1h

pub type Simulation {
  pub readonly cluster: Cluster,
  pub readonly now: Duration = -tick,  // the time of the latest tick
  // For each group that has had enough running, the ticks since then that ended with too few.
  pub readonly time_short: Map<GroupId, Duration> = Map(),
  last_progress: Duration = 0s,
  network: Network,
  script: List<Cue>,
  next_cue: Size = 0,
  next_to_send: Int = 0,       // the first message that the network hasn't been given
  crashed: Set<Node> = Set(),  // Hosts aren't here, since each knows whether it's on.
  storage_rng: Rng,
  storage_time: Span = Span { shortest: 3s, longest: 8s },
  slow_disks: Map<DiskId, Duration> = Map(),
}

pub fn Simulation.new(take scenario: Scenario, seed: Int) -> Simulation {
  Scenario { layout, script } = take scenario
  Simulation {
    cluster: Cluster(layout),
    network: Network(random.stream(seed, 0)),
    script,
    storage_rng: random.stream(seed, 1),
  }
}

pub fn Simulation.is_over(self) -> Bool {
  if @next_cue < @script.size { return false }
  last_event = @last_event()
  if @now >= last_event + overtime { return true }
  @now >= max(@last_progress, last_event) + patience + @network.longest_trip * trips_between_changes
    and @cluster.storage.volumes.all((_, volume) => volume.busy_until is none)
    and not (@network.is_lossy() and report.finds_a_wait(self))
}

// A deadline that stands counts as an event of the script, whether or not the scheduler reaches it.
fn Simulation.last_event(self) -> Duration {
  var latest = @script.last()?.at else 0s
  for _, deadline in @cluster.scheduler.goals.deadlines { latest = max(latest, deadline) }
  latest
}

pub type Trouble = down | cut_off

// What's really wrong with a node, which the others can't see.
pub fn Simulation.trouble(self, node: Node) -> Trouble? {
  if @crashed.has(node) or (node is :host(id) and not @cluster.hosts[id].is_on) { return :down }
  if @network.is_cut_off(node) { :cut_off } else { none }
}

// How many of each group's members are really running.
pub fn Simulation.running_members(self) -> Map<GroupId, Int> {
  layout = @cluster.scheduler.layout
  var running = Map.of(layout.groups.keys(), group => (group, 0))
  if running.is_empty() { return running }
  for _, host in @cluster.hosts {
    for service, workload in host.workloads {
      if workload.is_running and layout.services[service].group is some(group) {
        running[group] += 1
      }
    }
  }

  running
}

// Runs the next tick, and returns what happened in it.
pub fn Simulation.advance(edit self) -> List<Step> {
  @now += tick
  var steps = List<Step>()
  while @script.get(@next_cue) is some(cue) and cue.at <= @now {
    steps.push(:cue(cue))
    @apply(cue.event)
    @next_cue += 1
  }

  @deliver_mail(edit steps)
  @run_nodes(edit steps)
  if @now == @now.round_down(heartbeat_interval) { @send_heartbeats() }
  @send_mail(edit steps)
  @count_shortages()
  if steps.any(step => step.is_progress()) { @last_progress = @now }
  steps
}

fn Simulation.apply(edit self, event: Event) {
  match event {
    :instruct(instruction) => @cluster.instruct(instruction)
    :network(change) => @network.change(change)
    :crash(:host(id)) => @cluster.crash_host(id)
    :restart(:host(id)) => @cluster.turn_on_host(id)
    :crash(node) => {
      @crashed.add(node)
      if node == :scheduler { @cluster.crash_scheduler() }
      if node == :attacher { @cluster.crash_attacher() }
    }
    :restart(node) => _ = @crashed.swap_remove(node)
    :storage_takes(span) => @storage_time = span
    :slow(disk, extra) => @slow_disks[disk] = extra
    :explain => {}  // This is for whoever reads the steps.
  }
}

fn Simulation.deliver_mail(edit self, edit steps: List<Step>) {
  while @network.next_arrival(@now) is some(arrival) {
    if @trouble(arrival.receiver) is none {
      done_at = @now + @draw_work_time(@cluster.mail.messages[arrival.number])
      @cluster.deliver(arrival.number, done_at, edit steps)
    }

    if arrival.is_last_copy { @cluster.discard(arrival.number) }
  }
}

// Only a storage command takes time.
fn Simulation.draw_work_time(edit self, message: Message) -> Duration {
  :command(disk, _) = message else return 0s
  @storage_time.draw(edit @storage_rng) + (@slow_disks.get(disk) else 0s)
}

fn Simulation.run_nodes(edit self, edit steps: List<Step>) {
  if not @crashed.has(:scheduler) {
    @cluster.reach_deadlines(@now, edit steps)
    @cluster.survey(edit steps)
    for host in @cluster.hosts.keys() { @cluster.step_take_back(host, @now, edit steps) }
    for service in @cluster.scheduler.layout.services.keys() {
      @cluster.step_scheduler(service, @now, edit steps)
    }
  }

  // A crashed attacher has no tasks, and a host that's off has no workloads.
  for service in @cluster.attacher.tasks.keys() {
    @cluster.step_attacher(service, @now, edit steps)
  }

  for host in @cluster.hosts.keys() {
    for service in @cluster.hosts[host].workloads.keys() {
      @cluster.step_host(host, service, edit steps)
    }
  }

  if not @crashed.has(:storage) {
    for disk in @cluster.storage.volumes.keys() { @cluster.step_storage(disk, @now, edit steps) }
  }
}

fn Simulation.send_heartbeats(edit self) {
  for host in @cluster.hosts.keys() { @cluster.send_heartbeat(host) }
  if not @crashed.has(:attacher) { @cluster.send_attacher_heartbeat() }
}

fn Simulation.send_mail(edit self, edit steps: List<Step>) {
  for number in @next_to_send..@cluster.mail.sent_count {
    is_on_its_way = @network.send(number, @cluster.mail.messages[number], @now, edit steps)
    if not is_on_its_way { @cluster.discard(number) }
  }

  @next_to_send = @cluster.mail.sent_count
}

fn Simulation.count_shortages(edit self) {
  for group, running in @running_members() {
    if running >= @cluster.scheduler.layout.groups[group].needs {
      _ = @time_short.get_or_insert(group, 0s)
    } else if edit @time_short.get(group) is some(time) {
      time += tick
    }
  }
}
