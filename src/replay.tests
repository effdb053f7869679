// Runs a scenario, reads its trace as a user would, and expects the trace to agree with the cluster
// after every tick. So a step can't be left out or made up, or name the wrong thing.
import ./mail_replay { Post }
import ./narration
import ./report
import ./report_audit { expect_true }
import ./runs { small_cluster }
import ./scenario { Cue }
import ./scheduler_replay { Beliefs }
import ./simulation { Simulation }
import ./world_replay { World, real_machines, words_of }

pub data Replay {
  run: Simulation,
  world: World,
  beliefs: Beliefs = Beliefs {},
  timed_out: Set<Text> = Set(),
  script: List<Cue>,
  trace: List<Text> = [],
  had_enough: Map<Text, List<Bool>> = Map(),  // by group, at the end of each second
}

pub fn Replay.new(text: Str, seed: Int) -> Replay {
  given = scenario.parse(text)
  Replay { run: Simulation(given, seed), world: World(given.layout), script: given.script }
}

// Runs the next tick, and returns its lines.
pub fn Replay.advance(edit self) -> List<Text> {
  var post = Post(@run.cluster, @timed_out)
  steps = @run.advance()
  for host in post.heard_hosts(@run) { @beliefs.last_heard[host] = @run.now }
  lines = steps.map(step => narration.line(@run.cluster.scheduler.layout, @run.now, step))

  cues = @script.filter(cue => cue.at == @run.now)
  for index, cue in cues { expect lines[index].ends_with("  {cue.wording}") }
  for index, line in lines {
    words = words_of(line)
    expect words[0] == "{@run.now.seconds()}s"
    expect (words[1] is "OPERATOR" | "WORLD") == (index < cues.size)
    @read(words[1], words[2..])
    post.read(@world, words[1], words[2..])
  }

  for (receiver, order) in @beliefs.take_orders() {
    post.send(@world, "scheduler", receiver, order)
  }

  post.compare(@run)
  @timed_out = post.timed_out
  expect @world.machines == real_machines(@run.cluster)
  expect @world.is_down("scheduler") or @world.deadlines.all((_, deadline) => deadline > @run.now)
  @beliefs.compare(@world, @run.cluster.scheduler)
  for name, group in @world.groups {
    @had_enough.get_or_insert(name, []).push(@world.running_count(name) >= group.needs)
  }

  @trace.extend(lines)
  lines
}

fn Replay.read(edit self, actor: Str, words: [Str]) {
  expect not @world.is_down(actor)
  match actor {
    "OPERATOR" => @world.read_operator(@run.now, words)
    "WORLD" => @world.read_fault(words)
    "power" => @world.read_power(words)
    "storage" => @world.read_storage(words)
    "scheduler" if words is ["reaches", "the", "deadline", "for", "draining", host] =>
      @world.read_deadline(@run.now, host)
    "scheduler" => @beliefs.read(@world, @run.now, words)
    "attacher" | "network" => {}
    else => @world.read_host(actor, words)
  }
}

// Runs a `small_cluster` in which storage always takes 3s, and audits its trace and its reports.
pub fn play(slots: [Int], services: Str, script: Str, until: Duration) -> Replay {
  var replay = Replay(small_cluster(slots, services, "storage takes 3s to 3s; {script}"), 1)
  while replay.run.now < until {
    _ = replay.advance()
    expect_true(report.of(replay.run), replay)
  }

  replay
}

// Where each service is running, or "-".
pub fn Replay.places(self) -> Text {
  @world.disks.map((service, _) => @world.machines.running.get(service) else "-").join(" ")
}

// What the report says below the service's own line.
pub fn Replay.reason(self, service: Str) -> Text {
  text = report.of(@run).text
  (_, some(rest)) = text.cut_text("\n  {service} is ") else panic("it has no line")
  below = rest.lines()[1..]
  end = below.find_where(line => not line.starts_with("    ")) else below.size
  below[..end].map(line => line.trim()).join(" / ")
}
