import ./makers/outages { outage }
import ./makers/storms { storm }
import ./replay { Replay }
import ./samples { first, run }
import ./scenario

fn trace_of(text: Str, seed: Int) -> List<Text> {
  var replay = Replay(text, seed)
  while not replay.run.is_over() { _ = replay.advance() }
  replay.trace
}

test "a storm's trace says what really happened" (seed: u32) { _ = trace_of(storm(seed), seed) }

test "the traces that are checked have every kind of line" {
  lines = List.filled_by(300, seed => seed).flat_map(seed => trace_of(storm(seed), seed))
  phrases = [
    "turns h",
    "begins force_detach",
    "finishes detach",
    "refuses the late",
    "unmounts",
    "ignores the late run",
    "ignores the late stop",
    "BY FORCE",
    "asks to turn",
    "asks again",
    "back until slots",
    "finds no suitable host",
    "hears from",
    "has rebooted",
    "ignores the late attach",
    "times out on",
    "loses the reply to",
    "repeats",
    "delays",
    "power_off(",
  ]
  for phrase in phrases { expect lines.count(line => line.contains(phrase)) >= 3 }
}

test "the trace of an outage says what really happened to each request" {
  lines = List.filled_by(100, seed => seed).flat_map(seed => trace_of(outage(seed), seed))
  phrases = [
    "takes back",
    "will stay on",
    "refuses the late power_off",
    "delays keep_on(",
    "the reply to keep_on(",
  ]
  for phrase in phrases { expect lines.count(line => line.contains(phrase)) >= 3 }
}

// Few storms get this far.
test "a host that's turned off twice is named both times" {
  text = """
    zones z
    host h1 in z slots 1
    host h2 in z slots 1
    disk data in z
    service db uses data
    run db on h2
    at 30s cut h2
    at 30s move db to h1
    at 2m heal h2
    at 2m restart h2
    at 2m move db to h2
    at 4m cut h2
    at 4m stop db
    """
  cuts = trace_of(text, 1).filter(line => line.contains("  power  "))
  expect cuts == ["   76s  power      turns h2 off", "  286s  power      turns h2 off"]
}

test "a delay's line gives its length" {
  layout = scenario.parse("zones z\nhost h1 in z slots 1\nservice db").layout
  expect line(layout, 9s, :network(:order_host(run(first)), :held_back(40s)))
    == "    9s  network    delays run(db#1, h1) by 40s"
}

test "no host can have the name of anyone else who acts in a trace" {
  text = outage(1)
  hosts = scenario.parse(text).layout.hosts.map((_, host) => host.name)
  actors = Set.of(trace_of(text, 1).map(line => Text(line.words().list()[1])))
  others = actors.keys().filter(actor => not hosts.has(actor))
  expect others.size == 7
  for name in others {
    expect scenario.parse("zones z\nhost {name} in z slots 1") fails scenario.Mistake {
      line_number: 2,
      reason: "the name {name} is taken",
    }
  }
}
