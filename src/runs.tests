// Sets up and advances the runs that tests look at. `play` in replay.tests audits them too.
import ./makers/listing { Disk, service_lines }
import ./scenario
import ./simulation { Simulation }
import ./steps { Step }

// A scenario whose hosts are h0, h1 and so on, two to a zone, with these numbers of slots. Each
// service has one disk, of the same name in capitals. Semicolons separate the script's lines.
pub fn small_cluster(slots: [Int], services: Str, script: Str) -> Text {
  var text = "zones z0 z1 z2\n"
  for index, count in slots { text += "host h{index} in z{index / 2} slots {count}\n" }
  for name in services.words() {
    text += service_lines(name, [Disk { name: name.upper_ascii(), zones: "z0 z1 z2" }])
  }

  text + script.replace(";", "\n")
}

// The service s, with its disk S, and the host h0.
pub fn one_service(script: Str) -> Text { small_cluster([1], "s", script) }

pub fn start(text: Str, seed: Int = 1) -> Simulation { Simulation(scenario.parse(text), seed) }

// Advances the run up to this time, or else until it's over, and shows `look` each second's steps.
pub fn follow(edit run: Simulation, until: Duration?, look: fn(Simulation, [Step])) {
  while not (until.map(end => run.now >= end) else run.is_over()) {
    steps = run.advance()
    look(run, steps)
  }
}

pub fn run_until(text: Str, until: Duration?, seed: Int = 1) -> Simulation {
  var run = start(text, seed)
  follow(edit run, until, (_, _) => {})
  run
}

pub fn run_to_end(text: Str) -> Simulation { run_until(text, none) }
