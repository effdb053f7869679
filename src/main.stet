// disks [--seed N] [--until TIME] [FILE]
//
// Exits with 0 if every service ends as it's wanted, 1 if one is still waiting, and 2 for bad
// input.
import cli
import io
import system
import ./narration
import ./report
import ./scenario { Scenario, is_whole_seconds }
import ./simulation { Simulation }

type Time = Duration where is_whole_seconds(it), "has to be whole seconds, and not negative"

// Simulates controllers that move services together with their disks, and prints every step.
data Options {
  file: cli.File?,  // the scenario, which is otherwise read from standard input
  seed: Int = 1,    // decides the random delays and losses
  until: Time?,     // stop at this simulated time, and not when the cluster comes to rest
}

Options is cli.Cli { file as "FILE" }

fn play(take given: Scenario, options: Options) -> u8 {
  var run = Simulation(given, options.seed)
  while not should_end(run, options.until) {
    steps = run.advance()
    for step in steps {
      Console.print(narration.line(run.cluster.scheduler.layout, run.now, step))
    }

    is_asked = steps.any(step => step is :cue(cue) and cue.event == :explain)
    if is_asked and not should_end(run, options.until) {
      Console.print("\n{report.of(run).text}\n")
    }
  }

  ending = report.of(run)
  Console.print("\n{ending.text}")
  if ending.is_settled { 0 } else { 1 }
}

fn should_end(run: Simulation, until: Time?) -> Bool {
  if until is some(end) { run.now >= end } else { run.is_over() }
}

fn main() -> u8 {
  options = cli.read<Options>("disks") catch e { return cli.report(e) }
  input = io.reader_or_stdin(options.file?.path()).read_all() catch e {
    return io.report(2, "disks: {e}")
  }

  text = input.utf8() else return io.report(2, "disks: the scenario isn't UTF-8")
  given = scenario.parse(text) catch mistake {
    return io.report(2, "disks: line {mistake.line_number}: {system.unquoted_line(mistake.reason)}")
  }

  play(given, options)
}
