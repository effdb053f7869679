// These tests run the real main on a simulated machine.
import server/scenarios { CommandResult, run_command }
import ./makers/storms { storm }
import ./replay { Replay }

const examples = embed "../scenarios/"

fn with_tool(scene: fn()) { scenarios.run(main, autostart: false, scene) }

fn file_in(folder: [(Str, [u8])], name: Str) -> Text {
  (_, contents) = folder.first_where(((file, _)) => file == name) else panic("no such file")
  contents.utf8_lossy()
}

fn run_example(name: Str, options: Str = "") -> CommandResult {
  run_command(options, input: file_in(examples, "{name}.txt"))
}

// Expects the example to end well, and to print these phrases in this order.
fn expect_story(name: Str, phrases: [Str]) {
  outcome = run_example(name)
  expect outcome.exit_code == 0 and outcome.stderr == ""
  var rest: Str = outcome.stdout
  for phrase in phrases {
    (_, some(after)) = rest.cut_text(phrase) else panic("{phrase} isn't in {rest}")
    rest = after
  }
}

const readme: [u8] = embed "../README.md"

fn as_shown(text: Str) -> Text {
  text.lines().map(line => if line.is_empty() { "" } else { "    {line}" }).join("\n")
}

test "the first run in README.md goes as it's shown" with scenarios {
  with_tool(() => {
    outcome = run_example("first")
    expect outcome.exit_code == 0
    expect readme.contains(as_shown(file_in(examples, "first.txt")))
    expect readme.contains(as_shown(outcome.stdout))
  })
}

test "a move goes in order, though its commands time out" with scenarios {
  with_tool(() => expect_story("move", [
    "h1         starts db",
    "h1         stops db",
    "h1         unmounts data",
    "times out on detach(data, h1)",
    "confirms detach(data, h1), which had timed out",
    "finishes attach(data, h2)",
    "h2         mounts data",
    "h2         starts db",
  ]))
}

test "a host that's cut off loses its disks once it's off" with scenarios {
  with_tool(() => {
    expect not run_example("failover", "--until 2m").stdout.contains("detach(")
    expect_story("failover", [
      "has had no heartbeat from h1",
      "asks to turn h1 off",
      "restart power",
      "turns h1 off",
      "BY FORCE",
      "finishes force_detach(log, h1)",
      "h2         starts db",
    ])
  })
}

test "an abandoned attach succeeds, and is undone before its slot is used again" with scenarios {
  with_tool(() => expect_story("uncertain", [
    "holds db back until slots on h2 are free",
    "finishes attach(pages, h2)",
    "finishes detach(pages, h2)",
    "h1         stops db",
    "h2         starts db",
  ]))
}

test "late commands do nothing" with scenarios {
  with_tool(() => expect_story("late", [
    "h3         starts db",
    "refuses the late attach(data, h1)",
    "ignores the late run(db#2, h2)",
  ]))
}

test "services on full hosts swap" with scenarios {
  with_tool(() => expect_story("swap", [each("h2         starts db", "h1         starts mail")]))
}

test "a rolling upgrade never leaves its group short" with scenarios {
  with_tool(() => expect_story("upgrade", [
    "holds db2 back until pg can spare it",
    "waits for pg to spare it: can't count on db1",
    "learns that db1#2 is running on h4",
    "tells h2 to stop db2#1",
    "learns that h4 has rebooted",
    "pg has 3 of 3 running and needs 2: short for 0s in all",
  ]))
}

test "the seed decides the run" with scenarios {
  with_tool(() => {
    expect run_example("swap", "--seed 2") == run_example("swap", "--seed 2")
    expect run_example("swap", "--seed 2") != run_example("swap", "--seed 3")
  })
}

test "bad input is refused before anything is printed" with scenarios {
  with_tool(() => {
    expect run_command("x")
      == CommandResult { exit_code: 2, stderr: "disks: \"x\": no such file or folder\n" }
    expect run_command("", input: "service db\nstop db\nstop web") == CommandResult {
      exit_code: 2,
      stderr: "disks: line 3: web isn't a service that's listed above\n",
    }

    expect run_command("", input: [0xff])
      == CommandResult { exit_code: 2, stderr: "disks: the scenario isn't UTF-8\n" }
    expect run_example("move", "--until 1.5s").exit_code == 2
  })
}

test "stuck services are explained, and the exit code says so" with scenarios {
  expected = """
    At 333s, 3 services are waiting.
      db is running on h1, and is wanted anywhere
        waits for a suitable host
          h1: drained
          h2: 2 slots needed, 1 free
          h3: data can't attach in west
      mail is running on h2, as wanted
      search is not running, and is wanted in west
        waits for storage to confirm attach(pages, h3) [not begun; storage is cut off]
      archive is not running, and is wanted anywhere
        waits for a suitable host
          h1, h2: new can't attach in east
          h3: old can't attach in west
      h1 has 0 of 2 slots free, and holds data, log
      h2 has 1 of 2 slots free, and holds inbox
      h3 has 1 of 2 slots free, and holds pages (attaching)

    """
  with_tool(() => {
    outcome = run_example("stuck")
    (_, ending) = outcome.stdout.cut_text("\n\n")
    expect ending == expected
    expect outcome.exit_code == 1
  })
}

test "explain prints the report that a run would end with at that time" with scenarios {
  with_tool(() => {
    stopped_early = run_example("uncertain", "--until 45s")
    (_, some(ending)) = stopped_early.stdout.cut_text("\n\n") else panic("there's no report")
    expect stopped_early.exit_code == 1 and ending.starts_with("At 45s, 2 services are waiting.")
    expect run_example("uncertain").stdout.contains(ending)
  })
}

// The trace and the reports that the other tests check, as the command has to print them.
fn checked_outcome(seed: Int, until: Duration?) -> CommandResult {
  var replay = Replay(storm(seed), seed), stdout = ""
  loop {
    lines = replay.advance()
    for line in lines { stdout += "{line}\n" }
    if (until is none and replay.run.is_over()) or until == replay.run.now { break }
    if lines.any(line => line.ends_with("OPERATOR   explain")) {
      stdout += "\n{report.of(replay.run).text}\n\n"
    }
  }

  ending = report.of(replay.run).text
  exit_code: u8 = if ending.contains("no service is waiting") { 0 } else { 1 }
  CommandResult { exit_code, stdout: "{stdout}\n{ending}\n" }
}

test "the command prints all of a storm, and its exit code follows the report" with scenarios {
  with_tool(() => {
    for seed in 0..20 {
      text = storm(seed)
      expect run_command("--seed {seed}", input: text) == checked_outcome(seed, none)
      expect run_command("--seed {seed} --until 2m", input: text) == checked_outcome(seed, 2m)
    }
  })
}

// Each scenario there begins by saying what it shows, and has a file with all that the command
// prints.
const transcripts = embed "../test/transcripts/"

// Expects the command to print the transcript, and returns its exit code.
fn exit_code_of_transcript(name: Str, options: Str) -> Int {
  var exit_code = 0
  with_tool(() => {
    outcome = run_command(options, input: file_in(transcripts, "{name}.txt"))
    expect outcome.stdout == file_in(transcripts, "{name}.out") and outcome.stderr == ""
    exit_code = outcome.exit_code
  })

  exit_code
}

test exit_code_of_transcript with scenarios {
  "attacher-forgets", "--until 80s"              => 0
  "deadline-attaching", "--until 60s"            => 0
  "deadline-cancelled", "--until 60s"            => 1
  "deadline-far-off", ""                         => 1
  "deadline-no-room", "--until 80s"              => 0
  "deadline-pinned", "--until 70s"               => 1
  "deadline-scheduler-down", "--until 60s"       => 1
  "deadline-silent-host", "--until 120s"         => 1
  "down-before-silent", "--until 140s"           => 1
  "drain-during-failover", "--until 115s"        => 0
  "gives-way-despite-third", "--until 70s"       => 1
  "group-on-one-host", "--until 100s"            => 0
  "held-keeps-no-slot", "--until 60s"            => 1
  "host-may-go-off", "--until 120s"              => 0
  "lossy", ""                                    => 0
  "member-takes-zone", "--until 60s"             => 1
  "move-makes-room", "--until 100s"              => 0
  "mover-keeps-slot", "--until 55s"              => 1
  "mover-keeps-slot-from-silent", "--until 100s" => 1
  "no-host-suits", ""                            => 0
  "power-is-down", "--until 140s"                => 0
  "quick-reboot", "--until 60s"                  => 0
  "request-wins", "--until 200s"                 => 0
  "restart-hears-host", "--until 150s"           => 0
  "restart-host-stays-silent", "--until 3m"      => 0
  "ring-keeps-room", "--until 70s"               => 1
  "rolling-drain", "--until 95s"                 => 0
  "silent-takes-awaited-slot", "--until 130s"    => 1
  "silent-takes-slot", "--until 170s"            => 1
  "spread-by-host", "--until 55s"                => 0
  "started-takes-slot", "--until 90s"            => 1
  "swap-called-off", "--until 90s"               => 0
  "swap-keeps-turn", "--until 39s"               => 1
  "swap-within-group", "--until 60s"             => 1
  "take-back-wins", "--until 200s"               => 0
  "taken-off-takes-slot", "--until 90s"          => 1
  "two-give-way", "--until 70s"                  => 1
}

test "a host can't be named network" with scenarios {
  input = "zones z\nhost network in z slots 1\nservice web\nrun web anywhere\n"
  with_tool(() => {
    expect run_command("", input: input)
      == CommandResult { exit_code: 2, stderr: "disks: line 2: the name network is taken\n" }
  })
}

test "a service can't be in two groups" with scenarios {
  input = "zones z\nhost h1 in z slots 2\nservice a\nservice b\nservice c\n"
    + "group pg needs 1 of a b\ngroup other needs 1 of b c\n"
  with_tool(() => {
    expect run_command("", input: input)
      == CommandResult { exit_code: 2, stderr: "disks: line 7: b is already in pg\n" }
  })
}

test "a deadline has to be a time" with scenarios {
  input = "zones east\nhost h1 in east slots 1\nat 20s drain h1 within soon\n"
  with_tool(() => {
    expect run_command("", input: input) == CommandResult {
      exit_code: 2,
      stderr: "disks: line 3: soon isn't a time in whole seconds, such as 90s or 2m\n",
    }
  })
}

test "--until cuts a run short of its deadline" with scenarios {
  with_tool(() => {
    stdout = run_command("--until 1h", input: file_in(transcripts, "deadline-far-off.txt")).stdout
    expect stdout.contains("within 2h\n\nAt 3600s, 1 service is waiting.\n  db is running on h1")
  })
}

test "a swap whose member has kept its turn is finished" with scenarios {
  with_tool(() => {
    stdout = run_command("", input: file_in(transcripts, "swap-keeps-turn.txt")).stdout
    expect not stdout.contains("holds b back until pg")
    expect stdout.contains("43s  scheduler  tells h3 to stop b#1")
    expect stdout.contains("a is running on h3, as wanted\n  b is running on h2, as wanted")
  })
}
