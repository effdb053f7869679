import ./replay { Replay }
import ./storms { storm }

fn trace_of(text: Str, seed: Int) -> List<Text> {
  var replay = Replay(text, seed), lines = List<Text>()
  while not replay.run.is_over() { lines.append(replay.advance()) }
  lines
}

test "a storm's trace says what really happened" (seed: u32) { _ = trace_of(storm(seed), seed) }

test "the traces that are checked have every kind of line" {
  lines = List.filled_by(300, seed => seed).flat_map(seed => trace_of(storm(seed), seed))
  phrases = [
    "turns h",
    "begins force_detach",
    "finishes detach",
    "refuses the late",
    "unmounts",
    "ignores the late run",
    "ignores the late stop",
    "BY FORCE",
    "asks to turn",
    "asks again",
    "back until slots",
    "finds no suitable host",
    "hears from",
    "has rebooted",
    "ignores the late attach",
    "times out on",
    "loses the reply to",
    "repeats",
    "delays",
    "power_off(",
  ]
  for phrase in phrases { expect lines.count(line => line.contains(phrase)) >= 3 }
}
