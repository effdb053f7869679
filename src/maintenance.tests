// Makes random scenarios with deadlines.
import random
import ./crowds { rush }
import ./groupings { reshuffle, with_groups }
import ./outages { outage }
import ./scenario
import ./storms { storm }

// Adds drains with deadlines in a scenario's first five minutes. Some are cancelled or replaced,
// often within a second of the deadline.
pub fn with_deadlines(text: Str, seed: Int) -> Text {
  var rng = random.stream(seed, 3), lines = ""
  hosts = scenario.parse(text).layout.hosts.map((_, host) => host.name)
  for _ in 0..rng.between(1, 3) {
    host = hosts[rng.below(hosts.size)]
    (start, length) = (rng.between(1, 180), max(rng.between(-15, 40), 0))
    lines += "at {start}s drain {host} within {length}s\n"

    later = start + length + if rng.below(2) == 0 { rng.between(-1, 1) } else { rng.below(60) }
    match rng.below(6) {
      0 | 1 => lines += "at {later}s undrain {host}\n"
      2 => lines += "at {later}s drain {host}\n"
      3 => lines += "at {later}s drain {host} within {rng.below(20)}s\n"
      else => {}
    }
  }

  "{text}{lines}"
}

// A storm, a crowd, an outage or a trade of places, usually with groups.
pub fn maintenance(seed: Int) -> Text {
  with_deadlines(
    match seed % 6 {
      0 => storm(seed)
      1 => with_groups(storm(seed), seed)
      2 => with_groups(rush(seed), seed)
      3 => with_groups(outage(seed), seed)
      else => reshuffle(seed)
    },
    seed,
  )
}
