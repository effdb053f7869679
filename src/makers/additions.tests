// Adds random groups or deadlines to a scenario.
import random
import /src/scenario

// Puts most of a scenario's services into one or two groups.
pub fn with_groups(text: Str, seed: Int) -> Text {
  var rng = random.stream(seed, 2), lines = ""
  var members = List.filled(rng.between(1, 2), List<Text>())
  for _, service in scenario.parse(text).layout.services {
    if rng.below(4) > 0 { members[rng.below(members.size)].push(service.name) }
  }

  for index, edit names in members {
    if names.is_empty() { continue }
    rng.shuffle(edit names)
    needs = max(names.size - rng.between(1, 3), rng.below(names.size))
    lines += "group g{index} needs {needs} of {names.join(" ")}\n"
    match rng.below(4) {
      0 => lines += "spread g{index} by host\n"
      1 => lines += "spread g{index} by zone\n"
      else => {}
    }
  }

  "{text}{lines}"
}

// Adds drains with deadlines in a scenario's first five minutes. Some are cancelled or replaced,
// often within a second of the deadline.
pub fn with_deadlines(text: Str, seed: Int) -> Text {
  var rng = random.stream(seed, 3), lines = ""
  hosts = scenario.parse(text).layout.hosts.map((_, host) => host.name)
  for _ in 0..rng.between(1, 3) {
    host = hosts[rng.below(hosts.size)]
    (start, length) = (rng.between(1, 180), max(rng.between(-15, 40), 0))
    lines += "at {start}s drain {host} within {length}s\n"

    later = start + length + if rng.below(2) == 0 { rng.between(-1, 1) } else { rng.below(60) }
    match rng.below(6) {
      0 | 1 => lines += "at {later}s undrain {host}\n"
      2 => lines += "at {later}s drain {host}\n"
      3 => lines += "at {later}s drain {host} within {rng.below(20)}s\n"
      else => {}
    }
  }

  "{text}{lines}"
}
