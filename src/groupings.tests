// Puts most of a scenario's services into one or two random groups.
import random
import ./scenario

pub fn with_groups(text: Str, seed: Int) -> Text {
  var rng = random.stream(seed, 2), lines = ""
  var members = List.filled(rng.between(1, 2), List<Text>())
  for _, service in scenario.parse(text).layout.services {
    if rng.below(4) > 0 { members[rng.below(members.size)].push(service.name) }
  }

  for index, edit names in members {
    if names.is_empty() { continue }
    rng.shuffle(edit names)
    needs = max(names.size - rng.between(1, 3), rng.below(names.size))
    lines += "group g{index} needs {needs} of {names.join(" ")}\n"
    match rng.below(4) {
      0 => lines += "spread g{index} by host\n"
      1 => lines += "spread g{index} by zone\n"
      else => {}
    }
  }

  "{text}{lines}"
}
