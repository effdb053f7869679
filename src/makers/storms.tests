// Makes random scenarios: five minutes of moves and faults of every kind, and then a full repair.
import random { Rng }
import ./listing { disks_of, service_lines }

pub fn storm(seed: Int) -> Text {
  var rng = random.new(seed), text = "zones z0 z1\n"
  hosts = List.filled_by(rng.between(1, 4), index => "h{index}")
  for host in hosts {
    text += "host {host} in z{rng.below(2)} slots {rng.below(5)}\n"
  }

  services = List.filled_by(rng.between(1, 5), index => "s{index}")
  var all_disks = List<Text>()
  for service in services {
    var disks = disks_of(service, rng.below(4))
    for edit disk in disks {
      disk.zones = pick(edit rng, ["z0", "z1", "z0 z1", "z0 z1", "z0 z1", "z0 z1"])
      all_disks.push(disk.name)
    }

    text += service_lines(service, disks) + "run {service} anywhere\n"
  }

  nodes = hosts + ["scheduler", "attacher", "storage", "power"]
  for _ in 0..rng.below(48) {
    (service, host, node) = (pick(edit rng, services), pick(edit rng, hosts), pick(edit rng, nodes))
    amount = rng.below(60)
    event = pick(edit rng, [
      "move {service} to {host}",
      "run {service} anywhere",
      "run {service} in z{rng.below(2)}",
      "stop {service}",
      "drain {host}",
      "undrain {host}",
      "crash {node}",
      "restart {node}",
      "cut {node}",
      "heal {node}",
      "lag {node} {amount}s",
      "lose {amount}%",
      "repeat {amount}%",
      "hold {amount}% up to 2m",
      "storage takes 0s to {amount}s",
      "network takes 0s to {amount / 4}s",
      if all_disks.is_empty() { "explain" } else { "slow {pick(edit rng, all_disks)} {amount}s" },
      "explain",
    ])
    text += "at {rng.below(300)}s {event}\n"
  }

  text += "at 5m lose 0%\nat 5m hold 0% up to 0s\nat 5m network takes 1s to 1s\n"
  for node in nodes {
    text += "at 5m heal {node}\nat 5m lag {node} 0s\nat 5m restart {node}\n"
  }

  // A request to cut a host's power may still have been on its way.
  for host in hosts { text += "at 10m restart {host}\n" }
  text
}

fn pick(edit rng: Rng, choices: [Text]) -> Text { choices[rng.below(choices.size)] }
