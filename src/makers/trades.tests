// Makes random scenarios in which the members of groups trade places on full hosts.
import random
import ./additions { with_groups }
import ./listing { Disk, disks_of, service_lines }

// Services on full hosts are told to trade places, three times. While they do, some are stopped and
// started, and hosts are drained or fail. The hosts are all back at 5m.
pub fn reshuffle(seed: Int) -> Text {
  var rng = random.new(seed), text = "zones z0 z1 z2\n", script = "", homes = List<Int>()
  host_count = rng.between(2, 5)
  for host in 0..host_count {
    count = rng.between(1, 3)
    text += "host h{host} in z{rng.below(3)} slots {count + rng.below(4) / 3}\n"
    homes.grow_by(count, host)
    script += "at 5m heal h{host}\nat 5m restart h{host}\nat 5m undrain h{host}\nat 7m restart h{host}\n"
  }

  rng.shuffle(edit homes)
  for service in 0..homes.size {
    disks: List<Disk> = if rng.below(8) == 0 {
      []
    } else {
      [Disk { name: "d{service}", zones: "z0 z1 z2" }]
    }

    text += service_lines("s{service}", disks)
  }

  for at in [0, 30, rng.between(31, 90), 180] {
    for service, host in homes { script += "at {at}s run s{service} on h{host}\n" }
    for _ in 0..rng.between(1, 3) { homes.swap(rng.below(homes.size), rng.below(homes.size)) }
  }

  for _ in 0..rng.below(10) {
    (service, host) = (rng.below(homes.size), rng.below(host_count))
    event: Text = match rng.below(8) {
      0 | 1 => "stop s{service}"
      2 | 3 => "run s{service} anywhere"
      4 => "run s{service} in z{rng.below(3)}"
      5 => "drain h{host}"
      6 => "cut h{host}"
      else => "crash h{host}"
    }

    script += "at {rng.between(30, 60) + 130 * rng.below(2)}s {event}\n"
  }

  with_groups(text + script, seed)
}

// Services on full hosts are each told to move once, within a few seconds of each other. Meanwhile
// more members start, so their groups can spare more. Nothing fails, and no move is called off.
// Only the services whose names begin with "slow" are stopped, and they're in no group.
pub fn scramble(seed: Int) -> Text {
  var rng = random.new(seed), text = "zones z0 z1\n", script = ""
  var slots = List.filled_by(rng.between(2, 4), _ => rng.below(5) / 4)
  var members = List.filled(rng.between(1, 2), List<Text>())
  for service in 0..rng.between(5, 12) {
    is_slow = rng.below(12) == 0
    name = "{if is_slow { "slow" } else { "s" }}{service}"
    disks = disks_of(name, 1 + rng.below(5) / 4)
    text += service_lines(name, disks)

    host = rng.below(slots.size)
    slots[host] += disks.size
    if not is_slow and rng.below(4) > 0 { members[rng.below(members.size)].push(name) }
    if is_slow {
      script += "run {name} on h{host}\nat 20s slow {disks[0].name} 9m\n"
        + "at {rng.between(30, 50)}s stop {name}\n"
    } else if rng.below(5) == 0 {
      script += "at {rng.between(25, 35)}s run {name} on h{host}\n"
    } else {
      wish = if rng.below(6) == 0 { "in z{rng.below(2)}" } else { "on h{rng.below(slots.size)}" }
      script += "run {name} on h{host}\nat {rng.between(30, 45)}s run {name} {wish}\n"
    }
  }

  for host, count in slots { text += "host h{host} in z{host % 2} slots {count}\n" }
  for index, names in members {
    if names.is_empty() { continue }
    text += "group g{index} needs {max(names.size - rng.between(1, 3), 0)} of {names.join(" ")}\n"
  }

  text + script
}
