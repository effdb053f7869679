// Makes random scenarios with more services than room. Slots are slow to clear, so running services
// are waiting for them while others are started, are taken off at a deadline or lose their hosts.
import random { Rng }
import ./additions { with_groups }
import ./listing { disks_of, service_lines }

pub fn shortage(seed: Int) -> Text {
  var rng = random.new(seed), text = "zones z0 z1\n", script = ""
  var slots = List.filled_by(rng.between(2, 5), _ => rng.below(3) / 2)
  for service in 0..rng.between(3, 9) {
    disks = disks_of("s{service}", (rng.below(12) + 6) / 7)
    text += service_lines("s{service}", disks)
    if rng.below(4) == 0 {
      script += "at {rng.between(30, 90)}s run s{service} {wish(edit rng, slots.size)}\n"
      continue
    }

    host = rng.below(slots.size)
    slots[host] += disks.size
    script += "run s{service} on h{host}\n"
    if rng.below(4) == 0 {
      for disk in disks { script += "at 20s slow {disk.name} {rng.between(10, 70)}s\n" }
      script += "at 30s stop s{service}\n"
    } else {
      script += "at {rng.between(25, 45)}s run s{service} {wish(edit rng, slots.size)}\n"
    }
  }

  for host, count in slots {
    text += "host h{host} in z{host % 2} slots {count}\n"
    at = rng.between(25, 70)
    script += match rng.below(12) {
      0 | 1 => "at {at}s drain h{host}\n"
      2 => "at {at}s drain h{host} within {rng.below(20)}s\n"
      3 => "at 20s drain h{host}\nat {at + 20}s undrain h{host}\n"
      4 => "at {at - 10}s cut h{host}\n"
      5 => "at {at - 5}s drain h{host}\nat {at}s crash h{host}\nat {at + rng.below(60)}s restart h{host}\n"
      else => ""
    }
  }

  if seed % 2 == 0 { text + script } else { with_groups(text + script, seed) }
}

fn wish(edit rng: Rng, host_count: Int) -> Text {
  match rng.below(3) {
    0 => "anywhere"
    1 => "in z{rng.below(2)}"
    else => "on h{rng.below(host_count)}"
  }
}
