// Makes random scenarios in which hosts are cut off for about as long as it takes to ask power to
// turn them off, again and again, while power is slow or away and services keep being placed. The
// faults end at 10m. At 15m each host that's off is restarted, and each is given a service of its
// own, whose name begins with "last".
import random { Rng }
import ./listing { Disk, service_lines }

pub fn outage(seed: Int) -> Text {
  var rng = random.new(seed), text = "zones z\n"
  host_count = rng.between(2, 3)
  for host in 0..host_count {
    text += "host h{host} in z slots 4\nservice last{host}\n"
    text += "at 15m restart h{host}\nat 15m run last{host} on h{host}\n"
    for _ in 0..3 {
      text += spell(edit rng, "cut h{host}", "heal h{host}")
      text += "at {rng.below(600)}s restart h{host}\n"
    }
  }

  for service in 0..4 {
    text += service_lines("s{service}", [Disk { name: "d{service}", zones: "z" }])
    text += "run s{service} anywhere\n"
    for _ in 0..4 {
      wish = if rng.below(2) == 0 { "anywhere" } else { "on h{rng.below(host_count)}" }
      text += "at {rng.below(600)}s run s{service} {wish}\n"
    }
  }

  for _ in 0..rng.between(4, 12) {
    node = if rng.below(3) == 0 { "scheduler" } else { "power" }
    text += match rng.below(8) {
      0 => spell(edit rng, "crash {node}", "restart {node}")
      1 => spell(edit rng, "cut {node}", "heal {node}")
      2 => spell(edit rng, "lose 30%", "lose 0%")
      3 => spell(edit rng, "repeat 50%", "repeat 0%")
      4 => spell(edit rng, "hold 50% up to 3m", "hold 0% up to 0s")
      else => spell(edit rng, "lag {node} {rng.below(180)}s", "lag {node} 0s")
    }
  }

  text
}

fn spell(edit rng: Rng, fault: Str, repair: Str) -> Text {
  start = rng.below(500)
  "at {start}s {fault}\nat {start + rng.between(35, 100)}s {repair}\n"
}
