// Makes random scenarios in which the hosts are nearly full. At 1m some services are stopped, and
// their detaches take half an hour. At 2m most of the others are told to move, and at 10m a few
// new ones are started. The disks of a service are slow only if its name begins with "slow".
//
// In some, every move is to a later host, so that none is part of a ring. There a slow service may
// move too.
import random { Rng }
import ./listing { Disk, disks_of, service_lines }

pub fn crowd(seed: Int) -> Text {
  var rng = random.new(seed), text = "zones z0 z1\n", script = ""
  host_count = rng.between(2, 6)
  is_one_way = rng.below(3) == 0
  for host in 0..host_count {
    var slots = max(rng.between(-2, 2), 0)
    for index in 0..rng.below(4) {
      is_slow = rng.below(5) == 0
      name = "{if is_slow { "slow" } else { "s" }}{host}-{index}"
      disks = add_service(edit text, edit rng, name)
      slots += disks.size
      script += "run {name} on h{host}\n"
      if is_slow {
        for disk in disks { script += "at 1m slow {disk.name} 30m\n" }
      }

      script += match rng.below(6) {
        choice if is_slow and (choice < 3 or not is_one_way) => "at 1m stop {name}\n"
        _ if is_one_way => "at 2m move {name} to h{rng.between(host, host_count - 1)}\n"
        0 => ""
        1 => "at 2m run {name} in z{rng.below(2)}\n"
        else => "at 2m move {name} to h{rng.below(host_count)}\n"
      }
    }

    text += "host h{host} in z{rng.below(2)} slots {slots}\n"
  }

  for index in 0..rng.below(3) {
    _ = add_service(edit text, edit rng, "new{index}")
    script += "at 10m run new{index} anywhere\n"
  }

  text + script
}

// Lists a service with one disk or two, and returns them.
fn add_service(edit text: Text, edit rng: Rng, name: Str) -> List<Disk> {
  disks = disks_of(name, max(rng.below(3), 1))
  text += service_lines(name, disks)
  disks
}

// A crowd in which more services are started while the moves are under way. They're listed first,
// so each tick comes to them first.
pub fn rush(seed: Int) -> Text {
  var rng = random.stream(seed, 1), text = "", script = ""
  for index in 0..4 {
    _ = add_service(edit text, edit rng, "late{index}")
    wish = match rng.below(4) {
      0 => "anywhere"
      1 => "in z{rng.below(2)}"
      else => "on h{rng.below(2)}"
    }

    script += "at {rng.between(121, 150)}s run late{index} {wish}\n"
  }

  (zones, some(rest)) = crowd(seed).cut('\n') else panic("it begins with the zones")
  "{zones}\n{text}{rest}{script}"
}
