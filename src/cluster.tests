import random
import ./audit { expect_safe }
import ./layout { DiskSpec, HostSpec, ServiceSpec, Wish, ZoneId }

// Three services with 0, 1 and 2 disks, on three hosts that have little room for them.
fn tight_layout() -> Layout {
  var layout = Layout {}
  for index in 0..3 {
    layout.hosts[HostId(index)] = HostSpec { name: "host", zone: ZoneId(index / 2), slots: 2 }
    disks =
      List.filled_by(index, at => DiskSpec { name: "disk", zones: [ZoneId(0), ZoneId(1 - at)] })
    layout.services[ServiceId(index)] = ServiceSpec { name: "service", disks }
  }

  layout
}

// No message is ever discarded, so any that was ever sent may arrive again.
fn Cluster.do_anything(edit self, edit rng: random.Rng, now: Duration, edit steps: List<Step>) {
  host = HostId(rng.below(3))
  service = ServiceId(rng.below(3))
  sent = @mail.sent_count
  wishes: List<Wish> = [:stopped, :anywhere, :anywhere, :on_host(host), :on_host(host)]
  match rng.below(200) {
    0 => @crash_host(host)
    1 => @crash_attacher()
    2..=3 => @instruct(:want(service, wishes[rng.below(wishes.size)]))
    4 => @crash_scheduler()
    5..=9 => @turn_on_host(host)
    10..=19 => @send_heartbeat(host)
    20..=22 => @step_take_back(host, now, edit steps)
    23..=49 => @survey(edit steps)
    50..=69 => @step_scheduler(service, now, edit steps)
    70..=89 => @step_attacher(service, now, edit steps)
    90..=119 => @step_storage(DiskId { service, index: rng.below(2) }, now, edit steps)
    120..=139 => @step_host(host, service, edit steps)
    140..=149 => @deliver(rng.below(sent), now, edit steps)
    else => @deliver(sent - 1 - rng.below(min(sent, 4)), now, edit steps)
  }
}

test "the rules hold whatever happens, in whatever order" {
  var steps = List<Step>()
  for seed in 0..40 {
    var cluster = Cluster(tight_layout()), rng = random.new(seed)
    cluster.send_attacher_heartbeat()
    for second in 0..10_000 {
      cluster.do_anything(edit rng, second * 1s, edit steps)
      expect_safe(cluster)
    }
  }

  // The runs did reach the dangerous cases.
  expect steps.count(step => step is :host(_, :started(service)) and service == ServiceId(2)) >= 10
  expect steps.count(step => step is :host(_, :ignored_late(_))) >= 10
  expect steps.count(step => step is :storage(:refused_late(_, _))) >= 10
  expect steps.count(step => step is :power_cut(_)) >= 10
}
