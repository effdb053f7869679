// Tests when a host is found silent, and when it's turned off.
import ./audit { expect_safe }
import ./cluster { Cluster }
import ./layout { HostId, ServiceId }
import ./makers/outages { outage }
import ./runs { follow, one_service, run_to_end, run_until, small_cluster, start }
import ./scenario
import ./settling_audit { expect_settled }
import ./steps { Step }
import ./watch { Watch }

const h0 = HostId(0)

fn is_on(script: Str, time: Duration) -> Bool {
  run_until(one_service(script), time).cluster.hosts[h0].is_on
}

fn watch_at(script: Str, time: Duration) -> Watch {
  run_until(one_service(script), time).cluster.scheduler.watch
}

test "a host is silent a full 30 seconds after its last heartbeat arrived" {
  // The last one is sent at 25s, and takes a second.
  expect watch_at("at 30s cut h0", 55s).is_up(h0)
  expect watch_at("at 30s cut h0", 56s).is_silent(h0)
}

test "the only host is found silent only if the attacher can still be heard" {
  expect watch_at("cut h0", 5m).is_silent(h0)
  expect watch_at("cut h0; crash attacher", 5m).is_up(h0)
}

test "a late request turns off a host that has come back, but not one that has rebooted" {
  reboots = each(false, true)
  script = "service s; run s on h0; lag power 2m;"
    + "at 10s cut h0; at 10s stop s; at 1m heal h0; at 90s run s on h0;"
    + if reboots { "at 70s crash h0; at 71s restart h0" } else { "" }
  text = small_cluster([1], "", script)
  expect run_until(text, 2m).cluster.hosts[h0].is_running(ServiceId(0)) == reboots

  host = run_to_end(text).cluster.hosts[h0]
  expect host.is_on == reboots
  expect host.is_running(ServiceId(0)) == reboots
}

// h0 is asked to be turned off at 66s, and is heard again at 71s.
const heard_again = "run s on h0; at 20s cut h0; at 51s stop s; at 70s heal h0;"

test "a host that falls silent again is turned off, whatever became of the last take-back" {
  // The take-back is confirmed, or it or its confirmation arrives after the new request at 126s.
  fate = each(
    "",
    "at 70s lag power 1m; at 72s lag power 0s",
    "at 72s lag scheduler 1m; at 73s lag scheduler 0s",
  )
  script = "{heard_again}crash power; at 70s restart power; at 72s cut h0; {fate};"
    + "at 80s cut power; at 125s heal power; at 125s lag power 20s"
  expect is_on(script, 146s)
  expect watch_at(script, 146s).may_be_turned_off(h0)
  expect not is_on(script, 147s)
}

test "a take-back that comes too late is told that the host is off" {
  // The request arrives at 77s, and the reply to it is lost.
  script = "{heard_again}lag power 10s; at 77s cut scheduler; at 78s heal scheduler"
  expect watch_at(script, 82s).is_up(h0)
  expect watch_at(script, 83s).of(h0).health == :off
}

test "a scheduler that was away turns a host off only if it's still cut off" {
  (fault, repair) = each(("crash", "restart"), ("cut", "heal"))
  heals = each(true, false)
  for leaves in 45..66 by 2 {
    for away in 15..80 by 4 {
      // h0 is silent from 46s, and its stop times out at 66s.
      script = "run s on h0; at 20s cut h0; at 51s stop s; at {leaves}s {fault} scheduler;"
        + "at {leaves + away}s {repair} scheduler;"
        + if heals { "at {leaves + away}s heal h0" } else { "" }
      expect is_on(script, 4m) == heals
    }
  }
}

test "restarting a scheduler that's up doesn't make it listen" {
  script = "run s on h0; at 20s cut h0; at 51s stop s; at 60s restart scheduler"
  expect not is_on(script, 67s)
  expect is_on("at 60s crash scheduler; {script}", 96s)
}

// Delivers a copy of each message that's on its way to power, in a copy of the cluster. None may
// turn off a host that has been given a service since it was sent.
fn expect_no_request_hurts_newcomers(cluster: Cluster, mail_at_placing: Map<HostId, Int>) {
  for number, message in cluster.mail.messages {
    if message.route().1 != :power { continue }
    var trial = copy cluster, steps = List<Step>()
    trial.deliver(number, 0s, edit steps)
    for host, sent_count in mail_at_placing {
      if number < sent_count { expect trial.hosts[host].boot == cluster.hosts[host].boot }
    }
  }
}

test "no request to turn a host off can end a later placement, and no host is kept empty for good" {
  set_time_limit(120s)
  for seed in 0..300 {
    text = outage(seed)
    var simulation = start(text, seed), mail_at_placing = Map<HostId, Int>(), sent_before = 0
    follow(edit simulation, none, (run, steps) => {
      for step in steps {
        if step is :scheduler(:entered(placement, :attaching)) {
          mail_at_placing[placement.host] = sent_before
        }
      }

      sent_before = run.cluster.mail.sent_count
      if steps.is_empty() { return }
      expect_safe(run.cluster)
      expect_no_request_hurts_newcomers(run.cluster, mail_at_placing)
    })

    expect_settled(simulation.cluster, scenario.parse(text))
    expect simulation.cluster.mail.messages.all((_, message) => message.is_heartbeat())
  }
}
