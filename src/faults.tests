// Tests that the cluster comes through faults of every kind.
import ./makers/storms { storm }
import ./settling_audit { weather_through }
import ./steps { Step }

fn weather(seed: Int) -> List<Step> { weather_through(storm(seed), seed) }

test "a storm breaks no rule, and the cluster settles after it" (seed: u32) { _ = weather(seed) }

test "storms reach the dangerous cases" {
  history = List.filled_by(500, seed => seed).flat_map(seed => weather(seed))
  expect history.count(step => step is :power_cut(_)) >= 5
  expect history.count(step => step is :scheduler(:entered(_, :force_detaching))) >= 5
  expect history.count(step => step is :scheduler(:waits(_, :for_slots(_)))) >= 5
  expect history.count(step => step is :attacher(:confirmed(_, _, true))) >= 5
  expect history.count(step => step is :storage(:refused_late(_, _))) >= 5
  expect history.count(step => step is :host(_, :ignored_late(_))) >= 5
}

test "the same seed gives the same run" { expect weather(7) == weather(7) }
