import ./protocol { Placement }
import ./samples { db, db_data, db_log, first, h1, run, stop }
import ./steps { HostStep }

// Returns the replies.
fn Host.carry_out(edit self, order: HostOrder, edit steps: List<Step>) -> List<Message> {
  var replies: List<Message?> = [@receive(order, edit steps)]
  for _ in 0..5 { replies.push(@reconcile(db, edit steps)) }
  replies.filter_map(reply => reply)
}

test "a service starts after its last mount, and stops before its first unmount" {
  var host = Host(h1), steps = List<Step>()
  expect host.carry_out(run(first), edit steps) == [:host_done(run(first))]
  expect host.can_write(db_data) and host.can_write(db_log)
  expect host.carry_out(stop(first), edit steps) == [:host_done(stop(first))]
  expect not host.can_write(db_data)

  expected: List<HostStep> = [
    :mounted(db_data),
    :mounted(db_log),
    :started(db),
    :stopped(db),
    :unmounted(db_log),
    :unmounted(db_data),
  ]
  expect steps == expected.map(step => Step.host(h1, step))
}

test "a repeated order is answered again" {
  var host = Host(h1), steps = List<Step>()
  order = each(run(first), stop(first))
  _ = host.carry_out(order, edit steps)
  expect host.receive(order, edit steps) == Message.host_done(order)
}

test "an order to run that arrives after its stop is ignored" {
  var host = Host(h1), steps = List<Step>()
  expect host.carry_out(stop(first), edit steps) == [:host_done(stop(first))]
  expect host.carry_out(run(first), edit steps) == []
  expect steps == [:host(h1, :ignored_late(run(first)))]
}

test "after a reboot, only orders for the new boot count" {
  var host = Host(h1), steps = List<Step>()
  _ = host.carry_out(run(first), edit steps)
  host.lose_power()
  expect host.heartbeat() is none and not host.can_write(db_data)

  host.turn_on()
  expect host.heartbeat() == Message.heartbeat(h1, 2)
  expect host.carry_out(run(first), edit steps) == []
  _ = host.carry_out(run(Placement { ..first, number: 2, boot: 2 }), edit steps)
  expect host.is_running(db)
}
