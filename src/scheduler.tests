import ./layout { DiskSpec, HostSpec, ServiceSpec, ZoneId }
import ./samples { attach, db, detach, first, h1, h2, run, second, stop }

const east = ZoneId(0)
const cache = ServiceId(1)

// Two hosts with two slots each. db has two disks, and cache has one.
fn new_scheduler() -> Scheduler {
  disk = DiskSpec { name: "disk", zones: [east] }
  host = HostSpec { name: "host", zone: east, slots: 2 }
  Scheduler(Layout {
    hosts: Map.of_pairs([(h1, host), (h2, host)]),
    services: Map.of_pairs([
      (db, ServiceSpec { name: "db", disks: [disk, disk] }),
      (cache, ServiceSpec { name: "cache", disks: [disk] }),
    ]),
  })
}

// Hears these messages, and returns the order that's then due.
fn Scheduler.after(
  edit self,
  messages: [Message],
  now: Duration = 0s,
  service: ServiceId = db,
) -> Message? {
  var steps = List<Step>()
  for message in messages { @receive(message, edit steps) }
  @survey(edit steps)
  @reconcile(service, now, edit steps)
}

fn running_on_h1() -> Scheduler {
  var scheduler = new_scheduler()
  scheduler.instruct(:want(db, :anywhere))
  expect scheduler.after([]) == Message.order_disks(attach(first))
  expect scheduler.after([:disks_done(attach(first))]) == Message.order_host(run(first))
  expect scheduler.after([:host_done(run(first))]) is none
  scheduler
}

test "a move stops, detaches, attaches and starts, and old replies don't hurry it" {
  var scheduler = running_on_h1()
  old_replies: List<Message> = [:disks_done(attach(first)), :host_done(run(first))]
  scheduler.instruct(:want(db, :on_host(h2)))
  expect scheduler.after([]) == Message.order_host(stop(first))
  expect scheduler.after(old_replies) is none
  expect scheduler.after([:host_done(stop(first))]) == Message.order_disks(detach(first))
  expect scheduler.after(old_replies) is none
  expect scheduler.after([:disks_done(detach(first))]) == Message.order_disks(attach(second))
  expect scheduler.after(old_replies) is none
  expect scheduler.after([:disks_done(attach(second))]) == Message.order_host(run(second))
}

test "a silent host is asked to stop, then powered off, and only then loses its disks" {
  var scheduler = running_on_h1()
  _ = scheduler.after([:heartbeat(h1, 1)])
  orders = List.filled_by(30, _ => scheduler.after([:heartbeat(h2, 1)]))
  expect orders.filter_map(order => order) == [:order_host(stop(first))]
  request = PowerRequest { host: h1, boot: 1, number: 1 }
  expect scheduler.after([], 15s) == Message.power_off(request)
  expect scheduler.after([], 1h) == Message.power_off(request)
  expect scheduler.after([each(Message.powered_off(h1, 1), Message.heartbeat(h1, 2))], 1h)
    == Message.order_disks(DiskOrder { placement: first, action: :force_detach })
}

test "a host that's heard from is never turned off, however long its stop takes" {
  var scheduler = running_on_h1()
  scheduler.instruct(:want(db, :stopped))
  orders = List.filled_by(100, at => scheduler.after([:heartbeat(h1, 1)], at * 1s))
  expect orders.filter_map(order => order) == List.filled(4, Message.order_host(stop(first)))
}

test "a silent host is left on if its service has nowhere to go" {
  var scheduler = running_on_h1()
  scheduler.instruct(:want(db, :on_host(h1)))
  for at in 0..100 { expect scheduler.after([:heartbeat(h2, 1)], at * 1s) is none }
  expect scheduler.watch.is_silent(h1)
}

test "an attach that was never confirmed holds its slots until the detach is" {
  var scheduler = new_scheduler()
  scheduler.instruct(:want(db, :on_host(h1)))
  _ = scheduler.after([])
  scheduler.instruct(:want(db, :stopped))
  scheduler.instruct(:want(cache, :on_host(h1)))
  expect scheduler.after([]) == Message.order_disks(detach(first))
  expect scheduler.after([], 1h, cache) is none
  expect scheduler.wait(cache) == Wait.for_slots(h1)
  expect scheduler.after([:disks_done(detach(first))], 1h, cache) is some(:order_disks(_))
}

test "a service with nowhere to go keeps running" {
  var scheduler = running_on_h1()
  for host in [h1, h2] { scheduler.instruct(:drain(host, none)) }
  expect scheduler.after([]) is none
  expect scheduler.wait(db) == Wait.for_a_host
}

test "the slots of a service that's to be stopped are promised at once" {
  var scheduler = running_on_h1()
  scheduler.instruct(:want(db, :stopped))
  scheduler.instruct(:want(cache, :on_host(h1)))
  expect scheduler.after([], service: cache) is none
  expect scheduler.wait(cache) == Wait.for_slots(h1)
}

test "a plan that the operator has overtaken places nothing" {
  var scheduler = new_scheduler(), steps = List<Step>()
  scheduler.instruct(:want(db, :on_host(h1)))
  scheduler.survey(edit steps)
  scheduler.instruct(
    each(Instruction.drain(h1, none), :want(db, :on_host(h2)), :want(db, :stopped))
  )
  expect scheduler.reconcile(db, 0s, edit steps) is none
  expect scheduler.assignments.is_empty()
}

test "a plan that the operator has overtaken stops nothing" {
  var scheduler = running_on_h1(), steps = List<Step>()
  scheduler.instruct(:want(db, :on_host(h2)))
  scheduler.survey(edit steps)
  scheduler.instruct(each(Instruction.drain(h2, none), :want(db, :anywhere)))
  expect scheduler.reconcile(db, 0s, edit steps) is none
  expect scheduler.active_host(db) == h1
}

test "attaching to a host that falls silent is abandoned, even with nowhere else to go" {
  var scheduler = new_scheduler()
  scheduler.instruct(:want(db, :on_host(h1)))
  orders = List.filled_by(40, _ => scheduler.after([:heartbeat(h2, 1)]))
  expect orders.filter_map(order => order)
    == [:order_disks(attach(first)), :order_disks(detach(first))]
}

test "a service waits for a detach that it needs only while its own host is up" {
  var scheduler = running_on_h1()
  scheduler.instruct(:want(cache, :on_host(h2)))
  _ = scheduler.after([], service: cache)
  scheduler.instruct(:want(cache, :stopped))
  _ = scheduler.after([], service: cache)

  scheduler.instruct(:want(db, :on_host(h2)))
  for _ in 0..40 {
    expect scheduler.after([:heartbeat(h1, 1), :heartbeat(h2, 1)]) is none
  }

  orders = List.filled_by(40, _ => scheduler.after([:heartbeat(h2, 1)]))
  expect orders.filter_map(order => order) == [:order_host(stop(first))]
}
