import ./protocol { Placement }
import ./samples { attach, db_data, detach, first, h1, h2, second }

fn Storage.carry_out(edit self, order: DiskOrder) {
  var steps = List<Step>()
  _ = @receive(db_data, order, 0s, edit steps)
  _ = @work(db_data, 0s, edit steps)
}

test "an attach takes effect when its time comes, and a repeat doesn't hurry it" {
  var storage = Storage(), steps = List<Step>()
  expect storage.receive(db_data, attach(first), 60s, edit steps) is none
  expect storage.receive(db_data, attach(first), 11s, edit steps) is none
  expect storage.work(db_data, 59s, edit steps) is none
  expect not storage.is_attached(db_data, h1)
  expect storage.work(db_data, 60s, edit steps) == Message.command_done(db_data, attach(first))
  expect storage.is_attached(db_data, h1)
}

test "a detach can't interrupt an attach" {
  var storage = Storage(), steps = List<Step>()
  _ = storage.receive(db_data, attach(first), 60s, edit steps)
  expect storage.receive(db_data, detach(first), 20s, edit steps) is none
  _ = storage.work(db_data, 60s, edit steps)
  expect storage.is_attached(db_data, h1)
}

test "an attach that arrives after its detach is refused, and the reply names the detach" {
  var storage = Storage(), steps = List<Step>()
  storage.carry_out(detach(first))
  expect storage.receive(db_data, attach(first), 0s, edit steps)
    == Message.command_done(db_data, detach(first))
  expect storage.work(db_data, 1h, edit steps) is none
  expect steps == [:storage(:refused_late(db_data, attach(first)))]
}

test "a late detach doesn't undo a newer attach to the same host" {
  var storage = Storage()
  for order in [
    attach(first),
    detach(first),
    attach(Placement { ..first, number: 2 }),
    detach(first),
  ] {
    storage.carry_out(order)
  }

  expect storage.is_attached(db_data, h1)
}

test "it attaches a disk to two hosts if it's told to" {
  var storage = Storage()
  storage.carry_out(attach(first))
  storage.carry_out(attach(second))
  expect storage.is_attached(db_data, h1) and storage.is_attached(db_data, h2)
}
