import ./samples { attach, db, db_data, db_log, detach, first, second }

test "it repeats only what's unconfirmed, and reports when every disk is done" {
  var attacher = Attacher(), steps = List<Step>()
  order = attach(first)
  expect attacher.receive_order(order, edit steps) is none
  expect attacher.reconcile(db, 0s, edit steps)
    == [:command(db_data, order), :command(db_log, order)]
  expect attacher.receive_reply(db_data, order, edit steps) is none
  expect attacher.reconcile(db, 14s, edit steps) == []
  expect attacher.reconcile(db, 15s, edit steps) == [:command(db_log, order)]
  expect attacher.receive_reply(db_log, order, edit steps) == Message.disks_done(order)
  expect steps.last() == Step.attacher(:confirmed(db_log, order, true))

  // The report may be lost, so a repeated order gets it again.
  expect attacher.receive_order(order, edit steps) == Message.disks_done(order)
  expect attacher.reconcile(db, 1h, edit steps) == []
}

test "a late reply doesn't confirm a newer order, or undo a newer reply" {
  var attacher = Attacher(), steps = List<Step>()
  _ = attacher.receive_order(attach(second), edit steps)
  _ = attacher.receive_reply(db_data, attach(second), edit steps)
  for disk in [db_data, db_log] {
    expect attacher.receive_reply(disk, attach(first), edit steps) is none
  }

  expect attacher.unconfirmed(attach(second)) == [db_log]
}

test "a newer order is sent at once, and a late one is ignored" {
  var attacher = Attacher(), steps = List<Step>()
  _ = attacher.receive_order(attach(first), edit steps)
  _ = attacher.reconcile(db, 0s, edit steps)
  _ = attacher.receive_order(detach(first), edit steps)
  _ = attacher.receive_order(attach(first), edit steps)
  expect attacher.reconcile(db, 1s, edit steps)
    == [:command(db_data, detach(first)), :command(db_log, detach(first))]
}

test "after a crash it may take a late order, until the storage service names a newer one" {
  var attacher = Attacher(), steps = List<Step>()
  _ = attacher.receive_order(attach(first), edit steps)
  for disk in [db_data, db_log] { _ = attacher.receive_reply(disk, attach(second), edit steps) }
  expect attacher.reconcile(db, 1h, edit steps) == []
}
