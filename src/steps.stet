// What the nodes record as they work. No node reads it: it's for the trace and the tests.
import ./layout { DiskId }
import ./protocol { DiskOrder }

pub type Step = | storage(StorageStep)

pub type StorageStep =
  | began(DiskId, DiskOrder)
  | finished(DiskId, DiskOrder)
  | refused_late(DiskId, DiskOrder)
