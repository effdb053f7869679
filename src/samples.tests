// Values that several files of tests share.
import ./layout { DiskId, HostId, ServiceId }
import ./protocol { DiskOrder, HostOrder, Placement }

pub const h1 = HostId(0)
pub const h2 = HostId(1)
pub const db = ServiceId(0)
pub const db_data = DiskId { service: db, index: 0 }
pub const db_log = DiskId { service: db, index: 1 }

// db is placed on h1, and later on h2.
pub const first = Placement { service: db, number: 1, host: h1, boot: 1, disk_count: 2 }
pub const second = Placement { service: db, number: 2, host: h2, boot: 1, disk_count: 2 }

pub fn attach(placement: Placement) -> DiskOrder { DiskOrder { placement, action: :attach } }
pub fn detach(placement: Placement) -> DiskOrder { DiskOrder { placement, action: :detach } }
pub fn run(placement: Placement) -> HostOrder { HostOrder { placement, action: :run } }
pub fn stop(placement: Placement) -> HostOrder { HostOrder { placement, action: :stop } }

// The start of a script in which x holds a slot on h2 for 50 minutes, while its disk detaches.
pub const stuck_on_h2 = "run x on h2; at 30s slow X 50m; at 30s stop x;"
