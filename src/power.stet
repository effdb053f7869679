// What the power service remembers: which requests to turn a host off have been taken back. It
// keeps that through a crash. Cluster has the switches themselves.
import ./layout { HostId }
import ./protocol { PowerRequest }

// For each host and boot, the number of the newest request that was taken back.
pub type Power { taken_back: Map<(HostId, Int), Int> = Map() }

pub fn Power.new() -> Power { Power {} }

// Taking back a request also takes back all the earlier ones for that boot.
pub fn Power.refuses(self, request: PowerRequest) -> Bool {
  @taken_back.get((request.host, request.boot)) is some(newest) and request.number <= newest
}

pub fn Power.take_back(edit self, request: PowerRequest) {
  if not @refuses(request) { @taken_back[(request.host, request.boot)] = request.number }
}

test "a take-back covers the earlier requests for its boot, and no others" {
  var power = Power()
  request = PowerRequest { host: HostId(0), boot: 1, number: 2 }
  power.take_back(request)
  power.take_back(PowerRequest { ..request, number: 1 })  // This one came late.
  expect power.refuses(request) and power.refuses(PowerRequest { ..request, number: 1 })
  expect not power.refuses(PowerRequest { ..request, number: 3 })
  expect not power.refuses(PowerRequest { ..request, boot: 2 })
  expect not power.refuses(PowerRequest { ..request, host: HostId(1) })
}
