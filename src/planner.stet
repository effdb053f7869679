// Chooses hosts for the services that need one. It only proposes: the scheduler checks each
// placement again before it gives any order. It's greedy, so it may miss a tight arrangement.
import ./layout { HostId, ServiceId }

pub data Request {
  service: ServiceId,
  slots: Size,
  candidates: List<HostId>,
  current: HostId? = none,   // It stays here unless it gets one of its candidates.
  promised: HostId? = none,  // its host in the last plan, for which it may already have stopped
}

pub data Room {
  free: Int,          // the slots that will be free once the services that are leaving have left
  clearing: Int = 0,  // how many of those are still held
}

type Plan { rooms: Map<HostId, Room>, destinations: Map<ServiceId, HostId> = Map() }

// Returns a destination for each request that gets one. Together they fit, so no two moves can wait
// for each other forever.
pub fn plan(requests: [Request], take rooms: Map<HostId, Room>) -> Map<ServiceId, HostId> {
  // Services that are down come first, and then those that are hardest to place.
  queue = requests.sorted_by(
    request => (request.current is not none, request.candidates.size, -request.slots)
  )
  var draft = Plan { rooms }
  draft.keep_promises(queue)
  loop {
    planned = draft.destinations.size
    for request in draft.unplanned(queue) { draft.move_alone(request) }
    if draft.destinations.size == planned {
      draft.move_together(possible_rings(draft.unplanned(queue)))
    }

    if draft.destinations.size == planned { return draft.destinations }
  }
}

fn Plan.unplanned(self, requests: [Request]) -> List<Request> {
  requests.filter(request => not @destinations.has(request.service))
}

// Gives each service the host that it was promised, or else one that it needn't wait for.
fn Plan.keep_promises(edit self, requests: [Request]) {
  @move_together(requests.filter_map(request => only_as_promised(request)))
  for request in requests {
    promised = @destinations.get(request.service) else continue
    @rooms[promised].free += request.slots
    if not @assign(request) { panic("the promised host has room") }
  }
}

fn only_as_promised(request: Request) -> Request? {
  host = try request.promised
  if request.candidates.has(host) { Request { ..request, candidates: [host] } } else { none }
}

// The services that are on a host which one of the others could use.
fn possible_rings(requests: [Request]) -> List<Request> {
  movers = requests.filter(request => request.current is not none)
  wanted = Set.of(movers.flat_map(mover => mover.candidates))
  movers.filter(mover => mover.current is some(host) and wanted.has(host))
}

fn Plan.move_alone(edit self, request: Request) {
  if @assign(request) { @vacate(request) }
}

// Moves the group at once, so that its members can take each other's slots. Those that find no room
// stay where they are, and the rest try again without them.
fn Plan.move_together(edit self, take group: List<Request>) {
  while not group.is_empty() {
    var trial = copy self
    for request in group { trial.vacate(request) }

    size = group.size
    group.retain(request => trial.assign(request))
    if group.size == size {
      self = trial
      return
    }
  }
}

// Prefers a host whose slots are free already, then the promised one, and then the tightest fit,
// which leaves room for services with many disks. Returns false if no candidate has room.
fn Plan.assign(edit self, request: Request) -> Bool {
  roomy = request.candidates.filter(host => @rooms[host].free >= request.slots)
  best = roomy.min_by(host => {
    room = @rooms[host]
    (room.free - room.clearing < request.slots, request.promised != host, room.free)
  }) else return false

  @rooms[best].free -= request.slots
  @destinations[request.service] = best
  true
}

// The slots that a service leaves behind can be promised, but they're held until it has gone.
fn Plan.vacate(edit self, request: Request) {
  edit room = @rooms[request.current else return]
  room.free += request.slots
  room.clearing += request.slots
}
