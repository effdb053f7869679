// Keeps the members of a spread group apart.
part of scheduler

// Whether no other member has a placement in the area that the service would take up on this host.
fn Scheduler.is_apart(self, service: ServiceId, host: HostId) -> Bool {
  claim result == @is_clear_of_others(service, host)

  area = @layout.area(service, host) else return true
  @assignments.all((other, assignment) => {
    other == service
      or assignment.phase == :released
      or @layout.area(other, assignment.placement.host) != area
  })
}

// The member that has a placement in each area, or that's going there.
pub fn Scheduler.occupants(self, going: Map<ServiceId, HostId>) -> Map<Area, ServiceId> {
  var occupants = Map<Area, ServiceId>()
  if @layout.groups.is_empty() { return occupants }
  for service, host in going {
    if @layout.area(service, host) is some(area) { occupants[area] = service }
  }

  for service, assignment in @assignments {
    if assignment.phase != :released
        and @layout.area(service, assignment.placement.host) is some(area) {
      occupants[area] = service
    }
  }

  occupants
}
