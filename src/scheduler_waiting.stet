// Keeps track of why each service is waiting, so that the trace gives each reason once.
part of scheduler

// Why a service isn't on its way to where it's wanted.
pub type Wait = for_a_host | for_slots(HostId) | for_group(GroupId)

pub fn Scheduler.wait(self, service: ServiceId) -> Wait? {
  // A wanted service that's on a host, and has nothing to wait for, is wanted on that host.
  claim if result is none and @wish(service) != :stopped and @active_host(service) is some(host) {
    @is_wanted_on(service, host)
  }

  if not @needs_host(service) { return none }
  if @assignments.get(service)?.phase is some(:stopping | :detaching | :force_detaching) {
    return none
  }

  if @decided.held_back.has(service) { return :for_group(@group_of(service)) }
  if @decided.plan.get(service) is some(host) { :for_slots(host) } else { :for_a_host }
}

fn Scheduler.note_wait(edit self, service: ServiceId, edit steps: List<Step>) {
  wait = @wait(service) else {
    _ = @waits.swap_remove(service)
    return
  }

  if @waits.put(service, wait) != wait { steps.push(:scheduler(:waits(service, wait))) }
}
