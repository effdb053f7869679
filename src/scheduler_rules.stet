// The terms of the scheduler's claims: which changes of phase it may make, and what it may send.
part of scheduler

// An assignment without its timer.
pub spec fn Scheduler.stage(self, service: ServiceId) -> (Placement, Phase)? {
  assignment = @assignments.get(service) else return none
  (assignment.placement, assignment.phase)
}

// The operator wants the service on this host, and hasn't drained it. This doesn't call the
// policy's functions, so that a slip in one of those can't change the rule too.
pub spec fn Scheduler.is_wanted_on(self, service: ServiceId, host: HostId) -> Bool {
  wish = @goals.wishes.get(service) else return false
  not @goals.drained.has(host) and match wish {
    :stopped => false
    :anywhere => true
    :in_zone(zone) => @layout.hosts.get(host)?.zone == zone
    :on_host(pinned) => pinned == host
  }
}

spec fn Scheduler.belongs_on(self, service: ServiceId, host: HostId) -> Bool {
  @is_wanted_on(service, host) and @watch.of(host).health == :up
}

spec fn Scheduler.welcomes(self, service: ServiceId, host: HostId) -> Bool {
  @belongs_on(service, host)
    and @watch.of(host).shutdown is :safe
    and @is_clear_of_others(service, host)
}

// Whether two services would be too close on these hosts.
pub spec fn are_too_close(
  given: Layout,
  service: ServiceId,
  host: HostId,
  other: ServiceId,
  other_host: HostId,
) -> Bool {
  group = given.services.get(service)?.group else return false
  other != service
    and given.services.get(other)?.group == group
    and match given.groups.get(group)?.spread {
      some(:host) => host == other_host
      some(:zone) => given.hosts.get(host)?.zone == given.hosts.get(other_host)?.zone
      none => false
    }
}

spec fn Scheduler.is_clear_of_others(self, service: ServiceId, host: HostId) -> Bool {
  every other, assignment in @assignments {
    assignment.phase == :released
      or not are_too_close(@layout, service, host, other, assignment.placement.host)
  }
}

// The service is known to be running, hasn't been told to stop, and isn't wanted stopped, and that
// boot of its host is taken to be up.
spec fn Scheduler.is_wanted_and_serving(self, assignment: Assignment) -> Bool {
  Placement { service, host, boot, .. } = assignment.placement
  assignment.phase == :running
    and @watch.of(host).health == :up
    and @watch.of(host).boot <= boot
    and @goals.wishes.get(service) is not none | some(:stopped)
}

spec fn Scheduler.stands_in_for(
  self,
  other: Assignment,
  service: ServiceId,
  group: GroupId,
) -> Bool {
  other.placement.service != service
    and @layout.services.get(other.placement.service)?.group == group
    and @is_wanted_and_serving(other)
    and @watch.of(other.placement.host).shutdown is :safe
}

// The service's group doesn't stand in the way of its stop.
spec fn Scheduler.may_lose(self, assignment: Assignment) -> Bool {
  service = assignment.placement.service
  group = @layout.services.get(service)?.group else return true
  listed = @layout.groups.get(group) else return true
  not @is_wanted_and_serving(assignment)
    or @assignments.values().count(other => @stands_in_for(other, service, group)) >= listed.needs
}

spec fn is_coming_or_there(phase: Phase) -> Bool { phase is :attaching | :starting | :running }

spec fn Scheduler.keeps(self, service: ServiceId, placement: Placement) -> Bool {
  @stage(service) is some((current, phase)) and current == placement and is_coming_or_there(phase)
}

// The only reasons to take a service off its host.
spec fn Scheduler.may_end(self, assignment: Assignment) -> Bool {
  Placement { service, host, boot, .. } = assignment.placement
  has_somewhere_to_go = @decided.plan.get(service) is some(next) and @welcomes(service, next)
  @goals.wishes.get(service) is none | some(:stopped)
    or @watch.of(host).boot > boot
    or (assignment.phase == :attaching and @watch.of(host).health != :up)
    or (not @belongs_on(service, host) and (has_somewhere_to_go or @goals.overdue.has(host)))
}

pub spec fn announces(message: Message, host: HostId, boot: Int) -> Bool {
  match message {
    :heartbeat(sender, current) => sender == host and boot == current
    :powered_off(target, ended) => target == host and boot == ended + 1
    else => false
  }
}

// The changes of phase that a reply can cause.
pub spec fn is_answered(
  before: (Placement, Phase)?,
  after: (Placement, Phase)?,
  reply: Message,
) -> Bool {
  some((placement, from)) = before else return false
  some((same, to)) = after else return false
  same == placement and match (from, to) {
    (:attaching, :starting) => reply == :disks_done(DiskOrder { placement, action: :attach })
    (:starting, :running) => reply == :host_done(HostOrder { placement, action: :run })
    (:stopping, :detaching) => reply == :host_done(HostOrder { placement, action: :stop })
    (:detaching, :released) => reply == :disks_done(DiskOrder { placement, action: :detach })
    (:force_detaching, :released) =>
      reply == :disks_done(DiskOrder { placement, action: :force_detach })
    else => false
  }
}

// The changes of phase that the scheduler can make by itself.
pub spec fn is_decided(
  before: (Placement, Phase)?,
  after: (Placement, Phase)?,
  seen: Watch,
) -> Bool {
  some((placement, to)) = after else return false
  some((earlier, from)) = before else return to == :attaching
  match (from, to) {
    (:released, :attaching) => placement.number > earlier.number
    (:attaching, :detaching) | (:starting | :running, :stopping) => placement == earlier
    (:starting | :running | :stopping, :force_detaching) =>
      placement == earlier and seen.has_ended(placement)
    else => false
  }
}

pub spec fn Scheduler.orders_disks(self, order: DiskOrder) -> Bool {
  phase: Phase = match order.action {
    :attach => :attaching
    :detach => :detaching
    :force_detach => :force_detaching
  }

  @stage(order.placement.service) == (order.placement, phase)
}

pub spec fn Scheduler.orders_host(self, order: HostOrder) -> Bool {
  phase: Phase = match order.action {
    :run => :starting
    :stop => :stopping
  }

  @stage(order.placement.service) == (order.placement, phase)
}

// The placement that this service has been told to stop, and when it was first told, if that
// hasn't been confirmed.
pub spec fn Scheduler.sent_stop(self, service: ServiceId) -> (Placement, Duration)? {
  assignment = @assignments.get(service) else return none
  sent = assignment.retry.first_sent else return none
  if assignment.phase == :stopping { (assignment.placement, sent) } else { none }
}

// A stop is recorded as sent only at the moment that it is.
pub spec fn is_timed(
  before: (Placement, Duration)?,
  after: (Placement, Duration)?,
  message: Message?,
  now: Duration,
) -> Bool {
  some((placement, sent)) = after else return true
  after == before
    or (sent == now and message == Message.order_host(HostOrder { placement, action: :stop }))
}

// Turning a host off ends every service on it. The only reason is that a stop which was sent to
// this boot of it has had no answer for 15s, and it's silent. The scheduler also has to have been
// hearing messages for 15s, with no crash and no gap of 15s.
pub spec fn Scheduler.may_turn_off(
  self,
  service: ServiceId,
  request: PowerRequest,
  now: Duration,
) -> Bool {
  @sent_stop(service) is some((placement, sent))
    and placement.host == request.host
    and placement.boot == request.boot
    and now >= sent + 15s
    and @watch.of(request.host).health == :silent
    and (@watch.listened else 0s) > 15s
    and @watch.since_any_message <= 15s
}

// It sends only current orders. `may_turn_off` has the rule for a request to cut the power.
pub spec fn Scheduler.may_send(self, message: Message) -> Bool {
  match message {
    :order_disks(order) => @orders_disks(order)
    :order_host(order) => @orders_host(order)
    :power_off(_) => true
    else => false
  }
}
