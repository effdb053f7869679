// What the operator has asked for.
part of scheduler

pub data Goals {
  wishes: Map<ServiceId, Wish> = Map(),
  drained: Set<HostId> = Set(),
  deadlines: Map<HostId, Duration> = Map(),  // those that haven't been cancelled or replaced
  overdue: Set<HostId> = Set(),              // the hosts whose deadlines have been reached
}

// What the operator can ask for. A deadline is a time since the start.
pub type Instruction = want(ServiceId, Wish) | drain(HostId, deadline: Duration?) | undrain(HostId)

pub fn Scheduler.instruct(edit self, instruction: Instruction) {
  claim every id: ServiceId {
    @wish(id) == match instruction {
      :want(named, wish) if named == id => wish
      else => (old self).wish(id)
    }
  }

  claim every id: HostId {
    @goals.drained.has(id) == match instruction {
      :drain(named, _) if named == id => true
      :undrain(named) if named == id => false
      else => (old @goals).drained.has(id)
    }
  }

  // A drain or an undrain does away with the host's last deadline, even if it has been reached.
  claim every id: HostId {
    match instruction {
      :drain(named, deadline) if named == id =>
        @goals.deadlines.get(id) == deadline and not @goals.overdue.has(id)
      :undrain(named) if named == id => not @goals.deadlines.has(id) and not @goals.overdue.has(id)
      else => @goals.deadlines.get(id) == (old @goals).deadlines.get(id)
        and @goals.overdue.has(id) == (old @goals).overdue.has(id)
    }
  }

  match instruction {
    :want(service, wish) => @goals.wishes[service] = wish
    :drain(host, deadline) => {
      @goals.drained.add(host)
      @goals.set_deadline(host, deadline)
    }
    :undrain(host) => {
      _ = @goals.drained.swap_remove(host)
      @goals.set_deadline(host, none)
    }
  }

  @is_plan_stale = true
}

pub fn Scheduler.wish(self, service: ServiceId) -> Wish { @goals.wishes.get(service) else :stopped }
