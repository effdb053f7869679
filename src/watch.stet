// What the scheduler has heard of each host, and has asked power to do to it. Silence is only a
// reason for suspicion. That a host can't write is known only from hearing that its boot has ended.
import ./layout { HostId }
import ./protocol { Placement, PowerRequest, heartbeat_interval, tick }
import ./retry { Retry }
import ./steps { Step }

pub const silence_limit = 30s

// After a crash, or this long with no message, the scheduler's news of the hosts is stale.
const deafness_limit = 15s

// It then listens for this long before it turns a host off.
const listening_time = 15s

pub type Health = up | silent | off

// Where the requests to turn a boot off stand. It's safe if power will carry out none of them.
pub type Shutdown = safe | asked | taking_back(Retry)

pub data Sighting {
  boot: Int = 1,
  health: Health = :up,
  silence: Duration = 0s,
  shutdown: Shutdown = :safe,
  request_count: Int = 0,  // in this boot
}

pub type Watch {
  pub readonly hosts: Map<HostId, Sighting> = Map(),
  pub readonly since_any_message: Duration = 0s,
  // The time since the first message after the last crash or spell of deafness, if one has come.
  pub readonly listened: Duration? = none,
}
  claim every _, seen in @hosts { seen.health != :silent or seen.silence > 30s }

pub fn Watch.new() -> Watch { Watch {} }

// At the start, each host is taken to be up and in its first boot.
pub fn Watch.of(self, host: HostId) -> Sighting { @hosts.get(host) else Sighting {} }

pub fn Watch.is_up(self, host: HostId) -> Bool { @of(host).health == :up }

pub fn Watch.is_silent(self, host: HostId) -> Bool { @of(host).health == :silent }

// Whether the host is known to have lost power since this placement was made.
pub fn Watch.has_ended(self, placement: Placement) -> Bool {
  @of(placement.host).boot > placement.boot
}

// Whether the boot that this placement was made for is taken to be up.
pub fn Watch.is_live(self, placement: Placement) -> Bool {
  seen = @of(placement.host)
  seen.health == :up and seen.boot <= placement.boot
}

pub fn Watch.may_be_turned_off(self, host: HostId) -> Bool { @of(host).shutdown is not :safe }

fn Watch.latest_request(self, host: HostId) -> PowerRequest {
  PowerRequest { host, boot: @of(host).boot, number: @of(host).request_count }
}

// The scheduler allows for this request being carried out.
pub spec fn Watch.fears(self, request: PowerRequest) -> Bool {
  seen = @of(request.host)
  seen.shutdown is not :safe and request.boot == seen.boot and request.number <= seen.request_count
}

// Whether the scheduler still wants this request carried out.
pub fn Watch.stands_by(self, request: PowerRequest) -> Bool {
  @of(request.host).shutdown is :asked and request == @latest_request(request.host)
}

// Both counts include the tick in which their message came.
fn Watch.has_listened(self) -> Bool {
  @since_any_message <= deafness_limit and @listened is some(time) and time > listening_time
}

// Returns the request to send, if the placement's host is silent and that news isn't stale.
pub fn Watch.ask_power_off(edit self, placement: Placement) -> PowerRequest? {
  var seen = @of(placement.host)
  if not @is_silent(placement.host) or seen.boot != placement.boot { return none }
  if not @has_listened() { return none }

  if seen.shutdown is not :asked { seen.request_count += 1 }
  seen.shutdown = :asked
  @hosts[placement.host] = seen
  @latest_request(placement.host)
}

// Returns the request to take back, if it's time to say so.
pub fn Watch.due_take_back(edit self, host: HostId, now: Duration) -> PowerRequest? {
  edit seen = @hosts.get(host) else return none
  if edit seen.shutdown is :taking_back(retry) and retry.attempt(now) is not none {
    return @latest_request(host)
  }

  none
}

pub fn Watch.hear_anyone(edit self) {
  if @listened is none or @since_any_message >= deafness_limit { @listened = 0s }
  @since_any_message = 0s
}

pub fn Watch.stop_listening(edit self) { @listened = none }

pub fn Watch.pass_tick(edit self) {
  @since_any_message += tick
  if edit @listened is some(time) { time += tick }
}

// Counts one tick against the host. Time in which nobody at all is heard doesn't count, or a
// scheduler that had been cut off would come back and move every service.
pub fn Watch.count_silence(edit self, host: HostId, edit steps: List<Step>) {
  // Silence never ends a boot.
  claim every id: HostId { @of(id).boot == (old self).of(id).boot }
  claim every id: HostId { id == host or @of(id) == (old self).of(id) }
  claim @of(host).silence <= (old self).of(host).silence + 1s

  var seen = @of(host)
  if seen.health != :up or @since_any_message > heartbeat_interval { return }

  // The count includes the tick in which the last heartbeat came, so it has to pass the limit.
  seen.silence += tick
  if seen.silence > silence_limit {
    seen.health = :silent
    steps.push(:scheduler(:host_silent(host)))
  }

  @hosts[host] = seen
}

pub fn Watch.hear_heartbeat(edit self, host: HostId, boot: Int, edit steps: List<Step>) {
  var seen = @of(host)
  if boot < seen.boot { return }
  if boot > seen.boot {
    steps.push(:scheduler(:host_rebooted(host)))
    seen = Sighting { boot }
  } else if seen.health != :up {
    steps.push(:scheduler(:host_back(host)))
  }

  if seen.shutdown is :asked { seen.shutdown = :taking_back(Retry()) }
  @hosts[host] = Sighting { ..seen, health: :up, silence: 0s }
}

// A confirmation says nothing about a request that was made after the one that it names.
pub fn Watch.hear_kept_on(edit self, request: PowerRequest, edit steps: List<Step>) {
  seen = @of(request.host)
  if seen.shutdown is not :taking_back(_) or request != @latest_request(request.host) { return }
  @hosts[request.host] = Sighting { ..seen, shutdown: :safe }
  steps.push(:scheduler(:host_stays_on(request.host)))
}

pub fn Watch.hear_powered_off(edit self, host: HostId, boot: Int, edit steps: List<Step>) {
  if boot < @of(host).boot { return }
  @hosts[host] = Sighting { boot: boot + 1, health: :off }
  steps.push(:scheduler(:host_off(host)))
}
