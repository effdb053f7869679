// The simulated network, which decides whether, when and how often each message arrives.
import random { Rng }
import ./protocol { Message, Node, tick }
import ./steps { Mishap, Step }

pub type Percent = Int where 0 <= it <= 100

pub data Span { shortest: Duration, longest: Duration } where 0s <= shortest <= longest

pub fn Span.draw(self, edit rng: Rng) -> Duration {
  Duration.from_seconds(rng.between(@shortest.seconds(), @longest.seconds()))
}

pub type Change =
  | cut(Node)
  | heal(Node)
  | lag(Node, Duration)  // extra time for each message to this node
  | delay(Span)
  | lose(Percent)
  | repeat(Percent)
  | hold(Percent, longest: Duration)

pub data Arrival {
  at: Duration,
  number: Int,  // the message's number in the cluster's mail
  receiver: Node,
  is_last_copy: Bool,
}

fn Arrival.comes_before(self, other: Arrival) -> Bool {
  (@at, @number, @is_last_copy) < (other.at, other.number, other.is_last_copy)
}

pub type Network {
  rng: Rng,
  arrivals: Heap<Arrival> = Heap(),
  cut_off: Set<Node> = Set(),
  lags: Map<Node, Duration> = Map(),
  delay: Span = Span { shortest: tick, longest: tick },
  loss_chance: Percent = 0,
  repeat_chance: Percent = 0,
  hold_chance: Percent = 0,
  longest_hold: Duration = 0s,
  pub readonly longest_trip: Duration = 0s,  // of any message so far
}

pub fn Network.new(take rng: Rng) -> Network { Network { rng } }

pub fn Network.change(edit self, change: Change) {
  match change {
    :cut(node) => @cut_off.add(node)
    :heal(node) => _ = @cut_off.swap_remove(node)
    :lag(node, extra) => @lags[node] = extra
    :delay(span) => @delay = span
    :lose(chance) => @loss_chance = chance
    :repeat(chance) => @repeat_chance = chance
    :hold(chance, longest) => (@hold_chance, @longest_hold) = (chance, longest)
  }
}

pub fn Network.is_cut_off(self, node: Node) -> Bool { @cut_off.has(node) }

// Whether a message may be lost, and yet get through if it's sent often enough.
pub fn Network.is_lossy(self) -> Bool { 0 < @loss_chance < 100 }

// Returns false if no copy of the message is on its way.
pub fn Network.send(
  edit self,
  number: Int,
  message: Message,
  now: Duration,
  edit steps: List<Step>,
) -> Bool {
  (sender, receiver) = message.route()
  if @is_cut_off(sender) or @is_cut_off(receiver) { return false }
  if @happens(@loss_chance) {
    record(message, :lost, edit steps)
    return false
  }

  var trips: List<Duration> = [@draw_trip(message, edit steps)]
  if @happens(@repeat_chance) {
    record(message, :repeated, edit steps)
    trips.push(@draw_trip(message, edit steps))
  }

  for index, trip in trips.sorted() {
    arrival = Arrival { at: now + trip, number, receiver, is_last_copy: index == trips.size - 1 }
    @arrivals.push(arrival, (a, b) => a.comes_before(b))
    @longest_trip = max(@longest_trip, trip)
  }

  true
}

pub fn Network.next_arrival(edit self, now: Duration) -> Arrival? {
  if (try @arrivals.peek()).at > now { return none }
  @arrivals.pop((a, b) => a.comes_before(b))
}

fn Network.happens(edit self, chance: Percent) -> Bool { @rng.below(100) < chance }

fn Network.draw_trip(edit self, message: Message, edit steps: List<Step>) -> Duration {
  (_, receiver) = message.route()
  var extra = @lags.get(receiver) else 0s
  if @happens(@hold_chance) {
    extra += Span { shortest: 0s, longest: @longest_hold }.draw(edit @rng)
  }

  if extra > 0s { record(message, :held_back(extra), edit steps) }
  @delay.draw(edit @rng) + extra
}

// Heartbeats are left out, since they would drown everything else.
fn record(message: Message, mishap: Mishap, edit steps: List<Step>) {
  if not message.is_heartbeat() { steps.push(:network(message, mishap)) }
}
