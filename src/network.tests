import ./samples { first, h1, h2, run }

// Sends orders from the scheduler to h1, and returns what arrives.
fn arrivals_under(changes: [Change], count: Int = 1) -> List<Arrival> {
  var network = Network(random.new(1)), steps = List<Step>(), arrivals = List<Arrival>()
  for change in changes { network.change(change) }
  for number in 0..count {
    _ = network.send(number, :order_host(run(first)), 0s, edit steps)
  }

  expect network.next_arrival(0s) is none
  while network.next_arrival(1h) is some(arrival) { arrivals.push(arrival) }
  arrivals
}

test "a cut at either end loses a message, until it heals" {
  node = each(Node.scheduler, Node.host(h1))
  expect arrivals_under([:cut(node)]) == []
  expect arrivals_under([:cut(node), :heal(node), :cut(:host(h2))]).size == 1
}

test "lag delays only messages to its node" {
  expect arrivals_under([:lag(:host(h1), 40s), :lag(:scheduler, 9s)])[0].at == 41s
}

test "about the given share is lost" {
  expect 650 < arrivals_under([:lose(30)], 1000).size < 750
  expect arrivals_under([:lose(100)], 1000) == []
}

test "held messages are overtaken, and the last copy of each is marked" {
  arrivals = arrivals_under([:repeat(100), :hold(50, 60s)], 20)
  expect arrivals.map(arrival => arrival.at).is_sorted()
  expect not arrivals.map(arrival => arrival.number).is_sorted()
  for number in 0..20 {
    copies = arrivals.filter(arrival => arrival.number == number)
    expect copies.map(arrival => arrival.is_last_copy) == [false, true]
  }
}

test "a trip takes any time in the given span" {
  arrivals = arrivals_under([:delay(Span { shortest: 2s, longest: 4s })], 100)
  expect Set.of(arrivals.map(arrival => arrival.at.seconds())) == Set.of([2, 3, 4])
}

test "the steps say exactly what became of a message" (seed: u32) {
  var network = Network(random.new(seed)), steps = List<Step>(), trips = List<Duration>()
  for change in [Change.lose(30), :repeat(50), :hold(50, 9s)] { network.change(change) }
  message = Message.order_host(run(first))
  is_on_its_way = network.send(0, message, 0s, edit steps)
  while network.next_arrival(1h) is some(arrival) { trips.push(arrival.at) }

  var copies = 1, late_trips = List<Duration>()
  for step in steps {
    :network(named, mishap) = step else panic("it isn't the network's step")
    expect named == message
    match mishap {
      :lost => copies -= 1
      :repeated => copies += 1
      :held_back(extra) => late_trips.push(1s + extra)
    }
  }

  expect trips.size == copies and is_on_its_way == (copies > 0)
  expect trips.filter(trip => trip > 1s) == late_trips.sorted()
}
