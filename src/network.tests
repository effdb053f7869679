import ./samples { first, h1, h2, run }

// Sends orders from the scheduler to h1, and returns what arrives.
fn arrivals_under(changes: [Change], count: Int = 1) -> List<Arrival> {
  var network = Network(random.new(1)), steps = List<Step>(), arrivals = List<Arrival>()
  for change in changes { network.change(change) }
  for number in 0..count {
    _ = network.send(number, :order_host(run(first)), 0s, edit steps)
  }

  expect network.next_arrival(0s) is none
  while network.next_arrival(1h) is some(arrival) { arrivals.push(arrival) }
  arrivals
}

test "a cut at either end loses a message, until it heals" {
  node = each(Node.scheduler, Node.host(h1))
  expect arrivals_under([:cut(node)]) == []
  expect arrivals_under([:cut(node), :heal(node), :cut(:host(h2))]).size == 1
}

test "lag delays only messages to its node" {
  expect arrivals_under([:lag(:host(h1), 40s), :lag(:scheduler, 9s)])[0].at == 41s
}

test "about the given share is lost" {
  expect 650 < arrivals_under([:lose(30)], 1000).size < 750
  expect arrivals_under([:lose(100)], 1000) == []
}

test "held messages are overtaken, and the last copy of each is marked" {
  arrivals = arrivals_under([:repeat(100), :hold(50, 60s)], 20)
  expect arrivals.map(arrival => arrival.at).is_sorted()
  expect not arrivals.map(arrival => arrival.number).is_sorted()
  for number in 0..20 {
    copies = arrivals.filter(arrival => arrival.number == number)
    expect copies.map(arrival => arrival.is_last_copy) == [false, true]
  }
}
