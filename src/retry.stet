// When to send an order that hasn't been answered. Nobody ever gives up, since a timeout doesn't
// say whether the order was carried out.

const first_timeout = 15s
const longest_timeout = 30s

pub type Attempt = first | again

pub type Retry { due: Duration? = none, pub readonly has_timed_out: Bool = false }

pub fn Retry.new() -> Retry { Retry {} }

// Returns none while the last attempt may still be answered in time.
pub fn Retry.attempt(edit self, now: Duration) -> Attempt? {
  due = @due else {
    @due = now + first_timeout
    return :first
  }

  if now < due { return none }
  @due = now + longest_timeout
  @has_timed_out = true
  :again
}

test "it sends at once, after 15 seconds, and then every 30" {
  var retry = Retry(), times = List<Int>()
  for second in 0..100 {
    if retry.attempt(second * 1s) is not none { times.push(second) }
  }

  expect times == [0, 15, 45, 75]
}
