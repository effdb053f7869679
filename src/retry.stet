// When to send an order that hasn't been answered. Nobody ever gives up, since a timeout doesn't
// say whether the order was carried out.

const first_timeout = 15s
const longest_timeout = 30s

pub type Attempt = first | again

pub type Retry {
  pub readonly first_sent: Duration? = none,
  due: Duration = 0s,
  pub readonly has_timed_out: Bool = false,
}
  claim if @first_sent is some(sent) { @due >= sent + 15s }

pub fn Retry.new() -> Retry { Retry {} }

// Returns none while the last attempt may still be answered in time.
pub fn Retry.attempt(edit self, now: Duration) -> Attempt? {
  claim (result == :first) == (old @first_sent is none)
  claim @first_sent == ((old @first_sent) else now)
  claim if result == :again { old @first_sent is some(sent) and now >= sent + 15s }

  if @first_sent is none {
    @first_sent = now
    @due = now + first_timeout
    return :first
  }

  if now < @due { return none }
  @due = now + longest_timeout
  @has_timed_out = true
  :again
}

test "it sends at once, after 15 seconds, and then every 30" {
  var retry = Retry(), times = List<Int>()
  for second in 0..100 {
    if retry.attempt(second * 1s) is not none { times.push(second) }
  }

  expect times == [0, 15, 45, 75]
}
