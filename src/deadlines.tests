// Examples of what a drain's deadline does.
import ./replay { Replay }

// The time and the host of each deadline that's reached in two minutes.
fn reached(script: Str) -> Text {
  var replay =
    Replay("zones z;host h0 in z slots 1;host h1 in z slots 1;{script}".replace(";", "\n"), 1)
  var found = List<Text>()
  while replay.run.now < 2m {
    for line in replay.advance() {
      (_, some(host)) = line.cut_text("scheduler  reaches the deadline for draining ") else continue
      found.push("{replay.run.now} {host}")
    }
  }

  found.join(", ")
}

test reached {
  "at 20s drain h0 within 1m"                     => "80s h0"
  "drain h0 within 0s"                            => "0s h0"
  "drain h1 within 9s; drain h0 within 9s"        => "9s h0, 9s h1"
  "drain h0 within 9s; at 9s undrain h0"          => ""
  "drain h0 within 9s; at 9s undrain h1"          => "9s h0"
  "drain h0 within 9s; at 9s drain h0"            => ""
  "drain h0 within 9s; at 9s drain h0 within 0s"  => "9s h0"
  "drain h0 within 9s; at 5s drain h0 within 1s"  => "6s h0"
  "drain h0 within 9s; at 5s drain h0 within 1m"  => "65s h0"
  "drain h0 within 9s; at 10s drain h0 within 5s" => "9s h0, 15s h0"
  "drain h0 within 9s; cut scheduler"             => "9s h0"
  "drain h0 within 9s; at 10s crash scheduler; at 30s restart scheduler" => "9s h0"
  "crash scheduler; drain h0 within 1m; at 30s restart scheduler" => "60s h0"
  "crash scheduler; drain h0 within 9s; at 30s restart scheduler" => "30s h0"
  "crash scheduler; drain h0 within 9s; at 30s restart scheduler; at 30s undrain h0" => ""
  "crash scheduler; drain h0 within 9s; at 20s drain h0; at 30s restart scheduler" => ""
}
