// Makes random scenarios with deadlines.
import ./additions { with_deadlines, with_groups }
import ./crowds { rush }
import ./outages { outage }
import ./storms { storm }
import ./trades { reshuffle }

// A storm, a crowd, an outage or a trade, usually with groups.
pub fn maintenance(seed: Int) -> Text {
  with_deadlines(
    match seed % 6 {
      0 => storm(seed)
      1 => with_groups(storm(seed), seed)
      2 => with_groups(rush(seed), seed)
      3 => with_groups(outage(seed), seed)
      else => reshuffle(seed)
    },
    seed,
  )
}
