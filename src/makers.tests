// Some tests choose their seeds, or count what a range of seeds reaches. So a seed has to go on
// giving the same scenario. If you change a maker on purpose, check those tests, and then put the
// checksum that this one reports in its row.
import crc
import ./makers/crowds { crowd, rush }
import ./makers/maintenance { maintenance }
import ./makers/outages { outage }
import ./makers/shortages { shortage }
import ./makers/storms { storm }
import ./makers/trades { reshuffle, scramble }

// The CRC-32 of the scenarios for the first 100 seeds.
fn checksum<E>(maker: fn(Int) -> Text fails E) -> u32 {
  crc.crc32(0, List.filled_by(100, seed => maker(seed)).join(""))
}

test checksum {
  storm       => 3484040524
  crowd       => 3102587663
  rush        => 1422233483
  outage      => 877182113
  shortage    => 4005210302
  reshuffle   => 911708883
  scramble    => 1861206529
  maintenance => 2308757801
}
