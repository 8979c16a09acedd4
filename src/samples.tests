// Designs that several test files use.
import ./design { Design }
import ./units { Ratio }

// These two pair parts that are within 1% of each other.
pub const matched_1nf = Design {
  c1_nominal: 1000,
  c2_nominal: 1000,
  tolerance: 5,
  band: :between(0.99, 1.01),
}

pub const matched_100pf = Design { ..matched_1nf, c1_nominal: 100, c2_nominal: 100 }

// This pairs only parts of the same value.
pub const equal_100pf = Design { ..matched_100pf, band: :between(1, 1) }

// Any value from 10 to 1990 pF is within this design's tolerance, so only the band matters.
pub fn band(low: Ratio, high: Ratio) -> Design {
  Design { ..matched_1nf, tolerance: 99, band: :between(low, high) }
}
