// Designs, stages, bins and batches that several test files use.
import ./binning { Bins }
import ./carrying { Stock }
import ./design { Design }
import ./measurements { Reading }
import ./pairing { StageCount }
import ./screening { Part }
import ./stage { Stage }
import ./state { Batch }
import ./units { Capacitance, Ratio }
import ./upload { BatchName, Upload }

// These two pair parts that are within 1% of each other.
pub const matched_1nf = Design {
  c1_nominal: 1000,
  c2_nominal: 1000,
  tolerance: 5,
  band: :between(0.99, 1.01),
}

pub const matched_100pf = Design { ..matched_1nf, c1_nominal: 100, c2_nominal: 100 }

// This pairs only parts of the same value.
pub const equal_100pf = Design { ..matched_100pf, band: :between(1, 1) }

// Any value from 10 to 1990 pF is within this design's tolerance, so only the band matters.
pub fn band(low: Ratio, high: Ratio) -> Design {
  Design { ..matched_1nf, tolerance: 99, band: :between(low, high) }
}

// For a test in which only the values matter.
pub fn part_of(value: Capacitance) -> Part { Part { line: 1, number: 1, value } }

pub fn stage_of(c1: Capacitance, c2: Capacitance) -> Stage {
  Stage { c1: part_of(c1), c2: part_of(c2) }
}

// Sorts readings of which no earlier batch has used any.
pub fn bins_of(design: Design, readings: [Reading], wanted: StageCount? = none) -> Bins {
  binning.sort_into_bins(design, readings, wanted, used: Set())
}

// It takes nothing from `from_batch`, so it may reuse the parts of that chain.
pub fn batch_of(
  design: Design,
  take readings: List<Reading>,
  name: BatchName = "",
  from_batch: Text? = none,
) -> Batch {
  upload = Upload { name, target_q: none, design, stages_wanted: none, from_batch, readings }
  Batch(upload, bins_of(design, upload.readings), Moment.epoch(), Stock {})
}
