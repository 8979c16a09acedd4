// Sorts a bag of readings into stages, leftovers and parts that are set aside.
part proofs/binning

import ./design { Design, is_good_stage, is_usable }
import ./measurements { Reading }
import ./pairing { Stage, can_build, holds_number, uses_no_part_twice }
import ./screening { Part, SetAside, applies, is_read_from }

// A leftover is a good part with no partner. The stages are in order of their smaller value, and
// the other lists are in the file's order.
pub data Bins { stages: List<Stage>, leftovers: List<Part>, set_aside: List<SetAside> }

// Whether the file has this part, and no other line has its number.
pub spec fn is_in_file(part: Part, readings: [Reading]) -> Bool {
  readings.count(other => other.number == part.number) == 1
    and any reading in readings { is_read_from(part, reading) }
}

// Whether a builder could make all of these stages at once from the parts in the file.
pub spec fn is_assignment(design: Design, readings: [Reading], stages: [Stage]) -> Bool {
  uses_no_part_twice(stages) and every stage in stages {
    is_in_file(stage.c1, readings)
      and is_in_file(stage.c2, readings)
      and is_good_stage(design, stage.c1.value, stage.c2.value)
  }
}

pub spec fn is_listed(reading: Reading, bins: Bins) -> Bool {
  (any stage in bins.stages {
    is_read_from(stage.c1, reading) or is_read_from(stage.c2, reading)
  })
    or (any part in bins.leftovers { is_read_from(part, reading) })
    or (any aside in bins.set_aside { aside.reading == reading })
}

pub fn sort_into_bins(design: Design, readings: [Reading]) -> Bins {
  claim is_assignment(design, readings, result.stages)
  claim every other: List<Stage> {
    if is_assignment(design, readings, other) { other.size <= result.stages.size }
  }

  // Each reading is listed, and there's no room for one to be listed twice.
  claim every reading in readings { is_listed(reading, result) }
  claim 2 * result.stages.size + result.leftovers.size + result.set_aside.size == readings.size

  // A builder who takes a leftover from the drawer gets a good part, which no stage needs.
  claim every part in result.leftovers {
    is_in_file(part, readings)
      and is_usable(design, part.value)
      and every stage in result.stages { not holds_number(stage, part.number) }
  }

  claim every aside in result.set_aside { applies(aside.reason, aside.reading, design, readings) }

  screened = screening.screen(design, readings)
  by_value = screened.parts.sorted_by(part => part.value)
  stages = pairing.best_stages(design, by_value)
  leftovers = screened.parts.filter(part => not stages.any(stage => stage.holds(part)))

  proof each_stage_takes_two(design, screened.parts, stages)

  // Screening keeps every part that any assignment could use, so it costs no stage.
  prove every other: List<Stage> {
    if is_assignment(design, readings, other) { can_build(design, by_value, other) }
  }

  Bins { stages, leftovers, set_aside: screened.set_aside }
}
