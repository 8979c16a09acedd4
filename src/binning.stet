// Sorts a bag of readings into stages, leftovers and parts that are set aside.
part proofs/binning

import ./closeness { all_beat, is_in_closer_order, is_worst_of }
import ./design { Design, is_good_stage, is_usable }
import ./measurements { Reading }
import ./pairing { StageCount, can_build, uses_no_part_twice }
import ./screening { Part, SetAside, Used, applies, is_read_from }
import ./stage { Stage, holds_number }

const part_number_count = 1_000_000_000

// A leftover is a good part with no partner. The stages are in order of their smaller value, and
// the other lists are in the readings' order.
pub data Bins { stages: List<Stage>, leftovers: List<Part>, set_aside: List<SetAside> }

// Whether this part was read, no other reading has its number, and no earlier batch has used it.
pub spec fn is_available(part: Part, readings: [Reading], used: Used) -> Bool {
  not used.has(part.number)
    and readings.count(other => other.number == part.number) == 1
    and any reading in readings { is_read_from(part, reading) }
}

// Whether a builder could make all of these stages at once from the parts that were read.
pub spec fn is_assignment(
  design: Design,
  readings: [Reading],
  used: Used,
  stages: [Stage],
) -> Bool {
  uses_no_part_twice(stages) and every stage in stages {
    is_available(stage.c1, readings, used)
      and is_available(stage.c2, readings, used)
      and is_good_stage(design, stage.c1.value, stage.c2.value)
  }
}

pub spec fn is_listed(reading: Reading, bins: Bins) -> Bool {
  (any stage in bins.stages {
    is_read_from(stage.c1, reading) or is_read_from(stage.c2, reading)
  })
    or (any part in bins.leftovers { is_read_from(part, reading) })
    or (any aside in bins.set_aside { aside.reading == reading })
}

// Whether a builder could solder these stages as they're listed. Unlike `is_assignment`, it doesn't
// need the file, which isn't kept.
pub spec fn is_sound(design: Design, bins: Bins) -> Bool {
  uses_no_part_twice(bins.stages)
    and (every stage in bins.stages { is_good_stage(design, stage.c1.value, stage.c2.value) })
    and (every part in bins.leftovers { not is_staged(part.number, bins.stages) })
    and every aside in bins.set_aside {
      if aside.reading.number is some(number) { not is_staged(number, bins.stages) }
    }
}

pub spec fn is_staged(number: Int, stages: [Stage]) -> Bool {
  any stage in stages { holds_number(stage, number) }
}

// This runs on each saved batch at startup, so it mustn't compare every two parts as `is_sound`
// does.
pub fn Bins.suits(self, design: Design) -> Bool {
  claim result == is_sound(design, self)

  // Proofs about the store need to see that this returns. So it has no loop, and the set can't fill
  // up.
  if @stages.size > part_number_count {
    proof if uses_no_part_twice(@stages) {
      pigeonhole_in_range(@stages, stage => stage.c1.number, 0, part_number_count)
    }

    return false
  }

  staged = Set.of(@stages.map(stage => stage.c1.number) + @stages.map(stage => stage.c2.number))
  staged.size == 2 * @stages.size
    and @stages.all(stage => design.fits(stage.c1.value, stage.c2.value))
    and not @leftovers.any(part => staged.has(part.number))
    and not @set_aside.any(aside => aside.reading.number is some(number) and staged.has(number))
}

spec fn are_most(design: Design, readings: [Reading], used: Used, stages: [Stage]) -> Bool {
  every other: List<Stage> {
    if is_assignment(design, readings, used, other) { other.size <= stages.size }
  }
}

// Whether every assignment with a smaller largest error has fewer stages.
spec fn are_closest(design: Design, readings: [Reading], used: Used, stages: [Stage]) -> Bool {
  stages.is_empty() or any worst in stages {
    is_worst_of(design, stages, worst) and every other: List<Stage> {
      if is_assignment(design, readings, used, other) and all_beat(design, other, worst) {
        other.size < stages.size
      }
    }
  }
}

// With no `wanted`, whether these are the most stages. With one, whether they are as near to that
// many as can be, and the closest.
spec fn are_as_wanted(
  design: Design,
  readings: [Reading],
  used: Used,
  wanted: StageCount?,
  stages: [Stage],
) -> Bool {
  opaque
  count = wanted else return are_most(design, readings, used, stages)
  (stages.size == count or (stages.size < count and are_most(design, readings, used, stages)))
    and are_closest(design, readings, used, stages)
}

// Whether these bins are a right answer for these readings.
pub spec fn is_sorting_of(
  design: Design,
  readings: [Reading],
  used: Used,
  wanted: StageCount?,
  bins: Bins,
) -> Bool {
  is_sound(design, bins)
    and is_assignment(design, readings, used, bins.stages)
    and are_as_wanted(design, readings, used, wanted, bins.stages)
    // This isn't in `is_sound`, which also has to hold of batches that earlier releases saved.
    and (every stage in bins.stages { is_in_closer_order(design, stage) })
    // Each reading is listed, and there's no room for one to be listed twice.
    and (every reading in readings { is_listed(reading, bins) })
    and 2 * bins.stages.size + bins.leftovers.size + bins.set_aside.size == readings.size
    // A builder who takes a leftover from the drawer gets a good part.
    and (every part in bins.leftovers {
      is_available(part, readings, used) and is_usable(design, part.value)
    })
    and every aside in bins.set_aside {
      readings.has(aside.reading) and applies(aside.reason, aside.reading, design, readings, used)
    }
}

pub fn sort_into_bins(
  design: Design,
  readings: [Reading],
  wanted: StageCount?,
  used: Used,
) -> Bins {
  claim is_sorting_of(design, readings, used, wanted, result)

  screened = screening.screen(design, readings, used)
  by_value = screened.parts.sorted_by(part => part.value)

  // Screening keeps every part that any assignment could use, so it costs no stage.
  prove every other: List<Stage> {
    if is_assignment(design, readings, used, other) { can_build(design, by_value, other) }
  }

  stages = choose_stages(design, by_value, wanted)
  leftovers = screened.parts.filter(part => not stages.any(stage => stage.holds(part)))

  proof each_stage_takes_two(design, screened.parts, stages)

  bins = Bins { stages, leftovers, set_aside: screened.set_aside }
  prove is_assignment(design, readings, used, bins.stages)
  prove every aside in bins.set_aside {
    if aside.reading.number is some(number) { not is_staged(number, bins.stages) }
  }

  prove 2 * bins.stages.size + bins.leftovers.size + bins.set_aside.size == readings.size

  bins
}

fn choose_stages(design: Design, by_value: [Part], wanted: StageCount?) -> List<Stage> {
  proved require by_value.all_distinct(part => part.number)
  claim can_build(design, by_value, result)
    and are_as_wanted_of_parts(design, by_value, wanted, result)
  claim every stage in result { is_in_closer_order(design, stage) }

  match wanted {
    some(count) => pairing.closest_stages(design, by_value, count)
    none => pairing.most_stages(design, by_value)
  }
}
