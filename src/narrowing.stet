// Searches for a number of stages whose largest error is as small as it can be. Only the order of
// each stage's two parts is proved, so pairing.stet checks the rest of its answer.
//
// It's a binary search among the errors of all possible stages. Each step asks matching.stet
// whether those with no more than some error are enough. There may be millions, so they're never
// listed.
import bitset { BitSet }
import ./closeness { is_below_middle, is_closer, is_in_closer_order, stages_of }
import ./design { Design }
import ./matching { Role }
import ./screening { Part }
import ./stage { Stage }

pub data Proposal {
  // These are in order from the least error to the most.
  stages: List<Stage>,
  // If there are fewer stages than were wanted, this shows that there can't be more.
  roles: List<Role>,
  // This shows that there would be fewer stages if each had less error than the worst of these.
  closer_roles: List<Role>,
}

// The stage with the largest error, or none if there are no stages.
pub fn Proposal.worst(self) -> Stage? { @stages.last() }

// The parts have to be sorted by value.
pub fn propose(design: Design, parts: [Part], wanted: Size) -> Proposal {
  claim every stage in result.stages { is_in_closer_order(design, stage) }

  var runs = runs_of(design, parts)
  most = matching.largest(partners(parts.size, runs, runs.map(run => run.size)))
  var closest = stages_by_error(design, parts, most.mates).first_items(wanted).list()

  // With no possible stages, each part is a group by itself.
  var closer_roles = List.filled_by(parts.size, at => Role.in_group(at))
  var found = most
  while closest.last() is some(worst) {
    for edit run in runs {
      run.closer = run.count(parts, stage => is_closer(design, stage, worst))
    }

    limit = middle_untried(design, parts, runs) else break
    within_limit = runs.map(run => run.count(parts, stage => not is_closer(design, limit, stage)))
    found = matching.largest(partners(parts.size, runs, within_limit), earlier: found.mates)
    stages = stages_by_error(design, parts, found.mates)
    if stages.size >= closest.size {
      closest = stages.first_items(closest.size).list()
    } else {
      for at, edit run in runs { run.too_few = within_limit[at] }
      closer_roles = found.roles
    }
  }

  Proposal { stages: closest, roles: most.roles, closer_roles }
}

// The possible stages with one C2, on one side of the band's middle, in order of their error. Their
// C1s are next to each other in the list of parts, and go up or down from `middle`.
//
// The first `too_few` stages of all the runs are known not to be enough, and the first `closer`
// have less error than the worst in the closest answer so far. Those in between are untried.
type Run { c2: Size, middle: Size, side: Side, size: Size, too_few: Size = 0, closer: Size = 0 }
type Side = below | above

fn runs_of(design: Design, parts: [Part]) -> List<Run> {
  var runs = List<Run>()
  for at, c2 in parts {
    start = parts.find_where(c1 => design.fits(c1.value, c2.value)) else continue
    size = parts[start..].partition_point(c1 => design.fits(c1.value, c2.value))
    below =
      parts[start..start + size].partition_point(c1 => is_below_middle(design, Stage { c1, c2 }))
    runs.push(Run { c2: at, middle: start + below, side: :below, size: below })
    runs.push(Run { c2: at, middle: start + below, side: :above, size: size - below })
  }

  runs
}

fn Run.stage(self, parts: [Part], rank: Int) -> Stage {
  c1 = match @side {
    :below => @middle - 1 - rank
    :above => @middle + rank
  }

  Stage { c1: parts[c1], c2: parts[@c2] }
}

fn Run.count(self, parts: [Part], is_close: fn(Stage) -> Bool) -> Size {
  @size.partition_point(rank => is_close(@stage(parts, rank)))
}

// The start and the end of the C1s of its first `count` stages.
fn Run.span(self, count: Size) -> (Size, Size) {
  match @side {
    :below => (@middle - count, @middle)
    :above => (@middle, @middle + count)
  }
}

// The weighted median of the runs' untried medians, which rules out at least a quarter of the
// untried stages whether or not it's enough. Returns none if there are none left.
fn middle_untried(design: Design, parts: [Part], runs: [Run]) -> Stage? {
  var medians = List<(Stage, Int)>()
  for run in runs {
    untried = run.closer - run.too_few
    if untried > 0 {
      medians.push((run.stage(parts, run.too_few + untried / 2), untried))
    }
  }

  medians.sort_with((a, b) => is_closer(design, a.0, b.0))
  var to_pass = medians.sum(median => median.1) / 2
  for (stage, untried) in medians {
    if to_pass < untried { return stage }
    to_pass -= untried
  }

  none
}

// For each part, the others that it's with in the first `counts` stages of the runs.
fn partners(part_count: Size, runs: [Run], counts: [Size]) -> List<BitSet> {
  var sets = List.filled(part_count, BitSet.new())

  // The C2s whose spans start or end at each part.
  var turns = List.filled(part_count + 1, List<Size>())
  for at, run in runs {
    (start, end) = run.span(counts[at])
    _ = sets[run.c2].add_range(start, end)
    turns[start].push(run.c2)
    turns[end].push(run.c2)
  }

  var c2s = BitSet.new()
  for c1, edit set in sets {
    for c2 in turns[c1] {
      if not c2s.remove(c2) { c2s.add(c2) }
    }

    set.add_all(c2s)
    set.remove(c1)
  }

  sets
}

// A matching's stages, from the least error to the most.
fn stages_by_error(design: Design, parts: [Part], mates: [Size?]) -> List<Stage> {
  claim every stage in result { is_in_closer_order(design, stage) }

  var stages = stages_of(design, parts, mates)
  stages.sort_with((a, b) => is_closer(design, a, b))
  stages
}
