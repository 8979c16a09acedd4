// Builds as many stages as the parts allow, or the closest few. matching.stet and narrowing.stet
// propose them and aren't proved, so their answers are checked here on every call, and the checks
// are proved.
part proofs/pairing

import bitset { BitSet }
import ./closeness {
  all_beat, has_less_error, is_closer, is_in_closer_order, is_worst_of, stages_of,
}
import ./design { Design, is_good_stage }
import ./matching { Role }
import ./narrowing
import ./screening { Part }
import ./stage { Stage, holds_number }

pub type StageCount = Int where 1 <= it <= 2_500

pub spec fn uses_no_part_twice(stages: [Stage]) -> Bool {
  every i, stage in stages {
    stage.c1.number != stage.c2.number and every j in 0..i {
      not holds_number(stages[j], stage.c1.number) and not holds_number(stages[j], stage.c2.number)
    }
  }
}

// Whether a builder could make all of these stages at once from these parts.
pub spec fn can_build(design: Design, parts: [Part], stages: [Stage]) -> Bool {
  uses_no_part_twice(stages) and every stage in stages {
    parts.has(stage.c1)
      and parts.has(stage.c2)
      and is_good_stage(design, stage.c1.value, stage.c2.value)
  }
}

// The parts' numbers have to differ. It's fastest, and pairs the closest values first, if they're
// sorted by value.
pub fn most_stages(design: Design, parts: [Part]) -> List<Stage> {
  proved require parts.all_distinct(part => part.number)
  claim can_build(design, parts, result)
  claim every stage in result { is_in_closer_order(design, stage) }
  claim every other: List<Stage> {
    if can_build(design, parts, other) { other.size <= result.size }
  }

  found = matching.largest(partners(design, parts))
  stages = stages_of(design, parts, found.mates)
  if not is_buildable(design, parts, stages) { panic("the search's stages can't be built") }
  if stage_limit(design, parts, found.roles) != stages.size { panic("more stages may be possible") }
  stages
}

// The parts' numbers have to differ, and they have to be sorted by value.
pub fn closest_stages(design: Design, parts: [Part], wanted: StageCount) -> List<Stage> {
  proved require parts.all_distinct(part => part.number)
  claim can_build(design, parts, result) and result.size <= wanted
  claim every stage in result { is_in_closer_order(design, stage) }
  claim result.size == wanted or every other: List<Stage> {
    if can_build(design, parts, other) { other.size <= result.size }
  }

  claim result.is_empty() or any worst in result {
    is_worst_of(design, result, worst) and every other: List<Stage> {
      if can_build(design, parts, other) and all_beat(design, other, worst) {
        other.size < result.size
      }
    }
  }

  found = narrowing.propose(design, parts, wanted)
  stages = found.stages.sorted_by(stage => min(stage.c1.value.units, stage.c2.value.units))
  if stages.size > wanted or not is_buildable(design, parts, stages) {
    panic("the search's stages can't be built")
  }

  if stages.size < wanted and stage_limit(design, parts, found.roles) != stages.size {
    panic("more stages may be possible")
  }

  if found.worst() is some(worst) {
    if not is_closest(design, parts, stages, worst, found.closer_roles) {
      panic("closer stages may be possible")
    }
  }

  stages
}

// Whether `worst` has the largest error of these stages, and `roles` shows that there can't be as
// many that all have less.
fn is_closest(design: Design, parts: [Part], stages: [Stage], worst: Stage, roles: [Role]) -> Bool {
  claim if result {
    is_worst_of(design, stages, worst) and every other: List<Stage> {
      if can_build(design, parts, other) and all_beat(design, other, worst) {
        other.size < stages.size
      }
    }
  }

  if not stages.has(worst) { return false }
  for stage in stages {
    if is_closer(design, worst, stage) { return false }
  }

  stage_limit(design, parts, roles, rival: worst) is some(limit) and limit < stages.size
}

// For each part, the others that it makes a stage with, in either position.
fn partners(design: Design, parts: [Part]) -> List<BitSet> {
  var sets = List.filled(parts.size, BitSet.new())
  for i, a in parts {
    for j, b in parts[..i] {
      if design.fits(a.value, b.value) or design.fits(b.value, a.value) {
        sets[i].add(j)
        sets[j].add(i)
      }
    }
  }

  sets
}

fn is_buildable(design: Design, parts: [Part], stages: [Stage]) -> Bool {
  claim result == can_build(design, parts, stages)

  for at, stage in stages {
    Stage { c1, c2 } = stage
    if not (parts.has(c1) and parts.has(c2) and design.fits(c1.value, c2.value)) { return false }
    if c1.number == c2.number { return false }
    if stages[..at].any(earlier => earlier.holds(c1) or earlier.holds(c2)) { return false }
  }

  true
}

// Returns a number of stages that no assignment can exceed, or none if `roles` doesn't show one.
// With a `rival`, it's only for assignments whose stages all have less error than that one.
fn stage_limit(design: Design, parts: [Part], roles: [Role], rival: Stage? = none) -> Int? {
  claim every other: List<Stage> {
    if result is some(limit) and competes(design, parts, other, rival) { other.size <= limit }
  }

  if not keeps_groups_apart(design, parts, roles, rival) { return none }

  var limit: Int = roles.count(role => role == :hub)
  for group in 0..roles.size {
    invariant limit == limit_below(roles, group)

    limit += roles.count(role => role == :in_group(group)) / 2
  }

  prove every other: List<Stage> {
    if competes(design, parts, other, rival) { other.size <= limit }
  } by {
    no_assignment_exceeds_the_limit(design, parts, roles, other, rival)
  }

  limit
}

fn keeps_groups_apart(design: Design, parts: [Part], roles: [Role], rival: Stage?) -> Bool {
  claim result == is_evidence(design, parts, roles, rival)

  if roles.size != parts.size { return false }
  for i, role in roles {
    if role is :in_group(group) and group >= roles.size { return false }
    for j, other in roles {
      is_covered = role is :hub or other is :hub or role == other
      if not is_covered and design.fits(parts[i].value, parts[j].value) {
        to_beat = rival else return false
        if is_closer(design, Stage { c1: parts[i], c2: parts[j] }, to_beat) { return false }
      }
    }
  }

  true
}
