// Compares stages by their error, which is the exact distance of C1/C2 from the band's middle,
// and puts each stage's parts in the order with less.
import ./design { Design, is_good_stage }
import ./screening { Part }
import ./stage { Stage }

// The error is this divided by C2, and by 2,000,000 or by C2's nominal value. Values are in tenths
// of a picofarad.
spec fn scaled_error(design: Design, stage: Stage) -> Int {
  (c1, c2) = (stage.c1.value.units, stage.c2.value.units)
  match design.band {
    :between(low, high) => (2_000_000 * c1 - (low.units + high.units) * c2).abs()
    :within(_) => (design.c2_nominal.units * c1 - design.c1_nominal.units * c2).abs()
  }
}

pub spec fn has_less_error(design: Design, stage: Stage, other: Stage) -> Bool {
  scaled_error(design, stage) * other.c2.value.units
    < scaled_error(design, other) * stage.c2.value.units
}

// Whether `worst` has the largest error of these stages.
pub spec fn is_worst_of(design: Design, stages: [Stage], worst: Stage) -> Bool {
  stages.has(worst) and every stage in stages { not has_less_error(design, worst, stage) }
}

// Whether the largest error of these stages is less than the rival's.
pub spec fn all_beat(design: Design, stages: [Stage], rival: Stage) -> Bool {
  every stage in stages { has_less_error(design, stage, rival) }
}

// If the parts fit the other way round too, that has more error, or as much and no smaller a C1.
pub spec fn is_in_closer_order(design: Design, stage: Stage) -> Bool {
  swapped = Stage { c1: stage.c2, c2: stage.c1 }
  if is_good_stage(design, swapped.c1.value, swapped.c2.value) {
    has_less_error(design, stage, swapped)
      or (not has_less_error(design, swapped, stage) and stage.c1.value <= stage.c2.value)
  }
}

// Both stages have to be inside the band, or the products may overflow.
pub inline fn is_closer(design: Design, stage: Stage, other: Stage) -> Bool {
  claim result == has_less_error(design, stage, other)

  (own, others) = (offset(design, stage).abs(), offset(design, other).abs())
  match design.band {
    :between(_, _) => own * other.c2.value.units < others * stage.c2.value.units
    :within(_) => is_product_less(own, other.c2.value.units, others, stage.c2.value.units)
  }
}

const radix = 1 << 44
type TwoDigits = i128 where 0 <= it < 1 << 88
type Digit = Int where 0 <= it < radix

// These products may not fit in an i128, so it works a digit at a time, as in long multiplication.
// big.Integer would allocate, and a large bag takes millions of comparisons.
fn is_product_less(a: TwoDigits, b: Digit, c: TwoDigits, d: Digit) -> Bool {
  claim result == (a * b < c * d)

  high = a / radix * b - c / radix * d
  low = a % radix * b - c % radix * d
  high + low.floor_div(radix) < 0
}

pub fn is_below_middle(design: Design, stage: Stage) -> Bool { offset(design, stage) < 0 }

fn offset(design: Design, stage: Stage) -> i128 {
  (middle, scale) = match design.band {
    :between(low, high) => (low.units + high.units, 2_000_000)
    :within(_) => (design.c1_nominal.units, design.c2_nominal.units)
  }

  i128(scale) * stage.c1.value.units - i128(middle) * stage.c2.value.units
}

// The stages of a matching, in which `mates` has the index of each part's partner.
pub fn stages_of(design: Design, parts: [Part], mates: [Size?]) -> List<Stage> {
  claim every stage in result { is_in_closer_order(design, stage) }

  var stages = List<Stage>()
  for at, mate in mates {
    if mate is some(later) and later > at {
      stages.push(in_closer_order(design, parts[at], parts[later]))
    }
  }

  stages
}

// Puts two parts in the order with less error, of those that fit. On a tie, the smaller is C1.
fn in_closer_order(design: Design, a: Part, b: Part) -> Stage {
  claim is_in_closer_order(design, result)

  (smaller, larger) = if a.value <= b.value { (a, b) } else { (b, a) }
  (rising, falling) = (Stage { c1: smaller, c2: larger }, Stage { c1: larger, c2: smaller })
  if not design.fits(smaller.value, larger.value) { return falling }
  if not design.fits(larger.value, smaller.value) { return rising }
  if is_closer(design, falling, rising) { falling } else { rising }
}
