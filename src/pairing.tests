import random
import ./samples { band }
import ./units { Capacitance }

fn bag(values: [Capacitance]) -> List<Part> {
  List.filled_by(values.size, i => Part { line: i + 1, number: i + 1, value: values[i] })
}

// The part numbers of each stage's C1 and C2.
fn paired(design: Design, values: [Capacitance]) -> List<(Int, Int)> {
  most_stages(design, bag(values)).map(stage => (Int(stage.c1.number), Int(stage.c2.number)))
}

expect paired(band(1, 1), []).is_empty() and paired(band(1, 1), [100]).is_empty()
expect paired(band(1, 1), [100, 100, 100]) == [(1, 2)]

test "the closest two aren't paired if that would cost a stage" {
  expect paired(band(0.99, 1.01), [1000, 1009, 1009.1, 1018]) == [(1, 2), (3, 4)]
}

test "the band decides which part is C1" {
  expect paired(band(2, 2), [100, 200]) == [(2, 1)]
  expect paired(band(0.5, 0.5), [100, 200]) == [(1, 2)]
}

test "a band that leaves out 1 gets more stages than pairing from the smallest up" {
  // 100 with 120 would leave 140 and 150, which are too close.
  expect paired(band(1.2, 1.4), [100, 120, 140, 150]) == [(3, 1), (4, 2)]
}

// The most stages that these values, in tenths of a picofarad, can make. It tries every way.
fn most_by_trying(values: [Int], makes_stage: fn(Int, Int) -> Bool) -> Int {
  first = values.first() else return 0
  var most = most_by_trying(values[1..], makes_stage)
  for at in 1..values.size {
    if makes_stage(first, values[at]) or makes_stage(values[at], first) {
      most = max(most, 1 + most_by_trying(values[1..at] + values[at + 1..], makes_stage))
    }
  }

  most
}

test "as many stages are built as by trying every way" (seed: u64) {
  var rng = random.new(seed)
  for _ in 0..20 {
    // The band and the tolerance are in percent, and the values are unsorted, with ties.
    low = 70 + rng.below(60)
    (high, tolerance) = (low + rng.below(25), 10 + rng.below(20))
    c1_nominal = 100 + 10 * rng.below(3)
    values = List.filled_by(rng.below(11), _ => 80 + rng.below(50))
    makes = most_by_trying(values, (c1, c2) => {
      (c1 - c1_nominal).abs() * 100 <= tolerance * c1_nominal
        and (c2 - 100).abs() <= tolerance
        and low * c2 <= 100 * c1 <= high * c2
    })

    design = Design {
      c1_nominal: units.Picofarads.units(c1_nominal),
      c2_nominal: 10,
      tolerance: units.Hundredths(tolerance),
      band: :between(units.Millionths.units(low * 10_000), units.Millionths.units(high * 10_000)),
    }

    expect paired(design, values.map(tenths => Capacitance(units.Picofarads.units(tenths)))).size
      == makes
  }
}

test "with a percentage too, as many stages are built as by trying every way" (seed: u64) {
  var rng = random.new(seed)
  for _ in 0..20 {
    (c1_nominal, c2_nominal, percent) = (90 + rng.below(30), 90 + rng.below(30), rng.below(12))
    values = List.filled_by(rng.below(11), _ => 80 + rng.below(50))
    makes = most_by_trying(values, (c1, c2) => {
      c1_nominal * (100 - percent) * c2
        <= 100 * c2_nominal * c1
        <= c1_nominal * (100 + percent) * c2
    })

    design = Design {
      c1_nominal: units.Picofarads.units(c1_nominal),
      c2_nominal: units.Picofarads.units(c2_nominal),
      tolerance: 99,
      band: :within(units.Hundredths(percent)),
    }

    expect paired(design, values.map(tenths => Capacitance(units.Picofarads.units(tenths)))).size
      == makes
  }
}

test "the checks refuse a wrong answer from the search" {
  (design, parts) = (band(1, 1), bag([100, 100, 100, 200]))
  stage = Stage { c1: parts[0], c2: parts[1] }
  expect is_buildable(design, parts, [stage])
  expect not is_buildable(design, parts, [stage, Stage { c1: parts[2], c2: parts[1] }])
  expect not is_buildable(design, parts, [Stage { c1: parts[0], c2: parts[3] }])

  expect stage_limit(design, parts, [:in_group(0), :in_group(0), :in_group(0), :in_group(3)]) == 1
  expect stage_limit(design, parts, [:in_group(0), :in_group(0), :in_group(2), :in_group(3)])
    is none
}

fn closest(design: Design, values: [Capacitance], wanted: StageCount) -> List<(Int, Int)> {
  closest_stages(design, bag(values), wanted).map(it => (Int(it.c1.number), Int(it.c2.number)))
}

expect closest(band(1, 1), [], 1).is_empty() and closest(band(1, 1), [100, 101], 1).is_empty()

test "the closest two are paired, unless that would cost a stage that's wanted" {
  (design, values) = (band(0.99, 1.01), [Capacitance(1000), 1006, 1007, 1013])
  expect closest(design, values, 1) == [(2, 3)]
  expect closest(design, values, each(2, 9, 2500)) == [(1, 2), (3, 4)]
}

test "the closest two are split if that makes the largest error smaller" {
  expect closest(band(0.9, 1.1), [1000, 1006, 1007, 1013], 2) == [(1, 2), (3, 4)]
}

test "the checks refuse stages that aren't the closest" {
  (design, parts) = (band(0.9, 1.1), bag([100, 101, 200, 204]))
  (near, far) = (Stage { c1: parts[0], c2: parts[1] }, Stage { c1: parts[2], c2: parts[3] })
  apart: List<Role> = [:in_group(0), :in_group(1), :in_group(2), :in_group(3)]
  near_together: List<Role> = [:in_group(0), :in_group(0), :in_group(2), :in_group(3)]
  expect is_closest(design, parts, [near], near, apart)
  expect is_closest(design, parts, [near, far], far, near_together)

  expect not is_closest(design, parts, [far], far, each(apart, near_together))
  expect not is_closest(design, parts, [far], near, apart)
  expect not is_closest(design, parts, [near, far], near, apart)
}
