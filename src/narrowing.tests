import random
import ./units { Capacitance, Hundredths, Millionths, Picofarads }

// A small bag, with the design's band and tolerance in percent and its values in tenths of a
// picofarad. C2's nominal value is 100. The model below uses none of the server's own arithmetic.
data Small { values: List<Int>, c1_nominal: Int, tolerance: Int, low: Int, high: Int }

// An error, in units of half a percent.
data Fraction { top: Int, bottom: Int }

fn Fraction.is_below(self, other: Fraction) -> Bool { @top * other.bottom < other.top * @bottom }

// Returns none if these two don't make a stage.
fn Small.error_of(self, c1: Int, c2: Int) -> Fraction? {
  fits = (c1 - @c1_nominal).abs() * 100 <= @tolerance * @c1_nominal
    and (c2 - 100).abs() <= @tolerance
    and @low * c2 <= 100 * c1 <= @high * c2
  if fits {
    Fraction { top: (200 * c1 - (@low + @high) * c2).abs(), bottom: c2 }
  } else {
    none
  }
}

// The smallest largest error of `count` stages, or none if there can't be so many. It tries every
// way.
fn Small.least_worst(self, values: [Int], count: Int) -> Fraction? {
  if count == 0 { return Fraction { top: 0, bottom: 1 } }
  if values.size < 2 * count { return none }
  var least = @least_worst(values[1..], count)
  for at in 1..values.size {
    for (c1, c2) in [(values[0], values[at]), (values[at], values[0])] {
      own = @error_of(c1, c2) else continue
      rest = @least_worst(values[1..at] + values[at + 1..], count - 1) else continue
      worst = if own.is_below(rest) { rest } else { own }
      if least is none or (least is some(known) and worst.is_below(known)) { least = worst }
    }
  }

  least
}

// Some bands leave out 1, and some bags have many ties.
fn draw(edit rng: random.Rng) -> Small {
  (low, step) = (70 + rng.below(50), 1 + 4 * rng.below(2))
  Small {
    values: List.filled_by(rng.below(11), _ => 80 + rng.below(50) / step * step).sorted(),
    c1_nominal: 100 + 10 * rng.below(3),
    tolerance: 10 + rng.below(20),
    low,
    high: low + rng.below(50),
  }
}

fn Small.proposed(self, wanted: Size) -> List<(Int, Int)> {
  design = Design {
    c1_nominal: Picofarads.units(@c1_nominal),
    c2_nominal: 10,
    tolerance: Hundredths(@tolerance),
    band: :between(Millionths.units(@low * 10_000), Millionths.units(@high * 10_000)),
  }

  parts = List.filled_by(@values.size, at => {
    Part { line: at + 1, number: at, value: Capacitance(Picofarads.units(@values[at])) }
  })

  propose(design, parts, wanted).stages.map(it => (it.c1.value.units, it.c2.value.units))
}

test "the count and the largest error are the same as by trying every way" (seed: u64) {
  var rng = random.new(seed)
  for _ in 0..20 {
    (bag, wanted) = (draw(edit rng), 1 + rng.below(6))
    stages = bag.proposed(wanted)
    expect stages.size == wanted
      or (stages.size < wanted and bag.least_worst(bag.values, stages.size + 1) is none)

    least = try bag.least_worst(bag.values, stages.size)
    for (c1, c2) in stages {
      own = try bag.error_of(c1, c2)
      expect not least.is_below(own)
      if bag.error_of(c2, c1) is some(swapped) {
        expect own.is_below(swapped) or (not swapped.is_below(own) and c1 <= c2)
      }
    }
  }
}
