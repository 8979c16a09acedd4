import random
import ./units { Capacitance, Hundredths, Millionths, Picofarads }

// A small bag, with the design's band and tolerance in percent and its values in tenths of a
// picofarad. The model below uses none of the server's own arithmetic.
data Small { values: List<Int>, c1_nominal: Int, c2_nominal: Int, tolerance: Int, band: SmallBand }
type SmallBand = between(low: Int, high: Int) | within(Int)

data Fraction { top: Int, bottom: Int }

fn Fraction.is_below(self, other: Fraction) -> Bool { @top * other.bottom < other.top * @bottom }

// The band's middle, and how far it reaches each way.
fn Small.middle_and_reach(self) -> (Fraction, Fraction) {
  match @band {
    :between(low, high) =>
      (Fraction { top: low + high, bottom: 200 }, Fraction { top: high - low, bottom: 200 })
    :within(percent) => (
      Fraction { top: @c1_nominal, bottom: @c2_nominal },
      Fraction { top: @c1_nominal * percent, bottom: @c2_nominal * 100 },
    )
  }
}

// Returns none if these two don't make a stage.
fn Small.error_of(self, c1: Int, c2: Int) -> Fraction? {
  (middle, reach) = @middle_and_reach()
  error = Fraction { top: (c1 * middle.bottom - middle.top * c2).abs(), bottom: c2 * middle.bottom }
  fits = (c1 - @c1_nominal).abs() * 100 <= @tolerance * @c1_nominal
    and (c2 - @c2_nominal).abs() * 100 <= @tolerance * @c2_nominal
    and not reach.is_below(error)
  if fits { error } else { none }
}

// The smallest largest error of `count` stages, or none if there can't be so many. It tries every
// way.
fn Small.least_worst(self, values: [Int], count: Int) -> Fraction? {
  if count == 0 { return Fraction { top: 0, bottom: 1 } }
  if values.size < 2 * count { return none }
  var least = @least_worst(values[1..], count)
  for at in 1..values.size {
    for (c1, c2) in [(values[0], values[at]), (values[at], values[0])] {
      own = @error_of(c1, c2) else continue
      rest = @least_worst(values[1..at] + values[at + 1..], count - 1) else continue
      worst = if own.is_below(rest) { rest } else { own }
      if least is none or (least is some(known) and worst.is_below(known)) { least = worst }
    }
  }

  least
}

// Some bands leave out 1, and some bags have many ties.
fn draw(edit rng: random.Rng) -> Small {
  (low, step) = (70 + rng.below(50), 1 + 4 * rng.below(2))
  Small {
    values: List.filled_by(rng.below(11), _ => 80 + rng.below(50) / step * step).sorted(),
    c1_nominal: 100 + 10 * rng.below(3),
    c2_nominal: 100,
    tolerance: 10 + rng.below(20),
    band: :between(low, low + rng.below(50)),
  }
}

// Every capacitance is multiplied by `scale` for the search, which changes no ratio.
fn Small.proposed(self, wanted: Size, scale: Int) -> List<(Int, Int)> {
  design = Design {
    c1_nominal: Picofarads.units(@c1_nominal * scale),
    c2_nominal: Picofarads.units(@c2_nominal * scale),
    tolerance: Hundredths(@tolerance),
    band: match @band {
      :between(low, high) =>
        :between(Millionths.units(low * 10_000), Millionths.units(high * 10_000))
      :within(percent) => :within(Hundredths(percent))
    },
  }

  parts = List.filled_by(@values.size, at => {
    Part { line: at + 1, number: at, value: Capacitance(Picofarads.units(@values[at] * scale)) }
  })

  propose(design, parts, wanted).stages
    .map(it => (it.c1.value.units / scale, it.c2.value.units / scale))
}

fn Small.check_search(self, wanted: Size, scale: Int = 1) {
  stages = @proposed(wanted, scale)
  expect stages.size == wanted
    or (stages.size < wanted and @least_worst(@values, stages.size + 1) is none)

  least = @least_worst(@values, stages.size) else panic("there can't be so many stages")
  var previous = Fraction { top: 0, bottom: 1 }
  for (c1, c2) in stages {
    own = @error_of(c1, c2) else panic("these two don't make a stage")
    expect not least.is_below(own)

    // `Proposal.worst` relies on this order.
    expect not own.is_below(previous)
    previous = own

    if @error_of(c2, c1) is some(swapped) {
      expect own.is_below(swapped) or (not swapped.is_below(own) and c1 <= c2)
    }
  }
}

test "the count and the largest error are the same as by trying every way" (seed: u64) {
  var rng = random.new(seed)
  for _ in 0..20 { draw(edit rng).check_search(1 + rng.below(6)) }
}

test "they're the same with a percentage too, for picofarads or nearly a farad" (seed: u64) {
  var rng = random.new(seed)
  for _ in 0..20 {
    bag = Small { ..draw(edit rng), c2_nominal: 90 + rng.below(30), band: :within(rng.below(25)) }
    bag.check_search(1 + rng.below(6), [1, 76_543_210_987][rng.below(2)])
  }
}
