// Draws bags of parts for other tests. Values drawn from the types alone would almost never make a
// stage.
import random
import ./design { Design }
import ./forms { Field }
import ./measurements
import ./samples { bins_of }
import ./stage { Stage }
import ./units { Capacitance, Hundredths, Millionths, Picofarads }

// A line of the file, and what the builder meant by it.
pub data Line { text: Text, number: Int?, tenths: Int? }

pub data Bag { design: Design, lines: List<Line> }

pub fn Bag.file(self) -> Text { @lines.map(line => line.text).join("\n") }

// Its design, as the upload form gives it.
pub fn Bag.fields(self) -> List<Field> {
  band: List<Field> = match @design.band {
    :between(low, high) => [("ratio_min", "{low}"), ("ratio_max", "{high}")]
    :within(percent) => [("ratio_tolerance", "{percent}")]
  }

  band + [
    ("c1_nominal", "{@design.c1_nominal}"),
    ("c2_nominal", "{@design.c2_nominal}"),
    ("tolerance", "{@design.tolerance}"),
  ]
}

// Most designs have a band that leaves out 1, so that swapping C1 and C2 would spoil a stage. A
// third give it as a percentage.
pub fn draw(seed: u64) -> Bag {
  var rng = random.new(seed)
  c2_tenths = 1000 * Int(10).pow(rng.below(5))
  c1_percent = [100, 100, 47, 110, 220][rng.below(5)]
  c1_tenths = c2_tenths * c1_percent / 100
  lowest = c1_percent * (9_400 + rng.below(1_000))
  design = Design {
    c1_nominal: Capacitance(Picofarads.units(c1_tenths)),
    c2_nominal: Capacitance(Picofarads.units(c2_tenths)),
    tolerance: Hundredths.units(500 + rng.below(500)),
    band: :between(
      Millionths.units(lowest),
      Millionths.units(lowest + c1_percent * rng.below(400)),
    ),
  }

  var lines = List<Line>()
  for _ in 0..1 + rng.below(80) {
    // Some numbers repeat, and some values are out of tolerance.
    number = rng.below(600)
    nominal = if rng.below(2) == 0 { c1_tenths } else { c2_tenths }
    tenths = nominal - nominal / 10 + rng.below(nominal / 5)
    value = spelled(tenths, rng.below(3))
    lines.push(match rng.below(20) {
      0 => Line { text: "{number},OL", number, tenths: none }
      1 => Line { text: "#{number},{value}", number: none, tenths }
      else => Line { text: "{number},{value}", number, tenths }
    })
  }

  if rng.below(3) > 0 { return Bag { design, lines } }
  Bag { design: Design { ..design, band: :within(Hundredths.units(rng.below(300))) }, lines }
}

fn spelled(tenths: Int, unit: Int) -> Text {
  match unit {
    0 => picofarads(tenths)
    1 => "{tenths / 10_000}.{(tenths % 10_000).zero_pad(4)}nF"
    else => "{tenths / 10_000_000}.{(tenths % 10_000_000).zero_pad(7)} uF"
  }
}

pub fn picofarads(tenths: Int) -> Text { "{tenths / 10}.{tenths % 10}" }

// C1/C2 as it's shown, by long division.
pub fn ratio(stage: Stage) -> Text {
  millionths = (stage.c1.value.units * 10_000_000 / stage.c2.value.units + 5) / 10
  "{millionths / 1_000_000}.{(millionths % 1_000_000).zero_pad(6)}"
}

test "drawn bags have stages in both orders, two-digit stage numbers, and every other bin" {
  all_bins = List.filled_by(50, seed => {
    bag = draw(u64(seed))
    bins_of(bag.design, measurements.read_file(bag.file()))
  })

  stages = all_bins.flat_map(bins => bins.stages)
  expect stages.any(it => it.c1.value < it.c2.value) and stages.any(it => it.c1.value > it.c2.value)
  expect all_bins.any(bins => bins.stages.size >= 10 and not bins.leftovers.is_empty())
  expect Set.of(all_bins.flat_map(bins => bins.set_aside.map(it => it.reason))).size == 4
}
