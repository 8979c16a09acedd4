import ./bags
import ./measurements
import ./samples { bins_of, matched_1nf }
import ./units

// The part numbers in the stages and among the leftovers, and the lines that are set aside.
fn binned(design: Design, file: Str) -> Text {
  bins = bins_of(design, measurements.read_file(file))
  stages = bins.stages.map(stage => (stage.c1.number, stage.c2.number))
  "{stages} {bins.leftovers.map(part => part.number)} {bins.set_aside.map(it => it.reading.line)}"
}

test "an unsorted bag goes into stages, leftovers and parts set aside" {
  file = "1,1040\n2,1018\n3,1000\n4,1100\n5,1009.1\n6,OL\n7,1009\n8,960"
  expect binned(matched_1nf, file) == "[(3, 7), (5, 2)] [1, 8] [4, 6]"
}

test "two parts that match each other are still set aside if they're out of tolerance" {
  expect binned(matched_1nf, "1,1050\n2,1050.1\n3,1050.1") == "[] [1] [2, 3]"
}

test "a mixed bag builds a design with two nominal values" {
  unequal = Design { ..matched_1nf, c1_nominal: 2200, band: :between(2.19, 2.21) }
  expect binned(unequal, "1,1nF\n2,2.2nF\n3,1.04nF\n4,2.15nF\n5,1.5nF") == "[(2, 1)] [3, 4] [5]"
}

test "any design and readings give bins that can be saved" (
  design: Design,
  readings: List<Reading>,
) {
  expect bins_of(design, readings).suits(design)
}

test "stages are in order of their smaller value, and the rest are in the file's order" (
  seed: u64,
) {
  bag = bags.draw(seed)
  bins = bins_of(bag.design, measurements.read_file(bag.file()))
  expect bins.stages.map(stage => min(stage.c1.value.units, stage.c2.value.units)).is_sorted()
  expect bins.leftovers.map(part => part.line).is_sorted()
  expect bins.set_aside.map(aside => aside.reading.line).is_sorted()
}

type Tenths = Int where 800 <= it <= 1_200
type Middle = Int where 80 <= it <= 130

// Any two of these parts make a stage either way round. This uses none of the server's arithmetic.
test "each stage has the order with less error, and on a tie the smaller part is C1" (
  values: List<Tenths>,
  middle_percent: Middle,
  wanted: StageCount?,
) {
  design = Design {
    c1_nominal: units.Picofarads(middle_percent),
    c2_nominal: 100,
    tolerance: 99.99,
    band: :within(99.99),
  }

  file = List.filled_by(values.size, at => "{at},{bags.picofarads(values[at])}").join("\n")
  for stage in bins_of(design, measurements.read_file(file), wanted).stages {
    (c1, c2) = (stage.c1.value.units, stage.c2.value.units)
    error = (100 * c1 - middle_percent * c2).abs() * c1
    swapped = (100 * c2 - middle_percent * c1).abs() * c2
    expect error < swapped or (error == swapped and c1 <= c2)
  }
}

test "bins that would spoil a filter don't suit their design" {
  bins = bins_of(matched_1nf, measurements.read_file("1,1000\n2,1005\n3,1040\n4,OL"))
  (stage, spare, aside) = (bins.stages[0], bins.leftovers[0], bins.set_aside[0])
  expect bins.suits(matched_1nf)

  expect not bins.suits(Design { ..matched_1nf, band: :between(1, 1.01) })
  expect not bins.suits(Design { ..matched_1nf, tolerance: 0.4 })
  spoiled = each(
    Bins { ..bins, stages: [stage, stage] },
    Bins { ..bins, stages: [Stage { c1: stage.c1, c2: stage.c1 }] },
    Bins { ..bins, stages: [Stage { c1: stage.c1, c2: spare }], leftovers: [] },
    Bins { ..bins, leftovers: [stage.c2] },
    Bins {
      ..bins,
      set_aside: [SetAside { ..aside, reading: Reading { ..aside.reading, number: 1 } }],
    },
  )
  expect not spoiled.suits(matched_1nf)
}

expect binned(matched_1nf, "") == "[] [] []"

test "any design and readings give as many stages as are wanted, or else the most" (
  design: Design,
  readings: List<Reading>,
  wanted: StageCount,
) {
  bins = bins_of(design, readings, wanted)
  expect bins.suits(design)
  expect bins.stages.size == min(Int(wanted), bins_of(design, readings).stages.size)
}

test "the closest stages of a drawn bag are in order of their smaller value too" (seed: u64) {
  (bag, wanted) = (bags.draw(seed), each(1, 4, 2500))
  readings = measurements.read_file(bag.file())
  stages = bins_of(bag.design, readings, wanted).stages
  expect stages.size == min(wanted, bins_of(bag.design, readings).stages.size)
  expect stages.map(stage => min(stage.c1.value.units, stage.c2.value.units)).is_sorted()
}
