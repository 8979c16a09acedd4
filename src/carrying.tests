import ./binning
import ./measurements
import ./samples { bins_of, equal_100pf }

test "leftovers and parts out of tolerance are carried by number, and nothing else is" {
  file = "30,104\n1,100\n2,100\n20,0.2nF\n5,OL\n?,200\n6,200\n6,200\n7,200\n9,96"
  readings = measurements.read_file(file)
  bins = binning.sort_into_bins(equal_100pf, readings, wanted: none, used: Set.of([7]))
  carried = carried_from(bins)
  expect carried == [
    Reading { line: 10, text: "", number: 9, value: 96, carried: true },
    Reading { line: 4, text: "", number: 20, value: 200, carried: true },
    Reading { line: 1, text: "", number: 30, value: 104, carried: true },
  ]

  expect carried_from(bins_of(equal_100pf, carried)) == carried
}

test "a carried part that's measured again is a repeat, and isn't carried any further" {
  first = bins_of(equal_100pf, measurements.read_file("7,104"))
  again = measurements.read_file(each("7,104", "7,OL"))
  second = bins_of(equal_100pf, carried_from(first) + again)
  expect second.set_aside.size == 2 and second.set_aside[0].reason == :repeated_number
  expect carried_from(second).is_empty()
}
