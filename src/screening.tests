import ./measurements
import ./samples { matched_1nf }

// The numbers of the usable parts, and the line and reason of each reading that's set aside.
fn screened(file: Str, used: [PartNumber] = []) -> (List<Int>, List<(Int, Reason)>) {
  result = screen(matched_1nf, measurements.read_file(file), Set.of(used))
  (
    result.parts.map(part => Int(part.number)),
    result.set_aside.map(it => (it.reading.line, it.reason)),
  )
}

test "each line that can't be used is listed with its reason" {
  (kept, aside) = screened("1,950\n2,949.9\n?,1000\n4,OL\n5,1050\n6,1050.1\n7,0\n?")
  expect kept == [1, 5]
  expect aside == [
    (2, :out_of_tolerance),
    (3, :unreadable_number),
    (4, :unreadable_value),
    (6, :out_of_tolerance),
    (7, :out_of_tolerance),
    (8, :unreadable_number),
  ]
}

test "a repeated number sets aside all of its lines" {
  (kept, aside) = screened("7,1000\n8,1000\n007,{each("1000", "1001", "5")}")
  expect kept == [8] and aside == [(1, :repeated_number), (3, :repeated_number)]
}

test "a part isn't both usable and set aside when one of its lines is unreadable" {
  (kept, aside) = screened("7,{each("OL", `"1000`)}\n7,1000")
  expect kept.is_empty() and aside == [(1, :unreadable_value), (2, :repeated_number)]
}

test "a quoted part number counts as repeated when the rest of its line is damaged" {
  (kept, aside) = screened([`"7","1040`, `"7","1000"`, `"8","1000"`].join("\n"))
  expect kept == [8] and aside == [(1, :unreadable_value), (2, :repeated_number)]
}

test "a used number ranks after an unreadable value, and before a repeat or the tolerance" {
  (kept, aside) = screened("1,1000\n2,OL\n3,1000\n3,1000\n4,5\n5,1000", used: [1, 2, 3, 4, 6])
  expect kept == [5]
  expect aside == [
    (1, :already_used),
    (2, :unreadable_value),
    (3, :already_used),
    (4, :already_used),
    (5, :already_used),
  ]
}
