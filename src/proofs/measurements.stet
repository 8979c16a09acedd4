// Why the reader's separate steps add up to what the file says.
part of measurements

// Whether `numbers` lists just the lines with an odd number of quotes, in order.
spec fn are_odd_lines_of(numbers: [Int], lines: [List<u8>]) -> Bool {
  numbers.size == odd_count(lines) and numbers.is_sorted() and every rank, number in numbers {
    1 <= number <= lines.size
      and is_odd_line(lines[number - 1])
      and odd_count(lines[..number - 1]) == rank
  }
}
