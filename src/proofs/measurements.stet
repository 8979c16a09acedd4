// Why the reader's separate steps add up to what the file says.
part of measurements

// Whether `numbers` lists just the lines with an odd number of quotes, in order.
spec fn are_odd_lines_of(numbers: [Int], lines: [List<u8>]) -> Bool {
  numbers.size == odd_count(lines) and every rank, number in numbers {
    1 <= number <= lines.size
      and is_odd_line(lines[number - 1])
      and odd_count(lines[..number - 1]) == rank
  }
}

// The same as `is_open_quote_for`, but given just the odd lines, of which `above` are above this
// one.
spec fn is_pair_start_for(open_quote: Int?, odd_lines: [Int], number: Int) -> Bool {
  any above in 0..odd_lines.size + 1 {
    (above == 0 or odd_lines[above - 1] < number)
      and (above == odd_lines.size or odd_lines[above] >= number)
      and if above % 2 == 1 and above < odd_lines.size {
        open_quote == odd_lines[above - 1]
      } else {
        open_quote is none
      }
  }
}

proof fn pairs_are_found(lines: [List<u8>], odd_lines: [Int], number: Int, open_quote: Int?) {
  require are_odd_lines_of(odd_lines, lines), 1 <= number <= lines.size
  require is_pair_start_for(open_quote, odd_lines, number)
  claim is_open_quote_for(open_quote, lines, number)
}

spec fn is_line_of(line: Line, lines: [List<u8>]) -> Bool {
  1 <= line.number <= lines.size and line.text == lines[line.number - 1]
}

// The numbers of the lines that aren't blank, from the first line to line `last`.
spec fn filled_lines(lines: [List<u8>], last: Int) -> List<Int> {
  range_list(1, last + 1).filter(n => lines.get(n - 1) is some(line) and not is_blank(line))
}

proof fn only_a_header_is_left_out(lines: [List<u8>], last: Int) {
  require 0 <= last <= lines.size

  spec filled = filled_lines(lines, last)
  claim filled.is_empty() == every i in 0..last { is_blank(lines[i]) }
  claim range_list(1, last + 1).filter(n => is_part_line(lines, n))
    == if filled.first() is some(first) and spells_header(lines[first - 1]) {
      filled[1..]
    } else {
      filled
    }

  decreases last

  if last > 0 { only_a_header_is_left_out(lines, last - 1) }
}
