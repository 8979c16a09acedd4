// What a measurement file says, for the claims about its reader.
part of measurements

spec fn without_mark(text: [u8]) -> [u8] {
  if text.starts_with("\u{feff}") { text[3..] } else { text }
}

// A line ends with CR LF, CR or LF.
pub spec fn lines_in(file: [u8]) -> List<List<u8>> {
  without_mark(file.utf8_lossy()).replace("\r\n", "\n").replace("\r", "\n").parts('\n')
}

spec fn separator_in(line: [u8]) -> u8 {
  if line.find_where(c => c == ',' or c == ';' or c == '\t') is some(at) { line[at] } else { ',' }
}

// Nothing after the first separator counts, so damage there can't hide which part a line is for.
spec fn first_cell_in(marked_line: [u8]) -> [u8] {
  line = plainly_spaced(without_mark(marked_line))
  cell = line.cut(separator_in(line)).0.trim()
  is_quoted = cell.size >= 2 and cell[0] == '"' and cell[cell.size - 1] == '"'
  if is_quoted { cell[1..cell.size - 1].trim() } else { cell }
}

// A tab is a space, unless it's the separator.
spec fn without_spaces(piece: [u8], separator: u8) -> [u8] {
  if separator == '\t' { piece.trim_chars(" ") } else { piece.trim_chars(ascii_set(" \t")) }
}

// Rejoins a line that was split at its quotes, without the spaces that are just outside them.
spec fn tightened(pieces: [List<u8>], separator: u8) -> [u8] {
  last = pieces.last() else return []
  piece = if pieces.size % 2 == 1 { without_spaces(last, separator) } else { last }
  if pieces.size == 1 { return piece }
  tightened(pieces[..pieces.size - 1], separator) + ['"'] + piece
}

// What quotes mean is up to the library's definition of CSV. A line that breaks it is all one cell.
spec fn cells_in(marked_line: [u8]) -> List<List<u8>> {
  line = plainly_spaced(without_mark(marked_line))
  separator = separator_in(line)
  if not line.has('"') { return line.parts(separator) }
  record = tightened(line.parts('"'), separator)
  if csv.is_record(record, separator, 100) { return csv.cells_of(record, separator) }
  [line]
}

// Whether there's a second cell, and nothing but spaces in any after it.
spec fn has_one_value(cells: [List<u8>]) -> Bool {
  2 <= cells.size <= 100 and every i in 2..cells.size { cells[i].trim() == "" }
}

spec fn is_blank(line: [u8]) -> Bool {
  every char in utf8_chars(line) { is_blank_char(char) }
}

spec fn spells_header(line: [u8]) -> Bool {
  cells = cells_in(line.lower_ascii())
  has_one_value(cells)
    and first_cell_in(line.lower_ascii()) == "part"
    and cells[1].trim() == "value"
}

// Every line is meant as a part, unless it's blank, or is a header with only blank lines above it.
spec fn is_part_line(lines: [List<u8>], number: Int) -> Bool {
  line = lines.get(number - 1) else return false
  not is_blank(line)
    and not (spells_header(line) and every i in 0..number - 1 { is_blank(lines[i]) })
}

// The numbers of those lines, in order.
pub spec fn part_lines(lines: [List<u8>]) -> List<Int> {
  range_list(1, lines.size + 1).filter(n => is_part_line(lines, n))
}

spec fn is_odd_line(line: [u8]) -> Bool { line.count(c => c == '"') % 2 == 1 }

spec fn odd_count(lines: [List<u8>]) -> Int { lines.count(line => is_odd_line(line)) }

// Lines with an odd number of quotes pair off from the top. This one is inside a pair if those
// above it leave one over, and that one has a partner.
spec fn is_inside_quotes(lines: [List<u8>], number: Int) -> Bool {
  above = odd_count(lines[..number - 1])
  above % 2 == 1 and above < odd_count(lines)
}

// Whether `open_quote` is the first line of the pair that this line is inside, or none if there's
// no such pair.
spec fn is_open_quote_for(open_quote: Int?, lines: [List<u8>], number: Int) -> Bool {
  first = open_quote else return not is_inside_quotes(lines, number)
  is_inside_quotes(lines, number)
    and 1 <= first < number
    and is_odd_line(lines[first - 1])
    and every i in first..number - 1 { not is_odd_line(lines[i]) }
}

// Whether the reading has the line's part number and value, and lacks one only if the line does. A
// line that's inside quotes has neither.
spec fn says(line: [u8], reading: Reading) -> Bool {
  if reading.carried { return false }
  if reading.open_quote is not none { return reading.number is none and reading.value is none }

  cells = cells_in(line)
  (every number: PartNumber {
    (reading.number == number) == (first_cell_in(line).parse_digits(10) == number)
  })
    and every value: Capacitance {
      (reading.value == value)
        == (has_one_value(cells) and spells_capacitance(cells[1].trim(), value))
    }
}

spec fn is_reading_of(reading: Reading, lines: [List<u8>]) -> Bool {
  1 <= reading.line <= lines.size
    and is_open_quote_for(reading.open_quote, lines, reading.line)
    and says(lines[reading.line - 1], reading)
}

// Whether each line that's meant as a part has just one reading, in order.
pub spec fn are_readings_of(readings: [Reading], lines: [List<u8>]) -> Bool {
  readings.map(reading => reading.line) == part_lines(lines)
    and every reading in readings { is_reading_of(reading, lines) }
}
