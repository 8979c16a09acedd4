// Reads a measurement file, which has a part's number and its value on each line. Each line is read
// by itself, unless it's inside a pair of quotes, as the lines of a spreadsheet's note are.
part file_format, proofs/measurements

import csv
import ./units { Capacitance, plainly_spaced, spells_capacitance }

// The most parts in a batch, including carried ones. A file may have more lines than this, since
// blank ones and its header aren't parts.
pub const max_parts = 5_000

// The most that's kept of a line's text, in bytes.
const max_excerpt = 80

// A line with more cells than this isn't parsed, since each cell takes memory.
const max_cells = 100

const byte_order_mark = "\u{feff}"

// The number that the builder wrote on a part.
pub type PartNumber = Int where 0 <= it <= 999_999_999

// A line of the file, with what could be read of it. Lines are counted from 1. A carried reading
// is from an earlier batch's file, and has no text. If the line is inside quotes, `open_quote` is
// the line where they start.
pub data Reading {
  line: Int,
  text: Text,
  number: PartNumber?,
  value: Capacitance?,
  carried: Bool = false,
  open_quote: Int? = none,
} where open_quote is none or (number is none and value is none)

pub data TooManyParts {}

// Returns a Reading for each line, apart from blank ones and a header.
pub fn read_file(file: [u8]) -> List<Reading> {
  // This is README.md's number, and not `max_parts`, so that a slip there can't move the claim too.
  claim fails == (part_lines(lines_in(file)).size > 5_000)
  claim if succeeds { are_readings_of(result, lines_in(file)) }

  decoded = file.utf8_lossy()
  text = decoded.trim_prefix(byte_order_mark).replace("\r\n", "\n").replace("\r", "\n")
  spec lines = lines_in(file)
  prove identical(text.bytes.parts('\n'), lines)

  to_read = lines_of_parts(text)
  odd_lines = odd_lines_in(text)
  to_read.map(line => {
    open_quote = open_quote_for(line.number, odd_lines)
    proof pairs_are_found(lines, odd_lines, line.number, open_quote)
    read_line(line.number, line.text, open_quote)
  })
}

data Line { number: Int, text: Str }

// The lines that are meant as parts, which is all but blank ones and a header.
fn lines_of_parts(text: Str) -> List<Line> {
  spec lines = text.bytes.parts('\n')
  claim fails == (part_lines(lines).size > max_parts)
  claim if succeeds { result.map(line => line.number) == part_lines(lines) }
  claim if succeeds {
    every line in result { is_line_of(line, lines) }
  }

  // That's enough for a header and one part too many.
  var found = first_filled_lines(text, max_parts + 2)
  proof only_a_header_is_left_out(lines, lines.size)
  if found.first() is some(first) and is_header(first.text) { found.remove(0) }
  if found.size > max_parts { fail TooManyParts {} }
  found
}

// The first `count` lines that aren't blank, or all of them if there are fewer.
fn first_filled_lines(text: Str, count: Size) -> List<Line> {
  spec lines = text.bytes.parts('\n')
  spec filled = filled_lines(lines, lines.size)
  claim result.map(line => line.number) == filled[..min(count, filled.size)]
  claim every line in result { is_line_of(line, lines) }

  var found = List<Line>(), number = 0
  for line in text.split('\n') {
    invariant 0 <= number <= lines.size and _rest.remaining() == lines[number..]
    invariant found.size <= count and found.map(it => it.number) == filled_lines(lines, number)

    if found.size == count {
      prove range_list(1, lines.size + 1)
        == range_list(1, number + 1) + range_list(number + 1, lines.size + 1)
      break
    }

    number += 1
    if not line.is_blank() { found.push(Line { number, text: line }) }
  }

  found
}

// The numbers of the lines that have an odd number of quotes, in order.
fn odd_lines_in(text: Str) -> List<Int> {
  spec lines = text.bytes.parts('\n')
  claim are_odd_lines_of(result, lines)

  var odd_lines = List<Int>(), number = 0
  for line in text.split('\n') {
    invariant 0 <= number <= lines.size and _rest.remaining() == lines[number..]
    invariant are_odd_lines_of(odd_lines, lines[..number])

    number += 1
    if line.bytes.count(c => c == '"') % 2 == 1 { odd_lines.push(number) }
  }

  odd_lines
}

// The odd lines pair off from the top. If this line is after the first of a pair, and not after the
// second, this returns the first.
fn open_quote_for(number: Int, odd_lines: [Int]) -> Int? {
  claim is_pair_start_for(result, odd_lines, number)

  above = odd_lines.partition_point(odd => odd < number)
  if above % 2 == 1 and above < odd_lines.size { odd_lines[above - 1] } else { none }
}

// Only this header is skipped. Any other might be a mistyped part, so it's listed as unreadable.
fn is_header(line: Str) -> Bool {
  claim result == spells_header(line)

  Cells { first, second } = cells_of(line.lower_ascii())
  first == "part" and second == "value"
}

fn read_line(line: Int, text: Str, open_quote: Int?) -> Reading {
  claim result.line == line and result.open_quote == open_quote and says(text, result)

  if open_quote is not none {
    return Reading { line, text: excerpt(text), number: none, value: none, open_quote }
  }

  Cells { first, second } = cells_of(text)
  Reading {
    line,
    text: excerpt(text),
    number: read_number(first),
    value: if second is some(cell) { units.read_capacitance(cell) } else { none },
  }
}

fn read_number(cell: Str) -> PartNumber? { PartNumber.of(try cell.parse_digits(10)) }

// There's no `second` if a later cell holds anything but spaces, since that may be the decimals of
// "7,100,5".
data Cells { first: Text, second: Text? }

// A line that isn't valid CSV has no `second` either, but its first cell may still name the part.
fn cells_of(marked_line: Str) -> Cells {
  spec cells = cells_in(marked_line)
  claim result.first == first_cell_in(marked_line)
  claim if result.second is some(second) {
    has_one_value(cells) and second == cells[1].trim()
  } else {
    not has_one_value(cells)
  }

  line = units.with_plain_spaces(marked_line.trim_prefix(byte_order_mark))
  separator = separator_of(line)
  first = unquoted(line.cut(separator).0.trim())
  row = split_cells(line, separator) else return Cells { first, second: none }
  is_one_value = row.size >= 2 and row[2..].all(cell => cell.trim().is_empty())
  Cells { first, second: if is_one_value { row[1].trim() } else { none } }
}

// Returns none if the line isn't valid CSV, or has too many cells.
fn split_cells(line: Str, separator: csv.Separator) -> List<Text>? {
  if not line.has('"') {
    if line.split(separator).count() > max_cells { return none }
    return line.split(separator).map(cell => Text(cell))
  }

  record = trim_outside_quotes(line, separator)
  var reader = csv.reader_with_blank_lines(record, separator)
  reader.max_cells = max_cells
  _ = reader.next() catch _ { return none }
  reader.row
}

// `csv.repair` could do this, but its claims don't say enough to prove what the cells are.
fn trim_outside_quotes(line: Str, separator: csv.Separator) -> Text {
  spec pieces = line.bytes.parts('"')
  claim result == tightened(pieces, separator)

  spaces = if separator == '\t' { ascii_set(" ") } else { ascii_set(" \t") }
  var trimmed = "", at = 0
  for piece in line.split('"') {
    invariant 0 <= at <= pieces.size and _rest.remaining() == pieces[at..]

    // Every other piece is outside the quotes, starting with the first.
    if at > 0 { trimmed.push('"') }
    trimmed.add(if at % 2 == 0 { piece.trim_chars(spaces) } else { piece })
    at += 1
  }

  trimmed
}

fn unquoted(cell: Str) -> Str {
  opened = cell.strip_prefix(`"`) else return cell
  (opened.strip_suffix(`"`) else return cell).trim()
}

// The first one in the line, since the comma in "7;100,5" is a decimal comma.
fn separator_of(line: Str) -> csv.Separator {
  claim result == separator_in(line)

  for byte in line.bytes {
    match byte {
      ',' => break
      ';' => return ';'
      '\t' => return '\t'
      else => {}
    }
  }

  ','
}

fn excerpt(line: Str) -> Text {
  var shown = ""
  for c in line.first_bytes(max_excerpt).chars {
    shown.push_char(if c.is_unsafe_to_print() and c != '\t' { '\u{fffd}' } else { c })
  }

  shown.first_bytes(max_excerpt)
}
