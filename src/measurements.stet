// Reads a measurement file, which has a part's number and its value on each line. Each line is read
// by itself, so a damaged one can't take its neighbors with it.
import csv
import ./units { Capacitance }

pub const max_lines = 5_000

// The most that's kept of a line's text, in bytes.
const max_excerpt = 80

// The number that the builder wrote on a part.
pub type PartNumber = Int where 0 <= it <= 999_999_999

// A line of the file, with what could be read of it. Lines are counted from 1.
pub data Reading { line: Int, text: Text, number: PartNumber?, value: Capacitance? }

pub data TooManyLines {}

// Returns a Reading for each line, apart from blank ones and a header.
pub fn read_file(file: [u8]) -> List<Reading> {
  decoded = file.utf8_lossy()
  text = decoded.trim_prefix("\u{feff}").replace("\r\n", "\n").replace("\r", "\n")

  var readings = List<Reading>(), line_number = 0
  for line in text.split('\n') {
    line_number += 1
    if line.is_blank() or (readings.is_empty() and is_header(line)) { continue }
    if readings.size == max_lines { fail TooManyLines {} }
    readings.push(read_line(line_number, line))
  }

  readings
}

// Only this header is skipped. Any other might be a mistyped part, so it's listed as unreadable.
fn is_header(line: Str) -> Bool { cells_of(line.lower_ascii()) == ["part", "value"] }

fn read_line(line: Int, text: Str) -> Reading {
  cells = cells_of(text)
  Reading {
    line,
    text: excerpt(text),
    number: if cells.first() is some(cell) { read_number(cell) } else { none },
    // A third cell may be the decimals of "7,100,5", so such a line has no value.
    value: if cells is [_, cell] { units.read_capacitance(cell) } else { none },
  }
}

fn read_number(cell: Str) -> PartNumber? { PartNumber.of(try cell.parse_digits(10)) }

// If the line isn't valid CSV, this returns just its first cell, which may still name the part.
fn cells_of(line: Str) -> List<Text> {
  separator = separator_of(line)
  var reader = csv.reader(line, separator)
  reader.max_cells = 100
  _ = reader.next() catch _ { return [line.cut(separator).0.trim()] }
  reader.row.map(cell => Text(cell.trim()))
}

// The first one in the line, since the comma in "7;100,5" is a decimal comma.
fn separator_of(line: Str) -> csv.Separator {
  for byte in line.bytes {
    match byte {
      ',' => break
      ';' => return ';'
      '\t' => return '\t'
      else => {}
    }
  }

  ','
}

fn excerpt(line: Str) -> Text {
  var shown = ""
  for c in line.first_bytes(max_excerpt).chars {
    shown.push_char(if c.is_unsafe_to_print() and c != '\t' { '\u{fffd}' } else { c })
  }

  shown.first_bytes(max_excerpt)
}
