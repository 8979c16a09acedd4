// Each reading's line, part number and value in tenths of a picofarad.
fn read(file: [u8]) -> List<(Int, Int?, Int?)> {
  read_file(file).map(it => (it.line, it.number.map(n => Int(n)), it.value.map(v => v.units)))
}

test "a header and blank lines are skipped, and still count as lines" {
  end = each("\n", "\r\n", "\r")
  file = "\u{feff}Part, Value{end}1,100.5{end} {end}2,10nF"
  expect read(file) == [(2, 1, 1005), (4, 2, 100_000)]
}

test "cells may be quoted, padded, or separated by semicolons or tabs" {
  expect read(each(`"7","100.5"`, " 007 , 100.5 pF ", "7;100.5", "7\t100.5")) == [(1, 7, 1005)]
}

test "any other header, or one after a part, is an unreadable line" {
  expect read("id,nF\n1,5\npart,value") == [(1, none, none), (2, 1, 50), (3, none, none)]
}

test "only the first header is skipped" {
  expect read("\npart,value\npart,value\n1,5") == [(3, none, none), (4, 1, 50)]
}

test "a byte-order mark where two files were joined doesn't spoil a line" {
  expect read("1,5\n\u{feff}" + each("2,6", `"2","6"`)) == [(1, 1, 50), (2, 2, 60)]
}

test "a line with a bad value keeps its part number" {
  line = each("7", "7,", "7,OL", "7,100.05", "7,-100", "7,100,5", "7;100,5", "7\t100,5")
  expect read(line) == [(1, 7, none)]
}

test "a line with a bad part number has none" {
  expect read(each(",100", "A7,100", "-7,100", "7.5,100", "1000000000,100")) == [(1, none, 1000)]
}

test "a quote with no partner, or a bad byte, spoils only its own line" {
  file = concat(["1,\"100\n2,1", [0xff, 0], "\n3,1\"00\"\n4,100"])
  expect read(file) == [(1, 1, none), (2, 2, none), (3, 3, none), (4, 4, 1000)]
  expect read_file(file)[1].text == "2,1\u{fffd}\u{fffd}"
}

expect read_file("x".repeat(1000))[0].text == "x".repeat(80)

test "a file with too many parts is refused, and not cut short" {
  expect read_file("part,value\n" + "1,1\n\n".repeat(5000)).size == 5000
  expect read_file("1,1\n".repeat(5001)) fails TooManyParts {}
  expect read_file("part,value\n" + "1,1\n".repeat(5001)) fails TooManyParts {}
}

test "any bytes between two good lines leave those as they are" (noise: List<u8>) {
  readings = read(concat(["1,100\n", noise, "\n2,200"]))
  expect readings[0] == (1, 1, 1000)
  expect readings.last() is some((_, some(2), some(2000)))
}

test "every line that isn't blank is a reading" (lines: List<List<u8>>) {
  var file = copy "1,100".bytes
  for line in lines {
    file += concat(["\n?", line.filter(b => b != '\n' and b != '\r')])
  }

  expect read_file(file).map(it => it.line) == List.filled_by(lines.size + 1, i => i + 1)
}

type Ending = lf | cr_lf | cr
type Separator = comma | semicolon | tab
type Space = plain | no_break | thin | narrow_no_break

// How a cell is written. If it isn't quoted, its inner and outer spaces are side by side.
data Dress { is_quoted: Bool, inner: (List<Space>, List<Space>), outer: (List<Space>, List<Space>) }

type Unit = pico | nano | micro
type EmptyCells = List<Dress> where it.size <= 98

data Written {
  number: PartNumber,
  value: Capacitance,
  unit: Unit,
  separator: Separator,
  has_zeros: Bool,
  dress: (Dress, Dress),
  before_unit: List<Space>,
  empty_cells: EmptyCells,
  follows_blank_line: Bool,
}

fn Written.line(self) -> Text {
  (tenths, gap) = (@value.units, spaces(@before_unit))
  value = match @unit {
    :pico => "{tenths / 10}.{tenths % 10}"
    :nano => "{tenths / 10_000}.{(tenths % 10_000).zero_pad(4)}{gap}nF"
    :micro => "{tenths / 10_000_000}.{(tenths % 10_000_000).zero_pad(7)}{gap}\u{b5}F"
  }

  number = if @has_zeros { "00{@number}" } else { "{@number}" }
  cells = [@dress.0.cell(number), @dress.1.cell(value)] + @empty_cells.map(it => it.cell(""))
  cells.join([",", ";", "\t"][Int(@separator)])
}

fn Dress.cell(self, contents: Str) -> Text {
  quote = if @is_quoted { `"` } else { "" }
  (before, after) =
    (spaces(@outer.0) + quote + spaces(@inner.0), spaces(@inner.1) + quote + spaces(@outer.1))
  before + contents + after
}

fn spaces(kinds: [Space]) -> Text {
  kinds.map(kind => Text([" ", "\u{a0}", "\u{2009}", "\u{202f}"][Int(kind)])).join("")
}

test "each line gives the number and the value that were written on it" (
  parts: List<Written>,
  ending: Ending,
  has_header: Bool,
) {
  var lines: List<Text> = if has_header { ["part,value"] } else { [] }
  var expected = List<(Int, Int?, Int?)>()
  for part in parts {
    if part.follows_blank_line { lines.push("") }
    lines.push(part.line())
    expected.push((lines.size, Int(part.number), part.value.units))
  }

  expect read(lines.join(["\n", "\r\n", "\r"][Int(ending)])) == expected
}

type Piece = quote | comma | semicolon | tab | space | digits | letter

test "a line keeps its part number, whatever follows the separator" (
  number: PartNumber,
  separator: Separator,
  rest: List<Piece>,
) {
  first = each("{number}", " {number} ", "\"{number}\"", " \" {number}\" ")
  damage = rest.map(piece => Text(["\"", ",", ";", "\t", " ", "10", "x"][Int(piece)])).join("")
  [reading] = read_file(first + [",", ";", "\t"][Int(separator)] + damage) else panic("not one")
  expect reading.number == number
}

type NoteLine = blank | words | like_a_part(PartNumber) | in_quotes(PartNumber)
data Row { number: PartNumber, note: List<NoteLine> }

test "a spreadsheet's parts are just its rows, whatever their notes hold" (
  rows: List<Row>,
  ending: Ending,
) {
  var sheet = csv.Writer.for_programs(',', :lf)
  for row in rows {
    note = row.note.map(line => match line {
      :blank => ""
      :words => Text(`2" leads`)
      :like_a_part(number) => "{number},100"
      :in_quotes(number) => "{number},\"100\""
    })

    sheet.write_row(["{row.number}", "100", note.join("\n")])
  }

  file = sheet.take_text().replace("\n", ["\n", "\r\n", "\r"][Int(ending)])
  expect read_file(file).filter_map(it => it.number) == rows.map(row => row.number)
}

type Quotes = Int where 0 <= it <= 4

test "lines with an odd number of quotes pair off from the top" (counts: List<Quotes?>) {
  lines = counts.map(count => count.map(it => "7,100" + `"`.repeat(it)) else "")
  var odd = List<Int>(), expected = read_each(lines)
  for at, count in counts {
    if count is some(quotes) and quotes % 2 == 1 { odd.push(at + 1) }
  }

  for pair in odd.chunks(2) {
    [first, second] = pair else continue
    for edit reading in expected {
      if first < reading.line <= second {
        reading = Reading { ..reading, number: none, value: none, open_quote: first }
      }
    }
  }

  expect read_file(lines.join("\n")) == expected
}

// Reads each line as if it were the only one in its file.
fn read_each(lines: [Text]) -> List<Reading> {
  var readings = List<Reading>()
  for at, line in lines {
    readings += read_file(line).map(reading => Reading { ..reading, line: at + 1 })
  }

  readings
}

test "lines inside quotes count toward the limit" {
  expect read_file(`"` + "\n1,1".repeat(4999) + `"`).size == 5000
  expect read_file(`"` + "\n1,1".repeat(5000) + `"`) fails TooManyParts {}
}

test "empty cells are ignored on a line of up to 100 cells, even the header" {
  (separator, empty) = (each(",", ";", "\t"), each("", " ", `""`, `" "`))
  padding = "{separator}{empty}".repeat(98)
  (header, line) = ("part{separator}value{padding}", "7{separator}100{padding}")
  expect read("{header}\n{line}") == [(2, 7, 1000)]
  expect read("{header}{separator}\n{line}{separator}") == [(1, none, none), (2, 7, none)]
}

test "anything else after the value makes it unreadable" {
  line = each("7,100,,5", "7,100,;", "7;100,", "7\t100\t,", `7,100,","`, `7,100,""""`, `7,100,"`)
  expect read(line) == [(1, 7, none)]
  expect read("part,value,note") == [(1, none, none)]
}

test "a space among a number's digits makes it unreadable, and the text keeps it" {
  space = each(" ", "\u{a0}", "\u{2009}", "\u{202f}")
  line = each("1~0,10~0", `"1~0","10~0"`, `"1"~"0","10"~"0"`, `1~"0",10~"0"`).replace("~", space)
  expect read(line) == [(1, none, none)] and read_file(line)[0].text == line
}

test "a tab outside quotes is a space, unless it's the separator" {
  expect read(each("7,\t\"100\"\t", "7\t \"100\" \t")) == [(1, 7, 1000)]
  expect read("7\t\t\"100\"") == [(1, 7, none)]
}

expect read("\u{a0}\"Part\" ,\u{2009}\"value\u{202f}\" , \n7,100") == [(2, 7, 1000)]
