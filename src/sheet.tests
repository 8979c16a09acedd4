import ./bags
import ./measurements
import ./samples { bins_of, matched_100pf }

// The sheet's rows, after its header.
fn rows_for(file: Str) -> List<List<Text>> {
  var sheet = of(bins_of(matched_100pf, measurements.read_file(file)))
  csv.rows(sheet.take_text(), ',')[1..]
}

test "a line that looks like a formula isn't one on the sheet" {
  expect rows_for("=1+1")[0][7] == "'=1+1"
}

type Offset = Int where -70 <= it <= 70
type Line = measured(number: u8, tenths: Offset) | garbled(Text)

test "each line of the file is on the sheet exactly once" (lines: List<Line>) {
  texts = lines.map(line => match line {
    :measured(number, tenths) => "{number},{(1000 + tenths) / 10}.{(1000 + tenths) % 10}"
    :garbled(text) => "?" + text.replace("\n", "").replace("\r", "")
  })

  rows = rows_for(texts.join("\n"))
  expect rows.size == lines.size
  is_odd = texts.map(text => text.count(`"`) % 2 == 1)
  for at, text in texts {
    row = try rows.first_where(it => it[5] == "{at + 1}")
    expect row.size == 10 and (row[0] == "set aside") == (row[6] != "")
    if is_odd[..at].count(it => it) % 2 == 1 and is_odd[at..].has(true) {
      expect row[3] == "" and row[4] == "" and row[6].starts_with("The line is inside quotes.")
    } else if lines[at] is :measured(_, _) {
      expect "{row[3]},{row[4]}" == text
    }
  }
}

fn cells_for(part: Part) -> Text {
  "{part.number}|{bags.picofarads(part.value.units)}|{part.line}"
}

test "the sheet has each stage's number and its parts in their positions, and then the rest" (
  seed: u64,
) {
  bag = bags.draw(seed)
  bins = bins_of(bag.design, measurements.read_file(bag.file()))
  var expected: List<Text> = ["status|stage|position|part|value_pf|line|reason|text|ratio|carried"]
  var number = 0
  for stage in bins.stages {
    number += 1
    expected.push("assigned|{number}|C1|{cells_for(stage.c1)}|||{bags.ratio(stage)}|")
    expected.push("assigned|{number}|C2|{cells_for(stage.c2)}|||{bags.ratio(stage)}|")
  }

  for part in bins.leftovers { expected.push("left over|||{cells_for(part)}||||") }
  for aside in bins.set_aside {
    line = bag.lines[aside.reading.line - 1]
    cells = "{line.number.map(it => "{it}") else ""}|{line.tenths.map(bags.picofarads) else ""}"
    expected.push(
      "set aside|||{cells}|{aside.reading.line}|{aside.reason.explanation}|{line.text}||"
    )
  }

  var sheet = of(bins)
  rows = csv.rows(sheet.take_text(), ',')
  expect rows.map(row => row.map(cell => csv.unescape_formula(cell)).join("|")) == expected
}

test "a carried part is marked in every bin" {
  readings = measurements.read_file("1,100\n2,100\n3,104\n4,96\n5,200\n6,200")
    .map(reading => measurements.Reading { ..reading, carried: reading.line % 2 == 1 })
  var sheet = of(bins_of(matched_100pf, readings))
  marks = csv.rows(sheet.take_text(), ',')[1..].map(row => "{row[3]}:{row[9]}")
  expect marks.join(" ") == "1:yes 2: 3:yes 4: 5:yes 6:"
}
