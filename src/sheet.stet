// A batch as a CSV sheet for the bench, with one row for each part.
import csv
import ./binning { Bins }
import ./screening { Part, SetAside }
import ./stage { Stage, is_ratio_of }
import ./units { Millionths }

const header: List<Text> = [
  "status", "stage", "position", "part", "value_pf", "line", "reason", "text", "ratio", "carried",
]

// Whether the rows show each stage's C1 and C2, then the leftovers, then what's set aside, and no
// more.
spec fn shows_bins(rows: [List<Text>], bins: Bins) -> Bool {
  first_leftover = 2 * bins.stages.size
  first_aside = first_leftover + bins.leftovers.size
  rows.size == first_aside + bins.set_aside.size
    and (every at, stage in bins.stages {
      shows_stage(rows[2 * at], rows[2 * at + 1], at + 1, stage)
    })
    and (every at, part in bins.leftovers {
      shows_part(rows[first_leftover + at], "left over", "", "", part, "")
    })
    and every at, aside in bins.set_aside { shows_aside(rows[first_aside + at], aside) }
}

spec fn shows_stage(c1_row: [Text], c2_row: [Text], number: Int, stage: Stage) -> Bool {
  any ratio: Millionths {
    (label, shown) = (signed_decimal(number), fixed_point_text(ratio.units, 6))
    is_ratio_of(ratio, stage)
      and shows_part(c1_row, "assigned", label, "C1", stage.c1, shown)
      and shows_part(c2_row, "assigned", label, "C2", stage.c2, shown)
  }
}

spec fn shows_part(
  row: [Text],
  status: [u8],
  stage: [u8],
  position: [u8],
  part: Part,
  ratio: [u8],
) -> Bool {
  row.size == 10
    and row[0] == status
    and row[1] == stage
    and row[2] == position
    and row[3] == signed_decimal(part.number)
    and row[4] == fixed_point_text(part.value.units, 1)
    and row[5] == signed_decimal(part.line)
    and row[6] == ""
    and row[7] == ""
    and row[8] == ratio
    and shows_carried(row[9], part.carried)
}

spec fn shows_aside(row: [Text], aside: SetAside) -> Bool {
  reading = aside.reading
  row.size == 10
    and row[0] == "set aside"
    and row[1] == ""
    and row[2] == ""
    and (if reading.number is some(number) {
      row[3] == signed_decimal(number)
    } else {
      row[3] == ""
    })
    and (if reading.value is some(value) {
      row[4] == fixed_point_text(value.units, 1)
    } else {
      row[4] == ""
    })
    and row[5] == signed_decimal(reading.line)
    and row[6] == aside.explanation()
    and row[7] == reading.text
    and row[8] == ""
    and shows_carried(row[9], reading.carried)
}

spec fn shows_carried(cell: [u8], carried: Bool) -> Bool {
  if carried { cell == "yes" } else { cell == "" }
}

pub fn of(bins: Bins) -> csv.Writer {
  // A CSV reader finds just the header and these rows, apart from the marks that stop formulas.
  claim csv.is_written_table(result.pending_text(), [header] + rows_of(bins), ',', true)

  write([header] + rows_of(bins))
}

fn write(rows: [List<Text>]) -> csv.Writer {
  proved require every row in rows { row.size > 0 }
  claim csv.is_written_table(result.pending_text(), rows, ',', true)

  // The eighth column is the builder's own text, which a spreadsheet mustn't run or convert.
  var sheet = csv.Writer.for_people(',', List.filled(7, csv.ColumnFormat.general) + [:words])
  for at, row in rows {
    spec before = sheet
    sheet.write_row(row)
    proof csv.written_table_grows(sheet.pending_text(), before.pending_text(), rows, at, sheet)
  }

  sheet
}

fn rows_of(bins: Bins) -> List<List<Text>> {
  claim shows_bins(result, bins)
  claim every row in result { row.size == 10 }

  var rows = List<List<Text>>()
  for at, stage in bins.stages {
    invariant rows.size == 2 * at
    invariant every i in 0..at {
      shows_stage(rows[2 * i], rows[2 * i + 1], i + 1, bins.stages[i])
    }

    ratio = stage.ratio()
    rows.push(part_row("assigned", "{at + 1}", "C1", stage.c1, "{ratio}"))
    rows.push(part_row("assigned", "{at + 1}", "C2", stage.c2, "{ratio}"))
  }

  rows
    + bins.leftovers.map(part => part_row("left over", "", "", part, ""))
    + bins.set_aside.map(set_aside_row)
}

fn part_row(status: Str, stage: Str, position: Str, part: Part, ratio: Str) -> List<Text> {
  claim shows_part(result, status, stage, position, part, ratio)

  carried = yes_or_empty(part.carried)
  [status, stage, position, "{part.number}", "{part.value}", "{part.line}", "", "", ratio, carried]
}

fn set_aside_row(aside: SetAside) -> List<Text> {
  claim shows_aside(result, aside)

  reading = aside.reading
  number = reading.number.map(it => "{it}") else ""
  value = reading.value.map(it => "{it}") else ""
  [
    "set aside",
    "",
    "",
    number,
    value,
    "{reading.line}",
    aside.explanation(),
    reading.text,
    "",
    yes_or_empty(reading.carried),
  ]
}

fn yes_or_empty(flag: Bool) -> Text {
  if flag { "yes" } else { "" }
}
