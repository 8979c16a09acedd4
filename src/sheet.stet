// A batch as a CSV sheet for the bench, with one row for each part.
import csv
import ./binning { Bins }
import ./screening { Part, SetAside }

pub fn of(bins: Bins) -> csv.Writer {
  // The last column is the builder's own text, which a spreadsheet mustn't run or convert.
  var sheet = csv.Writer.for_people(',', List.filled(7, csv.ColumnFormat.general) + [:words])
  sheet.write_row(["status", "stage", "position", "part", "value_pf", "line", "reason", "text"])
  for at, stage in bins.stages {
    sheet.write_row(part_row("assigned", "{at + 1}", "C1", stage.c1))
    sheet.write_row(part_row("assigned", "{at + 1}", "C2", stage.c2))
  }

  for part in bins.leftovers { sheet.write_row(part_row("left over", "", "", part)) }
  for aside in bins.set_aside { sheet.write_row(set_aside_row(aside)) }
  sheet
}

fn part_row(status: Str, stage: Str, position: Str, part: Part) -> List<Text> {
  [status, stage, position, "{part.number}", "{part.value}", "{part.line}", "", ""]
}

fn set_aside_row(aside: SetAside) -> List<Text> {
  reading = aside.reading
  number = reading.number.map(it => "{it}") else ""
  value = reading.value.map(it => "{it}") else ""
  ["set aside", "", "", number, value, "{reading.line}", aside.reason.explanation, reading.text]
}
