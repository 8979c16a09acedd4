// The sheet that a builder downloads and solders from.
import csv
import server/scenarios
import ../bags { Bag }
import ../main { with_server }
import ./builder { labeled, path_of, seven_parts, sign_up, upload }

test "the sheet shows where each part goes" with scenarios {
  with_server(() => {
    ann = sign_up("ann")
    made = upload(ann, labeled("filter"), seven_parts)
    path = "{path_of(made)}/sheet.csv"
    reply = ann.get(path)
    expect reply.header("content-type") == "text/csv; charset=utf-8"
    expect reply.header("content-disposition").contains("batch-{made.text_at("id")}.csv")
    expect csv.rows(reply.body, ',').map(row => row.join("|")) == [
      "status|stage|position|part|value_pf|line|reason|text|ratio|carried",
      "assigned|1|C1|2|9700.0|3|||0.994872|",
      "assigned|1|C2|7|9750.0|8|||0.994872|",
      "assigned|2|C1|3|10010.0|4|||0.996020|",
      "assigned|2|C2|1|10050.0|2|||0.996020|",
      "left over|||6|10400.0|7||||",
      "set aside|||4|11200.0|5|The value is outside the nominal tolerance.|4,11.2nF||",
      "set aside|||5||6|The rest of the line isn't one value in whole tenths of a picofarad.|5,OL||",
    ]
    expect sign_up("bo").get(path).status() == 404
  })
}

// The value of the only part with this number, in tenths of a picofarad, as the builder measured
// it.
fn measured(drawn: Bag, number: Str) -> Int {
  [line] = drawn.lines.filter(it => it.number == number.to_int()) else panic("it isn't one part")
  line.tenths else panic("it wasn't measured")
}

// This uses none of the server's own arithmetic.
fn makes_good_filter(drawn: Bag, c1: Int, c2: Int) -> Bool {
  design = drawn.design
  is_near = [(c1, design.c1_nominal.units), (c2, design.c2_nominal.units)].all(
    ((value, nominal)) => (value - nominal).abs() * 10_000 <= nominal * design.tolerance.units
  )
  is_near and match design.band {
    :between(low, high) => low.units * c2 <= c1 * 1_000_000 <= high.units * c2
    :within(percent) => {
      (actual, ideal) = (i128(c1) * design.c2_nominal.units, i128(c2) * design.c1_nominal.units)
      (actual - ideal).abs() * 10_000 <= ideal * percent.units
    }
  }
}

test "a builder who solders from the sheet gets good stages, the same as the JSON's" (seed: u64)
    with scenarios {
  with_server(() => {
    (ann, drawn) = (sign_up("ann"), bags.draw(seed))
    made = upload(ann, drawn.fields(), drawn.file())
    rows = csv.rows(ann.get("{path_of(made)}/sheet.csv").body, ',')[1..]
    lines = rows.map(row => row[5].to_int() else panic("a row has no line"))
    expect lines.sorted() == List.filled_by(drawn.lines.size, at => at + 1)

    listed = ann.get("/batches")
    expect listed.int_at("batches.0.stage_count") == made.int_at("stages.size")
    expect listed.int_at("batches.0.leftover_count") == rows.count(row => row[0] == "left over")
    expect listed.int_at("batches.0.set_aside_count") == rows.count(row => row[0] == "set aside")

    assigned = rows.filter(row => row[0] == "assigned")
    expect assigned.size == 2 * made.int_at("stages.size")
    expect Set.of(assigned.map(row => row[3])).size == assigned.size
    for at in 0..made.int_at("stages.size") {
      [c1] =
        assigned.filter(row => row[1] == "{at + 1}" and row[2] == "C1") else panic("not one C1")
      [c2] =
        assigned.filter(row => row[1] == "{at + 1}" and row[2] == "C2") else panic("not one C2")
      expect makes_good_filter(drawn, measured(drawn, c1[3]), measured(drawn, c2[3]))
      expect made.int_at("stages.{at}.stage") == at + 1
      expect made.json_at("stages.{at}.c1.part") == c1[3]
        and made.json_at("stages.{at}.c2.part") == c2[3]
    }

    spare = rows.filter(row => row[0] == "left over").map(row => measured(drawn, row[3]))
    for i, c1 in spare {
      for j, c2 in spare { expect i == j or not makes_good_filter(drawn, c1, c2) }
    }
  })
}
