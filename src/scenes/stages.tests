// Which stages are built, with either kind of band.
import server/scenarios { kill, start }
import ../forms { Field }
import ../main { with_server }
import ./builder {
  column, four_parts, matched_to, nine_parts, nominals, pairs, path_of, sheet_of, sign_up, two_ends,
  upload, wanting,
}

test "without stages_wanted or from_batch, the most stages are built, and neither is shown"
    with scenarios {
  with_server(() => {
    ann = sign_up("ann")
    made = upload(ann, two_ends, nine_parts)
    expect pairs(made) == [(1, 2), (3, 4), (5, 6)]
    expect column(made, "stages", "ratio") == "0.994872 0.999001 0.998043"
    expect not made.contains("stages_wanted") and not ann.get("/batches").contains("stages_wanted")
    expect not made.contains("from_batch") and not ann.get("/batches").contains("from_batch")
    expect sheet_of(ann, made)[..2] == [
      "status,stage,position,part,value_pf,line,reason,text,ratio,carried",
      "assigned,1,C1,1,9700.0,1,,,0.994872,",
    ]
  })
}

test "the closest stages are built, as many as are wanted or possible" with scenarios {
  with_server(() => {
    ann = sign_up("ann")
    one = upload(ann, two_ends + [wanting(1)], four_parts)
    expect pairs(one) == [(2, 3)] and column(one, "leftovers", "part") == "1 4"

    count = each(2, 9)
    both = upload(ann, two_ends + [wanting(count)], four_parts)
    expect pairs(both) == [(1, 2), (3, 4)] and both.int_at("stages_wanted") == count

    kill()
    start([])
    expect ann.get(path_of(both)).body == both.body
    expect ann.get("/batches").int_at("batches.0.stages_wanted") == count
  })
}

test "a percentage gives the same sheet as its two ends, and is shown in their place"
    with scenarios {
  with_server(() => {
    ann = sign_up("ann")
    blanks: List<Field> = each([], [("ratio_min", ""), ("ratio_max", "")])
    made = upload(ann, matched_to("1") + blanks, nine_parts)
    expect pairs(made) == [(1, 2), (3, 4), (5, 6)]
    expect sheet_of(ann, made) == sheet_of(ann, upload(ann, two_ends, nine_parts))
    expect made.json_at("design")
      == `{"c1_nominal_pf":10000.0,"c2_nominal_pf":10000.0,`
        + `"tolerance_percent":5.00,"ratio_tolerance_percent":1.00}`
    expect not ann.get("/batches").contains("ratio")
  })
}

test "22 nF and 10 nF within 1% make a stage from 2.178 to 2.222" with scenarios {
  with_server(() => {
    (ann, design) = (sign_up("ann"), nominals("22nF", "10nF"))
    for (c1, ratio) in [("21780", "2.178000"), ("22220", "2.222000")] {
      made = upload(ann, matched_to("1") + design, "1,{c1}\n2,10000")
      expect pairs(made) == [(1, 2)] and column(made, "stages", "ratio") == ratio
    }

    for c1 in ["21779.9", "22220.1"] {
      made = upload(ann, matched_to("1") + design, "1,{c1}\n2,10000")
      expect pairs(made).is_empty() and column(made, "leftovers", "part") == "1 2"
    }
  })
}

test "with a percentage, the closest stage is the nearest to the nominal values' ratio"
    with scenarios {
  with_server(() => {
    design = nominals("22nF", "10nF") + [wanting(1)]
    made = upload(sign_up("ann"), matched_to("1") + design, "1,21900\n2,22050\n3,22200\n4,10000")
    expect pairs(made) == [(2, 4)] and column(made, "stages", "ratio") == "2.205000"
    expect column(made, "leftovers", "part") == "1 3"
  })
}

test "0% pairs only parts whose ratio is exactly that of the nominal values" with scenarios {
  with_server(() => {
    ann = sign_up("ann")
    made = upload(ann, matched_to("0"), "1,10000\n2,10000.1\n3,10200\n4,10200")
    expect pairs(made) == [(3, 4)] and column(made, "leftovers", "part") == "1 2"

    // 10 / 4.7 isn't a whole number of millionths.
    uneven =
      upload(ann, matched_to("0") + nominals("10nF", "4.7nF"), "1,10100\n2,4747\n3,10000.1\n4,4700")
    expect pairs(uneven) == [(1, 2)] and column(uneven, "leftovers", "part") == "3 4"
  })
}
