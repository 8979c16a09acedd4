// Files with notes, stray quotes, empty cells, odd spaces and bad part numbers.
import server/scenarios { kill, start }
import ../main { with_server }
import ./builder { column, from_batch, matched_to, pairs, path_of, sheet_of, sign_up, upload }

// Part 5 has a spreadsheet's note, with line breaks in it.
const noted_bag = """
  1,10000
  5,OL,"old reading:
  2,10010
  scrapped"
  """

test "a line of a note isn't put in a stage, or carried" with scenarios {
  with_server(() => {
    ann = sign_up("ann")
    made = upload(ann, matched_to("1"), noted_bag)
    expect pairs(made).is_empty() and column(made, "leftovers", "part") == "1"
    expect made.int_at("set_aside.size") == 3 and made.int_at("set_aside.0.part") == 5
    expect made.text_at("set_aside.0.reason") == "unreadable_value"

    why = "The line is inside quotes. The open quote is on line 2."
    reason = `"reason":"inside_quotes","explanation":"` + why + `"}`
    expect made.json_at("set_aside.1") == `{"line":3,"text":"2,10010",` + reason
    expect made.json_at("set_aside.2") == `{"line":4,"text":"scrapped\"",` + reason
    expect sheet_of(ann, made)[3] == "set aside,,,,,3,{why},'2,10010,,"

    kill()
    start([])
    expect ann.get(path_of(made)).body == made.body
    later = upload(ann, matched_to("1") + [from_batch(made)], "2,10020")
    expect pairs(later) == [(1, 2)] and column(later, "stages", "ratio") == "0.998004"
    expect later.json_at("stages.0.c1.carried") == "true" and later.json_at("set_aside") == "[]"
  })
}

test "a line of a note doesn't make a part's own line a repeat" with scenarios {
  with_server(() => {
    made = upload(sign_up("ann"), matched_to("1"), noted_bag + "\n2,10020")
    expect pairs(made) == [(1, 2)] and made.int_at("stages.0.c2.line") == 5
    expect column(made, "set_aside", "reason")
      == `"unreadable_value" "inside_quotes" "inside_quotes"`
  })
}

test "one stray quote spoils its own line, and two set aside the lines between them"
    with scenarios {
  with_server(() => {
    ann = sign_up("ann")
    file = "1,10000\n5,\"OL\n2,10010"
    one = upload(ann, matched_to("1"), file)
    expect pairs(one) == [(1, 2)] and column(one, "set_aside", "line") == "2"
    expect column(one, "set_aside", "reason") == `"unreadable_value"`

    two = upload(ann, matched_to("1"), file + "\n6,\"OL\n3,10020")
    expect pairs(two) == [(1, 3)] and column(two, "set_aside", "line") == "2 3 4"
    expect column(two, "set_aside", "reason")
      == `"unreadable_value" "inside_quotes" "inside_quotes"`
  })
}

test "a note on one line doesn't cost the parts whose lines end in empty cells" with scenarios {
  with_server(() => {
    file = """
      part,value,
      1,10000,
      "2","10010",""
      3,10020,bent lead
      4;10400; ;
      5,,10040
      6,10000,,5
      7;10000,
      """
    made = upload(sign_up("ann"), matched_to("1"), file)
    expect pairs(made) == [(1, 2)] and column(made, "leftovers", "part") == "4"
    expect column(made, "set_aside", "part") == "3 5 6 7"
    expect column(made, "set_aside", "reason")
      == List.filled(4, Text(`"unreadable_value"`)).join(" ")
  })
}

test "spaces that are hard to see don't cost a part, unless they're among its digits"
    with scenarios {
  with_server(() => {
    (ann, space) = (sign_up("ann"), each("\u{a0}", "\u{2009}", "\u{202f}"))
    lines =
      [`1, "10000"`, `"2" ,10.01~nF`, "~3,10400~", "4,10~000"].map(it => it.replace("~", space))
    made = upload(ann, matched_to("1") + [("c1_nominal", "10{space}nF")], lines.join("\n"))
    expect made.status() == 201
    expect pairs(made) == [(1, 2)] and column(made, "stages", "ratio") == "0.999001"
    expect column(made, "leftovers", "part") == "3" and column(made, "set_aside", "part") == "4"
    expect made.text_at("set_aside.0.reason") == "unreadable_value"
    expect made.text_at("set_aside.0.text") == lines[3]
      and sheet_of(ann, made)[4].contains(lines[3])
  })
}

test "a line of empty cells is set aside, and a line of a no-break space is blank" with scenarios {
  with_server(() => {
    made = upload(sign_up("ann"), matched_to("1"), "1,10000\n,,\n\u{a0}\n2,10010")
    expect pairs(made) == [(1, 2)] and made.int_at("stages.0.c2.line") == 4
    expect column(made, "stages", "ratio") == "0.999001"
    expect column(made, "set_aside", "line") == "2" and made.text_at("set_aside.0.text") == ",,"
    expect made.text_at("set_aside.0.reason") == "unreadable_number"
  })
}

test "a line whose number can't be read isn't a repeat" with scenarios {
  with_server(() => {
    made = upload(sign_up("ann"), matched_to("1"), "7 1040\n7,10000\n8,10010")
    expect pairs(made) == [(7, 8)] and column(made, "set_aside", "line") == "1"
    expect made.text_at("set_aside.0.reason") == "unreadable_number"
  })
}

test "part numbers go from 0 to 999,999,999, and a line with a larger one shows its value"
    with scenarios {
  with_server(() => {
    made = upload(sign_up("ann"), matched_to("1"), "0,10000\n999999999,10010\n1000000000,10020")
    expect pairs(made) == [(0, 999_999_999)]
    expect made.json_at("set_aside")
      == `[{"value_pf":10020.0,"line":3,"text":"1000000000,10020","reason":"unreadable_number",`
        + `"explanation":"The line's first cell isn't a part number."}]`
  })
}
