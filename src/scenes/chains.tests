// Batches that draw on each other.
import tasks
import server/scenarios { Reply, TestClient, kill, start }
import ../forms { Field }
import ../main { with_server }
import ./builder {
  column, drawing_on, from_batch, is_refused_for, matched_to, nine_parts, nominals, pairs, path_of,
  sheet_of, sign_up, two_ends, upload, wanting,
}

// Draws on `source` for one stage of 11 nF and 10 nF, which can use a part that was out of
// tolerance.
fn redesign(ann: TestClient, source: Reply) -> Reply {
  band: List<Field> = [("ratio_min", "1.12"), ("ratio_max", "1.14")]
  upload(ann, drawing_on(source) + nominals("11nF", "10nF") + band + [wanting(1)])
}

// Three batches, each of which draws on the one before.
fn chain_of_three(ann: TestClient) -> (Reply, Reply, Reply) {
  a = upload(ann, two_ends + [wanting(2)], nine_parts)
  b = redesign(ann, a)
  (a, b, upload(ann, drawing_on(b), "3,10000\n9,9710\n7,10490\n10,10480"))
}

test "a batch carries another's spare parts to a new design, and leaves that one alone"
    with scenarios {
  with_server(() => {
    ann = sign_up("ann")
    a = upload(ann, two_ends + [wanting(2)], nine_parts)
    expect pairs(a) == [(3, 4), (5, 6)] and column(a, "leftovers", "part") == "1 2 7"
    expect column(a, "set_aside", "part") == "8 9" and not a.contains("carried")
    expect column(a, "set_aside", "reason") == `"out_of_tolerance" "unreadable_value"`
    a_sheet = sheet_of(ann, a)

    b = redesign(ann, a)
    expect b.json_at("stages")
      == `[{"stage":1,"c1":{"part":8,"value_pf":11000.0,"line":8,"carried":true},`
        + `"c2":{"part":2,"value_pf":9750.0,"line":2,"carried":true},"ratio":1.128205}]`
    expect b.json_at("leftovers")
      == `[{"part":1,"value_pf":9700.0,"line":1,"carried":true},`
        + `{"part":7,"value_pf":10490.0,"line":7,"carried":true}]`
    expect b.json_at("set_aside") == "[]" and b.text_at("from_batch") == a.text_at("id")
    expect ann.get("/batches").text_at("batches.0.from_batch") == a.text_at("id")
    expect ann.get(path_of(a)).body == a.body and sheet_of(ann, a) == a_sheet
  })
}

test "a file adds parts to a chain, unless their numbers are used or carried" with scenarios {
  with_server(() => {
    ann = sign_up("ann")
    (_, _, c) = chain_of_three(ann)
    expect sheet_of(ann, c)[1..] == [
      "assigned,1,C1,1,9700.0,1,,,0.998970,yes",
      "assigned,1,C2,9,9710.0,2,,,0.998970,",
      "left over,,,10,10480.0,4,,,,",
      "set aside,,,7,10490.0,7,Another line has the same part number.,,,yes",
      "set aside,,,3,10000.0,1,The part is in a stage of an earlier batch.,'3,10000,,",
      "set aside,,,7,10490.0,3,Another line has the same part number.,'7,10490,,",
    ]
    expect column(c, "set_aside", "reason") == `"repeated_number" "already_used" "repeated_number"`
    expect c.text_at("set_aside.0.text") == "" and c.json_at("set_aside.0.carried") == "true"
  })
}

test "batches in a chain may give their bands in different ways, and keep them across a crash"
    with scenarios {
  with_server(() => {
    ann = sign_up("ann")
    a = upload(ann, two_ends + [wanting(2)], nine_parts)
    expect a.json_at("design")
      == `{"c1_nominal_pf":10000.0,"c2_nominal_pf":10000.0,`
        + `"tolerance_percent":5.00,"ratio_min":0.990000,"ratio_max":1.010000}`

    b = upload(ann, matched_to("3") + nominals("11nF", "10nF") + [from_batch(a), wanting(1)])
    expect pairs(b) == [(7, 1)] and column(b, "stages", "ratio") == "1.081443"
    expect column(b, "leftovers", "part") == "2 8"
    sheets = (sheet_of(ann, a), sheet_of(ann, b))

    kill()
    start([])
    expect ann.get(path_of(a)).body == a.body and ann.get(path_of(b)).body == b.body
    expect (sheet_of(ann, a), sheet_of(ann, b)) == sheets
    expect pairs(upload(ann, drawing_on(b), "10,9760")) == [(2, 10)]
  })
}

test "a batch that's drawn on can't be drawn on again or deleted, even after a crash"
    with scenarios {
  with_server(() => {
    (ann, bo) = (sign_up("ann"), sign_up("bo"))
    (a, b, c) = chain_of_three(ann)
    listed = ann.get("/batches").body
    kill()
    start([])
    expect is_refused_for(upload(ann, drawing_on(a)), b)
    expect is_refused_for(ann.delete(path_of(a)), b)
    expect is_refused_for(ann.delete(path_of(b)), c)

    unknown = upload(bo, two_ends + [("from_batch", each("nothing", "0".repeat(40_000)))])
    expect unknown.status() == 404 and upload(bo, drawing_on(a)).body == unknown.body
    expect bo.delete(path_of(a)).status() == 404
    expect ann.get("/batches").body == listed and bo.get("/batches").int_at("batches.size") == 0
  })
}

test "deleting a batch frees the one before, and one of two requests at once gets it"
    with scenarios {
  with_server(() => {
    ann = sign_up("ann")
    (a, b, c) = chain_of_three(ann)
    expect ann.delete(path_of(c)).status() == 204 and ann.delete(path_of(b)).status() == 204

    replies = simulate(only: [], () => tasks.map_index(2, _ => upload(ann, drawing_on(a))))
    [made, refused] = replies.sorted_by(reply => reply.status()) else panic("there are two")
    expect made.status() == 201 and is_refused_for(refused, made)
    expect pairs(made) == [(1, 2)] and column(made, "leftovers", "part") == "7"
    expect made.json_at("set_aside")
      == `[{"part":8,"value_pf":11000.0,"line":8,"text":"","reason":"out_of_tolerance",`
        + `"explanation":"The value is outside the nominal tolerance.","carried":true}]`
  })
}

test "a batch that's deleted and drawn on at once is only one of those" with scenarios {
  with_server(() => {
    ann = sign_up("ann")
    a = upload(ann, two_ends + [wanting(2)], nine_parts)
    statuses = simulate(only: [], () => tasks.map_index(2, at => {
      if at == 0 { upload(ann, drawing_on(a)).status() } else { ann.delete(path_of(a)).status() }
    }))

    left = ann.get("/batches").int_at("batches.size")
    expect (statuses == [201, 409] and left == 2) or (statuses == [404, 204] and left == 0)
  })
}

test "whatever fails, just one batch draws on another" with scenarios {
  with_server(() => {
    ann = sign_up("ann")
    a = upload(ann, two_ends + [wanting(2)], nine_parts)
    replies = simulate(() => tasks.map_index(3, _ => upload(ann, drawing_on(a))))
    made = (replies + [upload(ann, drawing_on(a))]).filter(reply => reply.end is :status(201))

    listed = ann.get("/batches")
    expect listed.int_at("batches.size") == 2 and made.size <= 1
    expect listed.text_at("batches.0.from_batch") == a.text_at("id")
    for reply in made { expect ann.get(path_of(reply)).body == reply.body }
  })
}

test "a repeat of a request that drew on a batch is told that it's already done" with scenarios {
  with_server(() => {
    ann = sign_up("ann")
    a = upload(ann, two_ends + [wanting(2)], nine_parts)
    keyed = ann.with_header("idempotency-key", "k")
    expect upload(keyed, drawing_on(a)).status() == 201
    expect upload(keyed, drawing_on(a)).text_at("error") == "already_done"
  })
}
