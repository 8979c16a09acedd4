// These tests run the real server on a simulated network, disk and clock.
import random
import tasks
import server/access_test { Customer }
import server/request_search
import server/scenarios { Reply, TestClient, anonymous, day, kill, start, wait }
import server/two_worlds
import ./bags
import ./forms { Field }
import ./scenes/builder {
  column, drawing_on, from_batch, is_refused_for, labeled, log_in, matched_to, nine_parts, nominals,
  pairs, path_of, send, seven_parts, sheet_of, sign_up, two_ends, upload, wanting,
}

pub fn with_server(scenario: fn()) { scenarios.run(main, scenario) }

test "an upload is assigned to stages, and kept across a crash" with scenarios {
  with_server(() => {
    ann = sign_up("ann")
    made = upload(ann, labeled("filter"), seven_parts)
    expect made.status() == 201
    expect made.json_at("design")
      == `{"target_q":0.707000,"c1_nominal_pf":10000.0,"c2_nominal_pf":10000.0,`
        + `"tolerance_percent":5.00,"ratio_min":0.990000,"ratio_max":1.010000}`
    expect made.json_at("stages")
      == `[{"stage":1,"c1":{"part":2,"value_pf":9700.0,"line":3},`
        + `"c2":{"part":7,"value_pf":9750.0,"line":8},"ratio":0.994872},`
        + `{"stage":2,"c1":{"part":3,"value_pf":10010.0,"line":4},`
        + `"c2":{"part":1,"value_pf":10050.0,"line":2},"ratio":0.996020}]`
    expect made.json_at("leftovers") == `[{"part":6,"value_pf":10400.0,"line":7}]`
    expect made.json_at("set_aside")
      == `[{"part":4,"value_pf":11200.0,"line":5,"text":"4,11.2nF",`
        + `"reason":"out_of_tolerance","explanation":"The value is outside the nominal tolerance."},`
        + `{"part":5,"line":6,"text":"5,OL","reason":"unreadable_value",`
        + `"explanation":"The rest of the line isn't one value in whole tenths of a picofarad."}]`

    kill()
    start([])
    path = path_of(made)
    expect ann.get(path).body == made.body
    expect sign_up("bo").get(path).status() == 404 and anonymous().get(path).status() == 401
  })
}

type Builder = ann | bo
type Action = upload(Builder, seed: u8) | delete_oldest(Builder) | leave_and_rejoin(Builder) | crash
type Actions = List<Action> where it.size <= 12
data Kept { owner: Builder, made: Reply, sheet: Text }

test "each batch stays as it was until its owner deletes it" (actions: Actions) with scenarios {
  set_time_limit(2m)
  with_server(() => {
    var clients = Builder.all.map(builder => sign_up(builder.name)), model = List<Kept>()
    for action in actions {
      match action {
        :upload(owner, seed) => {
          drawn = bags.draw(seed)
          made = upload(clients[Int(owner)], drawn.fields(), drawn.file())
          sheet = clients[Int(owner)].get("{path_of(made)}/sheet.csv").body
          model.push(Kept { owner, made, sheet })
        }
        :delete_oldest(builder) => if model.first() is some(oldest) {
          status = clients[Int(builder)].delete(path_of(oldest.made)).status()
          expect status == if oldest.owner == builder { 204 } else { 404 }
          if status == 204 { model.remove(0) }
        }
        :leave_and_rejoin(builder) => {
          expect clients[Int(builder)].delete("/me").status() == 204
          clients[Int(builder)] = sign_up(builder.name)
          model.retain(kept => kept.owner != builder)
        }
        :crash => {
          kill()
          start([])
        }
      }

      for builder in Builder.all {
        (client, own) = (clients[Int(builder)], model.filter(kept => kept.owner == builder))
        listed = client.get("/batches")
        ids = List.filled_by(listed.int_at("batches.size"), at => listed.text_at("batches.{at}.id"))
        expect ids == own.reversed().map(kept => kept.made.text_at("id"))
        for kept in own {
          expect client.get(path_of(kept.made)).body == kept.made.body
          expect client.get("{path_of(kept.made)}/sheet.csv").body == kept.sheet
        }
      }
    }
  })
}

test "of three uploads at once, only one gets the last place in the quota" with scenarios {
  set_time_limit(2m)
  with_server(() => {
    (ann, form) = (sign_up("ann"), forms.encode(labeled("filter"), "1,10nF"))
    oldest = path_of(send(ann, form))
    for _ in 1..499 { expect send(ann, form).status() == 201 }
    expect tasks.map_index(3, _ => send(ann, form).status()).sorted() == [201, 409, 409]

    // The oldest wasn't dropped to make room, and other builders have quotas of their own.
    expect send(sign_up("bo"), form).status() == 201
    expect ann.delete(oldest).status() == 204 and send(ann, form).status() == 201
  })
}

test "a batch is saved once for each idempotency key, even across a crash" with scenarios {
  with_server(() => {
    ann = sign_up("ann").with_header("idempotency-key", "k")
    form = forms.encode(labeled("filter"), seven_parts)
    first = send(ann, form)
    expect first.status() == 201 and first.text_at("name") == "filter"

    kill()
    start([])
    expect send(ann, form).text_at("error") == "already_done"
    expect ann.get("/batches").int_at("batches.size") == 1
    expect send(anonymous(), form).status() == 401
  })
}

test "an idempotency key lasts for a day, and refuses a different upload too" with scenarios {
  with_server(() => {
    ann = sign_up("ann").with_header("idempotency-key", "k")
    expect upload(ann, labeled("first"), seven_parts).status() == 201
    wait(23h)
    expect upload(ann, labeled("second"), seven_parts).status() == 409
    wait(2h)
    expect upload(ann, labeled("first"), seven_parts).status() == 201
    expect ann.get("/batches").int_at("batches.size") == 2
  })
}

// With `only: []` there are no faults, and just the order of the server's tasks changes.
test "when two requests delete the same batch, only one succeeds" with scenarios {
  with_server(() => {
    ann = sign_up("ann")
    path = path_of(upload(ann, labeled("filter"), seven_parts))
    expect sign_up("bo").delete(path).status() == 404
    statuses = simulate(only: [], () => tasks.map_index(2, _ => ann.delete(path).status()))
    expect statuses.has(204) and statuses.has(404)
    expect ann.get(path).status() == 404 and ann.get("{path}/sheet.csv").status() == 404
  })
}

// This runs many times, each with a different crash, power loss, full disk or failed sync.
test "whatever fails, an accepted batch is kept and a retry doesn't save it twice" with scenarios {
  with_server(() => {
    (ann, form) = (sign_up("ann"), forms.encode(labeled("filter"), seven_parts))
    clients = List.filled_by(3, i => ann.with_header("idempotency-key", "key-{i}"))
    replies = simulate(() => tasks.map_index(3, i => send(clients[i], form)))

    for i, reply in replies {
      retry = send(clients[i], form)
      if reply.end is :status(201) {
        expect ann.get(path_of(reply)).body == reply.body
        expect retry.text_at("error") == "already_done"
      }
    }

    expect ann.get("/batches").int_at("batches.size") == 3
  })
}

// The tests that take this find each route by themselves.
fn set_up_customer(name: Str) -> Customer {
  (owner, spare) = (sign_up(name), log_in(name))
  first = upload(owner, labeled("{name}'s filter"), seven_parts + "{name}'s note")
  expect first.status() == 201 and upload(owner, drawing_on(first)).status() == 201
  Customer { people: [owner], leavers: [(spare, spare.new_request("POST", "/logout", ""))] }
}

test "each route keeps customers apart" with scenarios {
  set_time_limit(5m)
  access_test.run(with_server, set_up_customer)
}

// This sends thousands of generated requests, and fails if one breaks a rule in state.stet, causes
// a panic or gets a 500.
test "no sequence of requests breaks a rule" (seed: request_search.Seed) with scenarios {
  request_search.run(with_server, seed, set_up_customer)
}

// Ann uploads her batch in only one of two worlds, and the others must be sent the same in both.
test "nobody else can tell that Ann has a batch" with scenarios {
  two_worlds.run(with_server, worlds => {
    (ann, bo) = (set_up_customer("ann").people[0], set_up_customer("bo").people[0])
    form = forms.encode(labeled("secret"), seven_parts)
    _ = worlds.secretly(owner: ann, outsiders: [bo, anonymous()], () => send(ann, form))

    // The generated writes don't include a valid upload, whose reply could give her away too.
    expect send(bo, form).status() == 201
    worlds.also_get(["/batches?limit=1"])
  })
}

test "an old session needs the password to delete the account" with scenarios {
  with_server(() => {
    ann = sign_up("ann")
    wait(day)
    expect ann.delete("/me").status() == 403
    expect ann.call("DELETE", "/me", `{"password":"ann password"}`).status() == 204
  })
}

fn post_b(ann: TestClient, a: Reply) -> Reply {
  band: List<Field> = [("ratio_min", "1.12"), ("ratio_max", "1.14")]
  upload(ann, drawing_on(a) + nominals("11nF", "10nF") + band + [wanting(1)])
}

// Three batches, each of which draws on the one before.
fn post_chain(ann: TestClient) -> (Reply, Reply, Reply) {
  a = upload(ann, two_ends + [wanting(2)], nine_parts)
  b = post_b(ann, a)
  (a, b, upload(ann, drawing_on(b), "3,10000\n9,9710\n7,10490\n10,10480"))
}

test "a batch carries another's spare parts to a new design, and leaves that one alone"
    with scenarios {
  with_server(() => {
    ann = sign_up("ann")
    a = upload(ann, two_ends + [wanting(2)], nine_parts)
    expect pairs(a) == [(3, 4), (5, 6)] and column(a, "leftovers", "part") == "1 2 7"
    expect column(a, "set_aside", "part") == "8 9" and not a.contains("carried")
    expect column(a, "set_aside", "reason") == `"out_of_tolerance" "unreadable_value"`
    a_sheet = sheet_of(ann, a)

    b = post_b(ann, a)
    expect b.json_at("stages")
      == `[{"stage":1,"c1":{"part":8,"value_pf":11000.0,"line":8,"carried":true},`
        + `"c2":{"part":2,"value_pf":9750.0,"line":2,"carried":true},"ratio":1.128205}]`
    expect b.json_at("leftovers")
      == `[{"part":1,"value_pf":9700.0,"line":1,"carried":true},`
        + `{"part":7,"value_pf":10490.0,"line":7,"carried":true}]`
    expect b.json_at("set_aside") == "[]" and b.text_at("from_batch") == a.text_at("id")
    expect ann.get("/batches").text_at("batches.0.from_batch") == a.text_at("id")
    expect ann.get(path_of(a)).body == a.body and sheet_of(ann, a) == a_sheet
  })
}

test "a file adds parts to a chain, unless their numbers are used or carried" with scenarios {
  with_server(() => {
    ann = sign_up("ann")
    (_, _, c) = post_chain(ann)
    expect sheet_of(ann, c)[1..] == [
      "assigned,1,C1,1,9700.0,1,,,0.998970,yes",
      "assigned,1,C2,9,9710.0,2,,,0.998970,",
      "left over,,,10,10480.0,4,,,,",
      "set aside,,,7,10490.0,7,Another line has the same part number.,,,yes",
      "set aside,,,3,10000.0,1,The part is in a stage of an earlier batch.,'3,10000,,",
      "set aside,,,7,10490.0,3,Another line has the same part number.,'7,10490,,",
    ]
    expect column(c, "set_aside", "reason") == `"repeated_number" "already_used" "repeated_number"`
    expect c.text_at("set_aside.0.text") == "" and c.json_at("set_aside.0.carried") == "true"
  })
}

test "a batch that's drawn on can't be drawn on again or deleted, even after a crash"
    with scenarios {
  with_server(() => {
    (ann, bo) = (sign_up("ann"), sign_up("bo"))
    (a, b, c) = post_chain(ann)
    listed = ann.get("/batches").body
    kill()
    start([])
    expect is_refused_for(upload(ann, drawing_on(a)), b)
    expect is_refused_for(ann.delete(path_of(a)), b)
    expect is_refused_for(ann.delete(path_of(b)), c)

    unknown = upload(bo, two_ends + [("from_batch", each("nothing", "0".repeat(40_000)))])
    expect unknown.status() == 404 and upload(bo, drawing_on(a)).body == unknown.body
    expect bo.delete(path_of(a)).status() == 404
    expect ann.get("/batches").body == listed and bo.get("/batches").int_at("batches.size") == 0
  })
}

test "deleting a batch frees the one before, and one of two requests at once gets it"
    with scenarios {
  with_server(() => {
    ann = sign_up("ann")
    (a, b, c) = post_chain(ann)
    expect ann.delete(path_of(c)).status() == 204 and ann.delete(path_of(b)).status() == 204

    replies = simulate(only: [], () => tasks.map_index(2, _ => upload(ann, drawing_on(a))))
    [made, refused] = replies.sorted_by(reply => reply.status()) else panic("there are two")
    expect made.status() == 201 and is_refused_for(refused, made)
    expect pairs(made) == [(1, 2)] and column(made, "leftovers", "part") == "7"
    expect made.json_at("set_aside")
      == `[{"part":8,"value_pf":11000.0,"line":8,"text":"","reason":"out_of_tolerance",`
        + `"explanation":"The value is outside the nominal tolerance.","carried":true}]`
  })
}

// A plain model of a chain's last batch. A piece is a line or a carried part, in picofarads.
data Piece { number: Int, value: Int?, line: Int, carried: Bool }
data Link { made: Reply, spare: List<Piece>, used: List<Int> }

// Why the ticket sets this piece aside under design D with this nominal value, or "" if it doesn't.
fn reason_for(piece: Piece, pieces: [Piece], used: [Int], nominal: Int) -> Text {
  value = piece.value else return "unreadable_value"
  if used.has(piece.number) { return "already_used" }
  if pieces.count(other => other.number == piece.number) > 1 { return "repeated_number" }
  if (value - nominal).abs() * 20 > nominal { "out_of_tolerance" } else { "" }
}

fn piece_at(made: Reply, path: Str) -> Piece {
  shown = made.json_at(path)
  Piece {
    number: made.int_at("{path}.part"),
    value: if shown.contains("value_pf") {
      made.json_at("{path}.value_pf").trim_suffix(".0").to_int()
    } else {
      none
    },
    line: made.int_at("{path}.line"),
    carried: shown.contains(`"carried":true`),
  }
}

fn pieces_in(made: Reply, list: Str, field: Str = "") -> List<Piece> {
  List.filled_by(made.int_at("{list}.size"), at => piece_at(made, "{list}.{at}{field}"))
}

// Uploads a few lines whose numbers often clash with the chain's, and checks where each part goes.
fn extend_chain(ann: TestClient, last: Link?, edit rng: random.Rng) -> Link {
  lines = List.filled_by(1 + rng.below(8), at => {
    value: Int? = if rng.below(10) == 0 { none } else { 9_400 + 100 * rng.below(14) }
    Piece { number: rng.below(30), value, line: at + 1, carried: false }
  })

  nominal = 9_800 + 400 * rng.below(2)
  var fields = two_ends + [("c1_nominal", "{nominal}")]
  var pieces = copy lines
  var used = List<Int>()
  if rng.below(2) == 0 { fields.push(wanting(1)) }
  if last is some(link) {
    fields.push(from_batch(link.made))
    (pieces, used) = (link.spare + lines, link.used)
  }

  file = lines.map(it => "{it.number},{it.value.map(pf => "{pf}") else "OL"}").join("\n")
  made = upload(ann, fields, file)
  reason = Map.of(pieces, piece => (piece, reason_for(piece, pieces, used, nominal)))
  (good, bad) =
    (pieces.filter(it => reason.get(it) == ""), pieces.filter(it => reason.get(it) != ""))
  expect pieces_in(made, "set_aside") == bad
  for at, piece in bad {
    expect reason.get(piece) == made.text_at("set_aside.{at}.reason")
  }

  staged = pieces_in(made, "stages", ".c1") + pieces_in(made, "stages", ".c2")
  leftovers = good.filter(piece => not staged.has(piece))
  expect pieces_in(made, "leftovers") == leftovers and staged.size + leftovers.size == good.size
  used += staged.map(piece => piece.number)
  expect Set.of(used).size == used.size

  spare = leftovers + bad.filter(piece => reason.get(piece) == "out_of_tolerance")
  Link {
    made,
    spare: spare.map(it => Piece { ..it, carried: true }).sorted_by(it => it.number),
    used,
  }
}

test "a chain that grows and shrinks uses no part twice, and loses none" (seed: u64)
    with scenarios {
  set_time_limit(2m)
  with_server(() => {
    ann = sign_up("ann")
    var rng = random.new(seed), chain = List<Link>()
    for _ in 0..12 {
      match rng.below(6) {
        0 => if chain.pop() is some(last) { expect ann.delete(path_of(last.made)).status() == 204 }
        1 => {
          kill()
          start([])
        }
        else => chain.push(extend_chain(ann, chain.last(), edit rng))
      }
    }

    for at, link in chain {
      expect ann.get(path_of(link.made)).body == link.made.body
      if at > 0 {
        expect is_refused_for(ann.delete(path_of(chain[at - 1].made)), link.made)
      }
    }

    expect ann.delete("/me").status() == 204
    expect sign_up("ann").get("/batches").int_at("batches.size") == 0
  })
}

test "a batch that's deleted and drawn on at once is only one of those" with scenarios {
  with_server(() => {
    ann = sign_up("ann")
    a = upload(ann, two_ends + [wanting(2)], nine_parts)
    statuses = simulate(only: [], () => tasks.map_index(2, at => {
      if at == 0 { upload(ann, drawing_on(a)).status() } else { ann.delete(path_of(a)).status() }
    }))

    left = ann.get("/batches").int_at("batches.size")
    expect (statuses == [201, 409] and left == 2) or (statuses == [404, 204] and left == 0)
  })
}

test "whatever fails, just one batch draws on another" with scenarios {
  with_server(() => {
    ann = sign_up("ann")
    a = upload(ann, two_ends + [wanting(2)], nine_parts)
    replies = simulate(() => tasks.map_index(3, _ => upload(ann, drawing_on(a))))
    made = (replies + [upload(ann, drawing_on(a))]).filter(reply => reply.end is :status(201))

    listed = ann.get("/batches")
    expect listed.int_at("batches.size") == 2 and made.size <= 1
    expect listed.text_at("batches.0.from_batch") == a.text_at("id")
    for reply in made { expect ann.get(path_of(reply)).body == reply.body }
  })
}

test "a repeat of a request that drew on a batch is told that it's already done" with scenarios {
  with_server(() => {
    ann = sign_up("ann")
    a = upload(ann, two_ends + [wanting(2)], nine_parts)
    keyed = ann.with_header("idempotency-key", "k")
    expect upload(keyed, drawing_on(a)).status() == 201
    expect upload(keyed, drawing_on(a)).text_at("error") == "already_done"
  })
}

test "batches in a chain may give their bands in different ways, and keep them across a crash"
    with scenarios {
  with_server(() => {
    ann = sign_up("ann")
    a = upload(ann, two_ends + [wanting(2)], nine_parts)
    expect a.json_at("design")
      == `{"c1_nominal_pf":10000.0,"c2_nominal_pf":10000.0,`
        + `"tolerance_percent":5.00,"ratio_min":0.990000,"ratio_max":1.010000}`

    b = upload(ann, matched_to("3") + nominals("11nF", "10nF") + [from_batch(a), wanting(1)])
    expect pairs(b) == [(7, 1)] and column(b, "stages", "ratio") == "1.081443"
    expect column(b, "leftovers", "part") == "2 8"
    sheets = (sheet_of(ann, a), sheet_of(ann, b))

    kill()
    start([])
    expect ann.get(path_of(a)).body == a.body and ann.get(path_of(b)).body == b.body
    expect (sheet_of(ann, a), sheet_of(ann, b)) == sheets
    expect pairs(upload(ann, drawing_on(b), "10,9760")) == [(2, 10)]
  })
}
