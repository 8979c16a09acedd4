// These tests run the real server on a simulated network, disk and clock. They cover what it keeps
// and who may do what. The folder scenes/ has a file of such tests for each other subject, and
// their helpers are in scenes/builder.tests.
import tasks
import server/access_test { Customer }
import server/request_search
import server/scenarios { Reply, anonymous, day, kill, start, wait }
import server/two_worlds
import ./bags
import ./forms
import ./scenes/builder {
  drawing_on, four_parts, labeled, log_in, path_of, send, seven_parts, sign_up, two_ends, upload,
}

pub fn with_server(scenario: fn()) { scenarios.run(main, scenario) }

// What is kept, through crashes and retries.

test "an upload is assigned to stages, and kept across a crash" with scenarios {
  with_server(() => {
    ann = sign_up("ann")
    made = upload(ann, labeled("filter"), seven_parts)
    expect made.status() == 201
    expect made.json_at("design")
      == `{"target_q":0.707000,"c1_nominal_pf":10000.0,"c2_nominal_pf":10000.0,`
        + `"tolerance_percent":5.00,"ratio_min":0.990000,"ratio_max":1.010000}`
    expect made.json_at("stages")
      == `[{"stage":1,"c1":{"part":2,"value_pf":9700.0,"line":3},`
        + `"c2":{"part":7,"value_pf":9750.0,"line":8},"ratio":0.994872},`
        + `{"stage":2,"c1":{"part":3,"value_pf":10010.0,"line":4},`
        + `"c2":{"part":1,"value_pf":10050.0,"line":2},"ratio":0.996020}]`
    expect made.json_at("leftovers") == `[{"part":6,"value_pf":10400.0,"line":7}]`
    expect made.json_at("set_aside")
      == `[{"part":4,"value_pf":11200.0,"line":5,"text":"4,11.2nF",`
        + `"reason":"out_of_tolerance","explanation":"The value is outside the nominal tolerance."},`
        + `{"part":5,"line":6,"text":"5,OL","reason":"unreadable_value",`
        + `"explanation":"The rest of the line isn't one value in whole tenths of a picofarad."}]`

    kill()
    start([])
    path = path_of(made)
    expect ann.get(path).body == made.body
    expect sign_up("bo").get(path).status() == 404 and anonymous().get(path).status() == 401
  })
}

type Builder = ann | bo
type Action = upload(Builder, seed: u8) | delete_oldest(Builder) | leave_and_rejoin(Builder) | crash
type Actions = List<Action> where it.size <= 12
data Kept { owner: Builder, made: Reply, sheet: Text }

test "each batch stays as it was until its owner deletes it" (actions: Actions) with scenarios {
  set_time_limit(2m)
  with_server(() => {
    var clients = Builder.all.map(builder => sign_up(builder.name)), model = List<Kept>()
    for action in actions {
      match action {
        :upload(owner, seed) => {
          drawn = bags.draw(seed)
          made = upload(clients[Int(owner)], drawn.fields(), drawn.file())
          sheet = clients[Int(owner)].get("{path_of(made)}/sheet.csv").body
          model.push(Kept { owner, made, sheet })
        }
        :delete_oldest(builder) => if model.first() is some(oldest) {
          status = clients[Int(builder)].delete(path_of(oldest.made)).status()
          expect status == if oldest.owner == builder { 204 } else { 404 }
          if status == 204 { model.remove(0) }
        }
        :leave_and_rejoin(builder) => {
          expect clients[Int(builder)].delete("/me").status() == 204
          clients[Int(builder)] = sign_up(builder.name)
          model.retain(kept => kept.owner != builder)
        }
        :crash => {
          kill()
          start([])
        }
      }

      for builder in Builder.all {
        (client, own) = (clients[Int(builder)], model.filter(kept => kept.owner == builder))
        listed = client.get("/batches")
        ids = List.filled_by(listed.int_at("batches.size"), at => listed.text_at("batches.{at}.id"))
        expect ids == own.reversed().map(kept => kept.made.text_at("id"))
        for kept in own {
          expect client.get(path_of(kept.made)).body == kept.made.body
          expect client.get("{path_of(kept.made)}/sheet.csv").body == kept.sheet
        }
      }
    }
  })
}

test "a batch is saved once for each idempotency key, even across a crash" with scenarios {
  with_server(() => {
    ann = sign_up("ann").with_header("idempotency-key", "k")
    form = forms.encode(labeled("filter"), seven_parts)
    first = send(ann, form)
    expect first.status() == 201 and first.text_at("name") == "filter"

    kill()
    start([])
    expect send(ann, form).text_at("error") == "already_done"
    expect ann.get("/batches").int_at("batches.size") == 1
    expect send(anonymous(), form).status() == 401
  })
}

test "an idempotency key lasts for a day, and refuses a different upload too" with scenarios {
  with_server(() => {
    ann = sign_up("ann").with_header("idempotency-key", "k")
    expect upload(ann, labeled("first"), seven_parts).status() == 201
    wait(23h)
    expect upload(ann, labeled("second"), seven_parts).status() == 409
    wait(2h)
    expect upload(ann, labeled("first"), seven_parts).status() == 201
    expect ann.get("/batches").int_at("batches.size") == 2
  })
}

// This runs many times, each with a different crash, power loss, full disk or failed sync.
test "whatever fails, an accepted batch is kept and a retry doesn't save it twice" with scenarios {
  with_server(() => {
    (ann, form) = (sign_up("ann"), forms.encode(labeled("filter"), seven_parts))
    clients = List.filled_by(3, i => ann.with_header("idempotency-key", "key-{i}"))
    replies = simulate(() => tasks.map_index(3, i => send(clients[i], form)))

    for i, reply in replies {
      retry = send(clients[i], form)
      if reply.end is :status(201) {
        expect ann.get(path_of(reply)).body == reply.body
        expect retry.text_at("error") == "already_done"
      }
    }

    expect ann.get("/batches").int_at("batches.size") == 3
  })
}

// Requests at the same time.

test "of three uploads at once, only one gets the last place in the quota" with scenarios {
  set_time_limit(2m)
  with_server(() => {
    (ann, form) = (sign_up("ann"), forms.encode(labeled("filter"), "1,10nF"))
    oldest = path_of(send(ann, form))
    for _ in 1..499 { expect send(ann, form).status() == 201 }
    expect tasks.map_index(3, _ => send(ann, form).status()).sorted() == [201, 409, 409]

    // The oldest wasn't dropped to make room, and other builders have quotas of their own.
    expect send(sign_up("bo"), form).status() == 201
    expect ann.delete(oldest).status() == 204 and send(ann, form).status() == 201
  })
}

// With `only: []` there are no faults, and just the order of the server's tasks changes.
test "when two requests delete the same batch, only one succeeds" with scenarios {
  with_server(() => {
    ann = sign_up("ann")
    path = path_of(upload(ann, labeled("filter"), seven_parts))
    expect sign_up("bo").delete(path).status() == 404
    statuses = simulate(only: [], () => tasks.map_index(2, _ => ann.delete(path).status()))
    expect statuses.has(204) and statuses.has(404)
    expect ann.get(path).status() == 404 and ann.get("{path}/sheet.csv").status() == 404
  })
}

// Who may do what.

// The tests that take this find each route by themselves.
fn set_up_customer(name: Str) -> Customer {
  (owner, spare) = (sign_up(name), log_in(name))
  first = upload(owner, labeled("{name}'s filter"), seven_parts + "{name}'s note")
  expect first.status() == 201 and upload(owner, drawing_on(first)).status() == 201
  Customer { people: [owner], leavers: [(spare, spare.new_request("POST", "/logout", ""))] }
}

test "each route keeps customers apart" with scenarios {
  set_time_limit(5m)
  access_test.run(with_server, set_up_customer)
}

// This sends thousands of generated requests, and fails if one breaks a rule in state.stet, causes
// a panic or gets a 500.
test "no sequence of requests breaks a rule" (seed: request_search.Seed) with scenarios {
  request_search.run(with_server, seed, set_up_customer)
}

// Ann uploads her batch in only one of two worlds, and the others must be sent the same in both.
test "nobody else can tell that Ann has a batch" with scenarios {
  two_worlds.run(with_server, worlds => {
    (ann, bo) = (set_up_customer("ann").people[0], set_up_customer("bo").people[0])
    form = forms.encode(labeled("secret"), seven_parts)
    _ = worlds.secretly(owner: ann, outsiders: [bo, anonymous()], () => send(ann, form))

    // The generated writes don't include a valid upload, whose reply could give her away too.
    expect send(bo, form).status() == 201
    worlds.also_get(["/batches?limit=1"])
  })
}

test "an old session needs the password to delete the account" with scenarios {
  with_server(() => {
    ann = sign_up("ann")
    wait(day)
    expect ann.delete("/me").status() == 403
    expect ann.call("DELETE", "/me", `{"password":"ann password"}`).status() == 204
  })
}

test "logging out ends a session, and logging in again finds the same batches" with scenarios {
  with_server(() => {
    ann = sign_up("ann")
    expect upload(ann, two_ends, four_parts).status() == 201
    listed = ann.get("/batches").body
    expect ann.post("/logout", "").status() == 204 and ann.get("/batches").status() == 401
    expect log_in("ann").get("/batches").body == listed
  })
}

test "anyone may ask whether the server is up" with scenarios {
  with_server(() => { expect anonymous().get("/healthz").status() == 200 })
}
