// These tests run the real server on a simulated network, disk and clock.
import multipart
import server/access_test { Customer }
import server/request_search
import server/scenarios { Reply, TestClient, anonymous, as_user, day, kill, start, wait }

fn with_server(scenario: fn()) { scenarios.run(main, scenario) }

fn sign_up(name: Str) -> TestClient {
  as_user(name).with_login(anonymous().post("/join", "name={name}&password={name}+password", :form))
}

fn log_in(name: Str) -> TestClient {
  as_user(name)
    .with_login(anonymous().post("/login", "name={name}&password={name}+password", :form))
}

fn send(client: TestClient, form: multipart.EncodedForm) -> Reply {
  client.with_header("content-type", form.content_type)
    .call_with_bytes("POST", "/batches", form.body)
}

fn form_of(name: Str) -> multipart.EncodedForm { multipart.encode([:field("name", name)]) }

test "a batch is saved once for each idempotency key, even across a crash" with scenarios {
  with_server(() => {
    (ann, form) = (sign_up("ann").with_header("idempotency-key", "k"), form_of("filter"))
    first = send(ann, form)
    expect first.status() == 201 and first.text_at("name") == "filter"

    kill()
    start([])
    expect send(ann, form).text_at("error") == "already_done"
    expect send(anonymous(), form).status() == 401
  })
}

// The tests that take this find each route by themselves.
fn set_up_customer(name: Str) -> Customer {
  (owner, spare) = (sign_up(name), log_in(name))
  expect send(owner, form_of("{name}'s filter")).status() == 201
  Customer { people: [owner], leavers: [(spare, spare.new_request("POST", "/logout", ""))] }
}

test "each route keeps customers apart" with scenarios {
  set_time_limit(5m)
  access_test.run(with_server, set_up_customer)
}

// This sends thousands of generated requests, and fails if one breaks a rule in state.stet, causes
// a panic or gets a 500.
test "no sequence of requests breaks a rule" (seed: request_search.Seed) with scenarios {
  request_search.run(with_server, seed, set_up_customer)
}

test "an old session needs the password to delete the account" with scenarios {
  with_server(() => {
    ann = sign_up("ann")
    wait(day)
    expect ann.delete("/me").status() == 403
    expect ann.call("DELETE", "/me", `{"password":"ann password"}`).status() == 204
  })
}
