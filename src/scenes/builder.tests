// What a builder sends to the server and reads from its replies, for src/main.tests and the tests
// in this folder.
import csv
import multipart
import server/scenarios { Reply, TestClient, anonymous, as_user }
import ../forms { Field }

pub fn sign_up(name: Str) -> TestClient {
  as_user(name).with_login(anonymous().post("/join", "name={name}&password={name}+password", :form))
}

pub fn log_in(name: Str) -> TestClient {
  as_user(name)
    .with_login(anonymous().post("/login", "name={name}&password={name}+password", :form))
}

// `fields` is usually one of the forms below, with a test's changes added to its end.
pub fn upload(client: TestClient, fields: [Field], file: Str? = none) -> Reply {
  send(client, forms.encode(fields, file))
}

// For a test that has to send the very same bytes again.
pub fn send(client: TestClient, form: multipart.EncodedForm) -> Reply {
  client.with_header("content-type", form.content_type)
    .call_with_bytes("POST", "/batches", form.body)
}

// Forms, which are all for parts of 10 nF and 5%.

pub const no_band: List<Field> = [("c1_nominal", "10nF"), ("tolerance", "5")]
pub const two_ends: List<Field> = no_band + [("ratio_min", "0.99"), ("ratio_max", "1.01")]

pub fn matched_to(percent: Str) -> List<Field> { no_band + [("ratio_tolerance", percent)] }

pub fn labeled(name: Str) -> List<Field> { two_ends + [("name", name), ("target_q", "0.707")] }

pub fn drawing_on(source: Reply) -> List<Field> { two_ends + [from_batch(source)] }

// Changes to a form.

pub fn nominals(c1: Str, c2: Str) -> List<Field> { [("c1_nominal", c1), ("c2_nominal", c2)] }

pub fn wanting(count: Int) -> Field { ("stages_wanted", "{count}") }

pub fn from_batch(source: Reply) -> Field { ("from_batch", source.text_at("id")) }

// Files.

pub const four_parts = "1,10000\n2,10060\n3,10070\n4,10130"

pub const seven_parts =
  "part,value\n1,10.05nF\n2,9.70nF\n3,10.01nF\n4,11.2nF\n5,OL\n6,10.40nF\n7,9.75nF\n"

pub const nine_parts = "1,9700\n2,9750\n3,10000\n4,10010\n5,10200\n6,10220\n7,10490\n8,11000\n9,OL"

// Replies. `made` is the reply to an upload.

pub fn path_of(made: Reply) -> Text { "/batches/{made.text_at("id")}" }

pub fn sheet_of(client: TestClient, made: Reply) -> List<Text> {
  csv.rows(client.get("{path_of(made)}/sheet.csv").body, ',').map(row => row.join(","))
}

// One field of each item in one of a reply's lists.
pub fn column(reply: Reply, list: Str, field: Str) -> Text {
  List.filled_by(reply.int_at("{list}.size"), at => reply.json_at("{list}.{at}.{field}")).join(" ")
}

// Each stage as the numbers of its C1 and its C2.
pub fn pairs(made: Reply) -> List<(Int, Int)> {
  List.filled_by(made.int_at("stages.size"), at => {
    (made.int_at("stages.{at}.c1.part"), made.int_at("stages.{at}.c2.part"))
  })
}

pub fn is_bad_field(reply: Reply, field: Str) -> Bool {
  reply.status() == 400 and reply.text_at("field") == field
}

// Whether the reply refuses a request because the batch `later` draws on the one that it's about.
pub fn is_refused_for(reply: Reply, later: Reply) -> Bool {
  reply.status() == 409 and reply.text_at("message").contains(later.text_at("id"))
}
