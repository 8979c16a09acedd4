// Runs the largest bag through the built server, and reads it back after a kill. The program's path
// is in PROGRAM, a free port in PORT, and its address in URL.
import csv
import exec
import json { Json }
import multipart
import settings
import web

data Login is Json { name: Text, password: Text }
data Joined is Json { token: Text }
data Created is Json { id: Text }

const part_count = 5_000

// Starts the server, and waits until it says that it's ready.
fn start() -> exec.Child {
  program = settings.program("PROGRAM") else panic("PROGRAM isn't set")
  options = exec.Start { output: :pipe, error: :inherit, overrides: exec.any_environment() }
  :started(server) = exec.start(program, options) else panic("the server didn't start")
  if Exec.stream(server, :output)?.next() is none { panic("the server didn't start") }
  server
}

// Every part has a partner: 100 pF with 140, and 120 with 150. Pairing from the smallest up puts
// 100 with 120 instead, so the search has to undo 1,250 pairs.
fn hard_bag() -> Text {
  values = [100, 120, 140, 150]
  List.filled_by(part_count, i => "{i + 1},{values[i % 4]}\n").join("")
}

fn upload(api: web.Client) -> Created {
  bag = hard_bag()
  form = multipart.encode([
    :field("c1_nominal", "125"),
    :field("tolerance", "20"),
    :field("ratio_min", "1.2"),
    :field("ratio_max", "1.4"),
    :file("measurements", "bag.csv", "text/csv", bag),
  ])

  json.decode<Created>(api.post("/batches", :bytes(form.content_type, form.body)).body)
}

fn main() {
  url = settings.url("URL") else panic("URL isn't set")
  var api = web.Client { site: web.site(url) }, server = start()
  login = Login { name: "ann", password: "a long password" }
  token = api.post_json<Joined>("/join", json.encode(login)).token
  api.auth = web.bearer_from_secret(copy token, url)
  id = upload(api).id

  _ = exec.stop(server, :kill, 0s)
  server = start()
  rows = csv.rows(api.get("/batches/{id}/sheet.csv").body.utf8_lossy(), ',')[1..]
  if rows.size != part_count or Set.of(rows.map(row => row[3])).size != part_count {
    panic("the sheet doesn't have each part once")
  }

  for stage in rows.chunks(2) {
    if (stage[0][4][..], stage[1][4][..]) is not ("140.0", "100.0") | ("150.0", "120.0") {
      panic("a stage has the wrong parts")
    }
  }

  if not rows.all(row => row[0] == "assigned") { panic("a stage wasn't built") }
  if exec.stop(server, :term, 10s) is not :exited(0) { panic("the server didn't stop cleanly") }
}
