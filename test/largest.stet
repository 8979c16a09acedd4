// Runs the largest bags through the built server, and reads one back after a kill. The program's
// path is in PROGRAM, a free port in PORT, and its address in URL.
import csv
import exec
import json { Json }
import multipart
import settings
import web

data Login is Json { name: Text, password: Text }
data Joined is Json { token: Text }
data Created is Json { id: Text, stages: List<Stage> }
data Stage { c1: Part, c2: Part }
data Part { part: Int, carried: Bool = false }

const part_count = 5_000

// Starts the server, and waits until it says that it's ready.
fn start() -> exec.Child {
  program = settings.program("PROGRAM") else panic("PROGRAM isn't set")
  options = exec.Start { output: :pipe, error: :inherit, overrides: exec.any_environment() }
  :started(server) = exec.start(program, options) else panic("the server didn't start")
  if Exec.stream(server, :output)?.next() is none { panic("the server didn't start") }
  server
}

// Every part has a partner: 100 pF with 140, and 120 with 150. Pairing from the smallest up puts
// 100 with 120 instead, so the search has to undo 1,250 pairs.
fn hard_bag() -> Text {
  values = [100, 120, 140, 150]
  List.filled_by(part_count, i => "{i + 1},{values[i % 4]}\n").join("")
}

// The same, but no two values are equal, so there are millions of errors to search among.
fn spread_bag() -> Text {
  values = [100_000, 120_000, 140_000, 150_000]
  List.filled_by(part_count, i => "{i + 1},{values[i % 4] + i / 4}\n").join("")
}

fn upload(api: web.Client, parts: [multipart.Part]) -> Created {
  form = multipart.encode(parts)
  json.decode<Created>(api.post("/batches", :bytes(form.content_type, form.body)).body)
}

fn upload_hard_bag(api: web.Client) -> Created {
  bag = hard_bag()
  upload(api, [
    :field("c1_nominal", "125"),
    :field("tolerance", "20"),
    :field("ratio_min", "1.2"),
    :field("ratio_max", "1.4"),
    :file("measurements", "bag.csv", "text/csv", bag),
  ])
}

// Takes the closest two stages of a full bag, and then all the rest in a second batch.
fn check_chain(api: web.Client) {
  bag = spread_bag()
  design: List<multipart.Part> = [
    :field("c1_nominal", "125nF"),
    :field("tolerance", "25"),
    :field("ratio_min", "1.15"),
    :field("ratio_max", "1.45"),
  ]

  first = upload(
    api,
    design + [:field("stages_wanted", "2"), :file("measurements", "bag.csv", "text/csv", bag)],
  )
  rest = upload(api, design + [:field("stages_wanted", "2500"), :field("from_batch", first.id)])
  if first.stages.size != 2 or not rest.stages.all(it => it.c1.carried and it.c2.carried) {
    panic("the spare parts weren't carried")
  }

  stages = first.stages + rest.stages
  numbers = stages.map(it => it.c1.part) + stages.map(it => it.c2.part)
  if numbers.size != part_count or Set.of(numbers).size != part_count {
    panic("the chain's stages don't have each part once")
  }
}

// Values of up to a farad and the widest percentage, so any two parts make a stage, and comparing
// their errors takes over 128 bits.
fn check_widest_percentage(api: web.Client) {
  bag = List.filled_by(part_count, i => "{i + 1},{1_000_000 - 99 * i}uF\n").join("")
  made = upload(api, [
    :field("c1_nominal", "1000000uF"),
    :field("tolerance", "50"),
    :field("ratio_tolerance", "99.99"),
    :field("stages_wanted", "2500"),
    :file("measurements", "bag.csv", "text/csv", bag),
  ])

  if made.stages.size != part_count / 2 or made.stages.any(it => it.c1.part != it.c2.part + 1) {
    panic("each part isn't with its neighbor")
  }
}

fn stage_count(api: web.Client, file: Str) -> Int {
  upload(api, [
    :field("c1_nominal", "10nF"),
    :field("tolerance", "5"),
    :field("ratio_tolerance", "1"),
    :file("measurements", "bag.csv", "text/csv", file),
  ]).stages.size
}

// Nearly 1 MiB of lines with 100 cells each, and then of single lines with far more.
fn check_widest_lines(api: web.Client) {
  padding = `, ""`.repeat(28) + ",".repeat(70)
  bag = List.filled_by(part_count, i => "{i + 1}, \"10\u{a0}nF\"{padding}\n").join("")
  if stage_count(api, bag) != part_count / 2 { panic("a wide line wasn't read") }

  for cell in [",", `,""`, ",\u{a0}"] {
    file = "1,10nF\n2,10nF" + cell.repeat(1_000_000 / cell.size)
    if stage_count(api, file) > 0 { panic("a line of over 100 cells was read") }
  }
}

fn main() {
  url = settings.url("URL") else panic("URL isn't set")

  // A development build can take over 10 s, the default, for the spread bag on a busy machine.
  var api = web.Client { site: web.site(url), timeout: 60s }, server = start()
  login = Login { name: "ann", password: "a long password" }
  token = api.post_json<Joined>("/join", json.encode(login)).token
  api.auth = web.bearer_from_secret(copy token, url)
  id = upload_hard_bag(api).id

  _ = exec.stop(server, :kill, 0s)
  server = start()
  rows = csv.rows(api.get("/batches/{id}/sheet.csv").body.utf8_lossy(), ',')[1..]
  if rows.size != part_count or Set.of(rows.map(row => row[3])).size != part_count {
    panic("the sheet doesn't have each part once")
  }

  for stage in rows.chunks(2) {
    if (stage[0][4][..], stage[1][4][..]) is not ("140.0", "100.0") | ("150.0", "120.0") {
      panic("a stage has the wrong parts")
    }
  }

  if not rows.all(row => row[0] == "assigned") { panic("a stage wasn't built") }
  check_chain(api)
  check_widest_percentage(api)
  check_widest_lines(api)
  if exec.stop(server, :term, 10s) is not :exited(0) { panic("the server didn't stop cleanly") }
}
