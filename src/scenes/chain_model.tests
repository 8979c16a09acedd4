// Compares drawn chains with a plain model, which uses none of the server's own code.
import random
import server/scenarios { Reply, TestClient, kill, start }
import ../main { with_server }
import ./builder { from_batch, is_refused_for, path_of, sign_up, two_ends, upload, wanting }

// A plain model of a chain's last batch. A piece is a line or a carried part, in picofarads.
data Piece { number: Int, value: Int?, line: Int, carried: Bool }
data Link { made: Reply, spare: List<Piece>, used: List<Int> }

// The reason to set this piece aside at a tolerance of 5% from `nominal`, or "" if there is none.
fn reason_for(piece: Piece, pieces: [Piece], used: [Int], nominal: Int) -> Text {
  value = piece.value else return "unreadable_value"
  if used.has(piece.number) { return "already_used" }
  if pieces.count(other => other.number == piece.number) > 1 { return "repeated_number" }
  if (value - nominal).abs() * 20 > nominal { "out_of_tolerance" } else { "" }
}

fn piece_at(made: Reply, path: Str) -> Piece {
  shown = made.json_at(path)
  Piece {
    number: made.int_at("{path}.part"),
    value: if shown.contains("value_pf") {
      made.json_at("{path}.value_pf").trim_suffix(".0").to_int()
    } else {
      none
    },
    line: made.int_at("{path}.line"),
    carried: shown.contains(`"carried":true`),
  }
}

fn pieces_in(made: Reply, list: Str, field: Str = "") -> List<Piece> {
  List.filled_by(made.int_at("{list}.size"), at => piece_at(made, "{list}.{at}{field}"))
}

// Uploads a few lines whose numbers often clash with the chain's, and checks where each part goes.
fn extend_chain(ann: TestClient, last: Link?, edit rng: random.Rng) -> Link {
  lines = List.filled_by(1 + rng.below(8), at => {
    value: Int? = if rng.below(10) == 0 { none } else { 9_400 + 100 * rng.below(14) }
    Piece { number: rng.below(30), value, line: at + 1, carried: false }
  })

  nominal = 9_800 + 400 * rng.below(2)
  var fields = two_ends + [("c1_nominal", "{nominal}")]
  var pieces = copy lines
  var used = List<Int>()
  if rng.below(2) == 0 { fields.push(wanting(1)) }
  if last is some(link) {
    fields.push(from_batch(link.made))
    (pieces, used) = (link.spare + lines, link.used)
  }

  file = lines.map(it => "{it.number},{it.value.map(pf => "{pf}") else "OL"}").join("\n")
  made = upload(ann, fields, file)
  reason = Map.of(pieces, piece => (piece, reason_for(piece, pieces, used, nominal)))
  (good, bad) =
    (pieces.filter(it => reason.get(it) == ""), pieces.filter(it => reason.get(it) != ""))
  expect pieces_in(made, "set_aside") == bad
  for at, piece in bad {
    expect reason.get(piece) == made.text_at("set_aside.{at}.reason")
  }

  staged = pieces_in(made, "stages", ".c1") + pieces_in(made, "stages", ".c2")
  leftovers = good.filter(piece => not staged.has(piece))
  expect pieces_in(made, "leftovers") == leftovers and staged.size + leftovers.size == good.size
  used += staged.map(piece => piece.number)
  expect Set.of(used).size == used.size

  spare = leftovers + bad.filter(piece => reason.get(piece) == "out_of_tolerance")
  Link {
    made,
    spare: spare.map(it => Piece { ..it, carried: true }).sorted_by(it => it.number),
    used,
  }
}

test "a chain that grows and shrinks uses no part twice, and loses none" (seed: u64)
    with scenarios {
  set_time_limit(2m)
  with_server(() => {
    ann = sign_up("ann")
    var rng = random.new(seed), chain = List<Link>()
    for _ in 0..12 {
      match rng.below(6) {
        0 => if chain.pop() is some(last) { expect ann.delete(path_of(last.made)).status() == 204 }
        1 => {
          kill()
          start([])
        }
        else => chain.push(extend_chain(ann, chain.last(), edit rng))
      }
    }

    for at, link in chain {
      expect ann.get(path_of(link.made)).body == link.made.body
      if at > 0 {
        expect is_refused_for(ann.delete(path_of(chain[at - 1].made)), link.made)
      }
    }

    expect ann.delete("/me").status() == 204
    expect sign_up("ann").get("/batches").int_at("batches.size") == 0
  })
}
