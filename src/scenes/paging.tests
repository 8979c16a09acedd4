// The list of batches, and its pages.
import server/scenarios
import ../main { with_server }
import ./builder {
  column, is_bad_field, labeled, matched_to, path_of, seven_parts, sign_up, upload,
}

test "batches are listed in pages, newest first" with scenarios {
  with_server(() => {
    ann = sign_up("ann")
    for name in ["a", "b", "c"] {
      expect upload(ann, labeled(name), seven_parts).status() == 201
    }

    first = ann.get("/batches?limit=2")
    expect first.text_at("batches.0.name") == "c" and first.text_at("batches.1.name") == "b"
    counts = ["stage", "leftover", "set_aside"].map(bin => first.int_at("batches.0.{bin}_count"))
    expect counts[0] == 2 and counts[1] == 1 and counts[2] == 2

    last = ann.get("/batches?limit=2&from={first.text_at("next")}")
    expect last.text_at("batches.0.name") == "a" and last.json_at("next") == "null"
  })
}

test "a `next` outlasts its batch, and sending back the last page's null is refused"
    with scenarios {
  with_server(() => {
    ann = sign_up("ann")
    made = ["a", "b", "c"].map(name => upload(ann, labeled(name), seven_parts))
    first = ann.get("/batches?limit=2")
    expect column(first, "batches", "name") == `"c" "b"`
    for blank in ["", "%20"] {
      expect ann.get("/batches?limit=2&from={blank}").body == first.body
    }

    expect ann.delete(path_of(made[1])).status() == 204
    last = ann.get("/batches?limit=2&from={first.text_at("next")}")
    expect column(last, "batches", "name") == `"a"` and last.json_at("next") == "null"
    for bad in ["null", "zz"] { expect is_bad_field(ann.get("/batches?from={bad}"), "from") }
  })
}

type Slip = other_text(Text) | cut_short(u8) | added_to(Text) | in_quotes | batch_id

test "a `from` that isn't a whole `next` is refused, and never starts the list again" (slip: Slip)
    with scenarios {
  with_server(() => {
    ann = sign_up("ann")
    made = ["a", "b"].map(name => upload(ann, labeled(name), "1,10nF"))
    next = ann.get("/batches?limit=1").text_at("next")
    sent = match slip {
      :other_text(text) => text + "x"
      :cut_short(size) => Text(next.first_bytes(1 + size % (next.size - 1)))
      :added_to(text) => next + text + "A"
      :in_quotes => "\"{next}\""
      :batch_id => made[1].text_at("id")
    }

    expect is_bad_field(ann.get("/batches?from={sent.percent_encode()}"), "from")
    expect column(ann.get("/batches?from={next}"), "batches", "name") == `"a"`
  })
}

test "a page has 50 batches, unless `limit` asks for 1 to 100" with scenarios {
  with_server(() => {
    ann = sign_up("ann")
    ids = List.filled_by(51, _ => upload(ann, matched_to("1"), "1,10nF").json_at("id"))
    newest_first = ids.reversed()
    first = ann.get("/batches")
    expect column(first, "batches", "id") == newest_first[..50].join(" ")
    expect column(ann.get("/batches?from={first.text_at("next")}"), "batches", "id") == ids[0]
    expect column(ann.get("/batches?limit=100"), "batches", "id") == newest_first.join(" ")
    for limit in [0, 101] {
      expect is_bad_field(ann.get("/batches?limit={limit}"), "limit")
    }
  })
}

test "another builder's `next` gives my first page" with scenarios {
  with_server(() => {
    (ann, bo) = (sign_up("ann"), sign_up("bo"))
    for name in ["a", "b", "c"] {
      expect upload(ann, labeled(name), "1,10nF").status() == 201
      expect upload(bo, labeled(name), "1,10nF").status() == 201
    }

    page = ann.get("/batches?limit=2&from={bo.get("/batches?limit=2").text_at("next")}")
    expect column(page, "batches", "name") == `"c" "b"`
    expect page.body == ann.get("/batches?limit=2").body
  })
}
