// Uploads that are refused for their fields, their file or their number of parts.
import server/scenarios
import ../forms { Field }
import ../main { with_server }
import ./builder {
  column, drawing_on, four_parts, from_batch, is_bad_field, is_refused_for, labeled, matched_to,
  nine_parts, no_band, nominals, pairs, sign_up, two_ends, upload, wanting,
}

test "a bad upload is refused, and says why" with scenarios {
  with_server(() => {
    ann = sign_up("ann")
    expect is_bad_field(upload(ann, labeled("filter"), ""), "measurements")
    expect upload(ann, labeled("filter"), "1,1\n".repeat(5001)).status() == 413
    expect upload(ann, labeled("filter"), "1".repeat(1 << 20)).status() == 413
    expect ann.post("/batches", "\{}").status() == 415
    expect ann.get("/batches").int_at("batches.size") == 0
  })
}

test "a stages_wanted that isn't a whole number from 1 to 2,500 is refused" with scenarios {
  with_server(() => {
    wanted: Field = ("stages_wanted", each("0", "2501", "1.5", "four"))
    expect is_bad_field(upload(sign_up("ann"), two_ends + [wanted], nine_parts), "stages_wanted")
  })
}

test "a bad percentage, two bands or no band is refused, and nothing is saved" with scenarios {
  with_server(() => {
    ann = sign_up("ann")
    for percent in ["100", "-1", "0.125", "one"] {
      expect is_bad_field(upload(ann, matched_to(percent), nine_parts), "ratio_tolerance")
    }

    both: List<Field> = [("ratio_min", "0.99"), ("ratio_max", "1.01")]
    for ends in [both[..1], both[1..], both[..]] {
      expect is_bad_field(upload(ann, matched_to("1") + ends, nine_parts), "ratio_tolerance")
    }

    expect is_bad_field(upload(ann, no_band, nine_parts), "ratio_min")
    expect ann.get("/batches").int_at("batches.size") == 0
  })
}

test "a percentage's band may reach 1,000,000, and no further" with scenarios {
  with_server(() => {
    (ann, design) = (sign_up("ann"), nominals("1uF", "1pF"))
    expect is_bad_field(upload(ann, matched_to("1") + design, "1,1uF\n2,1"), "ratio_tolerance")
    made = upload(ann, matched_to("0") + design, "1,1uF\n2,1")
    expect pairs(made) == [(1, 2)] and column(made, "stages", "ratio") == "1000000.000000"
  })
}

test "carried parts and the file's together number from 1 to 5,000" with scenarios {
  set_time_limit(2m)
  with_server(() => {
    ann = sign_up("ann")
    used_up = upload(ann, two_ends + [wanting(2)], four_parts)
    expect upload(ann, drawing_on(used_up)).status() == 400
    expect upload(ann, drawing_on(used_up), "part,value").status() == 400

    one_left = upload(ann, drawing_on(used_up), "5,10000")
    expect upload(ann, drawing_on(one_left), "?\n".repeat(5000)).status() == 413
    full = upload(ann, drawing_on(one_left), "?\n".repeat(4999))
    expect full.status() == 201 and upload(ann, drawing_on(full), "").int_at("leftovers.size") == 1
  })
}

test "stages_wanted is digits alone, and a no-break space spoils a tolerance" with scenarios {
  with_server(() => {
    (ann, file) = (sign_up("ann"), "1,10000\n2,10010")
    made = upload(ann, matched_to("1") + [("stages_wanted", "04")], file)
    expect made.int_at("stages_wanted") == 4 and pairs(made) == [(1, 2)]

    bad: Field = each(("stages_wanted", "4.0"), ("stages_wanted", "+4"), ("tolerance", "5\u{a0}"))
    expect is_bad_field(upload(ann, matched_to("1") + [bad], file), bad.0)
  })
}

test "too many parts in all are refused before a batch that's already drawn on" with scenarios {
  set_time_limit(2m)
  with_server(() => {
    ann = sign_up("ann")
    a = upload(ann, matched_to("1") + [wanting(1)], "1,10000\n2,10010\n3,10400\n4,10410")
    expect pairs(a) == [(3, 4)]
    fields = matched_to("1") + [from_batch(a)]
    b = upload(ann, fields)

    over = upload(ann, fields, "?\n".repeat(4999))
    expect over.status() == 413
    expect over.text_at("message")
      == "measurements: may have at most 5000 parts, with those carried"
    expect is_refused_for(upload(ann, fields, "?\n".repeat(4998)), b)
  })
}

test "a bad field or file is refused before an unknown batch" with scenarios {
  with_server(() => {
    (ann, fields) = (sign_up("ann"), matched_to("1") + [("from_batch", "nothing")])
    expect upload(ann, fields).status() == 404
    expect is_bad_field(upload(ann, fields + [("tolerance", "100")]), "tolerance")

    over = upload(ann, fields, "?\n".repeat(5001))
    expect over.status() == 413
    expect over.text_at("message") == "measurements: may have at most 5000 parts"
  })
}
