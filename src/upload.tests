import ./forms { Field }
import ./samples { matched_1nf }

const good_fields: List<Field> = [
  ("c1_nominal", "1nF"),
  ("tolerance", "5%"),
  ("ratio_min", "0.99"),
  ("ratio_max", " 1.01 "),
]

// Reads a good form, with these fields put in.
fn upload_with(changes: [Field], file: Str? = "1,1000", more_files: [Field] = []) -> Upload {
  encoded = forms.encode(good_fields + changes, file, more_files)
  Upload.from_form(multipart.read_with_files(encoded.content_type, encoded.body))
}

// The status and the field of the refusal.
fn refusal(changes: [Field], file: Str? = "1,1000", more_files: [Field] = []) -> Text {
  _ = upload_with(changes, file, more_files) catch e { return "{e.status} {error.field_of(e)}" }
  "accepted"
}

test "C2 has C1's nominal value, unless it's given" {
  expect upload_with([]).design == matched_1nf
  expect upload_with([("c2_nominal", "")]).design == matched_1nf
  expect upload_with([("c2_nominal", "470")]).design == Design { ..matched_1nf, c2_nominal: 470 }
}

test "any design is read from the form as it was written" (design: Design) {
  band: List<Field> = match design.band {
    :between(low, high) => [
      ("ratio_min", "{low}".without_trailing_zeros()),
      ("ratio_max", "{high}"),
    ]
    :within(reach) => as_percentage("{reach}".without_trailing_zeros())
  }

  upload = upload_with(
    band + [
      ("c1_nominal", "{design.c1_nominal}"),
      ("c2_nominal", "{design.c2_nominal}"),
      ("tolerance", "{design.tolerance}".without_trailing_zeros()),
    ]
  )
  expect upload.design == design
}

// Puts this in place of the band's ends.
fn as_percentage(text: Str) -> List<Field> {
  [("ratio_min", ""), ("ratio_max", " "), ("ratio_tolerance", text)]
}

test "ratio_tolerance is written as tolerance is, and a blank one is missing" {
  expect upload_with(as_percentage(each("2.5", " 2.50 ", "2.5%"))).design.band == :within(2.5)
  expect refusal(as_percentage(each("0", "99.99"))) == "accepted"
  expect refusal(as_percentage(each("100", "-1", "0.125", "one", "%"))) == "400 ratio_tolerance"
  expect refusal(as_percentage(" ")) == "400 ratio_min"
  expect upload_with([("ratio_tolerance", " ")]).design == upload_with([]).design
}

test "ratio_tolerance is refused with either end, even a bad one" {
  end: Field = (each("ratio_min", "ratio_max"), each("1", "high"))
  expect refusal(as_percentage("1") + [end]) == "400 ratio_tolerance"
}

test "ratio_tolerance is refused if an end of its band isn't from 0.000001 to 1,000,000" {
  nominals: List<Field> = each(
    [("c1_nominal", "1uF"), ("c2_nominal", "1pF")],
    [("c1_nominal", "1pF"), ("c2_nominal", "1uF")],
  )
  expect refusal(nominals + as_percentage("0")) == "accepted"
  expect refusal(nominals + as_percentage("0.01")) == "400 ratio_tolerance"
}

test "the name and the target Q are optional" {
  expect upload_with([]) is Upload { name: "", target_q: none, .. }
  upload = upload_with([("name", "SEM"), ("target_q", "0.707")])
  expect upload.name == "SEM" and upload.target_q == 0.707
}

test "from 1 to 2,500 stages may be wanted, and a blank asks for the most" {
  count = each(1, 2500)
  expect upload_with([("stages_wanted", "{count}")]).stages_wanted == count
  expect upload_with([("stages_wanted", " ")]).stages_wanted is none
}

test "a missing or bad field is refused by name" {
  (field, value) = each(
    ("c1_nominal", ""),
    ("c1_nominal", "0"),
    ("c1_nominal", "100.05"),
    ("c2_nominal", "0"),
    ("tolerance", ""),
    ("tolerance", "100"),
    ("ratio_min", ""),
    ("ratio_min", "0"),
    ("ratio_max", "0.98"),
    ("ratio_max", "1.0100001"),
    ("target_q", "high"),
    ("stages_wanted", "0"),
    ("stages_wanted", "2501"),
    ("stages_wanted", "1.5"),
    ("stages_wanted", "four"),
    ("stages_wanted", "-1"),
    ("stages_wanted", "99999999999999999999"),
    ("c2_nomnal", "470"),
    ("measurements", "1,1000"),
  )
  expect refusal([(field, value)]) == "400 {field}"
}

test "a name has at most 200 characters" {
  expect refusal([("name", "\u{e9}".repeat(200))]) == "accepted"
  expect refusal([("name", "e".repeat(201))]) == "400 name"
}

test "a form needs one file, with 1 to 5,000 parts" {
  expect refusal([], none) == "400 measurements"
  expect refusal([], "part,value\n") == "400 measurements"
  expect refusal([], more_files: [("more", "2,1000")]) == "400 more"
  expect refusal([], more_files: [("measurements", "1,1000")]).starts_with("400")
  expect refusal([], "1,1\n".repeat(5001)) == "413 measurements"
}

test "with from_batch, the file may be missing, blank or empty" {
  source: Field = ("from_batch", " a1 ")
  expect upload_with([source], none).from_batch == "a1"
  expect upload_with([source, ("measurements", "")], none).readings.is_empty()
  expect upload_with([source], "").readings.is_empty()
  expect refusal([source, ("measurements", "1,1000")], none) == "400 measurements"
  expect refusal([("from_batch", "")], none) == "400 measurements"
}

test "any kind of space may be around a nominal value and before its unit, but not in its digits" {
  (field, space) = (each("c1_nominal", "c2_nominal"), each(" ", "\u{a0}", "\u{2009}", "\u{202f}"))
  plain = upload_with([(field, "22nF")]).design
  spaced = each("~22nF", "22~nF", "22nF~", "~ 22000 ~").replace("~", space)
  expect upload_with([(field, spaced)]).design == plain
  expect refusal([(field, "22{space}000")]) == "400 {field}"
  expect upload_with([("c2_nominal", space)]).design == upload_with([]).design
  expect refusal([("c1_nominal", space)]) == "400 c1_nominal"
}
