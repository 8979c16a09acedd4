// Reads the upload form, which has a design and a file of measurements, and says which uploads are
// refused for what they hold.
import error
import multipart
import ./design { Band, Design }
import ./measurements { Reading, are_readings_of, lines_in, max_parts }
import ./pairing { StageCount }
import ./units { Capacitance, Percent, Ratio }

pub type BatchName = Text where it.char_count() <= 200

pub data Upload {
  name: BatchName,
  target_q: Ratio?,
  design: Design,
  stages_wanted: StageCount?,
  from_batch: Text?,
  readings: List<Reading>,
}

const file_field = "measurements"

const text_fields: List<Text> = [
  "name", "target_q", "c1_nominal", "c2_nominal", "tolerance", "ratio_min", "ratio_max",
  "ratio_tolerance", "stages_wanted", "from_batch",
]

// Fails with a 400 that names the field at fault, or with 413 if the file has too many parts.
pub fn Upload.from_form(form: multipart.Form) -> Upload {
  claim if succeeds {
    if form.file(file_field) is some(file) {
      are_readings_of(result.readings, lines_in(file.content))
    } else {
      result.from_batch is not none and result.readings.is_empty()
    }
  }

  fields = form.fields
  from_batch = optional(fields, "from_batch").map(id => Text(id))
  refuse_unknown_fields(form)
  name = BatchName.of(optional(fields, "name") else "")
  Upload {
    name: error.check_field("name", name, "must have at most 200 characters"),
    target_q: if optional(fields, "target_q") is none { none } else { ratio(fields, "target_q") },
    design: read_design(fields),
    stages_wanted: read_stages_wanted(fields),
    from_batch,
    readings: read_measurements(form),
  }
}

// A batch has from 1 to `max_parts` parts, and that takes two checks. This one is of the file
// alone, so that a bad file is refused before `from_batch` is looked up. How many parts are carried
// is only known after that, so `with_carried` checks the total.
fn read_measurements(form: multipart.Form) -> List<Reading> {
  file = form.file(file_field) else {
    if needs_file(form) { fail invalid(file_field, "is needed") }
    return []
  }

  readings = measurements.read_file(file.content) catch _ {
    fail too_large("may have at most {max_parts} parts")
  }

  if readings.is_empty() and needs_file(form) { fail invalid(file_field, "has no parts") }
  readings
}

// All of the batch's readings. Fails with 400 if there are none, and with 413 if there are too
// many.
pub fn Upload.with_carried(self, carried: [Reading]) -> List<Reading> {
  claim succeeds == (1 <= carried.size + @readings.size <= 5_000)
  claim if succeeds { result == carried + @readings }

  count = carried.size + @readings.size
  if count < 1 {
    fail invalid(file_field, "needs a part, since from_batch has none to carry")
  }

  if count > max_parts {
    fail too_large("may have at most {max_parts} parts, with those carried")
  }

  carried + @readings
}

// An upload that draws on a batch may get all of its parts from there.
fn needs_file(form: multipart.Form) -> Bool { optional(form.fields, "from_batch") is none }

// Otherwise a misspelled c2_nominal would give another design, and a second file would be lost.
fn refuse_unknown_fields(form: multipart.Form) {
  for (name, value) in form.fields.all {
    if name == file_field {
      if needs_file(form) or unless_blank(value) is not none {
        fail invalid(name, "must be sent as a file")
      }
    } else if not text_fields.has(name) {
      fail invalid(name, "isn't a field of this form")
    }
  }

  for file in form.files {
    name = file.header.field_name
    if name != file_field { fail invalid(name, "can't be a file") }
  }
}

fn read_design(fields: multipart.Fields) -> Design {
  c1_nominal = nominal(fields, "c1_nominal") else fail invalid("c1_nominal", "is needed")
  c2_nominal = nominal(fields, "c2_nominal") else c1_nominal
  tolerance = percent(fields, "tolerance")
  Design { c1_nominal, c2_nominal, tolerance, band: read_band(fields, c1_nominal, c2_nominal) }
}

fn read_band(fields: multipart.Fields, c1_nominal: Capacitance, c2_nominal: Capacitance) -> Band {
  if optional(fields, "ratio_tolerance") is none {
    (low, high) = (ratio(fields, "ratio_min"), ratio(fields, "ratio_max"))
    if high < low { fail invalid("ratio_max", "can't be less than ratio_min") }
    return :between(low, high)
  }

  if optional(fields, "ratio_min") is not none or optional(fields, "ratio_max") is not none {
    fail invalid("ratio_tolerance", "can't be sent with ratio_min or ratio_max")
  }

  band = Band.within(percent(fields, "ratio_tolerance"))
  if not band.is_valid(c1_nominal, c2_nominal) {
    fail invalid("ratio_tolerance", "must give a band whose ends are from 0.000001 to 1000000")
  }

  band
}

fn read_stages_wanted(fields: multipart.Fields) -> StageCount? {
  text = try optional(fields, "stages_wanted")
  if text.parse_digits(10) is some(number) and StageCount.of(number) is some(count) { return count }
  fail invalid("stages_wanted", "must be a whole number from 1 to 2500")
}

// Returns none if the field is missing or blank.
fn nominal(fields: multipart.Fields, name: Str) -> Capacitance? {
  spaced = units.with_plain_spaces(try fields.get(name))
  text = try unless_blank(spaced)
  if units.read_capacitance(text) is some(value) and value > 0 { return value }
  fail invalid(
    name,
    "must be a capacitance such as 10nF, in whole tenths of a picofarad and above 0",
  )
}

fn percent(fields: multipart.Fields, name: Str) -> Percent {
  units.read_percent(required(fields, name))
    else fail invalid(name, "must be a percentage from 0 to 99.99, with at most 2 decimal places")
}

fn ratio(fields: multipart.Fields, name: Str) -> Ratio {
  units.read_ratio(required(fields, name))
    else fail invalid(name, "must be from 0.000001 to 1000000, with at most 6 decimal places")
}

fn required(fields: multipart.Fields, name: Str) -> Str {
  optional(fields, name) else fail invalid(name, "is needed")
}

fn optional(fields: multipart.Fields, name: Str) -> Str? { unless_blank(try fields.get(name)) }

// A browser sends an input that was left blank, which counts as missing.
fn unless_blank(value: Str) -> Str? {
  text = value.trim()
  if text.is_empty() { none } else { text }
}

fn invalid(field: Str, take reason: error.Sentence) -> error.Error {
  error.with_field(error.bad_request(reason), field)
}

fn too_large(take reason: error.Sentence) -> error.Error {
  error.with_field(error.new(413, reason), file_field)
}
