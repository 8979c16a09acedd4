// Builds the upload form, for other tests.
import multipart

// A name and a value.
pub type Field = (Text, Text)

// `file` is sent as the measurements. A later field replaces an earlier one with its name, so a
// test can add its changes to the end of a good form.
pub fn encode(
  fields: [Field],
  file: Str? = none,
  more_files: [Field] = [],
) -> multipart.EncodedForm {
  by_name = Map.of_pairs(fields)
  var parts = List<multipart.Part>()
  for name, value in by_name { parts.push(:field(name, value)) }
  if file is some(content) {
    parts.push(:file("measurements", "bag.csv", "text/csv", content))
  }

  for (name, content) in more_files { parts.push(:file(name, "bag.csv", "text/csv", content)) }
  multipart.encode(parts) catch _ { panic("a test's form can be encoded") }
}
