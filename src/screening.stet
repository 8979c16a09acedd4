// Decides which readings are parts that can go into a stage, and why each of the others can't.
import ./design { Design, is_usable }
import ./measurements { PartNumber, Reading }
import ./units { Capacitance }

pub data Part { line: Int, number: PartNumber, value: Capacitance, carried: Bool = false }

pub table Reason    | explanation: Str {
  inside_quotes     | "The line is inside quotes."
  unreadable_number | "The line's first cell isn't a part number."
  unreadable_value  | "The rest of the line isn't one value in whole tenths of a picofarad."
  already_used      | "The part is in a stage of an earlier batch."
  repeated_number   | "Another line has the same part number."
  out_of_tolerance  | "The value is outside the nominal tolerance."
}

pub data SetAside { reading: Reading, reason: Reason }

pub fn SetAside.explanation(self) -> Text {
  line = @reading.open_quote else return @reason.explanation
  "{@reason.explanation} The open quote is on line {line}."
}

// Both lists are in the readings' order.
pub data Screened { parts: List<Part>, set_aside: List<SetAside> }

// Part numbers that are in the stages of earlier batches.
pub type Used = Set<PartNumber>

// Whether `reason` is true of this reading.
pub spec fn applies(
  reason: Reason,
  reading: Reading,
  design: Design,
  readings: [Reading],
  used: Used,
) -> Bool {
  match reason {
    :inside_quotes => reading.open_quote is not none
    :unreadable_number => reading.number is none
    :unreadable_value => reading.value is none
    :already_used => reading.number is some(number) and used.has(number)
    :repeated_number => {
      reading.number is not none and readings.count(other => other.number == reading.number) > 1
    }
    :out_of_tolerance => reading.value is some(value) and not is_usable(design, value)
  }
}

// Whether `part` is just what this line says.
pub spec fn is_read_from(part: Part, reading: Reading) -> Bool {
  part.line == reading.line
    and reading.number == part.number
    and reading.value == part.value
    and reading.carried == part.carried
}

pub fn screen(design: Design, readings: [Reading], used: Used) -> Screened {
  // No reading is lost, and nothing is made up.
  claim result.parts.size + result.set_aside.size == readings.size
  claim every reading in readings {
    (any part in result.parts { is_read_from(part, reading) })
      or (any aside in result.set_aside { aside.reading == reading })
  }

  claim every part in result.parts {
    any reading in readings { is_read_from(part, reading) }
  }

  claim every aside in result.set_aside { readings.has(aside.reading) }

  // A reading is set aside only for a true reason.
  claim every aside in result.set_aside {
    applies(aside.reason, aside.reading, design, readings, used)
  }

  // What's kept is in tolerance and unused, and a number stands for just one part.
  claim every part in result.parts { is_usable(design, part.value) and not used.has(part.number) }
  claim every part in result.parts { readings.count(other => other.number == part.number) == 1 }
  claim result.parts.all_distinct(part => part.number)

  var parts = List<Part>(), set_aside = List<SetAside>()
  for reading in readings {
    match judge(design, readings, used, reading) {
      :usable(part) => parts.push(part)
      :unusable(reason) => set_aside.push(SetAside { reading, reason })
    }
  }

  Screened { parts, set_aside }
}

type Verdict = usable(Part) | unusable(Reason)

fn judge(design: Design, readings: [Reading], used: Used, reading: Reading) -> Verdict {
  if reading.open_quote is not none { return :unusable(:inside_quotes) }
  number = reading.number else return :unusable(:unreadable_number)
  value = reading.value else return :unusable(:unreadable_value)
  if used.has(number) { return :unusable(:already_used) }
  if readings.count(other => other.number == number) > 1 { return :unusable(:repeated_number) }
  if not design.can_use(value) { return :unusable(:out_of_tolerance) }
  :usable(Part { line: reading.line, number, value, carried: reading.carried })
}
