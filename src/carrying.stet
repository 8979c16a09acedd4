// What a batch hands on to the one that draws on it.
import ./binning { Bins }
import ./measurements { Reading }
import ./screening { Part, SetAside, Used }

// The parts that a new batch carries, and those of its numbers that its chain has already used.
pub data Stock { carried: List<Reading> = [], used: Used = Set() }

spec fn carries_part(reading: Reading, part: Part) -> Bool {
  reading.number == part.number and reading.value == part.value and reading.line == part.line
}

spec fn carries_aside(reading: Reading, aside: SetAside) -> Bool {
  aside.reason is :out_of_tolerance
    and reading.number == aside.reading.number
    and reading.value == aside.reading.value
    and reading.line == aside.reading.line
}

// Whether these are just the leftovers and the parts that were out of tolerance, unchanged.
pub spec fn are_carried_from(carried: [Reading], bins: Bins) -> Bool {
  carried.size
      == bins.leftovers.size + bins.set_aside.count(aside => aside.reason is :out_of_tolerance)
    and (every part in bins.leftovers {
      any reading in carried { carries_part(reading, part) }
    })
    and (every aside in bins.set_aside {
      if aside.reason is :out_of_tolerance {
        any reading in carried { carries_aside(reading, aside) }
      }
    })
    and every reading in carried {
      reading.carried
        and reading.text == ""
        and ((any part in bins.leftovers { carries_part(reading, part) })
          or any aside in bins.set_aside { carries_aside(reading, aside) })
    }
}

// They're in order of their numbers.
pub fn carried_from(bins: Bins) -> List<Reading> {
  claim are_carried_from(result, bins)

  spare = bins.leftovers.map(part => {
    Reading { line: part.line, text: "", number: part.number, value: part.value, carried: true }
  })

  out_of_tolerance = bins.set_aside
    .filter(aside => aside.reason is :out_of_tolerance)
    .map(aside => Reading { ..aside.reading, text: "", carried: true })
  (spare + out_of_tolerance).sorted_by(
    reading => reading.number else panic("a measured part has a number")
  )
}
