// The quantities that a builder writes. Each is an exact decimal, and reading one never rounds.
part proofs/units

pub type Picofarads = Decimal(1)

// Up to a farad, which is far beyond any filter's capacitor. `units` is tenths of a picofarad.
pub type Capacitance = Picofarads where 0 <= it <= 1_000_000_000_000

pub type Millionths = Decimal(6)
pub type Ratio = Millionths where 0 < it <= 1_000_000

pub type Hundredths = Decimal(2)
pub type Percent = Hundredths where 0 <= it < 100

// Each unit's power of ten in picofarads. The two µ are the micro sign and the Greek letter.
table exponent_of(unit: Str) -> Int? {
  "" or "p" or "pf" => 0
  "n" or "nf"       => 3
  "u" or "uf" or "\u{b5}" or "\u{b5}f" or "\u{3bc}" or "\u{3bc}f" => 6
  else              => none
}

const number_characters = ascii_set("0123456789.")

// How many tenths of a picofarad there are in a unit, which is in lower case.
spec fn tenths_in(unit: [u8]) -> Int? {
  if unit == "" or unit == "p" or unit == "pf" { return 10 }
  if unit == "n" or unit == "nf" { return 10_000 }
  if unit == "u" or unit == "\u{b5}" or unit == "\u{3bc}" { return 10_000_000 }
  if unit == "uf" or unit == "\u{b5}f" or unit == "\u{3bc}f" { return 10_000_000 }
  none
}

spec fn are_digits(text: [u8]) -> Bool {
  every c in text { '0' <= c <= '9' }
}

// Whether `number` is digits with at most one point, and times `factor` is exactly `product`.
spec fn multiplies_to(number: [u8], factor: Int, product: Int) -> Bool {
  (whole, after_point) = number.cut('.')
  fraction = after_point else []
  digits = whole + fraction
  digits.size > 0
    and are_digits(digits)
    and value_of_digits(digits, 10) * factor == product * pow10(fraction.size)
}

// No-break and thin spaces count as spaces.
pub spec fn plainly_spaced(text: [u8]) -> [u8] {
  text.replace("\u{a0}", " ").replace("\u{2009}", " ").replace("\u{202f}", " ")
}

// Whether `text` is a number and then a unit, which together are exactly `value`.
pub spec fn spells_capacitance(text: [u8], value: Capacitance) -> Bool {
  end = text.skip(0, number_characters)
  tenths_in(text[end..].trim().lower_ascii()) is some(tenths)
    and multiplies_to(text[..end], tenths, value.units)
}

// Spreadsheets and meters put these spaces before a unit, and they look like plain ones.
pub fn with_plain_spaces(text: Str) -> Text {
  claim result == plainly_spaced(text)

  text.replace("\u{a0}", " ").replace("\u{2009}", " ").replace("\u{202f}", " ")
}

// Reads "10020.5", "10.0205 nF" or "0.01u". Without a unit, the number is in picofarads. Returns
// none for anything else, and for a value that isn't a whole number of tenths of a picofarad.
pub fn read_capacitance(text: Str) -> Capacitance? {
  claim every value: Capacitance { (result == value) == spells_capacitance(text, value) }

  number_end = text.skip(0, number_characters)
  exponent = try exponent_of(text[number_end..].trim().lower_ascii())
  prove tenths_in(text.bytes[number_end..].trim().lower_ascii()) == pow10(exponent + 1)

  tenths = try move_point(text[..number_end], exponent + 1)
  Capacitance.of(Picofarads.units(tenths))
}

// Returns `number` with its point moved `places` to the right, if that makes it a whole number.
// `Picofarads.read` could do this, but its claims don't say enough to prove the value.
fn move_point(number: [u8], places: Int) -> Int? {
  require 1 <= places <= 7
  claim every product: Int {
    (result == product) == multiplies_to(number, pow10(places), product)
  }

  (whole, after_point) = number.cut('.')
  fraction = after_point else []
  digits = whole + fraction
  if digits.is_empty() or not digits.all(c => c.is_digit()) { return none }

  if fraction.size <= places {
    zeros = List.filled(places - fraction.size, u8('0'))
    prove every product: Int {
      (value_of_digits(digits + zeros, 10) == product)
        == multiplies_to(number, pow10(places), product)
    } by {
      padding_is_exact(digits, zeros, fraction.size, product)
    }

    return (digits + zeros).parse_digits(10)
  }

  (kept, dropped) = (digits[..whole.size + places], digits[whole.size + places..])
  prove every product: Int {
    (are_zeros(dropped) and value_of_digits(kept, 10) == product)
      == multiplies_to(number, pow10(places), product)
  } by {
    dropping_is_exact(kept, dropped, places, product)
  }

  if dropped.all(c => c == '0') { kept.parse_digits(10) } else { none }
}

pub fn read_ratio(text: Str) -> Ratio? { Ratio.of(try Millionths.read(text)) }

// Reads "5" or "2.5%".
pub fn read_percent(text: Str) -> Percent? {
  Percent.of(try Hundredths.read(text.trim_suffix("%").trim()))
}
