// The quantities that a builder writes. Each is an exact decimal, and reading one never rounds.

pub type Picofarads = Decimal(1)

// Up to a farad, which is far beyond any filter's capacitor. `units` is tenths of a picofarad.
pub type Capacitance = Picofarads where 0 <= it <= 1_000_000_000_000

pub type Millionths = Decimal(6)
pub type Ratio = Millionths where 0 < it <= 1_000_000

pub type Hundredths = Decimal(2)
pub type Percent = Hundredths where 0 <= it < 100

// Each unit's power of ten in picofarads. The two µ are the micro sign and the Greek letter.
table exponent_of(unit: Str) -> Int? {
  "" or "p" or "pf" => 0
  "n" or "nf"       => 3
  "u" or "uf" or "\u{b5}" or "\u{b5}f" or "\u{3bc}" or "\u{3bc}f" => 6
  else              => none
}

const number_characters = ascii_set("0123456789.")

// Reads "10020.5", "10.0205 nF" or "0.01u". Without a unit, the number is in picofarads. Returns
// none for anything else, and for a value that isn't a whole number of tenths of a picofarad.
pub fn read_capacitance(text: Str) -> Capacitance? {
  number_end = text.skip(0, number_characters)
  exponent = try exponent_of(text[number_end..].trim().lower_ascii())
  Capacitance.of(try Picofarads.read("{text[..number_end]}e{exponent}"))
}

pub fn read_ratio(text: Str) -> Ratio? { Ratio.of(try Millionths.read(text)) }

// Reads "5" or "2.5%".
pub fn read_percent(text: Str) -> Percent? {
  Percent.of(try Hundredths.read(text.trim_suffix("%").trim()))
}
