fn tenths(text: Str) -> Int? { read_capacitance(text).map(value => value.units) }

test "a capacitance is read exactly, in any unit" {
  text = each(
    "10020.5",
    "10020.50pF",
    "10020.5 p",
    "10.0205n",
    "10.0205 NF",
    "0.0100205uF",
    ".0100205 \u{b5}F",
    "0.0100205\u{3bc}",
  )
  expect tenths(text) == 100_205
}

test "what isn't a capacitance is refused" {
  text =
    each("", "nF", ".", "OL", "-5", "1.2.3", "4n7", "10 mF", "1e3", "10,5", "1 000", "9".repeat(40))
  expect tenths(text) is none
}

test "a value finer than a tenth of a picofarad isn't rounded" {
  expect tenths(each("100.05", "10.00001nF", "0.00000001uF")) is none
}

test "any capacitance reads back" (value: Capacitance) {
  expect read_capacitance("{value}") == value
}

table Unit   | symbol: Str | places: Int {
  bare       | ""          | 1
  pico       | "p"         | 1
  nano       | "n"         | 4
  micro      | "u"         | 7
  micro_sign | "\u{b5}"    | 7
  greek_mu   | "\u{3bc}"   | 7
}

type Zeros = Int where 0 <= it <= 25

test "any capacitance reads back in any unit, but not with a finer digit" (
  value: Capacitance,
  unit: Unit,
  leading: Zeros,
  trailing: Zeros,
) {
  scale = Int(10).pow(unit.places)
  decimals = (value.units % scale).zero_pad(unit.places) + "0".repeat(trailing)
  number = "{"0".repeat(leading)}{value.units / scale}.{decimals}"
  symbol = if unit is :bare { "" } else { unit.symbol + each("", "F") }
  for suffix in [symbol, " {symbol.upper_ascii()}"] {
    expect read_capacitance(number + suffix) == value
    expect read_capacitance(number.without_trailing_zeros() + suffix) == value
    expect read_capacitance("{number}1{suffix}") is none
  }
}

type Key = Int where 0 <= it <= 4

test "any digits and points are read as the library reads them" (keys: List<Key>, unit: Unit) {
  number = keys.map(key => Text(["0", "0", "1", "9", "."][key])).join("")
  expected = Picofarads.read("{number}e{unit.places - 1}")
  expect read_capacitance(number + unit.symbol)
    == if expected is some(value) { Capacitance.of(value) } else { none }
}

test "no text makes a reader panic" (text: Text) {
  _ = (read_capacitance(text), read_ratio(text), read_percent(text))
}

expect tenths("1000000uF") == 10_000_000_000_000 and tenths("1000000.0000001uF") is none
expect read_ratio("0.995") == 0.995 and read_ratio("0") is none and read_ratio("1.0000001") is none
expect read_percent("2.5 %") == 2.5 and read_percent("0") == 0
expect read_percent("100") is none and read_percent("-1") is none
