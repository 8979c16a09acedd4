import big
import ./samples { band, part_of, stage_of }
import ./units { Capacitance }

test "an error is measured from the band's middle, on either side" {
  design = band(0.99, 1.03)
  expect is_closer(design, stage_of(1010, 1000), stage_of(1000, 1000))
  expect is_closer(design, stage_of(1019.9, 1000), stage_of(1000, 1000))
  expect not is_closer(design, stage_of(1020, 1000), stage_of(500, 500))
  expect not is_closer(design, stage_of(500, 500), stage_of(1020, 1000))
}

test "errors that a float would round to the same are told apart" {
  nearer = stage_of(999_999_999_999.9, 1_000_000_000_000)
  further = stage_of(999_999_999_999.8, 999_999_999_999.9)
  expect is_closer(band(0.5, 1.5), nearer, further)
  expect not is_closer(band(0.5, 1.5), further, nearer)
}

test "the largest values in the widest band don't overflow" {
  farad: Capacitance = 1_000_000_000_000
  expect is_closer(band(0.000001, 1_000_000), stage_of(farad, farad), stage_of(1_000_000, farad))
}

test "with a percentage, an error is measured from the exact ratio of the nominal values" {
  // The middle is a third, and 0.333333 is further from it than 0.3333336.
  design = Design { c1_nominal: 1_000_000, c2_nominal: 3_000_000, tolerance: 5, band: :within(1) }
  (nearer, further) = (stage_of(1_000_000.8, 3_000_000), stage_of(999_999, 3_000_000))
  expect is_closer(design, nearer, further) and not is_closer(design, further, nearer)

  tied = stage_of(1_000_001, 3_000_000)
  expect not is_closer(design, tied, further) and not is_closer(design, further, tied)
}

test "the largest values with the widest percentage don't overflow" {
  (farad, half) = (Capacitance(1_000_000_000_000), Capacitance(500_100_000_000))
  design = Design { c1_nominal: farad, c2_nominal: farad, tolerance: 99.99, band: :within(99.99) }
  expect is_closer(design, stage_of(half, farad), stage_of(farad, half))
  expect not is_closer(design, stage_of(farad, half), stage_of(half, farad))
}

fn product(a: i128, b: Int) -> big.Integer { big.Integer.from_i128(a).mul_int(b) }

test "products are compared as big integers would be" (
  a: TwoDigits,
  b: Digit,
  c: TwoDigits,
  d: Digit,
) {
  expect is_product_less(a, b, c, d) == (product(a, b).compare(product(c, d)) < 0)
}

test "products of over 128 bits that differ by 1 are told apart" {
  // (n² - n + 1)(n + 1) is n³ + 1.
  n = radix - 2
  square = i128(n) * n
  expect is_product_less(square, n, square - n + 1, n + 1)
  expect not is_product_less(square - n + 1, n + 1, square, n)
  expect not is_product_less(square, n + 1, square + n, n)
}

fn c1_of(design: Design, smaller: Capacitance, larger: Capacitance) -> Capacitance {
  in_closer_order(design, part_of(smaller), part_of(larger)).c1.value
}

test "if both orders fit, the one with less error is used, and on a tie the smaller part is C1" {
  expect c1_of(band(0.99, 1.03), 1000, 1010) == 1010
  expect c1_of(band(0.97, 1.01), 1000, 1010) == 1000

  // 0.5 and 2 are both 0.75 from the middle.
  expect c1_of(band(0.5, 2), 500, 1000) == 500 and c1_of(band(0.5, 2.000001), 500, 1000) == 1000
}

test "an order with less error isn't used if a part is out of tolerance in it" {
  design = Design { ..band(0.9, 1.2), c1_nominal: 960, c2_nominal: 1040, tolerance: 5 }
  expect c1_of(design, 1000, 1050) == 1000
}
