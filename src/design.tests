import bytes
import ./samples { matched_1nf }

test "both ends of the tolerance are inside it, and the next tenth isn't" {
  expect matched_1nf.can_use(950) and matched_1nf.can_use(1050)
  expect not matched_1nf.can_use(949.9) and not matched_1nf.can_use(1050.1)
}

test "both ends of the band are inside it, and the next tenth isn't" {
  expect matched_1nf.fits(990, 1000) and matched_1nf.fits(1010, 1000)
  expect not matched_1nf.fits(989.9, 1000) and not matched_1nf.fits(1010.1, 1000)
}

test "a ratio that would round into the band is outside it" {
  // 1010.1 / 1000.1 is 1.009999, and 1009.9 / 999.9 is 1.010001.
  expect matched_1nf.fits(1010.1, 1000.1) and not matched_1nf.fits(1009.9, 999.9)
}

test "each position has its own nominal value" {
  unequal = Design { ..matched_1nf, c1_nominal: 2200, band: :between(0.1, 10) }
  expect unequal.fits(2200, 1000)
  expect not unequal.fits(1000, 2200) and not unequal.fits(1000, 1000)
  expect unequal.can_use(2200) and unequal.can_use(1000) and not unequal.can_use(1500)
}

test "the largest values don't overflow" {
  farad: Capacitance = 1_000_000_000_000
  widest = Design {
    c1_nominal: farad,
    c2_nominal: farad,
    tolerance: 99.99,
    band: :between(0.000001, 1_000_000),
  }

  expect widest.fits(farad, farad) and not widest.fits(farad, 0)
  expect Design { ..widest, band: :within(99.99) }.fits(farad, 600_000_000_000)
}

test "a percentage reaches that far from the nominal values' ratio, and includes both ends" {
  design = Design { ..matched_1nf, c1_nominal: 22_000, c2_nominal: 10_000, band: :within(1) }
  expect design.fits(21_780, 10_000) and design.fits(22_220, 10_000)
  expect not design.fits(21_779.9, 10_000) and not design.fits(22_220.1, 10_000)
}

test "a percentage's ends aren't rounded to millionths, inwards or outwards" {
  // The ends are 0.32666... and 0.34, and a tenth moves the ratio by far less than a millionth.
  design = Design {
    ..matched_1nf,
    c1_nominal: 10_000_000,
    c2_nominal: 30_000_000,
    band: :within(2),
  }

  expect design.fits(9_800_000, 30_000_000) and not design.fits(9_799_999.9, 30_000_000)

  exact = Design { ..design, band: :within(0) }
  expect exact.fits(10_100_000, 30_300_000)
  expect not exact.fits(each(10_099_999.9, 10_100_000.1), 30_300_000)
}

test "a percentage's ends may be 0.000001 and 1,000,000, and no further out" {
  expect Band.within(0).is_valid(1_000_000, 1) and not Band.within(0).is_valid(1_000_000.1, 1)
  expect Band.within(0).is_valid(1, 1_000_000) and not Band.within(0).is_valid(1, 1_000_000.1)
  expect Band.within(25).is_valid(800_000, 1) and not Band.within(25.01).is_valid(800_000, 1)
  expect Band.within(50).is_valid(1, 500_000) and not Band.within(50.01).is_valid(1, 500_000)
}

test "a design that an earlier release saved is read with the same band" (saved: DesignV1) {
  var row = List<u8>()
  bytes.write_row(saved, edit row)
  design = try bytes.read_row<Design>(row)
  expect design.c1_nominal == saved.c1_nominal and design.c2_nominal == saved.c2_nominal
  expect design.tolerance == saved.tolerance
  expect design.band == :between(saved.ratio_min, saved.ratio_max)
}
