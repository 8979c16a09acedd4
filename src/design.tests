import bytes

const matched = Design {
  c1_nominal: 1000,
  c2_nominal: 1000,
  tolerance: 5,
  band: :between(0.99, 1.01),
}

test "both ends of the tolerance are inside it, and the next tenth isn't" {
  expect matched.can_use(950) and matched.can_use(1050)
  expect not matched.can_use(949.9) and not matched.can_use(1050.1)
}

test "both ends of the band are inside it, and the next tenth isn't" {
  expect matched.fits(990, 1000) and matched.fits(1010, 1000)
  expect not matched.fits(989.9, 1000) and not matched.fits(1010.1, 1000)
}

test "a ratio that would round into the band is outside it" {
  // 1010.1 / 1000.1 is 1.009999, and 1009.9 / 999.9 is 1.010001.
  expect matched.fits(1010.1, 1000.1) and not matched.fits(1009.9, 999.9)
}

test "each position has its own nominal value" {
  unequal = Design { ..matched, c1_nominal: 2200, band: :between(0.1, 10) }
  expect unequal.fits(2200, 1000)
  expect not unequal.fits(1000, 2200) and not unequal.fits(1000, 1000)
  expect unequal.can_use(2200) and unequal.can_use(1000) and not unequal.can_use(1500)
}

test "the largest values don't overflow" {
  farad: Capacitance = 1_000_000_000_000
  widest = Design {
    c1_nominal: farad,
    c2_nominal: farad,
    tolerance: 99.99,
    band: :between(0.000001, 1_000_000),
  }

  expect widest.fits(farad, farad) and not widest.fits(farad, 0)
}

test "a design that an earlier release saved is read with the same band" (saved: DesignV1) {
  var row = List<u8>()
  bytes.write_row(saved, edit row)
  design = try bytes.read_row<Design>(row)
  expect design.c1_nominal == saved.c1_nominal and design.c2_nominal == saved.c2_nominal
  expect design.tolerance == saved.tolerance
  expect design.band == :between(saved.ratio_min, saved.ratio_max)
}
