// A stage's design, and the exact tests of which capacitors it can use.
import server/store
import ./units { Capacitance, Percent, Ratio }

// The band is for C1/C2, and includes both of its ends. It needn't include 1. It's kept as it was
// given: as its two ends, or as a percentage either side of C1's nominal value over C2's.
pub type Band = between(low: Ratio, high: Ratio) | within(Percent)

pub data Design { c1_nominal: Capacitance, c2_nominal: Capacitance, tolerance: Percent, band: Band }
  where c1_nominal > 0 and c2_nominal > 0 and band.is_valid(c1_nominal, c2_nominal)

pub Design is store.Row {
  version = 2
  fn upgrade(take old: DesignV1) -> Design {
    Design {
      c1_nominal: old.c1_nominal,
      c2_nominal: old.c2_nominal,
      tolerance: old.tolerance,
      band: :between(old.ratio_min, old.ratio_max),
    }
  }
}

// A design as earlier releases saved it.
data DesignV1 {
  c1_nominal: Capacitance,
  c2_nominal: Capacitance,
  tolerance: Percent,
  ratio_min: Ratio,
  ratio_max: Ratio,
} where c1_nominal > 0 and c2_nominal > 0 and ratio_min <= ratio_max

pub DesignV1 is store.Row

// The rules, as claims state them. Their arithmetic is exact. A Percent's units are hundredths, and
// a Ratio's are millionths.

pub spec fn meets_tolerance(value: Capacitance, nominal: Capacitance, tolerance: Percent) -> Bool {
  nominal.units * (10_000 - tolerance.units) <= value.units * 10_000
    and value.units * 10_000 <= nominal.units * (10_000 + tolerance.units)
}

pub spec fn is_usable(design: Design, value: Capacitance) -> Bool {
  meets_tolerance(value, design.c1_nominal, design.tolerance)
    or meets_tolerance(value, design.c2_nominal, design.tolerance)
}

spec fn is_in_band(design: Design, c1: Capacitance, c2: Capacitance) -> Bool {
  match design.band {
    :between(low, high) => low.units * c2.units <= c1.units * 1_000_000 <= high.units * c2.units
    :within(percent) => {
      // |C1/C2 - middle| <= middle * percent, with both sides times C2 and C2's nominal value.
      middle = design.c1_nominal.units * c2.units
      (c1.units * design.c2_nominal.units - middle).abs() * 10_000 <= middle * percent.units
    }
  }
}

pub spec fn is_good_stage(design: Design, c1: Capacitance, c2: Capacitance) -> Bool {
  meets_tolerance(c1, design.c1_nominal, design.tolerance)
    and meets_tolerance(c2, design.c2_nominal, design.tolerance)
    and is_in_band(design, c1, c2)
}

fn Design.is_near(self, value: Capacitance, nominal: Capacitance) -> Bool {
  claim result == meets_tolerance(value, nominal, @tolerance)

  (value.units - nominal.units).abs() * 10_000 <= nominal.units * @tolerance.units
}

// Whether a part is within tolerance for either position.
pub fn Design.can_use(self, value: Capacitance) -> Bool {
  claim result == is_usable(self, value)

  // A shorted or missing part, which reads as 0, is never used.
  claim if result { value > 0 }

  @is_near(value, @c1_nominal) or @is_near(value, @c2_nominal)
}

// Whether these two make a stage, in these positions.
pub fn Design.fits(self, c1: Capacitance, c2: Capacitance) -> Bool {
  claim result == is_good_stage(self, c1, c2)

  // However small the percentage, two parts that are just what the schematic says make a stage.
  claim if @band is :within(_) and c1 == @c1_nominal and c2 == @c2_nominal { result }

  // No band lets in a ratio that's below 0.000001 or above 1,000,000.
  claim if result {
    c2.units <= c1.units * 1_000_000 and c1.units <= c2.units * 1_000_000
  }

  @is_near(c1, @c1_nominal) and @is_near(c2, @c2_nominal) and match @band {
    // The general way would do for these too, but it's slower.
    :between(low, high) => is_between(c1, c2, low.units, high.units, 1_000_000)
    :within(_) => {
      (low, high, scale) = @band.ends(@c1_nominal, @c2_nominal)
      is_between(c1, c2, low, high, scale)
    }
  }
}

inline fn is_between(c1: Capacitance, c2: Capacitance, low: Int, high: Int, scale: Int) -> Bool {
  i128(low) * c2.units <= i128(scale) * c1.units <= i128(high) * c2.units
}

// The band's lower and upper ends, as two numerators and their denominator. A percentage's ends
// may not be whole millionths, so they can't be Ratios.
fn Band.ends(self, c1_nominal: Capacitance, c2_nominal: Capacitance) -> (Int, Int, Int) {
  match self {
    :between(low, high) => (low.units, high.units, 1_000_000)
    :within(percent) => (
      c1_nominal.units * (10_000 - percent.units),
      c1_nominal.units * (10_000 + percent.units),
      c2_nominal.units * 10_000,
    )
  }
}

// Whether the ends are in order, and from 0.000001 to 1,000,000.
pub fn Band.is_valid(self, c1_nominal: Capacitance, c2_nominal: Capacitance) -> Bool {
  (low, high, scale) = @ends(c1_nominal, c2_nominal)
  scale <= i128(low) * 1_000_000 and low <= high <= i128(scale) * 1_000_000
}
