// A filter stage's two capacitors.
import ./screening { Part }
import ./units { Millionths }

pub data Stage { c1: Part, c2: Part }

// Whether `ratio` is the millionth that's nearest to C1/C2, or the larger one if two are as near.
pub spec fn is_ratio_of(ratio: Millionths, stage: Stage) -> Bool {
  (c1, c2) = (stage.c1.value.units, stage.c2.value.units)
  (2 * ratio.units - 1) * c2 <= 2_000_000 * c1 < (2 * ratio.units + 1) * c2
}

// This is rounded, so it's only for showing.
pub fn Stage.ratio(self) -> Millionths {
  claim is_ratio_of(result, self)

  millionths = @c1.value.units.mul_div(1_000_000, @c2.value.units, :half_up)
  Millionths.units(millionths else panic("a stage's ratio is inside a band"))
}

pub spec fn holds_number(stage: Stage, number: Int) -> Bool {
  stage.c1.number == number or stage.c2.number == number
}

pub fn Stage.holds(self, part: Part) -> Bool {
  claim result == holds_number(self, part.number)

  @c1.number == part.number or @c2.number == part.number
}
