import ./samples { stage_of }
import ./units { Capacitance }

fn ratio_of(c1: Capacitance, c2: Capacitance) -> Text { "{stage_of(c1, c2).ratio()}" }

test "a stage's ratio has six decimal places, with halves rounded up" {
  expect ratio_of(9700, 9750) == "0.994872" and ratio_of(10100, 10000) == "1.010000"
  expect ratio_of(200_000.1, 200_000) == "1.000001" and ratio_of(200_000.2, 200_000.1) == "1.000000"
  expect ratio_of(1_000_000_000_000, 1_000_000) == "1000000.000000"
  expect ratio_of(1_000_000, 1_000_000_000_000) == "0.000001"
}
