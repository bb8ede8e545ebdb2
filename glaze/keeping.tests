test "a kept share is rounded to the nearest step, halves up, and a trace gets a step" {
  weights: List<Weight> = [0, 0.000001, 2.499999, 2.5, 3.5, 100]
  expect weights.map(weight => kept_steps(weight, 100_000_000, 100)) == [0, 1, 2, 3, 4, 100]
  most = Int.max_value()
  expect kept_steps(Weight.units(most), i128(most), most) == most
}
