fn share_text(
  source: [Weight],
  weight: Weight,
  size: Weight,
  step: Weight,
  origin: Origin = :searched,
) -> Text? {
  missed_share(source, 0, weight, Batch { size, step }, origin).map(share => share.text())
}

test "a weight that's off by just a tenth, or by a whole step, isn't named" {
  expect share_text([10, 89], 11, 99, 11) is none
  expect share_text([9.999999, 89.000001], 11, 99, 11) == "10"
  expect share_text([1, 99], 2, 100, 1) is none
  expect share_text([1.000001, 98.999999], 2, 100, 1) == "1"
  expect share_text([0, 100], each(0, 1), 100, 1, :scaled) is none
}

test "an ingredient with over a step is named if it's lost, unless that may be on purpose" {
  expect share_text([1.2, 98.8], 0, 100, 1, each(Origin.scaled, Origin.adjusted(1))) == "1.2"
  expect share_text([1.2, 98.8], 0, 100, 1, each(Origin.searched, Origin.adjusted(0))) is none
}

test "a share has three significant digits, whatever its size" {
  expect share_text([1, 2], 0, 1, 1) == "0.333"
  expect share_text([0.1235, 0.8765], 0, 1, 1) == "0.124"
  expect share_text([0.123499, 0.876501], 0, 1, 1) == "0.123"
  expect share_text([9.995, 90.005], 0, 100, 100) == "10"
  expect share_text([1, 2], 0, 5000, 5000) == "1670"

  most: Weight = 9_223_372_036_854.775807
  expect share_text([most, most], 0, most, most) == "4610000000000"
  expect share_text([0.000001, most], 0, 0.000001, 0.000001) == "0.000000000000000000000000108"
}
