import ./linear { Linear }

fn integers(numbers: [Int]) -> List<Integer> { numbers.map(number => Integer.from_int(number)) }

fn at_least(least: Int, rates: [Int]) -> Constraint {
  Constraint { rates: integers(rates), constant: Integer.from_int(-least) }
}

test "a condition loses its common factor, and nothing else" {
  expect in_lowest_terms(Condition { amount: Linear { rates: integers([6, -9, 0]) }, least: 1 })
    == at_least(1, [2, -3, 0])
  expect in_lowest_terms(Condition { amount: Linear { rates: integers([0, 0]) } })
    == at_least(0, [0, 0])
}

test "only the right multipliers rule out x > y and y >= x" {
  both = [at_least(1, [1, -1]), at_least(0, [-1, 1])]
  expect rules_out_all(both, integers([1, 1]), 2)
  expect not rules_out_all(both, integers(each([0, 0], [1, 0], [0, 1], [2, 1])), 2)
}

test "a negative multiplier can't turn a constraint around" {
  expect not rules_out_all([at_least(-1, [1, 1])], integers([-1]), 2)
}

test "a region is ruled out only if its best corner falls short" {
  region = Region { fewest: [1, 2], most: [4, 9] }
  expect rules_out_region([at_least(3, [1, -1])], integers([1]), region)
  expect not rules_out_region([at_least(2, [1, -1])], integers([each(-1, 0, 1, 5)]), region)
}
