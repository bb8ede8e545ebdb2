// Such small numbers make ties, repeated rows and rates of 0 common.
type Small = Int where -4 <= it <= 4
type Penalty = Int where 0 <= it <= 3

data Line { a: Small, b: Small, c: Small, penalty: Penalty? = none }

type Lines = List<Line> where it.size <= 6

fn row_of(line: Line) -> Row {
  penalty = line.penalty.map(amount => F64(amount)) else F64.infinity()
  Row { rates: [F64(line.a), F64(line.b)], constant: F64(line.c), penalty }
}

const lows: List<F64> = [-1.0, 0.0]
const highs: List<F64> = [2.0, 3.0]

const edges: List<Line> = [
  Line { a: 1, b: 0, c: 1 },
  Line { a: -1, b: 0, c: 2 },
  Line { a: 0, b: 1, c: 0 },
  Line { a: 0, b: -1, c: 3 },
]

fn cost_at(point: [F64], costs: [F64], lines: [Line]) -> F64 {
  var total = costs[0] * point[0] + costs[1] * point[1]
  for row in (lines + edges).map(row_of) {
    if row.at(point) < -1e-9 { total -= row.penalty * row.at(point) }
  }

  total
}

// The model tries each corner where two lines cross.
fn least_cost(costs: [F64], lines: [Line]) -> F64 {
  var least = F64.infinity()
  for p in lines + edges {
    for q in lines + edges {
      d = F64(p.a * q.b - p.b * q.a)
      if d == 0.0 { continue }
      corner = [F64(p.b * q.c - p.c * q.b) / d, F64(p.c * q.a - p.a * q.c) / d]
      least = min(least, cost_at(corner, costs, lines))
    }
  }

  least
}

// The least, within the edges, of the cost less those multiples of the lines.
fn bound_from(multipliers: [F64], costs: [F64], lines: [Line]) -> F64 {
  var least = F64.infinity()
  for x in [lows[0], highs[0]] {
    for y in [lows[1], highs[1]] {
      var total = costs[0] * x + costs[1] * y
      for at, line in lines { total -= multipliers[at] * row_of(line).at([x, y]) }
      least = min(least, total)
    }
  }

  least
}

test "finds the cheapest corner, and multipliers that show it" (rates: [Small; 2], lines: Lines) {
  costs = rates.map(rate => F64(rate))
  found = minimize(costs, lines.map(row_of), lows, highs)
  for at, line in lines {
    expect -1e-9 < found.multipliers[at] < row_of(line).penalty + 1e-9
  }

  least = least_cost(costs, lines)
  if found.values is some(point) {
    for cost in [
      found.cost,
      cost_at(point, costs, lines),
      bound_from(found.multipliers, costs, lines),
    ] {
      expect (cost - least).abs() < 1e-6
    }
  } else {
    expect not least.is_finite() and bound_from(found.multipliers, [0.0, 0.0], lines) > 1e-6
  }
}
