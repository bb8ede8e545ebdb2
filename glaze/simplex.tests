import ./constraints { rules_out_all }

type Small = Int where -6 <= it <= 6

// That a * x + b * y + c isn't negative.
data Line { a: Small, b: Small, c: Small }

fn program_of(lines: [Line]) -> Program { Program(2, constraints_of(lines)) }

fn constraints_of(lines: [Line]) -> List<Constraint> {
  lines.map(line => Constraint {
    rates: [Integer.from_int(line.a), Integer.from_int(line.b)],
    constant: Integer.from_int(line.c),
  })
}

// The point (x / d, y / d).
data Point { x: Int, y: Int, d: Int }

fn meets(point: Point, lines: [Line]) -> Bool {
  lines.all(line => line.a * point.x + line.b * point.y + line.c * point.d >= 0)
}

// The model tries each corner where two lines cross.
fn expect_best(answer: Answer, given: [Line]) {
  lines = given + [Line { a: 1, b: 0, c: 0 }, Line { a: 0, b: 1, c: 0 }]
  var corners = List<Point>()
  for p in lines {
    for q in lines {
      corner = Point {
        x: p.b * q.c - p.c * q.b,
        y: p.c * q.a - p.a * q.c,
        d: p.a * q.b - p.b * q.a,
      }

      if corner.d > 0 and meets(corner, lines) { corners.push(corner) }
    }
  }

  expect (answer is :impossible(_)) == corners.is_empty()
  if answer is :impossible(multipliers) {
    expect rules_out_all(constraints_of(given), multipliers, 2)
  }

  :solved(found) = answer else return
  best = Point { x: small(found.values[0]), y: small(found.values[1]), d: small(found.denominator) }
  expect best.d > 0 and meets(best, lines) and small(found.cost) == best.x + best.y
  expect corners.all(corner => (best.x + best.y) * corner.d <= (corner.x + corner.y) * best.d)
}

fn small(number: Integer) -> Int { number.to_int() else panic("the lines are small") }

test "finds the cheapest corner" (lines: List<Line>) {
  var program = program_of(lines)
  expect_best(program.solve(), lines)
}

type Place = Int where 0 <= it < 3

test "finds it again after a constraint moves" (first: [Line; 3], moves: List<(Place, Small)>) {
  var lines = first, program = program_of(first)
  for (at, c) in moves {
    program.loosen(at, Integer.from_int(c - lines[at].c))
    lines[at].c = c
    expect_best(program.solve(), lines)
  }
}

test "running out of pivots isn't mistaken for an answer" {
  var program = program_of([Line { a: 1, b: 1, c: -1 }])
  expect program.solve(pivots_per_constraint: 0) fails Stalled {}
  expect program.solve(pivots_per_constraint: 1) is :solved(_)
}
