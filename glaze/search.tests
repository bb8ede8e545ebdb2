// Such small numbers make ties, repeated limits and rates of 0 common, as real analyses don't.
type Small = Int where -4 <= it <= 4
type Count = Int where 0 <= it <= 5

data Line { rates: [Small; 3], constant: Small }

type Lines = List<Line> where it.size <= 5

fn constraints_of(lines: [Line]) -> List<Constraint> {
  lines.map(line => Constraint {
    rates: line.rates.map(rate => Integer.from_int(rate)),
    constant: Integer.from_int(line.constant),
  })
}

// The model tries every way to share out the total.
fn every_answer(lines: [Line], total: Int) -> List<List<Int>> {
  var answers = List<List<Int>>()
  for a in 0..=total {
    for b in 0..=total - a {
      c = total - a - b
      if lines.all(
        line => line.rates[0] * a + line.rates[1] * b + line.rates[2] * c + line.constant >= 0
      ) {
        answers.push([a, b, c])
      }
    }
  }

  answers
}

fn distance(a: [Int], b: [Int]) -> Int { List.filled_by(a.size, i => (a[i] - b[i]).abs()).sum() }

test "the search agrees with trying everything" (lines: Lines, counts: [Count; 3]) {
  start = counts.map(count => Int(count))
  answers = every_answer(lines, start.sum())
  expect is_possible(constraints_of(lines), 3) or answers.is_empty()
  match nearest(constraints_of(lines), start, 2_000) {
    :found(steps) => {
      expect answers.has(steps)
      expect answers.all(other => distance(steps, start) <= distance(other, start))
    }
    :ruled_out => expect answers.is_empty()
    :gave_up => panic("a batch this small can be searched in full")
  }
}

// The first ingredient has to be exactly half of the batch.
const half: List<Line> = [
  Line { rates: [1, -1, -1], constant: 0 },
  Line { rates: [-1, 1, 1], constant: 0 },
]

test "an odd total is ruled out only after both sides of its half have been tried" {
  expect nearest(constraints_of(half), [1, 2, 4], each(0, 1, 2)) == :gave_up
  expect nearest(constraints_of(half), [1, 2, 4], 3) == :ruled_out
}

test "rounding with margins stops when its tries run out" {
  // The best solution has 2.25 of the first ingredient, which rounds the wrong way.
  limits = [
    Constraint {
      rates: [4, 0].map(rate => Integer.from_int(rate)),
      constant: Integer.from_int(-9),
    },
  ]
  start = [0, 9]
  relaxation = Relaxation(limits, start, Region { fewest: [0, 0], most: [9, 9] })
  expect relaxation.round_with_margins(1) is none
  expect relaxation.round_with_margins(2) == [3, 6]
}

test "running out of work rules nothing out, and keeps the answer that was found" {
  expect nearest(constraints_of(half), [1, 2, 4], 2_000, max_work: 0) == :gave_up
  expect nearest(constraints_of(half), [1, 2, 5], 2_000, max_work: 0) is :found([4, _, _])
}
