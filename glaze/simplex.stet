// Linear programming by the dual simplex method. Every entry is a whole number over one shared
// denominator (integer pivoting), so there are no tolerances, and "no solution" is exact.
import big { Integer }
import ./constraints { Constraint }

// The values and the cost are numerators.
pub data Solution { values: List<Integer>, cost: Integer, denominator: Integer }

// Minimizes the sum of some variables, none of which may be negative. They're numbered from 0, and
// each constraint's slack is numbered after them.
pub type Program {
  // Each row gives one basic variable in terms of the nonbasic ones, and ends with its constant.
  // After them comes a row for the cost, whose rates are never negative.
  rows: List<List<Integer>>,
  denominator: Integer,
  basic: List<Int>,
  nonbasic: List<Int>,
  // How many entries its pivots have worked out, which is where nearly all of the time goes.
  pub readonly work: Int = 0,
}

pub fn Program.new(variables: Size, constraints: [Constraint]) -> Program {
  one = Integer.from_int(1)
  var rows = constraints.map(constraint => constraint.rates + [constraint.constant])
  rows.push(List.filled(variables, one) + [Integer.from_int(0)])
  Program {
    rows,
    denominator: one,
    basic: List.filled_by(constraints.size, i => variables + i),
    nonbasic: List.filled_by(variables, i => i),
  }
}

pub fn Program.constraint_count(self) -> Size { @basic.size }

// Adds to a constraint's constant. The next `solve` starts from the last solution, so it's quick.
pub fn Program.loosen(edit self, constraint: Int, amount: Integer) {
  if amount.is_zero() { return }
  width = @nonbasic.size
  slack = width + constraint
  if @basic.find(slack) is some(at) {
    @rows[at][width] = @rows[at][width].add(@denominator.mul(amount))
  } else {
    column = @nonbasic.find(slack) else panic("a variable is basic or nonbasic")
    for edit row in @rows { row[width] = row[width].sub(row[column].mul(amount)) }
  }
}

// If the constraints can't all be met, there's a multiplier for each, and none is negative. Those
// multiples add up to a constraint with no positive rate and a negative constant (Farkas's lemma).
pub type Answer = solved(Solution) | impossible(multipliers: List<Integer>)

pub data Stalled {}

// Each choice goes to the lowest-numbered variable (Bland's rule), so the loop doesn't cycle. That
// isn't proved, so there's also a limit on pivots, far above the few per constraint that are usual.
pub fn Program.solve(edit self, pivots_per_constraint: Size = 1_000) -> Answer fails Stalled {
  var pivots_left = pivots_per_constraint * @basic.size
  while @broken_row() is some(row) {
    decreases pivots_left

    if pivots_left == 0 { fail Stalled {} }
    pivots_left -= 1
    column = @cheapest_column(row) else return :impossible(@multipliers(row))
    @pivot(row, column)
  }

  width = @nonbasic.size
  var values = List.filled(width, Integer.from_int(0))
  for row, variable in @basic {
    if variable < width { values[variable] = @rows[row][width] }
  }

  :solved(Solution { values, cost: @rows[@basic.size][width], denominator: @denominator })
}

// How much of each constraint went into a row.
fn Program.multipliers(self, row: Int) -> List<Integer> {
  width = @nonbasic.size
  var multipliers = List.filled(@basic.size, Integer.from_int(0))
  if @basic[row] >= width { multipliers[@basic[row] - width] = @denominator }
  for column, variable in @nonbasic {
    if variable >= width { multipliers[variable - width] = @rows[row][column].neg() }
  }

  multipliers
}

fn Program.broken_row(self) -> Int? {
  var chosen: Int? = none
  for row, variable in @basic {
    if @rows[row][@nonbasic.size].sign() >= 0 { continue }
    if chosen is some(other) and @basic[other] < variable { continue }
    chosen = row
  }

  chosen
}

// The column that raises this row at the least cost.
fn Program.cheapest_column(self, row: Int) -> Int? {
  rates = @rows[row]
  costs = @rows[@basic.size]
  var chosen: Int? = none
  for column, variable in @nonbasic {
    if rates[column].sign() <= 0 { continue }
    if chosen is some(other) {
      order = costs[column].mul(rates[other]).compare(costs[other].mul(rates[column]))
      if order > 0 or (order == 0 and @nonbasic[other] < variable) { continue }
    }

    chosen = column
  }

  chosen
}

fn Program.pivot(edit self, leaving: Int, entering: Int) {
  pivot_row = replace(edit @rows[leaving], [])
  pivot = pivot_row[entering]
  for at, edit row in @rows {
    if at == leaving { continue }
    for column, entry in pivot_row {
      if column == entering { continue }

      // Most rows bound a single ingredient, so most entries are 0, and stay so.
      if row[column].is_zero() and (entry.is_zero() or row[entering].is_zero()) { continue }
      @work += 1
      product = row[column].mul(pivot).sub(row[entering].mul(entry))

      // Each entry is a determinant of whole numbers, so this leaves no remainder.
      division = product.div_rem_truncated(@denominator) else panic("a pivot is positive")
      row[column] = division.quotient
    }
  }

  @rows[leaving] = pivot_row.map(entry => entry.neg())
  @rows[leaving][entering] = replace(edit @denominator, pivot)
  swap(edit @basic[leaving], edit @nonbasic[entering])
}
