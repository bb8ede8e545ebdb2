// Linear programming by the dual simplex method, in floating point. It's far quicker than the exact
// solver in the simplex module, but may be wrong, so nothing can rely on an answer until it's
// checked.

// Each unit by which constant + the sum of rates[i] * x[i] falls below 0 costs `penalty`. If that's
// infinite, the row is a constraint.
pub data Row { rates: List<F64>, constant: F64, penalty: F64 = F64.infinity() }

pub fn Row.at(self, values: [F64]) -> F64 {
  var total = @constant
  for i, rate in @rates { total += rate * values[i] }
  total
}

// The values are none if the constraints can't be met. Each row has a multiplier from 0 to its
// penalty, and those multiples of the rows show that nothing is cheaper, or that nothing is
// possible.
pub data Estimate { values: List<F64>?, cost: F64, multipliers: List<F64> }

// Anything smaller is taken for a rounding error, so rates and values should be about 1 at most.
const noise = 1e-11

const pivots_per_row = 20

// Minimizes the sum of costs[i] * x[i] and the rows' penalties, for x between `low` and `high`.
pub fn minimize(costs: [F64], rows: [Row], low: [F64], high: [F64]) -> Estimate {
  // Each variable is measured from its cheaper end toward the other.
  start = List.filled_by(costs.size, i => if costs[i] < 0.0 { high[i] } else { low[i] })
  signs = costs.map(cost => if cost < 0.0 { -1.0 } else { 1.0 })
  var tableau =
    Tableau(costs.map(cost => cost.abs()), Row { rates: costs, constant: 0.0 }.at(start))
  for row in rows {
    tableau.add_row(i => row.rates[i] * signs[i], row.at(start), row.penalty)
  }

  for at in 0..costs.size {
    tableau.add_row(i => if i == at { -1.0 } else { 0.0 }, high[at] - low[at], F64.infinity())
  }

  for _ in 0..pivots_per_row * tableau.basic.size {
    row = tableau.most_broken_row() else break
    if not tableau.mend(row) {
      var multipliers = tableau.multipliers(tableau.rows[row].map(rate => -rate))
      multipliers[tableau.basic[row].number] = 1.0
      return Estimate {
        values: none,
        cost: F64.infinity(),
        multipliers: multipliers[costs.size..][..rows.size],
      }
    }
  }

  var values = start, multipliers = tableau.multipliers(tableau.costs)
  for row, variable in tableau.basic {
    at = variable.number
    if at < costs.size { values[at] += signs[at] * tableau.rows[row][costs.size] }
  }

  for variable in tableau.basic + tableau.nonbasic {
    if variable.is_negated {
      multipliers[variable.number] = variable.penalty - multipliers[variable.number]
    }
  }

  Estimate {
    values,
    cost: tableau.costs[costs.size],
    multipliers: multipliers[costs.size..][..rows.size],
  }
}

// The variables are numbered from 0, and each row's slack after them. A slack that's worth paying
// for is negated, with its penalty moved into the costs, so that it can be treated like any other.
data Variable { number: Size, penalty: F64, is_negated: Bool = false }

// Each row gives a basic variable in terms of the nonbasic ones, and ends with its constant. So do
// the costs, each of which stays between 0 and its variable's penalty.
type Tableau {
  rows: List<List<F64>>,
  costs: List<F64>,
  basic: List<Variable>,
  nonbasic: List<Variable>,
}

fn Tableau.new(costs: [F64], constant: F64) -> Tableau {
  nonbasic = List.filled_by(costs.size, number => Variable { number, penalty: F64.infinity() })
  Tableau { rows: [], costs: costs + [constant], basic: [], nonbasic }
}

fn Tableau.add_row(edit self, rate: fn(Int) -> F64, constant: F64, penalty: F64) {
  width = @nonbasic.size
  @rows.push(List.filled_by(width + 1, i => if i < width { rate(i) } else { constant }))
  @basic.push(Variable { number: width + @basic.size, penalty })
}

// Lists some rates by their variables' numbers.
fn Tableau.multipliers(self, rates: [F64]) -> List<F64> {
  var multipliers = List.filled(@nonbasic.size + @basic.size, 0.0)
  for column, variable in @nonbasic { multipliers[variable.number] = rates[column] }
  multipliers
}

fn Tableau.most_broken_row(self) -> Int? {
  width = @nonbasic.size
  worst = try @rows.find_min_by(row => row[width])
  if @rows[worst][width] < -noise { worst } else { none }
}

// Raises a row to 0 at the least cost, or pays its penalty. Returns false if it can do neither.
fn Tableau.mend(edit self, row: Int) -> Bool {
  var chosen: Int? = none, least = @basic[row].penalty
  for column, variable in @nonbasic {
    rate = @rows[row][column]
    if rate.abs() <= noise { continue }
    cost = if rate > 0.0 { @costs[column] } else { variable.penalty - @costs[column] }

    // The noise settles a tie for the larger pivot, which loses fewer digits.
    price = (cost + noise) / rate.abs()
    if price < least {
      chosen = column
      least = price
    }
  }

  if chosen is some(column) {
    if @rows[row][column] < 0.0 { @negate_column(column) }
    @pivot(row, column)
  } else if least.is_finite() {
    @negate_row(row)
  }

  least.is_finite()
}

fn Tableau.negate_row(edit self, row: Int) {
  for column, edit entry in @rows[row] {
    entry = -entry
    @costs[column] += @basic[row].penalty * entry
  }

  @basic[row].is_negated = not @basic[row].is_negated
}

fn Tableau.negate_column(edit self, column: Int) {
  for edit row in @rows { row[column] = -row[column] }
  @costs[column] = @nonbasic[column].penalty - @costs[column]
  @nonbasic[column].is_negated = not @nonbasic[column].is_negated
}

fn Tableau.pivot(edit self, leaving: Int, entering: Int) {
  var solved = replace(edit @rows[leaving], [])
  pivot = replace(edit solved[entering], -1.0)
  for edit entry in solved { entry /= -pivot }
  for at, edit row in @rows {
    if at != leaving { substitute(edit row, entering, solved) }
  }

  substitute(edit @costs, entering, solved)
  @rows[leaving] = solved
  swap(edit @basic[leaving], edit @nonbasic[entering])
}

fn substitute(edit row: [F64], column: Int, solved: [F64]) {
  rate = replace(edit row[column], 0.0)
  if rate == 0.0 { return }
  for at, edit entry in row { entry += rate * solved[at] }
}
