// Advises the search for the least difference, in floating point: which batch to try, where to
// split, and why a part has nothing closer. Bad advice can only slow the search or stop it early.
import big { Integer }
import decimal { split_by_weights }
import ./constraints { Constraint, Ratio, Region }
import ./estimate { Row, minimize }
import ./linear { floor_quotient }

// Differences and multipliers are counted in whole numbers, of which this many make 1.
pub const unit = 1_000_000_000_000_000

// That a cluster of materials has more than `count` steps between them, or else no more than that.
pub data Cut { cluster: Size, count: Size, is_above: Bool }

// The isolation is how unlike any of the members the most similar other material is.
pub data Cluster { members: List<Bool>, isolation: F64 }

// Its variables are shares of the batch, and each row is divided by a norm to bring it near 1.
pub type Guide {
  pub readonly clusters: List<Cluster>,
  bounds: Region,
  total: Int,
  constraints: List<Row>,
  constraint_norms: List<Integer>,
  gaps: List<Row>,
  denominator: Row,
  norm: Integer,  // The gaps and the denominator share this one.
}

pub fn Guide.new(everywhere: [Constraint], difference: Ratio, bounds: Region, total: Int) -> Guide {
  norm = largest_rate(difference.denominator)

  // A gap's size is the gap itself, which goes in the costs, and twice what it falls below 0.
  gaps = difference.terms.map(gap => Row { ..row_of(gap, norm, total), penalty: 2.0 })
  Guide {
    clusters: clusters_of(gaps, bounds),
    bounds,
    total,
    constraints: everywhere.map(constraint => row_of(constraint, largest_rate(constraint), total)),
    constraint_norms: everywhere.map(largest_rate),
    gaps,
    denominator: row_of(difference.denominator, norm, total),
    norm,
  }
}

fn largest_rate(constraint: Constraint) -> Integer {
  var largest = Integer.from_int(1)
  for rate in constraint.rates {
    if rate.abs().compare(largest) > 0 { largest = rate.abs() }
  }

  largest
}

fn row_of(constraint: Constraint, norm: Integer, total: Int) -> Row {
  Row {
    rates: constraint.rates.map(rate => quotient(rate, norm)),
    constant: quotient(constraint.constant, norm.mul_int(total)),
  }
}

fn quotient(dividend: Integer, divisor: Integer) -> F64 {
  dividend.divide_to_float(divisor) else panic("the potter's numbers have at most 19 digits")
}

// Returns each material that can vary, and the clusters made by joining the most alike, pair by
// pair. A cut on one of two feldspars achieves little, since the other stands in for it.
fn clusters_of(gaps: [Row], bounds: Region) -> List<Cluster> {
  var leaders = List.filled_by(bounds.most.size, at => at)
  free = leaders.filter(at => bounds.fewest[at] < bounds.most[at])
  var pairs = List<(F64, Int, Int)>()
  for at, a in free {
    for b in free[..at] {
      pairs.push((gaps.sum(gap => (gap.rates[a] - gap.rates[b]).abs()), a, b))
    }
  }

  var clusters = List<Cluster>()
  for (isolation, a, b) in pairs.sorted_by(pair => pair.0) {
    (first, second) = (leaders[a], leaders[b])
    if first == second { continue }
    for joined in [first, second] {
      clusters.push(Cluster { members: leaders.map(leader => leader == joined), isolation })
    }

    leaders = leaders.map(leader => if leader == second { first } else { leader })
  }

  clusters
}

// There's a multiplier for each constraint and then each cut, and a sign for each gap.
pub type Advice =
  | impossible(multipliers: List<Integer>)
  | no_closer(multipliers: List<Integer>, signs: List<Int>)
  | promising(shares: List<F64>)

// Looks within the cuts for a difference up to the cutoff, allowing fractions of a step.
pub fn Guide.advise(self, cuts: [Cut], cutoff: Integer?) -> Advice {
  // The cost is the gaps' sizes less `most` times the denominator. That's above 0 just when the
  // difference is above `most`.
  most = if cutoff is some(score) { quotient(score, Integer.from_int(unit)) } else { 0.0 }
  costs = List.filled_by(
    @bounds.most.size,
    at => @gaps.sum(gap => gap.rates[at]) - most * @denominator.rates[at],
  )
  rows = @gaps + @constraints + cuts.map(cut => @row_for(cut))
  found = minimize(
    costs,
    rows,
    @bounds.fewest.map(count => @share(count)),
    @bounds.most.map(count => @share(count)),
  )
  if found.values is some(shares) and (cutoff is none or found.cost <= 0.0) {
    return :promising(shares)
  }

  multipliers = @exact_multipliers(found.multipliers[@gaps.size..])
  if found.values is none { return :impossible(multipliers) }
  signs = found.multipliers[..@gaps.size].map(
    multiplier => ((multiplier - 1.0) * F64(unit)).to_int_clamped(-unit, unit)
  )
  :no_closer(multipliers, signs)
}

fn Guide.share(self, count: Int) -> F64 { F64(count) / F64(@total) }

fn Guide.row_for(self, cut: Cut) -> Row {
  (rate, constant) = if cut.is_above {
    (1.0, -@share(cut.count + 1))
  } else {
    (-1.0, @share(cut.count))
  }

  Row {
    rates: @clusters[cut.cluster].members.map(is_member => if is_member { rate } else { 0.0 }),
    constant,
  }
}

// Undoes the norms. A cut has none.
fn Guide.exact_multipliers(self, multipliers: [F64]) -> List<Integer> {
  var exact = List.filled(multipliers.size, Integer.from_int(0))
  for at, multiplier in multipliers {
    if multiplier <= 0.0 { continue }
    whole = Integer.from_float(multiplier * F64(unit)) else continue
    exact[at] = whole.mul(@norm)
    if at < @constraints.size { exact[at] = floor_quotient(exact[at], @constraint_norms[at]) }
  }

  exact
}

// Shares out the steps that the bounds leave free.
pub fn Guide.rounded(self, shares: [F64]) -> List<Int> {
  fewest = @bounds.fewest
  above = List.filled_by(shares.size, at => {
    if fewest[at] == @bounds.most[at] { return 0 }
    ((shares[at] - @share(fewest[at])) * F64(unit)).to_int_clamped(0, unit)
  })

  free_steps = @total - fewest.sum(count => i128(count))
  extra = split_by_weights(Int(free_steps), above) else return fewest
  List.filled_by(shares.size, at => fewest[at] + extra[at])
}

// Cuts where rounding matters most, and returns the side nearer the shares. Returns none if they're
// whole steps already.
pub fn Guide.cut(self, shares: [F64]) -> Cut? {
  var chosen: Cut? = none, most_at_stake = -1.0
  for at, cluster in @clusters {
    var steps = 0.0
    for material, is_member in cluster.members {
      if is_member { steps += shares[material] * F64(@total) }
    }

    error = steps.round() - steps
    if error.abs() < 1e-7 or error.abs() * cluster.isolation <= most_at_stake { continue }
    most_at_stake = error.abs() * cluster.isolation
    chosen = Cut {
      cluster: at,
      count: steps.floor().to_int_clamped(0, 1 << 53),
      is_above: error > 0.0,
    }
  }

  chosen
}
