// One try of a search. It finds the fewest steps to move within a region, allowing fractions of a
// step, and splits the region at a fraction.
part of search

// Each try starts from the last one's solution, which is much quicker than starting afresh.
type Relaxation {
  everywhere: List<Constraint>,  // The batch's size, and then the limits.
  limit_count: Size,
  start: List<Int>,
  region: Region,  // The one that the program now has.
  program: Program,
}

fn Relaxation.new(limits: [Constraint], start: [Int], region: Region) -> Relaxation {
  claim every steps: List<Int> {
    if is_answer(steps, limits, start) { are_met(result.everywhere, steps) }
  }

  everywhere = with_total(limits, start)
  program = program_for(everywhere, start, region)
  Relaxation { everywhere, limit_count: limits.size, start, region, program }
}

fn Relaxation.work(self) -> Int { @program.work }

// Moves one of the limits, by its position among them.
fn Relaxation.set_constant(edit self, limit: Size, constant: Int) {
  from_end = @limit_count - limit
  edit changed = @everywhere[@everywhere.size - from_end]
  before = replace(edit changed.constant, Integer.from_int(constant))
  @program.loosen(@program.constraint_count() - from_end, changed.constant.sub(before))
}

type Trial =
  | whole(steps: List<Int>)                 // This is the region's best answer.
  | split(parts: List<Region>)              // Every answer in the region is in one of these.
  | too_far                                 // Any answer there would move too many steps.
  | impossible(multipliers: List<Integer>)  // These are for `everywhere`, and aren't yet checked.

fn Relaxation.try_region(edit self, region: Region, most_moved: Int?) -> Trial {
  claim if succeeds and result is :too_far { most_moved is not none }
  claim if succeeds and result is :split(parts) {
    parts.size == 2 and every steps: List<Int> {
      if region.holds(steps) { parts[0].holds(steps) or parts[1].holds(steps) }
    }
  }

  @change_region(region)
  solution = match @program.solve() {
    :solved(solved) => solved
    :impossible(multipliers) => return :impossible(multipliers.last_items(@everywhere.size))
  }

  if most_moved is some(most) and not moves_at_most(solution, most) { return :too_far }
  counts = counts_in(solution, @start)
  at = counts.find_where(count => not count.rest.is_zero())
    else return :whole(counts.map(count => count.whole))
  :split(split(region, at, counts[at], solution.denominator))
}

fn Relaxation.change_region(edit self, region: Region) {
  for at in 0..region.fewest.size {
    @program.loosen(2 * at, Integer.from_int(@region.fewest[at] - region.fewest[at]))
    @program.loosen(2 * at + 1, Integer.from_int(region.most[at] - @region.most[at]))
  }

  @region = region
}

// The cost counts each step twice: where it's taken from and where it's added.
fn moves_at_most(solution: Solution, steps: Int) -> Bool {
  solution.cost.compare(solution.denominator.mul_int(steps).mul_int(2)) <= 0
}

// An ingredient's steps in a solution, which needn't be whole. `rest` is over its denominator.
data MixedNumber { whole: Int, rest: Integer }

fn counts_in(solution: Solution, start: [Int]) -> List<MixedNumber> {
  List.filled_by(start.size, at => {
    change = solution.values[at].sub(solution.values[start.size + at])
    division = change.div_rem_floor(solution.denominator) else panic("a denominator is positive")
    whole_change = division.quotient.to_int() else panic("a change is no larger than the batch")
    MixedNumber { whole: start[at] + whole_change, rest: division.remainder }
  })
}

// Returns the parts on either side of a count. The nearer comes last, so that it's tried first.
fn split(region: Region, at: Int, count: MixedNumber, denominator: Integer) -> List<Region> {
  claim result.size == 2
  claim every steps: List<Int> {
    if region.holds(steps) { result[0].holds(steps) or result[1].holds(steps) }
  }

  var below = region, above = region
  below.most[at] = count.whole
  above.fewest[at] = count.whole + 1
  if count.rest.mul_int(2).compare(denominator) < 0 { [above, below] } else { [below, above] }
}

// Finds a first answer in the present region by rounding the best solution, and aiming further
// inside each limit that the rounding broke. Without one, branching can trade two similar materials
// a step at a time until the tries run out. A margin more than doubles each time, so it soon
// outgrows any rounding error.
fn Relaxation.round_with_margins(self, max_tries: Size) -> List<Int>? {
  limits = @everywhere.last_items(@limit_count)
  var program = copy @program
  first_limit = program.constraint_count() - limits.size
  var margins = List.filled(limits.size, Integer.from_int(0))
  for _ in 0..max_tries {
    :solved(solution) = program.solve() else break
    steps = rounded(counts_in(solution, @start), @start.sum())
    broken = limits.find_where(limit => slack(limit, steps).sign() < 0) else return steps
    extra = margins[broken].sub(slack(limits[broken], steps))
    margins[broken] = margins[broken].add(extra)
    program.loosen(first_limit + broken, extra.neg())
  }

  none
}

// Rounds down, and gives the steps that are left over to the counts that lost the most.
fn rounded(counts: [MixedNumber], total: Int) -> List<Int> {
  var steps = counts.map(count => count.whole)
  var order = List.filled_by(counts.size, at => at)
  order.sort_with((a, b) => counts[a].rest.compare(counts[b].rest) > 0)
  left_over = total - steps.sum()
  for at in order[..left_over] { steps[at] += 1 }
  steps
}

// The variables are the steps added to each ingredient, and then the steps taken from each. The
// region's constraints come first, two for each ingredient, where `change_region` expects them.
// The limits come last.
fn program_for(everywhere: [Constraint], start: [Int], region: Region) -> Program {
  var constraints = List<Constraint>()
  for at in 0..start.size {
    only_this = List.filled_by(start.size, i => if i == at { 1 } else { 0 })
    constraints.append(between(only_this, region.fewest[at], region.most[at]))
  }

  // The solver would otherwise try each ingredient that has to stay at 0, and then take it out
  // again.
  stays_out = List.filled_by(start.size, at => start[at] == 0 and region.most[at] == 0)
  for constraint in everywhere {
    rates = List.filled_by(start.size, at => if stays_out[at] {
      Integer.from_int(0)
    } else {
      constraint.rates[at]
    })

    constraints.push(Constraint { ..constraint, rates })
  }

  Program(2 * start.size, constraints.map(constraint => in_changes(constraint, start)))
}

// Restates a constraint on the steps as one on what's added to `start` and taken from it.
fn in_changes(constraint: Constraint, start: [Int]) -> Constraint {
  constant = slack(constraint, start)
  Constraint { rates: constraint.rates + constraint.rates.map(rate => rate.neg()), constant }
}
