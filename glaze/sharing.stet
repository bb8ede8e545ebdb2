// Chooses among the answers that move equally few steps. There are many when a material has to go,
// and the solver would give all of its steps to the first ingredient that could take them.
part of search

// These limit each look for a better answer, and the work on each aim, which is under a second.
const tries_per_look = 200
const work_per_aim = 2_000_000

// Each pass settles a gain or lowers the highest, and a few for each ingredient are usual.
const passes_per_ingredient = 100

// Rounds the weights to a total. No tie is settled by the order of the rows.
pub fn even_start(total: Int, weights: [Int], limits: [Constraint]) -> List<Int> {
  claim result.size == weights.size and result.sum() == total

  steps = shared_among(lightest_first(weights, limits), total, weights)
  if steps.sum() != total { panic("every step goes to one ingredient") }
  steps
}

// Shares some steps in proportion, among ingredients that are listed from the lightest up. A tie
// goes to the heavier.
fn shared_among(takers: [Int], total: Int, weights: [Int]) -> List<Int> {
  heaviest_first = takers.reversed()
  shares = split_by_weights(total, heaviest_first.map(at => weights[at]))
    else panic("one of them weighs something")
  var steps = List.filled(weights.size, 0)
  for place, at in heaviest_first { steps[at] = shares[place] }
  steps
}

// Returns an answer that moves no more steps than `found` does, and shares them as nearly as it can
// in proportion to the weights. An ingredient is "offered" if it weighs 0, and "listed" otherwise.
pub fn share_fairly(limits: [Constraint], start: [Int], weights: [Int], found: [Int]) -> List<Int> {
  order = lightest_first(weights, limits)
  offered = order.filter(at => weights[at] == 0)
  listed = order.filter(at => weights[at] > 0)
  var sharer = Sharer(limits, start, weights, found)

  // Each aim keeps what the earlier ones settled. Once a gain is capped, they start again.
  for _ in 0..=order.size {
    sharer.use_least_of(offered)
    caps = sharer.settled
    sharer.level_gains(listed)
    sharer.change_least(listed)
    sharer.change_least(offered)
    sharer.settled = caps
    if not sharer.cap_needless_gains(order) { break }
  }

  sharer.best
}

// Equal weights are ordered by their chemistry, so that the order of the rows settles no tie.
fn lightest_first(weights: [Int], limits: [Constraint]) -> List<Int> {
  var order = List.filled_by(weights.size, at => at)
  order.sort_with((a, b) => {
    if weights[a] != weights[b] { return weights[a] < weights[b] }
    differing = limits.first_where(limit => limit.rates[a] != limit.rates[b]) else return false
    differing.rates[a].compare(differing.rates[b]) < 0
  })

  order
}

// Returns the least number that can be reached, given that `from` can.
fn lowest<E>(from: Int, can_reach: fn(Int) -> Bool fails E) -> Int {
  var reached = from, stride = min(from, 1)
  while stride > 0 {
    decreases (reached, stride)

    if can_reach(reached - stride) {
      reached -= stride
      stride = if stride <= reached / 2 { 2 * stride } else { reached }
    } else {
      stride /= 2
    }
  }

  reached
}

type Sharer {
  start: List<Int>,
  weights: List<Int>,
  limits: List<Constraint>,  // The last caps the total of the materials that weigh 0.
  best: List<Int>,
  settled: Region,  // Every later answer has to be in here.
  relaxation: Relaxation,
  max_work: Int = 0,
}

fn Sharer.new(given: [Constraint], start: [Int], weights: [Int], found: [Int]) -> Sharer {
  cap = Constraint {
    rates: weights.map(weight => Integer.from_int(if weight == 0 { -1 } else { 0 })),
    constant: Integer.from_int(start.sum()),
  }

  limits = given + [cap]
  region = Region.up_to(start.sum(), start.size)
  relaxation = Relaxation(limits, start, region)
  Sharer { start, weights, limits, best: found, settled: region, relaxation }
}

fn Sharer.begin_aim(edit self) { @max_work = @relaxation.work() + work_per_aim }

// In proportion, a material that's only offered would get nothing.
fn Sharer.use_least_of(edit self, offered: [Int]) {
  @begin_aim()
  @cap_offered(lowest(offered.sum(at => @best[at]), most => {
    @cap_offered(most)
    @look_within(@settled)
  }))

  for at in offered { _ = @try_cap(at, 0) }
}

fn Sharer.try_cap(edit self, at: Int, most: Int) -> Bool {
  var bounds = @settled
  bounds.most[at] = most
  if not @look_within(bounds) { return false }
  @settled = bounds
  true
}

fn Sharer.cap_offered(edit self, most: Int) {
  edit cap = @limits[@limits.size - 1]
  @relaxation.set_constant(@limits.size - 1, most)
  cap.constant = Integer.from_int(most)
}

// Makes the highest gain for its weight as low as it can be, and then the next highest, and so on.
fn Sharer.level_gains(edit self, listed: [Int]) {
  @begin_aim()
  var free = copy listed
  for _ in 0..passes_per_ingredient * listed.size {
    place = @highest_gain(free) else break
    at = free[place]
    gain = @gain(at)
    if lowest(gain, most => @look_within(@below_level(free, place, most + 1))) == gain {
      @settled.fewest[at] = @best[at]
      @settled.most[at] = @best[at]
      _ = free.remove(place)
    }
  }

  for at in free { @settled.most[at] = max(@start[at], @best[at]) }
}

fn Sharer.gain(self, at: Int) -> Int { @best[at] - @start[at] }

// A gain's level is the gain less half a step, over the weight. The half rounds each share to the
// nearest step. Of two at one level, the lighter counts as higher, so a tie doesn't go to a
// colorant.
fn Sharer.highest_gain(self, free: [Int]) -> Int? {
  var highest: Int? = none
  for place, at in free {
    if @gain(at) <= 0 { continue }
    if highest is some(other)
        and half_steps(@gain(at)) * @weights[free[other]]
          <= half_steps(@gain(free[other])) * @weights[at] {
      continue
    }

    highest = place
  }

  highest
}

fn half_steps(gain: Int) -> i128 { 2 * i128(gain) - 1 }

// Keeps all the free ingredients below the level that one of them would have with some gain.
fn Sharer.below_level(self, free: [Int], place: Int, gain: Int) -> Region {
  var bounds = @settled
  weight = i128(@weights[free[place]])
  for other, at in free {
    tie = if other <= place { 1 } else { 0 }
    most_gain = (half_steps(gain) * @weights[at] + weight - tie) / (2 * weight)
    bounds.most[at] = Int(min(@start[at] + most_gain, i128(bounds.most[at])))
  }

  bounds
}

// Where there's still a choice of what to change, the first of these is spared the most.
fn Sharer.change_least(edit self, ingredients: [Int]) {
  @begin_aim()
  for at in ingredients {
    if @settled.fewest[at] == @settled.most[at] { continue }
    change = lowest(@gain(at).abs(), most => @look_within(@near_start(at, most)))
    @settled = @near_start(at, change)
  }
}

// An ingredient that weighs something has lost steps, if any, and one that's offered has gained
// them.
fn Sharer.near_start(self, at: Int, change: Int) -> Region {
  var bounds = @settled
  if @weights[at] > 0 { bounds.fewest[at] = @start[at] - change } else { bounds.most[at] = change }
  bounds
}

// The other aims would pad the batch, even with a colorant, to shave a gain that the limits force.
// So an ingredient is capped at its plain share if the glaze passes without its gain. Scaling
// that glaze up to the batch would meet all these caps at once. Returns whether any was capped.
fn Sharer.cap_needless_gains(edit self, order: [Int]) -> Bool {
  @begin_aim()
  takers = order.filter(at => @gain(at) >= 0)
  if takers.all(at => @weights[at] == 0) { return false }
  shares = @plain_shares(takers)
  @cap_offered(@start.sum())  // With less padding, there has to be more of all the rest.
  var trimmed = @best, has_capped = false
  for at in takers {
    if trimmed[at] <= @start[at] + shares[at] { continue }
    var without = trimmed
    without[at] = @start[at]
    if @passes(without) and @try_cap(at, @start[at] + shares[at]) {
      trimmed = without
      has_capped = true
    }
  }

  has_capped
}

// These leave room for all the steps that are moved, and for rounding each share to the nearest.
fn Sharer.plain_shares(self, takers: [Int]) -> List<Int> {
  moved = steps_moved(@start, @best)
  total = takers.sum(at => i128(@weights[at]))
  var shares = shared_among(takers, moved, @weights)
  for at in takers {
    shares[at] = max(shares[at], Int((i128(moved) * @weights[at] + total / 2) / total))
  }

  shares
}

fn Sharer.passes(self, steps: [Int]) -> Bool {
  @limits.all(limit => slack(limit, steps).sign() >= 0)
}

// Returns whether there's now a best answer within the bounds.
fn Sharer.look_within(edit self, bounds: Region) -> Bool {
  if bounds.contains(@best) and @passes(@best) { return true }

  @best = @find_within(bounds) else return false
  true
}

// Returns the first answer that moves no more steps than the best one does.
fn Sharer.find_within(edit self, bounds: Region) -> List<Int>? {
  moved = steps_moved(@start, @best)
  var pending: List<Region> = [bounds]
  for tries in 0..tries_per_look {
    if @relaxation.work() > @max_work { break }
    region = pending.pop() else break
    match @relaxation.try_region(region, moved) {
      :whole(steps) => return steps
      :split(parts) => pending.append(parts)
      :too_far | :impossible(_) => continue
    }

    if tries == 0
        and @relaxation.round_with_margins(tries_per_look) is some(steps)
        and steps_moved(@start, steps) <= moved {
      return steps
    }
  }

  none
}
