// Chooses among the answers that move equally few steps. There are many when a material has to go,
// and the solver would give all of its steps to the first ingredient that could take them.
//
// An ingredient is "offered" if it weighs 0 in the recipe, and "listed" otherwise. There are three
// aims, and each chooses only among the answers that the earlier ones leave:
// 1. Use as little as possible of what's offered.
// 2. Make the highest gain for an ingredient's weight as low as it can be, then the next highest.
// 3. Change the lightest listed ingredient least, then the next lightest, and then those offered.
//
// If that leaves an ingredient with a gain that no limit needs, it's capped at its plain share, and
// the aims begin again. An aim that runs out of work keeps the best answer that it has.
part of search

// These limit each look for a better answer, and the work on each aim, which is under a second.
const tries_per_look = 200
const work_per_aim = 2_000_000

// Each pass settles a gain or lowers the highest, and a few for each ingredient are usual.
const passes_per_ingredient = 100

// Rounds the weights to a total. No tie is settled by the order of the rows.
pub fn even_start(total: Int, weights: [Int], limits: [Constraint]) -> List<Int> {
  claim result.size == weights.size and result.sum() == total

  steps = shared_among(lightest_first(weights, limits), total, weights)
  if steps.sum() != total { panic("every step goes to one ingredient") }
  steps
}

// Shares some steps in proportion, among ingredients that are listed from the lightest up. A tie
// goes to the heavier.
fn shared_among(takers: [Int], total: Int, weights: [Int]) -> List<Int> {
  heaviest_first = takers.reversed()
  shares = split_by_weights(total, heaviest_first.map(at => weights[at]))
    else panic("one of them weighs something")
  var steps = List.filled(weights.size, 0)
  for place, at in heaviest_first { steps[at] = shares[place] }
  steps
}

// What an answer has to stay within, besides the limits.
data Allowance {
  region: Region,
  most_offered: Int,  // The steps of all the offered ingredients together.
}

// The best answer so far, and what the aims so far ask of any later one.
data Draft { steps: List<Int>, settled: Allowance }

// Returns an answer that moves no more steps than `found` does, and shares them as nearly as it can
// in proportion to the weights.
pub fn share_fairly(limits: [Constraint], start: [Int], weights: [Int], found: [Int]) -> List<Int> {
  order = lightest_first(weights, limits)
  offered = order.filter(at => weights[at] == 0)
  listed = order.filter(at => weights[at] > 0)
  total = start.sum()
  anything = Allowance { region: Region.up_to(total, start.size), most_offered: total }
  var sharer = Sharer(limits, start, weights, anything)
  var draft = Draft { steps: found, settled: anything }
  for _ in 0..=order.size {
    sparing = sharer.use_least_of(offered, draft)
    draft = sharer.level_gains(listed, sparing)
    draft = sharer.change_least(listed, draft)
    draft = sharer.change_least(offered, draft)

    // The last two aims have pinned every ingredient, which would leave nowhere for the steps that
    // a cap frees. So only the earlier caps stay, and what the first aim left out. With less
    // padding there has to be more of all the rest, so the total that's offered may rise too.
    draft.settled = Allowance { region: sparing.settled.region, most_offered: total }
    if not sharer.cap_needless_gains(order, edit draft) { break }
  }

  draft.steps
}

// Equal weights are ordered by their chemistry, so that the order of the rows settles no tie.
fn lightest_first(weights: [Int], limits: [Constraint]) -> List<Int> {
  var order = List.filled_by(weights.size, at => at)
  order.sort_with((a, b) => {
    if weights[a] != weights[b] { return weights[a] < weights[b] }
    differing = limits.first_where(limit => limit.rates[a] != limit.rates[b]) else return false
    differing.rates[a].compare(differing.rates[b]) < 0
  })

  order
}

// Returns the least number that `look` can reach, and the answer that reaches it, given that
// `first` reaches `from`. `look` is passed a number to try, and the latest answer.
fn lowest<E>(
  from: Int,
  first: [Int],
  look: fn(Int, [Int]) -> List<Int>? fails E,
) -> (Int, List<Int>) {
  var reached = from, latest = copy first, stride = min(from, 1)
  while stride > 0 {
    decreases (reached, stride)

    if look(reached - stride, latest) is some(steps) {
      latest = steps
      reached -= stride
      stride = if stride <= reached / 2 { 2 * stride } else { reached }
    } else {
      stride /= 2
    }
  }

  (reached, latest)
}

// It holds no answer. Its methods change only where the solver resumes, and how long it may work.
type Sharer {
  start: List<Int>,
  weights: List<Int>,
  limits: List<Constraint>,
  relaxation: Relaxation,
  offer_cap: Size,  // Which of the relaxation's limits enforces `most_offered`.
  max_work: Int = 0,
}

fn Sharer.new(limits: [Constraint], start: [Int], weights: [Int], allowed: Allowance) -> Sharer {
  cap = Constraint {
    rates: weights.map(weight => Integer.from_int(if weight == 0 { -1 } else { 0 })),
    constant: Integer.from_int(allowed.most_offered),
  }

  relaxation = Relaxation(limits + [cap], start, allowed.region)
  Sharer { start, weights, limits, relaxation, offer_cap: limits.size }
}

fn Sharer.renew_work(edit self) { @max_work = @relaxation.work() + work_per_aim }

// The first aim. In proportion, a material that's only offered would get nothing.
fn Sharer.use_least_of(edit self, offered: [Int], take draft: Draft) -> Draft {
  @renew_work()
  (least, steps) = lowest(offered.sum(at => draft.steps[at]), draft.steps, (most, latest) => {
    @answer_within(Allowance { ..draft.settled, most_offered: most }, latest)
  })

  draft.steps = steps
  draft.settled.most_offered = least
  for at in offered { draft = @with_cap(draft, at, 0) else continue }
  draft
}

// Returns none if it finds no answer with so little of the ingredient.
fn Sharer.with_cap(edit self, draft: Draft, at: Int, most: Int) -> Draft? {
  var settled = draft.settled
  settled.region.most[at] = most
  Draft { steps: try @answer_within(settled, draft.steps), settled }
}

// The second aim. The highest gain is pinned once it can't be lowered.
fn Sharer.level_gains(edit self, listed: [Int], take draft: Draft) -> Draft {
  @renew_work()
  var free = copy listed
  for _ in 0..passes_per_ingredient * listed.size {
    place = @highest_gain(draft.steps, free) else break
    at = free[place]
    gain = @gain(draft.steps, at)
    (least, steps) = lowest(gain, draft.steps, (most, latest) => {
      @answer_within(@below_level(draft.settled, free, place, most + 1), latest)
    })

    draft.steps = steps
    if least == gain {
      draft.settled.region.fewest[at] = draft.steps[at]
      draft.settled.region.most[at] = draft.steps[at]
      _ = free.remove(place)
    }
  }

  for at in free {
    draft.settled.region.most[at] = max(@start[at], draft.steps[at])
  }

  draft
}

fn Sharer.gain(self, steps: [Int], at: Int) -> Int { steps[at] - @start[at] }

// A gain's level is the gain less half a step, over the weight. The half rounds each share to the
// nearest step. Of two at one level, the lighter counts as higher, so a tie doesn't go to a
// colorant.
fn Sharer.highest_gain(self, steps: [Int], free: [Int]) -> Int? {
  var highest: Int? = none
  for place, at in free {
    if @gain(steps, at) <= 0 { continue }
    if highest is some(other)
        and half_steps(@gain(steps, at)) * @weights[free[other]]
          <= half_steps(@gain(steps, free[other])) * @weights[at] {
      continue
    }

    highest = place
  }

  highest
}

fn half_steps(gain: Int) -> i128 { 2 * i128(gain) - 1 }

// Keeps all the free ingredients below the level that one of them would have with some gain.
fn Sharer.below_level(self, settled: Allowance, free: [Int], place: Int, gain: Int) -> Allowance {
  var region = settled.region
  weight = i128(@weights[free[place]])
  for other, at in free {
    tie = if other <= place { 1 } else { 0 }
    most_gain = (half_steps(gain) * @weights[at] + weight - tie) / (2 * weight)
    region.most[at] = Int(min(@start[at] + most_gain, i128(region.most[at])))
  }

  Allowance { ..settled, region }
}

// The third aim. The first of these ingredients is spared the most.
fn Sharer.change_least(edit self, ingredients: [Int], take draft: Draft) -> Draft {
  @renew_work()
  for at in ingredients {
    if draft.settled.region.fewest[at] == draft.settled.region.most[at] { continue }
    (change, steps) = lowest(@gain(draft.steps, at).abs(), draft.steps, (most, latest) => {
      @answer_within(@near_start(draft.settled, at, most), latest)
    })

    draft = Draft { steps, settled: @near_start(draft.settled, at, change) }
  }

  draft
}

// By now a listed ingredient can only have lost steps. An offered one can only have gained them.
fn Sharer.near_start(self, settled: Allowance, at: Int, change: Int) -> Allowance {
  var region = settled.region
  if @weights[at] > 0 { region.fewest[at] = @start[at] - change } else { region.most[at] = change }
  Allowance { ..settled, region }
}

// The aims would pad the batch, even with a colorant, to shave a gain that the limits force. So an
// ingredient is capped at its plain share if the glaze passes without its gain. Scaling that glaze
// up to the batch would meet all these caps at once. Returns whether any was capped.
fn Sharer.cap_needless_gains(edit self, order: [Int], edit draft: Draft) -> Bool {
  @renew_work()
  takers = order.filter(at => @gain(draft.steps, at) >= 0)
  if takers.all(at => @weights[at] == 0) { return false }
  shares = @plain_shares(takers, steps_moved(@start, draft.steps))
  var trimmed = draft.steps, has_capped = false
  for at in takers {
    if trimmed[at] <= @start[at] + shares[at] { continue }
    var without = trimmed
    without[at] = @start[at]
    if @limits.any(limit => slack(limit, without).sign() < 0) { continue }
    draft = @with_cap(draft, at, @start[at] + shares[at]) else continue
    trimmed = without
    has_capped = true
  }

  has_capped
}

// These leave room for all the steps that are moved, and for rounding each share to the nearest.
fn Sharer.plain_shares(self, takers: [Int], moved: Int) -> List<Int> {
  total = takers.sum(at => i128(@weights[at]))
  var shares = shared_among(takers, moved, @weights)
  for at in takers {
    shares[at] = max(shares[at], Int((i128(moved) * @weights[at] + total / 2) / total))
  }

  shares
}

// Returns the latest answer if it's allowed, or else the first that's found to move no more steps.
fn Sharer.answer_within(edit self, allowed: Allowance, latest: [Int]) -> List<Int>? {
  if @is_within(allowed, latest) { return latest }

  moved = steps_moved(@start, latest)
  @relaxation.set_constant(@offer_cap, allowed.most_offered)
  var pending: List<Region> = [allowed.region]
  for tries in 0..tries_per_look {
    if @relaxation.work() > @max_work { break }
    region = pending.pop() else break
    match @relaxation.try_region(region, moved) {
      :whole(steps) => return steps
      :split(parts) => pending.append(parts)
      :too_far | :impossible(_) => continue  // A wrong reason could only make the tile less even.
    }

    if tries == 0
        and @relaxation.round_with_margins(tries_per_look) is some(steps)
        and steps_moved(@start, steps) <= moved {
      return steps
    }
  }

  none
}

fn Sharer.is_within(self, allowed: Allowance, steps: [Int]) -> Bool {
  var offered = 0
  for at, count in steps {
    if @weights[at] == 0 { offered += count }
  }

  allowed.region.contains(steps) and offered <= allowed.most_offered
}
