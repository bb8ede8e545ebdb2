// Looks for whole numbers of steps that meet some limits with the least difference, by branch and
// bound. A guide proposes each answer, and each reason to rule some out. Exact arithmetic decides.
part refine_lemmas

import big { Integer }
import ./constraints { Constraint, Ratio, Region, are_met, rules_out_ratio, rules_out_region }
import ./guide { Advice, Cluster, Cut, Guide, unit }
import ./linear { floor_quotient, is_below }
import ./search { is_answer, nearest_within, slack, with_total }
import ./simplex { Stalled }

// An answer shares out the same total as `start` does. The difference's denominator has to be
// positive for every answer.
pub data Goal { limits: List<Constraint>, bounds: Region, difference: Ratio, start: List<Int> }

pub spec fn Goal.admits(self, steps: [Int]) -> Bool {
  is_answer(steps, @limits, @start) and @bounds.holds(steps)
}

// Whether a's difference is less than b's by more than some thousandths.
pub spec fn Goal.beats(self, a: [Int], b: [Int], thousandths: Int) -> Bool {
  is_below(
    @difference.numerator(a),
    @difference.denominator.room(a),
    @difference.numerator(b),
    @difference.denominator.room(b),
    thousandths,
  )
}

pub type Outcome = found(steps: List<Int>, closer_may_exist: Bool) | ruled_out | gave_up

pub spec fn Outcome.is_true_of(self, goal: Goal) -> Bool {
  match self {
    :found(steps, closer_may_exist) => goal.admits(steps) and every other: List<Int> {
      if goal.admits(other) and goal.beats(other, steps, 5) { closer_may_exist }
    }
    :ruled_out => every other: List<Int> { not goal.admits(other) }
    :gave_up => true
  }
}

// The score is the difference in the guide's units, rounded up.
data Candidate { steps: List<Int>, score: Integer }

// A difference of 0.005, as a score.
const tolerance = unit / 200

// This is a second or two. With ten materials it's about 100,000 tries, where 100 usually do.
const default_max_work = 30_000_000

// `max_tries` is for the exact search, which this falls back on.
pub fn refine(goal: Goal, max_tries: Size, max_work: Size = default_max_work) -> Outcome {
  claim result.is_true_of(goal)
  claim if goal.admits(goal.start) {
    result is :found(steps, _) and not goal.beats(goal.start, steps, 0)
  }

  guided = branch_and_bound(goal, goal.start, max_tries, max_work)
  if guided is not :gave_up { return guided }

  // Floating point can't tell a trace of flux from none, so the exact search may yet settle it.
  exact = nearest_within(goal.bounds, goal.limits, goal.start, max_tries) catch Stalled(_) {
    :gave_up
  }

  match exact {
    :found(steps) => branch_and_bound(goal, steps, max_tries, max_work)
    :ruled_out => :ruled_out
    :gave_up => :gave_up
  }
}

fn branch_and_bound(goal: Goal, first: [Int], max_tries: Size, max_work: Size) -> Outcome {
  claim result.is_true_of(goal)
  claim if goal.admits(first) {
    result is :found(steps, _) and not goal.beats(first, steps, 0)
  }

  advisor =
    Guide(with_total(goal.limits, goal.start), goal.difference, goal.bounds, goal.start.sum())
  work_per_try = first.size * (first.size + goal.limits.size + goal.difference.terms.size)
  var best = goal.candidate_near(first, max_tries)
  spec initial = best
  var pending: List<List<Cut>> = [[]]
  var skipped_some = false
  for _ in 0..max_work / work_per_try {
    invariant if best is some(found) { found.is_right(goal) }
    invariant if initial is some(was) {
      best is some(found) and (found == was or found.score.value() < was.score.value())
    }

    invariant skipped_some or holds_every_rival(pending, advisor.clusters, goal, best)

    cuts = pending.pop() else break
    match goal.try_part(advisor, cuts, best, max_tries) {
      :improved(found) => {
        proof rivals_only_dwindle(goal, found, best)
        best = found
        pending.push(cuts)
      }
      :narrowed(parts) => pending.append(parts)
      :stuck => skipped_some = true
    }
  }

  is_unfinished = skipped_some or not pending.is_empty()
  found = best else return if is_unfinished { :gave_up } else { :ruled_out }
  prove every other: List<Int> {
    if goal.beats(other, found.steps, 5) { is_rival(goal, other, best) }
  } by {
    scores_less(goal, other, found, 5)
  }

  proof stays_ahead(goal, initial, found)
  :found(found.steps, is_unfinished)
}

// A part that's ruled out is narrowed to no parts.
type Progress = improved(Candidate) | narrowed(parts: List<List<Cut>>) | stuck

fn Goal.try_part(self, advisor: Guide, cuts: [Cut], best: Candidate?, max_tries: Size) -> Progress {
  claim if result is :improved(found) { found.is_right(self) and found.improves_on(best) }
  claim if result is :narrowed(parts) {
    every steps: List<Int> {
      if @admits(steps)
          and is_rival(self, steps, best)
          and is_within(steps, cuts, advisor.clusters) {
        any part in parts { is_within(steps, part, advisor.clusters) }
      }
    }
  }

  // This is the highest score that's still worth looking for. With no answer yet, any is.
  cutoff = best.map(found => found.score.sub_int(tolerance))
  advice = advisor.advise(cuts, cutoff)
  :promising(shares) = advice else {
    applying = @constraints_within(cuts, advisor.clusters)
    return if @is_ruled_out(applying, cutoff, advice) { :narrowed([]) } else { :stuck }
  }

  // Mending a rounding is slow. It's needed where the steps are too fine for cuts to do it.
  tries = if cuts.is_empty() { max_tries } else { 0 }
  if @candidate_near(advisor.rounded(shares), tries) is some(found) and found.improves_on(best) {
    return :improved(found)
  }

  if advisor.cut(shares) is some(cut) { :narrowed(split(cuts, cut)) } else { :stuck }
}

fn Goal.constraints_within(self, cuts: [Cut], clusters: [Cluster]) -> List<Constraint> {
  claim every steps: List<Int> {
    if @admits(steps) and is_within(steps, cuts, clusters) { are_met(result, steps) }
  }

  with_total(@limits, @start) + cuts.map(cut => constraint_for(cut, clusters))
}

fn Candidate.improves_on(self, best: Candidate?) -> Bool {
  other = best else return true
  @score.compare(other.score) < 0
}

fn Goal.is_ruled_out(self, applying: [Constraint], cutoff: Integer?, advice: Advice) -> Bool {
  claim every steps: List<Int> {
    if result and @bounds.holds(steps) and are_met(applying, steps) {
      cutoff is some(most) and not @difference.is_at_most(steps, most.value(), unit)
    }
  }

  match advice {
    :impossible(multipliers) => rules_out_region(applying, multipliers, @bounds)
    :no_closer(multipliers, signs) => cutoff is some(most)
      and rules_out_ratio(applying, multipliers, @bounds, @difference, signs, most, unit)
    :promising(_) => false
  }
}

// Returns the parts on either side of a cut. Its own side comes last, so that it's tried first.
fn split(cuts: [Cut], cut: Cut) -> List<List<Cut>> {
  claim result.size == 2
  claim every steps: List<Int> {
    every clusters: List<Cluster> {
      if is_within(steps, cuts, clusters) {
        is_within(steps, result[0], clusters) or is_within(steps, result[1], clusters)
      }
    }
  }

  [with_cut(cuts, Cut { ..cut, is_above: not cut.is_above }), with_cut(cuts, cut)]
}

// A cut supersedes an earlier one on the same side of its cluster.
fn with_cut(cuts: [Cut], cut: Cut) -> List<Cut> {
  cuts.filter(other => other.cluster != cut.cluster or other.is_above != cut.is_above) + [cut]
}

fn constraint_for(cut: Cut, clusters: [Cluster]) -> Constraint {
  claim every steps: List<Int> {
    if (steps_in(steps, clusters, cut.cluster) > cut.count) == cut.is_above {
      result.room(steps) >= 0
    }
  } by {
    sum_scaled(
      range_list(0, steps.size),
      if cut.is_above { 1 } else { -1 },
      i => membership(clusters, cut.cluster, i) * steps[i],
      i => result.rate(i) * steps[i],
    )
  }

  (rate, constant) = if cut.is_above { (1, -1 - cut.count) } else { (-1, Int(cut.count)) }
  Constraint {
    rates: clusters[cut.cluster].members.map(
      is_in => Integer.from_int(if is_in { rate } else { 0 })
    ),
    constant: Integer.from_int(constant),
  }
}

fn Goal.candidate(self, steps: [Int]) -> Candidate? {
  claim if result is some(found) {
    found.steps == steps and found.is_right(self)
  } else {
    not @admits(steps)
  }

  if not @is_whole_batch(steps) or not @bounds.contains(steps) { return none }
  for limit in @limits {
    if slack(limit, steps).compare(Integer.from_int(0)) < 0 { return none }
  }

  var gaps = Integer.from_int(0)
  for at, term in @difference.terms {
    invariant gaps.value() == @difference.terms[..at].sum(done => done.room(steps).abs())

    gaps = gaps.add(slack(term, steps).abs())
  }

  score = floor_quotient(gaps.mul_int(-unit), slack(@difference.denominator, steps)).neg()
  Candidate { steps, score }
}

fn Goal.is_whole_batch(self, steps: [Int]) -> Bool {
  steps.size == @start.size
    and steps.all(count => count >= 0)
    and steps.sum(count => i128(count)) == @start.sum()
}

// If the steps aren't an answer, the exact search has some tries at rounding them to one.
fn Goal.candidate_near(self, steps: [Int], tries: Size) -> Candidate? {
  claim if result is some(found) { found.is_right(self) }
  claim if @admits(steps) { result is some(found) and found.steps == steps }

  if @candidate(steps) is some(found) { return found }
  if tries == 0 or not @is_whole_batch(steps) { return none }
  near = nearest_within(@bounds, @limits, steps, tries, max_work: 0) catch Stalled(_) { :gave_up }
  if near is :found(mended) { @candidate(mended) } else { none }
}
