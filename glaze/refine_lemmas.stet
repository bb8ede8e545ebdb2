// What the proof of the search keeps track of, and why a lower score means a smaller difference.
part of refine

spec fn Candidate.is_right(self, goal: Goal) -> Bool {
  goal.admits(@steps)
    and goal.difference.denominator.room(@steps) > 0
    and goal.difference.is_at_most(@steps, @score.value(), unit)
    and not goal.difference.is_at_most(@steps, @score.value() - 1, unit)
}

spec fn is_within(steps: [Int], cuts: [Cut], clusters: [Cluster]) -> Bool {
  every cut in cuts {
    (steps_in(steps, clusters, cut.cluster) > cut.count) == cut.is_above
  }
}

spec fn steps_in(steps: [Int], clusters: [Cluster], cluster: Size) -> Int {
  range_list(0, steps.size).sum(i => membership(clusters, cluster, i) * steps[i])
}

spec fn membership(clusters: [Cluster], cluster: Size, material: Int) -> Int {
  if cluster < clusters.size and clusters[cluster].members.get(material) == true { 1 } else { 0 }
}

// An answer is a rival while it may still beat the best one by 0.005.
spec fn is_rival(goal: Goal, steps: [Int], best: Candidate?) -> Bool {
  found = best else return true
  goal.difference.denominator.room(steps) > 0
    and goal.difference.is_at_most(steps, found.score.value() - tolerance, unit)
}

spec fn holds_every_rival(
  parts: [List<Cut>],
  clusters: [Cluster],
  goal: Goal,
  best: Candidate?,
) -> Bool {
  every steps: List<Int> {
    if goal.admits(steps) and is_rival(goal, steps, best) {
      any cuts in parts { is_within(steps, cuts, clusters) }
    }
  }
}

proof fn rivals_only_dwindle(goal: Goal, found: Candidate, best: Candidate?) {
  require found.improves_on(best)
  claim every steps: List<Int> {
    if is_rival(goal, steps, found) { is_rival(goal, steps, best) }
  }
}

proof fn stays_ahead(goal: Goal, initial: Candidate?, found: Candidate) {
  require found.is_right(goal)
  claim if initial is some(was)
      and was.is_right(goal)
      and (found == was or found.score.value() < was.score.value()) {
    not goal.beats(was.steps, found.steps, 0)
  }

  if initial is some(was) { scores_less(goal, was.steps, found, 0) }
}

proof fn scores_less(goal: Goal, steps: [Int], found: Candidate, thousandths: Int) {
  require found.is_right(goal)
  claim if goal.beats(steps, found.steps, thousandths) {
    goal.difference.is_at_most(steps, found.score.value() - unit / 1000 * thousandths, unit)
  }

  spec ratio = goal.difference
  below_the_cutoff(
    ratio.numerator(steps),
    ratio.denominator.room(steps),
    ratio.numerator(found.steps),
    ratio.denominator.room(found.steps),
    thousandths,
    found.score.value(),
  )
}

proof fn below_the_cutoff(
  a: Int,
  a_under: Int,
  b: Int,
  b_under: Int,
  thousandths: Int,
  score: Int,
) {
  claim if is_below(a, a_under, b, b_under, thousandths) and unit * b <= score * b_under {
    unit * a <= (score - unit / 1000 * thousandths) * a_under
  }
}
