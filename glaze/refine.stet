// Looks for whole numbers of steps that meet some limits with the least difference, by branch and
// bound. A guide proposes each answer, and each reason to rule some out. Exact arithmetic decides.
import big { Integer }
import ./constraints { Constraint, Ratio, Region, rules_out_ratio, rules_out_region }
import ./guide { Advice, Cut, Group, Guide, unit }
import ./linear { floor_quotient }
import ./search { nearest_within, slack, with_total }
import ./simplex { Stalled }

// The difference's denominator has to be positive for any steps that meet the limits.
pub data Goal { limits: List<Constraint>, bounds: Region, difference: Ratio }

pub type Outcome = found(steps: List<Int>, closer_may_exist: Bool) | ruled_out | gave_up

// The score is the difference in the guide's units, rounded up.
data Candidate { steps: List<Int>, score: Integer }

// A difference of 0.005, as a score.
const tolerance = unit / 200

// This is a few seconds. With ten materials it's about 100,000 tries, where 100 usually do.
const default_max_work = 30_000_000

// Shares out the same total as `start` does. If that's an answer, the result is no worse.
// `max_tries` is for the exact search, which this falls back on.
pub fn refine(
  goal: Goal,
  start: [Int],
  max_tries: Size,
  max_work: Size = default_max_work,
) -> Outcome {
  guided = branch_and_bound(goal, start, max_tries, max_work)
  if guided is not :gave_up { return guided }

  // Floating point can't tell a trace of flux from none, so the exact search may yet settle it.
  exact = nearest_within(goal.bounds, goal.limits, start, max_tries) catch Stalled(_) { :gave_up }
  match exact {
    :found(steps) => branch_and_bound(goal, steps, max_tries, max_work)
    :ruled_out => :ruled_out
    :gave_up => :gave_up
  }
}

fn branch_and_bound(goal: Goal, start: [Int], max_tries: Size, max_work: Size) -> Outcome {
  everywhere = with_total(goal.limits, start)
  advisor = Guide(everywhere, goal.difference, goal.bounds, start.sum())
  work_per_try = start.size * (start.size + everywhere.size + goal.difference.terms.size)
  var best = goal.candidate_near(start, start.sum(), max_tries)
  var pending: List<List<Cut>> = [[]]
  var skipped_some = false
  for _ in 0..max_work / work_per_try {
    cuts = pending.pop() else break
    cutoff = cutoff_for(best)
    advice = advisor.advise(cuts, cutoff)
    :promising(shares) = advice else {
      applying = copy everywhere + cuts.map(cut => constraint_for(cut, advisor.groups))
      if not goal.is_ruled_out(applying, cutoff, advice) { skipped_some = true }
      continue
    }

    // Mending a rounding is slow. It's needed where the steps are too fine for cuts to do it.
    tries = if cuts.is_empty() { max_tries } else { 0 }
    tried = goal.candidate_near(advisor.rounded(shares), start.sum(), tries)
    if tried is some(found) and found.improves_on(best) {
      best = found
      pending.push(cuts)
    } else if advisor.cut(shares) is some(cut) {
      pending.append(split(cuts, cut))
    } else {
      skipped_some = true
    }
  }

  is_unfinished = skipped_some or not pending.is_empty()
  if best is some(found) {
    :found(found.steps, is_unfinished)
  } else if is_unfinished {
    :gave_up
  } else {
    :ruled_out
  }
}

fn Candidate.improves_on(self, best: Candidate?) -> Bool {
  other = best else return true
  @score.compare(other.score) < 0
}

// The highest score that's still worth looking for. With no answer yet, any is.
fn cutoff_for(best: Candidate?) -> Integer? { best.map(found => found.score.sub_int(tolerance)) }

fn Goal.is_ruled_out(self, applying: [Constraint], cutoff: Integer?, advice: Advice) -> Bool {
  match advice {
    :impossible(multipliers) => rules_out_region(applying, multipliers, @bounds)
    :no_closer(multipliers, signs) => cutoff is some(most)
      and rules_out_ratio(applying, multipliers, @bounds, @difference, signs, most, unit)
    :promising(_) => false
  }
}

// Returns the parts on either side of a cut. Its own side comes last, so that it's tried first.
fn split(cuts: [Cut], cut: Cut) -> List<List<Cut>> {
  [with_cut(cuts, Cut { ..cut, is_above: not cut.is_above }), with_cut(cuts, cut)]
}

// A cut supersedes an earlier one on the same side of its group.
fn with_cut(cuts: [Cut], cut: Cut) -> List<Cut> {
  cuts.filter(other => other.group != cut.group or other.is_above != cut.is_above) + [cut]
}

fn constraint_for(cut: Cut, groups: [Group]) -> Constraint {
  (rate, constant) = if cut.is_above { (1, -1 - cut.count) } else { (-1, Int(cut.count)) }
  Constraint {
    rates: groups[cut.group].members.map(is_in => Integer.from_int(if is_in { rate } else { 0 })),
    constant: Integer.from_int(constant),
  }
}

// Returns none unless the steps are an answer.
fn Goal.candidate(self, steps: [Int], total: Int) -> Candidate? {
  if not @bounds.contains(steps) or steps.sum(count => i128(count)) != total { return none }
  if @limits.any(limit => slack(limit, steps).sign() < 0) { return none }
  var gaps = Integer.from_int(0)
  for term in @difference.terms { gaps = gaps.add(slack(term, steps).abs()) }
  score = floor_quotient(gaps.mul_int(-unit), slack(@difference.denominator, steps)).neg()
  Candidate { steps, score }
}

// If the steps aren't an answer, the exact search has some tries at rounding them to one.
fn Goal.candidate_near(self, steps: [Int], total: Int, tries: Size) -> Candidate? {
  if @candidate(steps, total) is some(found) { return found }
  if tries == 0 or steps.sum(count => i128(count)) != total { return none }
  near = nearest_within(@bounds, @limits, steps, tries, max_work: 0) catch Stalled(_) { :gave_up }
  if near is :found(mended) { @candidate(mended, total) } else { none }
}
