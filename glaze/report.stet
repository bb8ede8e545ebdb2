// Writes assessments and reworks for the potter to read. This file has the wording that they share.
pub module

part report_verdict, report_rework, report_weights

import decimal
import printf { replace_control_chars }
import unicode { Align, format_table }
import ./batch { Batch }
import ./bucket { Bucket }
import ./catalog { Number, Oxide, Weight }
import ./column { Column, Entry, NoWeights }
import ./formula { Places, Problem, Term }
import ./glaze { Adjustment, Assessment, Recipe, Tile }
import ./leeway { Range, includes }
import ./limits { Finding, Limit, Verdict }
import ./rework { Profile, Rework }
import ./swap { Swap }

pub const caution: Str =
  "These limits say nothing about food safety. That takes laboratory tests of fired ware.\n"

pub fn describe_problem(recipe: Recipe, firing: Str, problem: Problem) -> Text {
  headline(recipe, firing, "no verdict, because {problem}")
}

fn headline(recipe: Recipe, firing: Str, outcome: Str) -> Text {
  replace_control_chars("{recipe.name} at {firing}: {outcome}") + "\n"
}

const no_mixture_line: Text =
  "No mixture of these materials passes. Offer another by listing it with a weight of 0.\n"

fn too_coarse_line(batch: Batch, verdict: Verdict) -> Text {
  "No batch of {size_text(batch)} passes. {advice_on(limits_in(verdict))}\n"
}

fn gave_up_line(batch: Batch, verdict: Verdict) -> Text {
  advice = advice_on(limits_in(verdict))
  "No batch of {size_text(batch)} was found, though one may exist. {advice}\n"
}

fn limits_in(verdict: Verdict) -> List<Limit> { verdict.findings.map(finding => finding.limit) }

// A weighed batch of any size almost never meets a limit with no width. A ban is different, since
// leaving a material out meets it exactly.
fn advice_on(limits: [Limit], usual: Str = "Try a larger batch or a finer step.") -> Text {
  exact = limits.first_where(limit => limit.min > 0 and limit.max == limit.min) else return usual
  name = replace_control_chars(exact.name())
  "The limit on {name} has no width. Try moving its min and max apart."
}

fn size_text(batch: Batch) -> Text { "{plain(batch.size)} in steps of {plain(batch.step)}" }

fn plain(number: Number) -> Text { number.text().without_trailing_zeros() }

fn places_in(number: Number) -> Int { (plain(number).cut('.').1 else "").size }

// Pads a number with zeros, and never rounds it.
fn fixed(number: Number, places: Int) -> Text {
  units = decimal.read(number.text(), places) else panic("the number has no more places than that")
  decimal.text(units, places)
}
