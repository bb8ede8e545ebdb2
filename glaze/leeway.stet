// How far one ingredient can vary while the others keep their weights.
pub module

// This covers the modules that it imports too, which work out the formula and the verdict.
must only panic explicitly

import big { Integer }
import ./catalog { Weight }
import ./limits { Judge }
import ./linear { Condition, all_hold, floor_quotient, value_after_change }

// Both ends are included.
pub data Range { least: Weight, most: Weight } where least <= most

const heaviest: Weight = 9_223_372_036_854.775807

// Whether no Weight is too heavy for the range.
pub fn Range.is_open_ended(self) -> Bool { @most == heaviest }

pub spec fn includes(range: Range?, weight: Weight) -> Bool {
  range is some(ends) and ends.least <= weight <= ends.most
}

// Returns the weights of one ingredient with which the glaze passes, or none if there aren't any.
// If the glaze fails as it is, the range says what that ingredient alone would have to become.
pub fn permissible_range(judge: Judge, weights: [Weight], ingredient: Size) -> Range? {
  require ingredient < weights.size, weights.size == judge.ingredient_count()
  claim every weight: Weight {
    includes(result, weight) == judge.allows(weights.with_item_at(ingredient, weight))
  }

  conditions = judge.conditions()
  var range: Range? = Range { least: 0, most: heaviest }
  for at, condition in conditions {
    invariant every weight: Weight {
      includes(range, weight)
        == all_hold(conditions[..at], weights.with_item_at(ingredient, weight))
    }

    range = overlap(range, range_meeting(condition, weights, ingredient))
  }

  range
}

fn range_meeting(condition: Condition, weights: [Weight], ingredient: Size) -> Range? {
  require ingredient < weights.size, weights.size == condition.amount.rates.size
  claim every weight: Weight {
    includes(result, weight) == condition.holds(weights.with_item_at(ingredient, weight))
  } by {
    value_after_change(condition.amount, weights, ingredient, weight)
  }

  rate = condition.amount.rates[ingredient]
  from_others = condition.amount.at(weights).sub(rate.mul_int(weights[ingredient].units))
  solve(rate, from_others.sub_int(condition.least))
}

// Returns the weights for which rate * weight + surplus isn't negative.
fn solve(rate: Integer, surplus: Integer) -> Range? {
  claim every weight: Weight {
    includes(result, weight) == (rate.value() * weight.units + surplus.value() >= 0)
  }

  everything = Range { least: 0, most: heaviest }
  if surplus.sign() >= 0 {
    if rate.sign() >= 0 { return everything }
    most = floor_quotient(surplus, rate.neg()).to_int() else return everything
    Range { least: 0, most: Weight.units(most) }
  } else {
    if rate.sign() <= 0 { return none }
    least = try floor_quotient(surplus, rate).neg().to_int()
    Range { least: Weight.units(least), most: heaviest }
  }
}

fn overlap(a: Range?, b: Range?) -> Range? {
  claim every weight: Weight {
    includes(result, weight) == (includes(a, weight) and includes(b, weight))
  }

  (first, second) = (try a, try b)
  least = max(first.least, second.least)
  most = min(first.most, second.most)
  if least <= most { Range { least, most } } else { none }
}
