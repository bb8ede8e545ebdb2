// Amounts that grow in step with a recipe's weights, such as the moles of an oxide.
pub module

import big { Integer }
import ./catalog { Weight }

// How much each ingredient contributes for each of a Weight's smallest units.
pub data Linear { rates: List<Integer> }

pub spec fn Linear.rate(self, ingredient: Int) -> Int {
  if 0 <= ingredient < @rates.size { @rates[ingredient].value() } else { 0 }
}

pub spec fn Linear.value(self, weights: [Weight]) -> Int {
  range_list(0, weights.size).sum(i => @rate(i) * weights[i].units)
}

pub fn Linear.at(self, weights: [Weight]) -> Integer {
  require weights.size == @rates.size
  claim result.value() == @value(weights)

  var total = Integer.from_int(0)
  for at, weight in weights {
    invariant total.value() == range_list(0, at).sum(i => @rate(i) * weights[i].units)

    total = total.add(@rates[at].mul_int(weight.units))
  }

  total
}

internal fn Linear.is_zero(self) -> Bool {
  claim every weights: List<Weight> {
    if result { @value(weights) == 0 }
  }

  @rates.all(rate => rate.compare(Integer.from_int(0)) == 0)
}

internal fn Linear.times(self, factor: Integer) -> Linear {
  claim result.rates.size == @rates.size
  claim every weights: List<Weight> {
    result.value(weights) == @value(weights) * factor.value()
  } by {
    sum_scaled(
      range_list(0, weights.size),
      factor.value(),
      i => @rate(i) * weights[i].units,
      i => result.rate(i) * weights[i].units,
    )
  }

  Linear { rates: @rates.map(rate => rate.mul(factor)) }
}

// Whether `scaled` is `weights` times up / down, in every ingredient.
pub spec fn is_scaled(weights: [Weight], scaled: [Weight], up: Int, down: Int) -> Bool {
  up > 0
    and down > 0
    and scaled.size == weights.size
    and every i in 0..weights.size { scaled[i].units * down == weights[i].units * up }
}

pub proof fn value_after_change(
  amount: Linear,
  weights: [Weight],
  ingredient: Int,
  weight: Weight,
) {
  require 0 <= ingredient < weights.size
  claim amount.value(weights.with_item_at(ingredient, weight))
    == amount.value(weights) + amount.rate(ingredient) * (weight.units - weights[ingredient].units)

  spec changed = weights.with_item_at(ingredient, weight)
  sum_differs_at(
    range_list(0, weights.size),
    ingredient,
    i => amount.rate(i) * weights[i].units,
    i => amount.rate(i) * changed[i].units,
  )
}

// Returns a * times_a - b * times_b.
pub fn subtract_multiples(a: Linear, times_a: Int, b: Linear, times_b: Int) -> Linear {
  require a.rates.size == b.rates.size
  claim every weights: List<Weight> {
    result.value(weights) == a.value(weights) * times_a - b.value(weights) * times_b
  } by {
    values_subtract(result, a, times_a, b, times_b, weights, weights.size)
  }

  Linear {
    rates: List.filled_by(
      a.rates.size,
      i => a.rates[i].mul_int(times_a).sub(b.rates[i].mul_int(times_b)),
    ),
  }
}

proof fn values_subtract(
  gap: Linear,
  a: Linear,
  times_a: Int,
  b: Linear,
  times_b: Int,
  weights: [Weight],
  count: Int,
) {
  require 0 <= count <= weights.size
  require every i in 0..count { gap.rate(i) == a.rate(i) * times_a - b.rate(i) * times_b }
  claim range_list(0, count).sum(i => gap.rate(i) * weights[i].units)
    == range_list(0, count).sum(i => a.rate(i) * weights[i].units) * times_a
      - range_list(0, count).sum(i => b.rate(i) * weights[i].units) * times_b

  if count > 0 {
    values_subtract(gap, a, times_a, b, times_b, weights, count - 1)
  }
}

// That an amount is at least some number.
pub data Condition { amount: Linear, least: Int = 0 }

pub spec fn Condition.holds(self, weights: [Weight]) -> Bool { @amount.value(weights) >= @least }

pub spec fn all_hold(conditions: [Condition], weights: [Weight]) -> Bool {
  every condition in conditions { condition.holds(weights) }
}

// Whether the fraction a / a_under is less than b / b_under by more than some thousandths.
pub spec fn is_below(a: Int, a_under: Int, b: Int, b_under: Int, thousandths: Int) -> Bool {
  a_under > 0
    and b_under > 0
    and 1000 * (b * a_under - a * b_under) > thousandths * a_under * b_under
}

internal fn floor_quotient(dividend: Integer, divisor: Integer) -> Integer {
  require divisor.sign() > 0
  claim result.value() * divisor.value()
    <= dividend.value()
    < (result.value() + 1) * divisor.value()

  division = dividend.div_rem_floor(divisor) else panic("the divisor is positive")
  division.quotient
}
