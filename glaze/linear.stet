// Amounts that grow in step with a recipe's weights, such as the moles of an oxide.
pub module

import big { Integer }
import ./catalog { Weight }

// How much each ingredient contributes for each of a Weight's smallest units.
pub data Linear { rates: List<Integer> }

pub spec fn Linear.rate(self, ingredient: Int) -> Int {
  if 0 <= ingredient < @rates.size { @rates[ingredient].value() } else { 0 }
}

pub spec fn Linear.value(self, weights: [Weight]) -> Int {
  range_list(0, weights.size).sum(i => @rate(i) * weights[i].units)
}

pub fn Linear.at(self, weights: [Weight]) -> Integer {
  require weights.size == @rates.size
  claim result.value() == @value(weights)

  var total = Integer.from_int(0)
  for at, weight in weights {
    invariant total.value() == range_list(0, at).sum(i => @rate(i) * weights[i].units)

    total = total.add(@rates[at].mul_int(weight.units))
  }

  total
}

// Whether `scaled` is `weights` times up / down, in every ingredient.
pub spec fn is_scaled(weights: [Weight], scaled: [Weight], up: Int, down: Int) -> Bool {
  up > 0
    and down > 0
    and scaled.size == weights.size
    and every i in 0..weights.size { scaled[i].units * down == weights[i].units * up }
}

pub proof fn value_scales(amount: Linear, weights: [Weight], scaled: [Weight], up: Int, down: Int) {
  require is_scaled(weights, scaled, up, down)
  claim amount.value(scaled) * down == amount.value(weights) * up

  spec all = range_list(0, weights.size)
  sum_scaled(
    all,
    up,
    i => amount.rate(i) * weights[i].units,
    i => amount.rate(i) * (weights[i].units * up),
  )
  sum_scaled(
    all,
    down,
    i => amount.rate(i) * scaled[i].units,
    i => amount.rate(i) * (weights[i].units * up),
  )
}
