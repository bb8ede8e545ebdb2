// Finds the weights that rounding has spoiled, such as a colorant's that comes to less than a step.
pub module

import big { Integer }
import ./batch { Batch }
import ./catalog { Weight }
import ./linear { floor_quotient }

// How a batch was made from the weights that it's compared with.
pub type Origin = scaled | adjusted(ingredient: Size) | searched

// Whether only rounding could have left the ingredient out.
pub fn Origin.keeps(self, at: Int) -> Bool {
  match self {
    :scaled => true
    :adjusted(ingredient) => at != ingredient
    :searched => false
  }
}

// An exact weight, which is amount / total of a Weight's smallest units.
pub data Share { amount: Integer, total: Integer } where amount.sign() > 0, total.sign() > 0

// Returns the ingredient's exact share of the batch, if rounding has taken its weight far from
// that.
pub fn missed_share(
  source: [Weight],
  at: Size,
  weight: Weight,
  batch: Batch,
  origin: Origin,
) -> Share? {
  spec whole = source.sum(given => given.units)
  spec exact = source[at].units * batch.size.units
  spec off = (weight.units * whole - exact).abs()

  require at < source.size

  // A weight that's within a step of its share is named exactly when it's off by over a tenth.
  claim if source[at] > 0 and off < batch.step.units * whole {
    (result is not none) == (10 * off > exact)
  }

  // Rounding never loses an ingredient without its being named.
  claim if weight == 0
      and source[at] > 0
      and (exact < batch.step.units * whole or origin.keeps(at)) {
    result is not none
  }

  claim if result is some(share) {
    share.amount.value() == exact and share.total.value() == whole
  }

  if source[at] == 0 { return none }
  share = Share {
    amount: Integer.from_int(source[at].units).mul_int(batch.size.units),
    total: Integer.from_i128(source.sum(given => i128(given.units))),
  }

  gap = share.total.mul_int(weight.units).sub(share.amount).abs()
  is_rounded = gap.compare(share.total.mul_int(batch.step.units)) < 0
  is_far = gap.mul_int(10).compare(share.amount) > 0

  // An adjustment shrinks the others first, so it can round away one whose share is over a step.
  is_lost = weight == 0 and origin.keeps(at)
  if (is_rounded and is_far) or is_lost { share } else { none }
}

// It's shown to three significant digits, with halves rounded up.
Share is Shown {
  fn text(self) -> Text {
    ten = Integer.from_int(10)

    // These extra places give even the smallest share more than three digits.
    extra = @total.decimal().size + 3
    scaled = floor_quotient(@amount.mul(ten.pow(extra)), @total)
    unit = ten.pow(scaled.decimal().size - 3)
    leading = scaled.div_rounded(unit, :half_up) else panic("the unit is positive")

    places = extra + weight_places
    digits = leading.mul(unit).decimal().pad_start(places + 1, '0')
    point = digits.size - places
    "{digits[..point]}.{digits[point..]}".without_trailing_zeros()
  }
}

const weight_places = 6
