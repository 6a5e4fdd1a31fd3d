// Divides an output's water among its receivers, in whole units.
//
// It's the total since the season began that's divided, and not each step's amount. So rounding
// never adds up, and the parts don't depend on the steps.
import ./water { Amount }

pub type Weight = Int where 1 <= it <= 1_000_000

// Returns each receiver's part of `amount`, for an output that has already sent `so_far`.
//
// The receivers are halved until they're alone. Neither half's part can shrink as the total grows,
// whereas rounding each receiver's by itself would sometimes have to take a unit back.
pub fn divide(so_far: i128, amount: Amount, weights: [Weight]) -> List<Amount> {
  require so_far >= 0 and weights.size > 0
  claim result.size == weights.size and result.sum() == amount
  claim every index, more in result {
    more == part(so_far + amount, weights, index) - part(so_far, weights, index)
  }

  if weights.size == 1 { return [amount] }
  (front, back) = (weights[..weights.size / 2], weights[weights.size / 2..])
  had = portion(so_far, front.sum(), weights.sum())
  more = Amount(portion(so_far + amount, front.sum(), weights.sum()) - had)
  divide(had, more, front) + divide(so_far - had, amount - more, back)
}

// The fraction `weight / whole` of `total`, to the nearest unit.
fn portion(total: i128, weight: Int, whole: Int) -> i128 { (total * weight + whole / 2) / whole }

// How much of `total` belongs to the receiver at `index`.
pub spec fn part(total: Int, weights: [Weight], index: Int) -> Int {
  decreases weights.size

  if weights.size <= 1 { return total }
  half = weights.size / 2
  front = nearest(total * weights[..half].sum(), weights.sum())
  if index < half {
    part(front, weights[..half], index)
  } else {
    part(total - front, weights[half..], index - half)
  }
}

spec fn nearest(dividend: Int, divisor: Int) -> Int {
  if divisor > 0 { (dividend + divisor / 2) / divisor } else { 0 }
}
