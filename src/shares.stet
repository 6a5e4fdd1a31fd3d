// Divides an output's water among its receivers, in whole units.
//
// It's the total since the season began that's divided, and not each step's amount. So rounding
// never adds up, and the parts don't depend on the steps.
import ./water { Amount }

pub type Weight = Int where 1 <= it <= 1_000_000

// Returns each receiver's part of `amount`, for an output that has already sent `so_far`.
//
// The receivers are halved until they're alone. Neither half's part can shrink as the total grows,
// whereas rounding each receiver's by itself would sometimes have to take a unit back.
pub fn divide(so_far: i128, amount: Amount, weights: [Weight]) -> List<Amount> {
  require so_far >= 0 and weights.size > 0
  claim result.size == weights.size and result.sum() == amount
  claim every index, more in result {
    more == part(so_far + amount, weights, index) - part(so_far, weights, index)
  }

  if weights.size == 1 { return [amount] }
  (front, back) = (weights[..weights.size / 2], weights[weights.size / 2..])
  had = portion(so_far, front.sum(), weights.sum())
  more = Amount(portion(so_far + amount, front.sum(), weights.sum()) - had)
  divide(had, more, front) + divide(so_far - had, amount - more, back)
}

// The fraction `weight / whole` of `total`, to the nearest unit.
fn portion(total: i128, weight: Int, whole: Int) -> i128 { (total * weight + whole / 2) / whole }

// How much of `total` belongs to the receiver at `index`.
pub spec fn part(total: Int, weights: [Weight], index: Int) -> Int {
  decreases weights.size

  if weights.size <= 1 { return total }
  half = weights.size / 2
  front = nearest(total * weights[..half].sum(), weights.sum())
  if index < half {
    part(front, weights[..half], index)
  } else {
    part(total - front, weights[half..], index - half)
  }
}

spec fn nearest(dividend: Int, divisor: Int) -> Int {
  if divisor > 0 { (dividend + divisor / 2) / divisor } else { 0 }
}

// `amount` is no more than `halves` half units from the fraction `weight / whole` of `total`.
pub spec fn is_near(amount: Int, total: Int, weight: Int, whole: Int, halves: Int) -> Bool {
  -halves * whole <= 2 * (amount * whole - total * weight) <= halves * whole
}

// However large the total, each halving of the receivers moves a part by half a unit at most.
pub proof fn part_is_near(total: Int, weights: [Weight], index: Int, halvings: Int) {
  require total >= 0, 0 <= index < weights.size, halvings >= 0, weights.size <= 1 << halvings
  claim is_near(part(total, weights, index), total, weights[index], weights.sum(), halvings)
  decreases weights.size

  if weights.size > 1 {
    half = weights.size / 2
    (front, back, whole) = (weights[..half], weights[half..], weights.sum())
    prove front.sum() + back.sum() == whole and front.sum() > 0 and back.sum() > 0
    first = nearest(total * front.sum(), whole)
    (group, given, at) = if index < half {
      (front, first, index)
    } else {
      (back, total - first, index - half)
    }

    part_is_near(given, group, at, halvings - 1)
    errors_add_up(part(given, group, at), given, total, group[at], group.sum(), whole, halvings - 1)
  }
}

proof fn errors_add_up(
  amount: Int,
  given: Int,
  total: Int,
  weight: Int,
  group: Int,
  whole: Int,
  halves: Int,
) {
  require 0 < weight <= group <= whole
  require is_near(amount, given, weight, group, halves), is_near(given, total, group, whole, 1)
  claim is_near(amount, total, weight, whole, halves + 1)

  // The error is the one within the group, plus at most all of the group's own.
  prove group * (amount * whole - total * weight)
    == whole * (amount * group - given * weight) + weight * (given * whole - total * group)
}
