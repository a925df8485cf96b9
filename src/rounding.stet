// Amounts with a fraction of a cent, and how they become whole cents.
part proofs/rounding

import ./amounts { Money, Usd }

// `cents`, and `part / whole` of another.
pub data ExactAmount { cents: i128, part: i128, whole: i128 } where cents >= 0 and 0 <= part < whole

pub spec fn ExactAmount.parts(self) -> Int { @cents * @whole + @part }

// To the nearest cent, and up from a half.
pub fn ExactAmount.rounded(self) -> Usd {
  Usd.units(Int(if 2 * @part < @whole { @cents } else { @cents + 1 }))
}

// Rounds each amount down, and gives the odd cents to those that lost most, and then to the
// earliest. `split_by_weights` does the same, but exact amounts are too large to be its weights.
pub fn round_to_total(total: Money, exact: [ExactAmount]) -> List<Usd> {
  proved require 0
    <= total.units - exact.sum(amount => amount.cents)
    <= exact.count(amount => amount.part > 0)

  claim never panics
  claim result.size == exact.size and result.sum(rounded => rounded.units) == total.units
  claim every i, amount in exact {
    result[i].units == amount.cents or (result[i].units == amount.cents + 1 and amount.part > 0)
  }

  var rounded = List<Usd>(), odd_cents = total.units
  for at, amount in exact {
    invariant rounded.size == at and every i in 0..at { rounded[i].units == exact[i].cents }
    invariant rounded.sum(part => part.units) + odd_cents == total.units
    invariant exact[..at].sum(part => part.cents) + odd_cents == total.units

    rounded.push(Usd.units(Int(amount.cents)))
    odd_cents -= Int(amount.cents)
  }

  neediest = by_loss(exact)
  for place in 0..odd_cents {
    invariant rounded.sum(part => part.units) + odd_cents - place == total.units
    invariant every later in place..exact.size {
      rounded[neediest[later]].units == exact[neediest[later]].cents
    }

    rounded[neediest[place]] += 0.01
  }

  rounded
}

// The amounts' indexes, beginning with the one that loses most by being rounded down.
fn by_loss(exact: [ExactAmount]) -> List<Int> {
  claim never panics
  claim result.size == exact.size and every at in result { 0 <= at < exact.size }
  claim every j in 0..result.size {
    every i in 0..j { result[i] != result[j] }
  }

  claim every place in 0..exact.count(amount => amount.part > 0) { exact[result[place]].part > 0 }

  var indexes = List.filled_by(exact.size, at => Int(at))
  prove indexes.count(at => has_part(exact, at)) == exact.count(amount => amount.part > 0)
  indexes.sort_by(at => -exact[at].part)
  proof parts_come_first(exact, indexes)
  indexes
}
