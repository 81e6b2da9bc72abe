// Turns exact shares into whole cents without losing or inventing one.
import big { Integer }
import ./numbers { Cents }

// Whether `cents` is `numerator / denominator`, rounded either down or up.
pub spec fn is_within_a_cent(cents: Int, numerator: Int, denominator: Int) -> Bool {
  numerator - denominator < cents * denominator < numerator + denominator
}

// Rounds each `numerator / denominator` so that they add up to `total`, which has to be their exact
// sum, rounded either way. Those with the largest fractions round up, and the earlier wins a tie.
pub fn round_together(numerators: [Integer], denominator: Integer, total: Cents) -> List<Cents> {
  require denominator.sign() > 0
  claim result.size == numerators.size
  claim result.sum() == total
  claim every at, cents in result {
    is_within_a_cent(cents, numerators[at].value(), denominator.value())
  }

  var shares = List<Cents>(), fractions = List<Integer>(), inexact = List<Int>()
  for at, numerator in numerators {
    invariant shares.size == at and fractions.size == at
    invariant every i in 0..at {
      shares[i] * denominator.value() + fractions[i].value() == numerators[i].value()
        and 0 <= fractions[i].value() < denominator.value()
    }

    invariant every i in inexact { 0 <= i < at and fractions[i].value() > 0 }
    invariant every i in 0..inexact.size {
      every j in 0..i { inexact[j] != inexact[i] }
    }

    division = numerator.div_rem_floor(denominator) else panic("the denominator is positive")
    shares.push(division.quotient.to_int() else panic("money is limited as it's read"))
    if not division.remainder.is_zero() { inexact.push(at) }
    fractions.push(division.remainder)
  }

  inexact.sort_with((a, b) => fractions[a].compare(fractions[b]) > 0)
  spare_cents = total - shares.sum()
  spec floors = shares
  for done, at in inexact[..spare_cents] {
    // No share is listed twice, so each gets at most one spare cent.
    invariant every i in done..inexact.size { shares[inexact[i]] == floors[inexact[i]] }

    shares[at] += 1
  }

  shares
}

// Splits `total` in proportion to `weights`.
pub fn split(total: Cents, weights: [Integer]) -> List<Cents> {
  proved require weights.sum(weight => weight.value()) > 0
  proved require every weight in weights { weight.value() >= 0 }
  claim result.size == weights.size
  claim result.sum() == total
  claim every at, cents in result {
    is_within_a_cent(cents, weights[at].value() * total, weights.sum(weight => weight.value()))
  }

  round_together(weights.map(weight => weight.mul_int(total)), numbers.sum(weights), total)
}
