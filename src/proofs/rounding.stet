// Lemmas for the claims of rounding.stet.
part of rounding

spec fn has_part(exact: [ExactAmount], at: Int) -> Bool {
  0 <= at < exact.size and exact[at].part > 0
}

proof fn parts_come_first(exact: [ExactAmount], indexes: [Int]) {
  require every j in 0..indexes.size {
    every i in 0..j {
      if has_part(exact, indexes[j]) { has_part(exact, indexes[i]) }
    }
  }

  claim every place in 0..indexes.count(at => has_part(exact, at)) {
    has_part(exact, indexes[place])
  }

  if not indexes.is_empty() { parts_come_first(exact, indexes[..indexes.size - 1]) }
}

// Amounts that add up to whole cents leave at most one odd cent for each that has a fraction.
pub proof fn odd_cents_are_few(total: Int, exact: [ExactAmount], whole: Int) {
  require whole > 0, every amount in exact { amount.whole == whole }
  require exact.sum(amount => amount.parts()) == total * whole

  claim 0 <= total - exact.sum(amount => amount.cents) <= exact.count(amount => amount.part > 0)

  fractions_are_small(exact, whole)
}

proof fn fractions_are_small(exact: [ExactAmount], whole: Int) {
  require every amount in exact { amount.whole == whole }

  claim 0
    <= exact.sum(amount => amount.parts()) - exact.sum(amount => amount.cents) * whole
    <= exact.count(amount => amount.part > 0) * whole

  if not exact.is_empty() { fractions_are_small(exact[..exact.size - 1], whole) }
}
