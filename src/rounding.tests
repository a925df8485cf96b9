// Small weights often tie.
type Weight = Int where 0 <= it <= 5

test "odd cents go where they do when an amount is split by weights" (
  total: Money,
  drawn: List<Weight>,
) {
  weights = drawn.map(weight => Int(weight))
  expected = total.split_by_weights(weights) else return
  whole = weights.sum()
  exact = weights.map(weight => {
    parts = i128(total.units) * weight
    ExactAmount { cents: parts / whole, part: parts % whole, whole }
  })

  expect round_to_total(total, exact) == expected
}
