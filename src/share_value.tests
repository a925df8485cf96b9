import ./amounts { FineUsd, Usd }

fn lot(count: Count, exercise_price: ExercisePrice = 0) -> Lot { Lot { count, exercise_price } }

fn ShareValue.is_exactly(self, price: FineUsd) -> Bool { @ticks == i128(price.units) * @shares }

test "options count only once the value is above their exercise price" {
  lots = [lot(100_000, 12), lot(900_000), lot(100_000, 1)]
  expect ShareValue.paying_out(450_000, lots).is_exactly(0.5)
  expect ShareValue.paying_out(900_000, lots).is_exactly(1)
  expect ShareValue.paying_out(9_900_000, lots).is_exactly(10)
  expect ShareValue.paying_out(20_700_000, lots).is_exactly(20)
}

test "with no shares, the value starts from the lowest exercise price, unless nothing is paid" {
  lots = [lot(0), lot(100, 5), lot(100, 6)]
  expect ShareValue.paying_out(50, lots).is_exactly(5.5)
  expect ShareValue.paying_out(0, lots).is_exactly(0)
  expect ShareValue.highest_within(0, lots).is_exactly(5)
}

test "the dearest option can be paid the most money" {
  most = Int.max_value()
  expect ShareValue.paying_out(Usd.units(most), [lot(1, FineUsd.units(most))])
    == ShareValue { ticks: i128(most) * 101, shares: 1 }
}
