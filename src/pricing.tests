import ./amounts { Usd }

const offer = Terms { valuation: 8_000_000, investment: 2_000_000, reserve: 10 }

test "$2m on $8m with a 10% reserve gives the investor 20%, and leaves the owners 70%" {
  expect offer.new_shares(7_000_000, 0)
    == NewShares { for_investor: 2_000_000, for_reserve: 1_000_000 }
}

test "what's already reserved counts toward the requirement" {
  expect offer.new_shares(7_000_000, 400_000)
    == NewShares { for_investor: 2_000_000, for_reserve: 600_000 }
}

test "a reserve that's larger than required is left alone" {
  expect offer.new_shares(7_000_000, 3_000_000)
    == NewShares { for_investor: 2_500_000, for_reserve: 0 }
}

test "the reserve is rounded up, and the investor's shares down" {
  expect offer.new_shares(100, 0) == NewShares { for_investor: 28, for_reserve: 15 }
}

test "an offer that can't be met is refused" {
  expect offer.new_shares(0, 0) fails :no_owners
  expect offer.new_shares(2, 0) fails :under_one_share
  expect Terms { ..offer, reserve: each(80, 100) }.new_shares(100, 0) fails :nothing_left
  expect Terms { ..offer, reserve: 79.99 }.new_shares(100, 0).for_reserve == 799_900
  expect offer.new_shares(Int.max_value(), 0) fails :too_large
}

test "an offer that only just works is accepted" {
  plain = Terms { valuation: 100, investment: 1, reserve: 0 }
  expect plain.new_shares(99, 0) fails :under_one_share
  expect plain.new_shares(99, 1) == NewShares { for_investor: 1, for_reserve: 0 }
  expect plain.new_shares(Int.max_value(), 1) fails :too_large
  expect plain.new_shares(Int.max_value() - 1, 1).for_investor == Int.max_value() / 100
}

test "the largest amounts are priced exactly" {
  most = Usd.units(Int.max_value())
  expect Terms { valuation: most, investment: most, reserve: 25 }.new_shares(1 << 60, 0)
    == NewShares { for_investor: 1 << 61, for_reserve: 1 << 60 }
}

test "any offer is priced or refused, without a panic" (
  terms: Terms,
  held: Count,
  reserved: Count,
) {
  _ = terms.new_shares(held, reserved) catch Refusal(_) {}
}
