// How many new shares a funding round creates.
import ./amounts { Count, Percent, PositiveCount, PositiveMoney }

// An offer. `valuation` is before the investment. `reserve` is the part of the company that has to
// be left for future hires once the round has closed.
pub data Terms { valuation: PositiveMoney, investment: PositiveMoney, reserve: Percent }

pub data NewShares { for_investor: PositiveCount, for_reserve: Count }

pub table Refusal | message: Str {
  no_owners       | "there are no shares before it to put a price on"
  nothing_left    | "the investor and the reserve would own the whole company"
  under_one_share | "the investment buys less than one share"
  too_large       | "the totals would be too large to count"
}

// 100%, in the units of a Percent.
const whole = 10_000

// Prices a round for a company whose owners have `held` shares and options, with `reserved` more
// left to grant. A share costs the valuation divided by those and the reserve's new shares, so
// topping up the reserve doesn't dilute the new investor.
pub fn Terms.new_shares(self, held: Count, reserved: Count) -> NewShares {
  claim if succeeds {
    priced = held + reserved + result.for_reserve
    bought = result.for_investor

    // The investor gets every whole share that the money buys, and no more.
    bought * @valuation.units <= @investment.units * priced < (bought + 1) * @valuation.units
  }

  // The reserve is at least its required part of the new total.
  claim if succeeds {
    (reserved + result.for_reserve) * 10_000
      >= @reserve.units * (held + reserved + result.for_reserve + result.for_investor)
  }

  // Nobody is diluted for nothing: with one new share fewer, the reserve would be worth less than
  // its part of the valuation after the round.
  claim if succeeds and result.for_reserve > 0 {
    not @is_worth_enough(held, reserved + result.for_reserve - 1)
  }

  claim never panics
  claim (fails Refusal.no_owners) == (held == 0)
  claim (fails Refusal.nothing_left) == (held > 0 and not @leaves_owners_something())

  // Any other offer is accepted, if it buys a share and the new total can be counted.
  claim every reserve: Count {
    bought = @buys(held + reserve)
    if held > 0
        and @is_smallest_top_up(held, reserved, reserve)
        and held + reserve + bought <= Int.max_value() {
      if bought == 0 {
        fails Refusal.under_one_share
      } else {
        succeeds and result.for_investor == bought and reserved + result.for_reserve == reserve
      }
    }
  }

  if held == 0 { fail Refusal.no_owners }
  required = @required_reserve(held)
  for_reserve = max(required - reserved, 0)
  prove every reserve: Count {
    if @is_smallest_top_up(held, reserved, reserve) { reserve == reserved + for_reserve }
  }

  priced_shares = add_counts(held, reserved + for_reserve)
  affordable =
    priced_shares.mul_div(@investment.units, @valuation.units, :floor) else fail Refusal.too_large
  for_investor = PositiveCount.of(affordable) else fail Refusal.under_one_share
  proof worth_implies_part(self, held, required, reserved + for_reserve, for_investor)
  NewShares { for_investor, for_reserve }
}

// The whole shares that the investment buys, if the valuation is divided among `priced` shares.
spec fn Terms.buys(self, priced: Int) -> Int { priced * @investment.units / @valuation.units }

// Whether a reserve of this size is worth its required part of the valuation after the round.
spec fn Terms.is_worth_enough(self, held: Int, reserve: Int) -> Bool {
  reserve * @valuation.units * 10_000
    >= @reserve.units * (@valuation.units + @investment.units) * (held + reserve)
}

// Whether `reserve` is the smallest that's worth enough, of those that are at least `reserved`.
spec fn Terms.is_smallest_top_up(self, held: Int, reserved: Int, reserve: Int) -> Bool {
  reserve >= reserved
    and @is_worth_enough(held, reserve)
    and (reserve == reserved or not @is_worth_enough(held, reserve - 1))
}

// Whether the investor's part of the company and the reserve's come to less than 100%.
spec fn Terms.leaves_owners_something(self) -> Bool {
  post_money = @valuation.units + @investment.units
  @investment.units * 10_000 + @reserve.units * post_money < 10_000 * post_money
}

// A reserve that's worth its part of the valuation is also that part of the shares, and so is any
// larger one.
proof fn worth_implies_part(terms: Terms, held: Int, enough: Int, reserve: Int, bought: Int) {
  require held > 0, 0 <= enough <= reserve, terms.is_worth_enough(held, enough)
  require bought * terms.valuation.units <= terms.investment.units * (held + reserve)

  claim reserve * 10_000 >= terms.reserve.units * (held + reserve + bought)

  valuation = terms.valuation.units
  investment = terms.investment.units
  part = terms.reserve.units
  owners_worth = valuation * 10_000 - part * (valuation + investment)
  prove owners_worth >= 0
  prove part * (investment * (held + reserve) - bought * valuation) >= 0
}

// The valuation is split between the reserve and the present owners, and so are the shares.
fn Terms.required_reserve(self, held: Count) -> Count {
  claim if succeeds { @is_worth_enough(held, result) }
  claim every enough: Count {
    if held > 0 and @is_worth_enough(held, enough) { succeeds and result <= enough }
  }

  reserve_worth = (i128(@valuation.units) + @investment.units) * @reserve.units
  owners_worth = i128(@valuation.units) * whole - reserve_worth
  if owners_worth <= 0 { fail Refusal.nothing_left }
  prove every enough: Count {
    if @is_worth_enough(held, enough) { held * reserve_worth <= Int.max_value() * owners_worth }
  } by {
    prove held * reserve_worth <= enough * owners_worth
    mul_monotonic(enough, Int.max_value(), owners_worth)
  }

  shares = i128(held).mul_div(reserve_worth, owners_worth, :ceiling) else fail Refusal.too_large
  prove every enough: Count {
    if @is_worth_enough(held, enough) { shares <= enough }
  } by {
    prove (shares - 1) * owners_worth < held * reserve_worth <= enough * owners_worth
  }

  Count.of(shares) else fail Refusal.too_large
}

pub fn add_counts(a: Count, b: Count) -> Count { a.checked_add(b) else fail Refusal.too_large }
