// Who holds what at one moment, and how each entry changes that.
import time { Date }
import ./amounts { Count, Money, ticks_per_cent }
import ./entries { Entry, Grant, Round, Shares, name_key }
import ./pricing { NewShares, Refusal, add_counts }
import ./share_value { Lot }

// All that one owner has. `preferred` is the shares that were bought in rounds, for `invested`.
pub data Holding {
  owner: Text,
  common: Count = 0,
  grants: List<Grant> = [],
  preferred: Count = 0,
  invested: Money = 0,
}

pub fn Holding.options(self) -> Int { @grants.sum(grant => grant.options) }

pub fn Holding.earned_options(self, date: Date) -> Int {
  @grants.sum(grant => grant.schedule.earned(grant.options, date))
}

// A stake counts every option, whether or not it has been earned.
pub fn Holding.stake(self) -> Int {
  claim result == exact_stake(self)

  @common + @options() + @preferred
}

// The whole stake, with each grant's options at their exercise price.
pub fn Holding.lots(self) -> List<Lot> {
  [Lot { count: @common + @preferred }]
    + @grants.map(grant => Lot { count: grant.options, exercise_price: grant.exercise_price })
}

pub spec fn exact_stake(holding: Holding) -> Int {
  holding.common + holding.grants.sum(grant => grant.options) + holding.preferred
}

spec fn cost_to_exercise(holding: Holding) -> Int {
  holding.grants.sum(grant => grant.options * grant.exercise_price.units)
}

pub type CapTable {
  // By the owner's `name_key`, in the order that the owners joined.
  pub readonly holdings: Map<Text, Holding>,
  // Options that are set aside for future hires, and not yet granted.
  pub readonly reserve: Count,
  pub readonly total: Count,
  pub readonly invested: Money,
  // What it would cost to exercise every option, earned or not, in ticks.
  exercise_cost: i128,
}
  claim @holdings.values().sum(holding => exact_stake(holding)) + @reserve == @total
  claim @holdings.values().sum(holding => holding.invested.units) == @invested.units
  claim @holdings.values().sum(holding => cost_to_exercise(holding)) == @exercise_cost
  claim @exercise_cost <= Int.max_value() * 100
  // Whoever has put money in has investor shares for it, and nobody else has any.
  claim every _, holding in @holdings { (holding.invested > 0) == (holding.preferred > 0) }

pub fn CapTable.new() -> CapTable {
  claim result.holdings.is_empty() and result.total == 0

  CapTable { holdings: Map(), reserve: 0, total: 0, invested: 0, exercise_cost: 0 }
}

// For a round, this returns the shares that it created.
pub fn CapTable.apply(edit self, entry: Entry) -> NewShares? {
  spec owner_key = name_key(entry.owner())

  // Dilution comes only from new shares. Nobody ever loses one.
  claim every key, before in old @holdings {
    @holdings.get(key) is some(after) and exact_stake(after) >= exact_stake(before)
  }

  // The entry's owner gets just what was entered, on top of what they had.
  claim if succeeds {
    before = (old @holdings).get(owner_key) else Holding { owner: entry.owner() }
    @holdings.get(owner_key) is some(after)
      and after.owner == before.owner
      and after.common == before.common + entry.common()
      and after.grants == before.grants + entry.grants()
      and after.invested.units == before.invested.units + entry.cents_invested()
      and after.preferred == before.preferred + (result?.for_investor else 0)
  }

  // Nobody else gains or loses anything.
  claim every key: Text {
    key == owner_key or @holdings.get(key) == (old @holdings).get(key)
  }

  // A grant draws on the reserve while it lasts, and a round is priced on all that came before it.
  claim if succeeds {
    match entry {
      :shares(_) => result is none and @reserve == old @reserve
      :grant(grant) => result is none and @reserve == max(old @reserve - grant.options, 0)
      :round(round) => {
        created = round.terms.new_shares(old @total - old @reserve, old @reserve)
        result == created
          and @reserve == old @reserve + created.for_reserve
          and @total == old @total + created.for_reserve + created.for_investor
      }
    }
  }

  claim succeeds == (old self).can_take(entry)
  claim if fails { identical(self, old self) }

  match entry {
    :shares(shares) => @issue(shares)
    :grant(grant) => @grant(grant)
    :round(round) => return @close(round)
  }

  none
}

// Whether the entry can be priced, if it's a round, and the totals can still be counted after it.
spec fn CapTable.can_take(self, entry: Entry) -> Bool {
  match entry {
    :shares(shares) => @total + shares.count <= Int.max_value()
    :grant(grant) => @total - @reserve + grant.options <= Int.max_value()
      and @exercise_cost + grant.options * grant.exercise_price.units <= Int.max_value() * 100
    :round(round) => round.terms.new_shares(@total - @reserve, @reserve) returns created
      and @total + created.for_reserve + created.for_investor <= Int.max_value()
      and @invested.units + round.terms.investment.units <= Int.max_value()
  }
}

fn CapTable.issue(edit self, shares: Shares) {
  @total = add_counts(@total, shares.count)
  edit holding = holding_of(edit @holdings, shares.owner)
  holding.common += shares.count
}

// What the reserve can't cover is newly created, which dilutes everyone.
fn CapTable.grant(edit self, grant: Grant) {
  exercise_cost = @exercise_cost + grant.exercise_cost()
  if exercise_cost > i128(Int.max_value()) * ticks_per_cent { fail Refusal.too_large }
  from_reserve = min(grant.options, @reserve)
  @total = add_counts(@total, grant.options - from_reserve)
  @reserve -= from_reserve
  @exercise_cost = exercise_cost
  edit holding = holding_of(edit @holdings, grant.owner)
  holding.grants.push(grant)
}

fn CapTable.close(edit self, round: Round) -> NewShares {
  created = round.terms.new_shares(@total - @reserve, @reserve)
  total = add_counts(@total, add_counts(created.for_investor, created.for_reserve))
  @invested = @invested.checked_add(round.terms.investment) else fail Refusal.too_large
  @total = total
  @reserve += created.for_reserve
  edit holding = holding_of(edit @holdings, round.investor)
  holding.preferred += created.for_investor
  holding.invested += round.terms.investment
  created
}

inline fn holding_of(edit holdings: Map<Text, Holding>, owner: Str) -> edit Holding {
  holdings.get_or_insert(name_key(owner), Holding { owner })
}
