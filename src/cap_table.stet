// Who holds what at one moment, and how each entry changes that.
import time { Date }
import unicode
import ./amounts { Count, Money }
import ./entries { Entry, Grant, Round, Shares }
import ./pricing { NewShares, Refusal, add_counts }

// All that one owner has. `preferred` is the shares that were bought in rounds, for `invested`.
pub data Holding {
  owner: Text,
  common: Count = 0,
  grants: List<Grant> = [],
  preferred: Count = 0,
  invested: Money = 0,
}

pub fn Holding.options(self) -> Int { @grants.sum(grant => grant.options) }

pub fn Holding.earned_options(self, date: Date) -> Int {
  @grants.sum(grant => grant.schedule.earned(grant.options, date))
}

// A stake counts every option, whether or not it has been earned.
pub fn Holding.stake(self) -> Int {
  claim result == exact_stake(self)

  @common + @options() + @preferred
}

spec fn exact_stake(holding: Holding) -> Int {
  holding.common + holding.grants.sum(grant => grant.options) + holding.preferred
}

pub type CapTable {
  // By the owner's `unicode.name_key`, in the order that the owners joined.
  pub readonly holdings: Map<Text, Holding>,
  // Options that are set aside for future hires, and not yet granted.
  pub readonly reserve: Count,
  pub readonly total: Count,
  pub readonly invested: Money,
}
  claim @holdings.values().sum(holding => exact_stake(holding)) + @reserve == @total
  claim @holdings.values().sum(holding => holding.invested.units) == @invested.units

pub fn CapTable.new() -> CapTable {
  CapTable { holdings: Map(), reserve: 0, total: 0, invested: 0 }
}

// For a round, this returns the shares that it created.
pub fn CapTable.apply(edit self, entry: Entry) -> NewShares? {
  // Dilution comes only from new shares. Nobody ever loses one.
  claim every key, before in old @holdings {
    @holdings.get(key) is some(after) and exact_stake(after) >= exact_stake(before)
  }

  claim if succeeds and entry is :round(round) {
    created = round.terms.new_shares(old @total - old @reserve, old @reserve)
    key = unicode.name_key(round.investor)
    @reserve == old @reserve + created.for_reserve
      and @total == old @total + created.for_reserve + created.for_investor
      and @holdings.get(key) is some(investor)
      and investor.preferred == ((old @holdings).get(key)?.preferred else 0) + created.for_investor
  }

  match entry {
    :shares(shares) => @issue(shares)
    :grant(grant) => @grant(grant)
    :round(round) => return @close(round)
  }

  none
}

fn CapTable.issue(edit self, shares: Shares) {
  @total = add_counts(@total, shares.count)
  edit holding = holding_of(edit @holdings, shares.owner)
  holding.common += shares.count
}

// What the reserve can't cover is newly created, which dilutes everyone.
fn CapTable.grant(edit self, grant: Grant) {
  from_reserve = min(grant.options, @reserve)
  @total = add_counts(@total, grant.options - from_reserve)
  @reserve -= from_reserve
  edit holding = holding_of(edit @holdings, grant.owner)
  holding.grants.push(grant)
}

fn CapTable.close(edit self, round: Round) -> NewShares {
  created = round.terms.new_shares(@total - @reserve, @reserve)
  total = add_counts(@total, add_counts(created.for_investor, created.for_reserve))
  @invested = @invested.checked_add(round.terms.investment) else fail Refusal.too_large
  @total = total
  @reserve += created.for_reserve
  edit holding = holding_of(edit @holdings, round.investor)
  holding.preferred += created.for_investor
  holding.invested += round.terms.investment
  created
}

inline fn holding_of(edit holdings: Map<Text, Holding>, owner: Str) -> edit Holding {
  holdings.get_or_insert(unicode.name_key(owner), Holding { owner })
}
