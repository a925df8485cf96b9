// Compares the whole path from entries to payouts with a slow model that counts one share at a
// time.
import time { Date }
import ./amounts { Hundredths, Usd }
import ./entries { Entry }
import ./fixtures { grant_for, round_by, shares_for }
import ./history { History }
import ./sale { Sale }

type Person = Int where 0 <= it <= 3
type Amount = Int where 100 <= it <= 200
type Reserve = Int where 0 <= it <= 20

type Step =
  | grant(person: Person, options: Amount)
  | round(person: Person, investment: Amount, reserve: Reserve)

type Steps = List<Step> where it.size <= 8

// Steps are a year apart, and the valuation rises by this much each year.
const first_valuation = 500

fn year(index: Int) -> Date { Date { year: 2020 + index, month: 1, day: 1 } }

data Model {
  paid_common: [Int; 4] = [600, 400, 0, 0],
  preferred: [Int; 4] = [0; 4],
  invested: [Int; 4] = [0; 4],
  reserve: Int = 0,
  total: Int = 1000,
}

fn Model.step(edit self, step: Step, valuation: Int, years_to_sale: Int) {
  match step {
    :grant(person, options) => {
      for _ in 0..options {
        if @reserve > 0 { @reserve -= 1 } else { @total += 1 }
      }

      @paid_common[person] += options * min(years_to_sale, 4) / 4
    }
    :round(person, investment, percent) => {
      while @reserve * valuation * 100 < percent * @total * (valuation + investment) {
        @reserve += 1
        @total += 1
      }

      var bought = 0
      while (bought + 1) * valuation <= investment * @total { bought += 1 }
      @preferred[person] += bought
      @invested[person] += investment
      @total += bought
    }
  }
}

// In dollars, with no rounding.
fn Model.payout(self, person: Int, price: F64) -> F64 {
  per_share = price / F64(@paid_common.sum() + @preferred.sum())
  refund = min(price, F64(@invested.sum()))
  if refund == 0.0
      or price * F64(@preferred.sum()) > refund * F64(@paid_common.sum() + @preferred.sum()) {
    return per_share * F64(@paid_common[person] + @preferred[person])
  }

  refund * F64(@invested[person]) / F64(@invested.sum())
    + (price - refund) * F64(@paid_common[person]) / F64(@paid_common.sum())
}

test "entries lead to the model's totals and payouts" (steps: Steps, price: u16, wait: u8) {
  sale_year = Int(wait % 12)
  var model = Model {}, entered: List<Entry> = [shares_for("0", 600), shares_for("1", 400)]
  for index, step in steps {
    valuation = first_valuation * (index + 1)
    if index <= sale_year { model.step(step, valuation, sale_year - index) }
    entered.insert(0, match step {
      :grant(person, options) => grant_for("{person}", options, "{year(index)}")
      :round(person, investment, percent) =>
        round_by("{person}", "{year(index)}", Usd(valuation), Usd(investment), Hundredths(percent))
    })
  }

  company = History(entered).company_on(year(sale_year))
  expect company.total == model.total and company.reserve == model.reserve
  settlement = Sale { price: Usd(price), date: year(sale_year) }.settle(company)
  for payout in settlement.payouts {
    person = payout.position.owner.to_int() else panic("owners are numbered")

    // Up to a cent is rounded between the two classes, and another within each.
    expect (F64(payout.total()) - model.payout(person, F64(price))).abs() < 0.03
  }
}
