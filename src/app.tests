import ./driver { Driver, clear, down, left, right }
import ./fixtures { day, shares_for }

// Dates run from 2028-01-28, to have the ends of months and a leap day.
type DaysOn = Int where 0 <= it <= 4
type MonthsOn = Int where 0 <= it <= 3
type Step = earlier | later | set_date(DaysOn, MonthsOn) | set_price | add_shares | undo
type Steps = List<Step> where it.size <= 16

data Moved { typed: Date, months: Int = 0 }

fn Moved.date(self) -> Date {
  @typed.plus_months(@months) else panic("the dates are all near")
}

fn late_in_month(days: DaysOn, months: MonthsOn) -> Date {
  Moved { typed: day("2028-01-28").plus_days(days) else panic("it's near"), months }.date()
}

fn check_sale_dates(first: Date, steps: [Step]) {
  var user = Driver([shares_for("Ada", 100)])
  var current = Moved { typed: first }, earlier = List<Moved>()
  _ = user.press("p0\r{first}\r")
  for at, step in steps {
    before = copy current
    match step {
      :earlier => current.months -= 1
      :later => current.months += 1
      :set_date(days, months) => if late_in_month(days, months) != current.date() {
        current = Moved { typed: late_in_month(days, months) }
      }
      :set_price | :add_shares => {}
      :undo => current = earlier.pop() else continue
    }

    if step is not :undo { earlier.push(before) }

    // Each price is new, so that each step is a change to undo.
    screen = user.press(match step {
      :earlier => left
      :later => right
      :set_date(_, _) => "p{clear}{at + 1}{down}{clear}{current.date()}\r"
      :set_price => "p{clear}{at + 1}\r"
      :add_shares => "sBen\r1\r"
      :undo => "u"
    })

    expect screen.contains(" on {current.date()} ")
  }
}

test "a sale is always a whole number of months from the date that was typed" (
  days: DaysOn,
  months: MonthsOn,
  steps: Steps,
) {
  check_sale_dates(late_in_month(days, months), steps)
}

test "whatever is done and undone in a short month, the sale returns to its day" {
  step = each(Step.earlier, :later, :set_date(4, 3), :set_price, :add_shares)
  first = late_in_month(each(0..=4), 0)
  check_sale_dates(first, [:later, step, :later])
  check_sale_dates(first, [:later, step, :undo, :later])
}
