// How the options of a grant are earned over time.
import time { Date }
import ./amounts { Count }

// Options are earned in equal monthly parts from `start`. Those that fall due before the cliff are
// held back until it.
pub data Schedule { start: Date, months: Count, cliff_months: Count }
  where cliff_months <= months, "the cliff can't be longer than the vesting"

// Returns how many of `options` have been earned by the end of `date`.
pub fn Schedule.earned(self, options: Count, date: Date) -> Count {
  claim never panics
  claim result <= options
  claim if date < @start { result == 0 }

  // Nothing is earned before the cliff, and everything is by the last month's anniversary.
  claim if not @has_served(@cliff_months, date) { result == 0 }
  claim if @has_served(@months, date) { result == options }

  // From the cliff on, each month's anniversary earns an equal part, rounded down, and nothing more
  // is earned until the next one.
  claim every month in @cliff_months..@months {
    if @has_served(month, date) and not @has_served(month + 1, date) {
      result == options * month / @months
    }
  }

  served = whole_months(@start, date)
  if served < @cliff_months { return 0 }
  if served >= @months { return options }
  options.mul_div(served, @months, :floor) else never
}

// An anniversary that's past the end of the calendar never comes.
spec fn Schedule.has_served(self, months: Int, date: Date) -> Bool {
  @start.plus_months(months) is some(anniversary) and anniversary <= date
}

// A month that began on the 31st ends on the last day of a shorter one, which `Date.months_until`
// doesn't count. The result is negative if `date` is before `start`.
fn whole_months(start: Date, date: Date) -> Int {
  months = (date.year - start.year) * 12 + date.month - start.month
  anniversary = min(start.day, time.days_in_month(date.year, date.month))
  if date.day < anniversary { months - 1 } else { months }
}

// An option that has been earned stays earned.
pub proof fn waiting_never_loses_options(
  schedule: Schedule,
  options: Count,
  early: Date,
  late: Date,
) {
  require early <= late

  claim schedule.earned(options, early) <= schedule.earned(options, late)
}
