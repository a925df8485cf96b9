import ./fixtures { day }

test "a four-year grant earns a quarter at its one-year cliff, and the rest monthly" {
  schedule = Schedule { start: day("2025-03-15"), months: 48, cliff_months: 12 }
  expect schedule.earned(4800, day("2020-01-01")) == 0
  expect schedule.earned(4800, day("2026-03-14")) == 0
  expect schedule.earned(4800, day("2026-03-15")) == 1200
  expect schedule.earned(4800, day("2026-04-14")) == 1200
  expect schedule.earned(4800, day("2026-04-15")) == 1300
  expect schedule.earned(4800, day("2029-03-14")) == 4700
  expect schedule.earned(4800, day("2029-03-15")) == 4800
  expect schedule.earned(4800, day("9999-12-31")) == 4800
}

test "a part of an option isn't earned, and a short month ends on its last day" {
  schedule = Schedule { start: day("2025-01-31"), months: 3, cliff_months: 0 }
  expect schedule.earned(10, day("2025-02-27")) == 0
  expect schedule.earned(10, day("2025-02-28")) == 3
  expect schedule.earned(10, day("2025-03-30")) == 3
  expect schedule.earned(10, day("2025-03-31")) == 6
  expect schedule.earned(10, day("2025-04-30")) == 10
}

test "with no months to wait, options are earned on their first day" {
  schedule = Schedule { start: day("2025-03-15"), months: 0, cliff_months: 0 }
  expect schedule.earned(10, day("2025-03-14")) == 0
  expect schedule.earned(10, day("2025-03-15")) == 10
}

test "a cliff or an end that's beyond the calendar never comes" {
  start = day("9999-01-31")
  last = day("9999-12-31")
  expect Schedule { start, months: 48, cliff_months: 12 }.earned(4800, last) == 0
  expect Schedule { start, months: 48, cliff_months: 11 }.earned(4800, last) == 1100
  most = Int.max_value()
  expect Schedule { start, months: most, cliff_months: 0 }.earned(most, last) == 11
}

test "the options earned are those found by walking through the anniversaries" (
  options: u32,
  start_offset: u8,
  cliff_months: u8,
  later_months: u8,
  days: u16,
) {
  start = day("2024-01-28").plus_days(start_offset) else panic("that's near")
  date = start.plus_days(days) else panic("that's near")
  months = Int(cliff_months) + later_months + 1
  var expected = 0
  for month in Int(cliff_months)..=months {
    if start.plus_months(month) is some(due) and due <= date { expected = options * month / months }
  }

  expect Schedule { start, months, cliff_months }.earned(options, date) == expected
}
