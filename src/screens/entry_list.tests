import /src/driver { Driver }
import /src/example

test "the list gives the terms of each kind of entry" {
  var user = Driver(example.all_entries(), size: (120, 24))
  screen = user.press("2")
  expect screen.contains("Start Ben 2,760,000 shares")
  expect screen.contains("2024-09-01 Chen 240,000 options over 48 months, 12-month cliff")
  expect screen.contains(
    "2025-03-01 Seed $2,000,000 from Acorn Fund at $8,000,000 pre-money, 10% reserve"
  )
}

test "the list gives an exercise price, unless it's zero" {
  var user = Driver(example.all_entries())
  expect not user.press("2").contains("exercise")
  expect user.press("gCy\r100\r\r\r\r$0.0125\r").contains("12-month cliff, exercise price $0.0125")
}
