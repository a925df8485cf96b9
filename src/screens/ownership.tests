import /src/driver { Driver, down, left, right }
import /src/example

test "the grid has each stake after each round, as a percentage, shares or a value" {
  var user = Driver(example.all_entries())
  screen = user.press("")
  expect screen.contains("Owner Start Seed Series A Later grants Ada 57.14% 40.00% 27.63% 27.63%")
  expect screen.contains("Acorn Fund - 20.00% 13.82% 13.82%")
  expect screen.contains("Hiring reserve - 10.00% 12.00% 11.59%")
  expect user.press("v").contains("Total 7,000,000 10,000,000 14,476,190 14,476,190")
  expect user.press("v").contains("Ada - $4,000,000 $8,842,105 $8,842,105")
  expect user.press("v") == screen
}

test "the selected cell and its round are explained" {
  var user = Driver(example.all_entries())
  screen = user.press("{left}{down}{down}")
  expect screen.contains("Chen: 3.43% → 2.40%, 240,000 options, worth $240,000 on paper.")
  expect screen.contains("Acorn Fund pays $2,000,000 for 2,000,000 new shares at $1.0000 each")
  expect screen.contains("takes 1,000,000 more, which costs the earlier owners $1,000,000")
  expect user.press("{left}{left}{down}").contains("Acorn Fund: nothing at this point. Start:")
}

test "a stake that hasn't changed is given once" {
  var user = Driver(example.all_entries())
  expect user.press(right).contains("Ada: 27.63%, 4,000,000 shares")
}

test "rounds that don't fit are on another page" {
  var user = Driver(example.all_entries(), size: (56, 24))
  expect user.press("").contains("Owner Start Seed Series A Ada")
  expect user.press("").contains("1 more →")
  expect user.press(right).contains("Owner Later grants Ada")
  expect user.press(right).contains("← 3 more")
}
