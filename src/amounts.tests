test "money is read in the ways that people write it" {
  expect parse_money(each("2500000", "$2,500,000.00", "2.5m", "2500K", ".0025b")) == 2_500_000
  expect parse_money("0.07") == 0.07
  expect parse_money("0") == 0
}

test "money that's unclear, negative or finer than a cent is refused" {
  expect parse_money(each("", "$", ".", "m", "-1", "+1", "1e3", "1.2.3", "1mm", "1.é")) is none
  expect parse_money(each("1,5m", "0,500m", ",100", "1,0000", "0.001")) is none
}

test "a number that's too large to hold is refused" {
  expect parse_count("9223372036854775807") == Int.max_value()
  expect parse_count(each("9223372036854775808", "9999999999b")) is none
  expect parse_money("92233720368547758.08") is none
}

test "shares are whole numbers" {
  expect parse_count(each("1,500", "1.5k", "1500.0")) == 1500
  expect parse_count(each("1.5", "1.0005k", "$5")) is none
}

test "a percentage is from 0 to 100" {
  expect parse_percent(each("12.5", "12.50%")) == 12.5
  expect parse_percent(each("100.01", "-1", "0.125", "0.01k")) is none
}

test "any money, count or percentage that's shown can be typed back" (
  amount: Money,
  count: Count,
  share: Percent,
) {
  expect parse_money(dollars(amount)) == amount
  expect parse_count(count.with_commas()) == count
  expect parse_percent(percent(share)) == share
}

test "an exercise price is shown exactly, and can be typed back" (price: ExercisePrice) {
  expect parse_exercise_price(fine_dollars(price)) == price
  expect parse_exercise_price(short_fine_dollars(price)) == price
}

test "a short price loses only the zeros after its point" {
  expect [FineUsd(0), 100, 0.30, 0.0125].map(price => short_fine_dollars(price))
    == ["$0", "$100", "$0.30", "$0.0125"]
}

test "a stake is rounded to the nearest hundredth, but never to nothing" {
  expect percent_of(2, 3) == "66.67%"
  expect percent_of(1, 1_000_000) == "<0.01%"
  expect percent_of(0, 0) == "0.00%"
}
