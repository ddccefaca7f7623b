fn age_on(installed: Str, date: Str) -> Int {
  age(Date.parse(installed) else panic("not a date"), Date.parse(date) else panic("not a date"))
}

test "a roof gets a year older on each anniversary" {
  expect age_on("2020-06-15", "2020-06-15") == 0
  expect age_on("2020-06-15", "2021-06-14") == 0
  expect age_on("2020-06-15", "2021-06-15") == 1
  expect age_on("2020-12-31", "2021-01-01") == 0
  expect age_on("0000-01-01", "9999-12-31") == 9_999
}

test "in a common year, 29 February's anniversary is 1 March" {
  expect age_on("2020-02-29", "2025-02-28") == 4
  expect age_on("2020-02-29", "2025-03-01") == 5
  expect age_on("2020-02-29", "2024-02-28") == 3
  expect age_on("2020-02-29", "2024-02-29") == 4
  expect age_on("2021-03-01", "2024-02-29") == 2
}

test "coverage falls by 5% a year, and is rounded down" {
  expect covered(0, 1_001) == 1_001
  expect covered(4, 1_001) == 800
  expect covered(19, 19) == 0 and covered(19, 20) == 1
  expect covered(each(20, 21, Int.max_value()), 1_000_000_000) == 0
  expect covered(0, Int.max_value()) == Int.max_value()
}

test "an approval pays what's covered, as far as the price goes" {
  expect approval(1_000_000, 0, 800, :pending) == Approval { payout: 800, paid: 800 }
  expect approval(1_000_000, 800, 1_500_000, :pending)
    == Approval { payout: 999_200, paid: 1_000_000 }
  expect approval(5, 5, 1, :pending) == Approval { payout: 0, paid: 5 }
  expect approval(5, 0, 1, each(Status.approved, :denied)) is none
}
