import ../testing/launches { day_of }

test "the days are a leap year's, in order" {
  first = time.Date { year: 2028, month: 1, day: 1 }
  dates = first.through(time.Date { year: 2028, month: 12, day: 31 })
  expect all_days == dates.map(date => day_of(date.month, date.day)) and all_days.size == day_count
}

test "every day's code reads back as that day" {
  expect all_days.all(it => Day.from_code(it.code()) == it)
  expect day_of(1, 8).code() == "01-08" and day_of(12, 31).code() == "12-31"
}

test "nothing else is a day's code" {
  code = each("02-30", "13-01", "1-8", "", "00-00", "04-31", "01-8", "+1-08", "01-08 ", "0108")
  expect Day.from_code(code) is none
}

expect [day_of(1, 8), day_of(2, 29)].map(it => it.name()) == ["8 January", "29 February"]

expect day_of(1, 1).plus_days(-1) == day_of(12, 31) and day_of(12, 28).plus_days(7) == day_of(1, 4)
expect day_of(3, 1).plus_days(-1) == day_of(2, 29)

expect day_of(1, 31).plus_months(1) == day_of(2, 29)
  and day_of(1, 8).plus_months(-1) == day_of(12, 8)
