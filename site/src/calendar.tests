test "nights are named by their day, month and year" {
  expect full_date(0) == "1 January, year 1"
  expect full_date(364) == "31 December, year 1"
  expect full_date(365 + 286) == "14 October, year 2"
  expect full_date(first_blank) == "1 January, year 5"
  expect full_date(last_night) == "31 December, year 5"
}

test "the months have their usual lengths" {
  days = List.filled_by(year_length, day => month_of(day))
  lengths = Month.all.map(month => days.count(other => other == month))
  expect lengths == [31, 28, 31, 30, 31, 30, 31, 31, 30, 31, 30, 31]
}
