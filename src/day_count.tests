import ./helpers { date }

fn days(start: Str, end: Str) -> Int { days_30_360(date(start), date(end)) }

test "months have thirty days" {
  expect days("2027-01-15", "2027-07-15") == 180
  expect days("2027-03-15", "2027-12-01") == 256
  expect days("2027-11-20", "2028-02-01") == 71
  expect days("2027-02-28", "2027-03-01") == 3
}

test "days at the ends of months" {
  expect days("2027-01-31", "2027-07-31") == 180
  expect days("2027-01-31", "2027-02-01") == 1
  expect days("2027-01-30", "2027-01-31") == 0
  expect days("2027-01-15", "2027-01-31") == 16
  expect days("2027-08-31", "2028-02-29") == 179
  expect days("2027-02-28", "2027-08-31") == 183
}

test "a later date is never fewer days away" (start: Date, end: Date, later: Date) {
  if start <= end <= later {
    expect 0 <= days_30_360(start, end) <= days_30_360(start, later)
  }
}
