import ./helpers { date }

test "a weekend's payment is made on the Monday after, even in the next month or year" {
  (scheduled, paid) = each(
    ("2027-01-08", "2027-01-08"),
    ("2027-01-09", "2027-01-11"),
    ("2027-01-10", "2027-01-11"),
    ("2027-01-11", "2027-01-11"),
    ("2032-02-28", "2032-03-01"),
    ("2028-12-30", "2029-01-01"),  // New Year's Day, since holidays move nothing.
    ("0000-01-01", "0000-01-03"),
    ("9999-12-31", "9999-12-31"),
  )

  expect pay_day(date(scheduled), true) == date(paid)
  expect pay_day(date(scheduled), false) == date(scheduled)
}
