fn three_years(first_days: FirstDays, first_year_has_both_dates: Bool) -> Terms {
  Terms { bonds: 6, rates: [30_000, 40_000, 50_000], first_days, first_year_has_both_dates }
}

// $5,000 at 3%, $10,000 at 4% and $15,000 at 5% cost $150, $400 and $750 a year.
test "each bond earns its own rate until it matures" {
  terms = three_years(180, true)
  expect terms.payment([1, 2, 3], 0) == 6_300_00
  expect terms.payment([1, 2, 3], 1) == 11_150_00
  expect terms.payment([1, 2, 3], 2) == 15_750_00
  expect terms.gap([1, 2, 3]) == 9_450_00
}

test "the first period costs what its days cost, and only changes the first year" {
  expect three_years(270, true).payment([1, 2, 3], 0) == 5_000_00 + 975_00 + 650_00
  expect three_years(90, true).payment([1, 2, 3], 0) == 5_000_00 + 325_00 + 650_00
  expect three_years(90, false).payment([1, 2, 3], 0) == 5_000_00 + 325_00
  expect three_years(90, false).payment([1, 2, 3], 1) == 11_150_00
}

test "interest that's paid after a year's maturity is only on the bonds that are left" {
  terms = Terms { ..three_years(90, false), pays_after_maturity: true }
  expect terms.payment([1, 2, 3], 0) == 5_000_00 + 325_00 + 575_00
  expect terms.payment([1, 2, 3], 1) == 10_000_00 + 575_00 + 375_00
  expect terms.payment([1, 2, 3], 2) == 15_000_00 + 375_00
}

test "interest that's carried into the next year counts there, and costs the same" {
  terms = Terms { ..three_years(90, false), pays_after_maturity: true, carried: [false, true] }
  expect terms.payment([1, 2, 3], 0) == 5_000_00 + 325_00
  expect terms.payment([1, 2, 3], 1) == 10_000_00 + 575_00 + 575_00 + 375_00
  expect terms.payment([1, 2, 3], 2) == 15_000_00 + 375_00
}

test "the first year can pay three times" {
  terms = Terms { ..three_years(90, true), carried: [true] }
  expect terms.payment([1, 2, 3], 0) == 5_000_00 + 325_00 + 650_00 + 650_00
  expect terms.payment([1, 2, 3], 1) == 11_150_00
}

test "a year is two halves only if it makes two payments, of 180 days each" {
  expect three_years(180, true).payments_in(0).are_two_halves()
  expect three_years(90, false).payments_in(1).are_two_halves()

  // These pay for 360 days too.
  terms = each(three_years(360, false), Terms { ..three_years(0, true), carried: [true] })
  expect terms.payments_in(0).days() == 360 and not terms.payments_in(0).are_two_halves()
}

test "a carried payment takes its days with it" {
  terms = Terms { ..three_years(90, false), pays_after_maturity: true, carried: [false, true] }
  expect [0, 1, 2].map(year => terms.payments_in(year).days()) == [90, 540, 360]
}

test "existing debt counts in its own year, and in the gap" {
  terms = Terms { ..three_years(180, true), existing: [9_000_00, 0] }
  expect terms.payment([1, 2, 3], 0) == 15_300_00
  expect terms.payment([1, 2, 3], 2) == 15_750_00
  expect terms.gap([1, 2, 3]) == 4_600_00
}

test "each payment is rounded to the nearest cent, and half a cent goes up" {
  expect interest(41_250, 180) == 103_13  // $103.125
  expect interest(40_000, 1) == 56        // $0.5556
  expect interest(40_000, 2) == 1_11      // $1.1111
  expect three_years(180, true).interest_in(1, 41_250, 0) == 206_26
}
