import time { Month }
import ./helpers { date, timetable_of }
import ./model

// Returns two years of payment dates, with a bar between the years.
fn two_years(issue_date: Str, first_interest: Str, first_principal: Str) -> Text {
  calendar = Calendar(timetable_of(issue_date, first_interest, first_principal, 2))
  calendar.years.map(year => year.dates.map(each => "{each}").join(" ")).join(" | ")
}

test "the first year has one payment or two" {
  expect two_years("2027-03-15", "2027-12-01", "2028-06-01")
    == "2027-12-01 2028-06-01 | 2028-12-01 2029-06-01"
  expect two_years("2027-03-15", "2027-12-01", "2027-12-01") == "2027-12-01 | 2028-06-01 2028-12-01"
}

test "payments at the end of a month stay there" {
  expect two_years("2027-01-06", "2027-06-30", "2027-06-30") == "2027-06-30 | 2027-12-31 2028-06-30"
  expect two_years("2027-01-06", "2027-02-28", "2027-08-31")
    == "2027-02-28 2027-08-31 | 2028-02-29 2028-08-31"
}

test "a short February doesn't move the other payments" {
  expect two_years("2027-01-06", "2027-08-30", "2028-02-29")
    == "2027-08-30 2028-02-29 | 2028-08-30 2029-02-28"
  expect two_years("2027-01-06", "2027-02-28", "2027-08-28")
    == "2027-02-28 2027-08-28 | 2028-02-28 2028-08-28"
}

test "dates that don't fit together are refused" {
  expect two_years(
    "2027-06-01",
    each("2027-06-01", "2027-05-31"),
    "2027-12-01",
  ) fails :interest_before_issue
  expect two_years("2022-05-30", "2027-06-01", "2027-12-01") fails :first_period_too_long
  expect two_years("9999-01-01", "9999-06-01", "9999-12-01") fails :past_last_year
}

test "the first maturity is on the first or the second interest date" {
  principal = each("2026-12-15", "2027-06-16", "2027-12-14", "2027-12-16", "2028-06-15")
  expect two_years("2027-01-06", "2027-06-15", principal) fails :principal_off_cycle
}

test "a first maturity that's off the cycle is called that, even late in the year 9999" {
  expect two_years("9995-01-01", "9999-07-01", "0000-01-01") fails :principal_off_cycle
}

fn expect_models_dates(first_interest: Date, first_principal: Date, year_count: Int) {
  calendar =
    Calendar(timetable_of("2026-12-31", "{first_interest}", "{first_principal}", year_count))
  expect calendar.years.map(year => year.dates)
    == model.payment_dates(first_interest, first_principal, year_count)
}

test "the dates are the model's, from each day of a common year and a leap year" {
  for first_interest in date("2027-01-01").through(date("2028-12-31")) {
    for months in [0, 6] {
      first_principal = first_interest.plus_months(months) else panic("it's before 2030")
      expect_models_dates(first_interest, first_principal, 6)
    }
  }
}

test "the dates don't drift in a century, which takes in 2100, not a leap year" {
  (first_interest, first_principal) = each(
    ("2027-12-01", "2028-06-01"),
    ("2027-02-28", "2027-08-28"),
    ("2027-02-28", "2027-08-29"),
    ("2027-02-28", "2027-08-31"),
    ("2027-08-30", "2028-02-29"),
    ("2028-02-29", "2028-02-29"),
    ("2027-06-30", "2027-12-31"),
  )

  expect_models_dates(date(first_interest), date(first_principal), 100)
}

// Returns the fiscal years of two maturities, each as its last day and then its payment dates.
fn budgets(first_interest: Str, first_principal: Str, month: Month) -> List<Text> {
  issue_date = date(first_interest).plus_days(-90) else panic("it's after the year 0")
  given = timetable_of("{issue_date}", first_interest, first_principal, 2)
  calendar = Calendar(Timetable { ..given, fiscal_year_end: month })
  calendar.years.map(year => "{year.end}: {year.dates.map(each => "{each}").join(" ")}")
}

test "a payment on a fiscal year's last day is in it, and one on the next day isn't" {
  expect budgets("2027-12-31", "2028-06-30", 6)
    == ["2028-06-30: 2027-12-31 2028-06-30", "2029-06-30: 2028-12-31 2029-06-30"]
  expect budgets("2028-01-01", "2028-07-01", 6)
    == ["2028-06-30: 2028-01-01", "2029-06-30: 2028-07-01 2029-01-01", "2030-06-30: 2029-07-01"]
}

test "a fiscal year that ends in February takes in a leap day" {
  expect budgets("2028-02-28", "2028-02-28", 2)
    == ["2028-02-29: 2028-02-28", "2029-02-28: 2028-08-28 2029-02-28"]
}

test "the last fiscal year has to end by 9999" {
  expect budgets("9998-08-01", "9998-08-01", 12)[1] == "9999-12-31: 9999-02-01 9999-08-01"
  expect budgets("9998-08-01", "9998-08-01", 7) fails :past_last_budget
  expect budgets("9999-08-01", "9999-08-01", 7) fails :past_last_year
}

test "with fiscal years, the first maturity may be up to ten years after the first interest date" {
  expect budgets("2027-09-01", "2028-09-01", 6).first_items(2)
    == ["2028-06-30: 2027-09-01 2028-03-01", "2029-06-30: 2028-09-01 2029-03-01"]
  expect budgets("2027-09-01", "2037-09-01", 6).size == 12
  expect budgets("2026-02-28", "2036-02-29", 6)[1] == "2027-06-30: 2026-08-31 2027-02-28"

  principal = each("2027-03-01", "2030-09-02", "2030-10-01", "2030-12-01", "2038-03-01")
  expect budgets("2027-09-01", principal, 6) fails :deferral_off_cycle
}

test "every payment is in the one fiscal year that holds it" {
  first_interest = date(each("2027-01-01", "2027-06-30", "2027-08-29", "2028-02-29"))
  for month in 1..=12 {
    for half_years in 0..=20 {
      first_principal = first_interest.plus_months(6 * half_years) else panic("it's before 2040")
      given = timetable_of("2026-12-31", "{first_interest}", "{first_principal}", 3)
      calendar = Calendar(Timetable { ..given, fiscal_year_end: Month(month) })
      expect calendar.years.flat_map(year => year.dates)
        == model.payment_dates(first_interest, first_principal, 3).flat_map(dates => dates)
      for year in calendar.years {
        expect year.end.month == month and year.end.plus_days(1)?.day == 1
        year_before = year.end.plus_months(-12) else panic("it's after 2000")
        expect year.dates.all(paid => year_before.with_day(31) < paid <= year.end)
      }
    }
  }
}

// The same as `budgets`, for years that end in June, with weekends skipped.
fn weekday_budgets(first_interest: Str, first_principal: Str, maturities: Int) -> List<Text> {
  given = timetable_of("2026-12-31", first_interest, first_principal, maturities)
  calendar = Calendar(Timetable { ..given, fiscal_year_end: 6, skips_weekends: true })
  calendar.years.map(year => "{year.end}: {year.dates.map(each => "{each}").join(" ")}")
}

// June 30 is a Saturday in 2029, and a Sunday in 2030.
test "interest that a weekend moves past a fiscal year's end is in the next year" {
  expect weekday_budgets("2028-12-31", "2028-12-31", 3) == [
    "2029-06-30: 2028-12-31",
    "2030-06-30: 2029-06-30 2029-12-31",
    "2031-06-30: 2030-06-30 2030-12-31",
  ]
  expect weekday_budgets("2029-12-31", "2031-06-30", 1)
    == ["2030-06-30: 2029-12-31", "2031-06-30: 2030-06-30 2030-12-31 2031-06-30"]
}

test "the years start with the one in which the first payment is made" {
  expect weekday_budgets("2029-06-30", "2029-12-31", 1) == ["2030-06-30: 2029-06-30 2029-12-31"]
}

test "a maturity can't be moved out of its fiscal year" {
  expect weekday_budgets("2027-06-30", "2027-06-30", 2).size == 2
  expect weekday_budgets("2027-06-30", "2027-06-30", 3) fails MaturityMovesOut {
    scheduled: date("2029-06-30"),
  }

  expect weekday_budgets("2030-06-30", "2030-06-30", 1) fails MaturityMovesOut {
    scheduled: date("2030-06-30"),
  }

  expect weekday_budgets("2027-06-29", "2027-06-29", 4) fails MaturityMovesOut {
    scheduled: date("2030-06-29"),
  }

  expect weekday_budgets("2027-06-28", "2027-06-28", 100).size == 100
}
