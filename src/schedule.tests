import ./helpers { date, no_debts, timetable_of }
import ./model
import ./timetable { Timetable }

type Few = Int where 0 <= it <= 4000

test "principal is paid on the year's last date, and interest on both" {
  dates = Calendar(timetable_of("2027-03-01", "2027-12-01", "2028-06-01", 2))
  years = lay_out(dates, dates.terms(3, [30_000, 40_000], no_debts), [1, 2], no_debts)
  expect years.flat_map(year => year.payments) == [
    Payment { date: date("2027-12-01"), principal: 0, interest: 412_50 },
    Payment { date: date("2028-06-01"), principal: 5_000_00, interest: 275_00 },
    Payment { date: date("2028-12-01"), principal: 0, interest: 200_00 },
    Payment { date: date("2029-06-01"), principal: 10_000_00, interest: 200_00 },
  ]
}

test "a first year with one payment, and rates that step down" {
  dates = Calendar(timetable_of("2027-03-31", "2027-06-30", "2027-06-30", 2))
  expect lay_out(dates, dates.terms(3, [50_000, 40_000], no_debts), [1, 2], no_debts) == [
    Year {
      end: date("2027-06-30"),
      rate: 50_000,
      existing: 0,
      payments: [Payment { date: date("2027-06-30"), principal: 5_000_00, interest: 162_50 }],
    },
    Year {
      end: date("2028-06-30"),
      rate: 40_000,
      existing: 0,
      payments: [
        Payment { date: date("2027-12-31"), principal: 0, interest: 200_00 },
        Payment { date: date("2028-06-30"), principal: 10_000_00, interest: 200_00 },
      ],
    },
  ]
}

test "a payment that waits for Monday costs the same, and its year ends then too" {
  given = timetable_of("2029-03-30", "2029-12-30", "2030-06-30", 1)
  dates = Calendar(Timetable { ..given, skips_weekends: true })
  expect lay_out(dates, dates.terms(1, [40_000], no_debts), [1], no_debts) == [
    Year {
      end: date("2030-07-01"),
      rate: 40_000,
      existing: 0,
      payments: [
        Payment { date: date("2029-12-31"), principal: 0, interest: 150_00 },
        Payment { date: date("2030-07-01"), principal: 5_000_00, interest: 100_00 },
      ],
    },
  ]
}

test "each year's payments add up to the model's" (maturities: List<(Few, debt.Rate)>) {
  split: List<Int> = maturities.map(maturity => Int(maturity.0))
  bonds = debt.BondCount.of(split.sum()) else return
  rates = debt.Rates.of(maturities.map(maturity => maturity.1)) else return
  first_principal = each("2027-12-01", "2028-06-01")
  dates = Calendar(timetable_of("2027-03-14", "2027-12-01", first_principal, rates.size))
  terms = dates.terms(bonds, rates, no_debts)
  expect lay_out(dates, terms, split, no_debts).map(year => year.total())
    == model.annual_payments(terms, split)
}
