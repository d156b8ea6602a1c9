// Turns a split into dated payments. Money is in cents.
import time { Date }
import ./calendar { Calendar }
import ./debt { Terms, bond_cents }

pub data Payment { date: Date, principal: Int, interest: Int }

// The payments of the twelve months that end with a maturity, and the rate of the maturing bonds.
pub data Year { end: Date, rate: debt.Rate, payments: List<Payment> }

pub fn Year.principal(self) -> Int { @payments.sum(payment => payment.principal) }
pub fn Year.interest(self) -> Int { @payments.sum(payment => payment.interest) }
pub fn Year.total(self) -> Int { @principal() + @interest() }

pub fn lay_out(calendar: Calendar, terms: Terms, split: [Int]) -> List<Year> {
  List.filled_by(terms.years(), year => lay_out_year(calendar.years[year], terms, split, year))
}

fn lay_out_year(dates: [Date], terms: Terms, split: [Int], year: Int) -> Year {
  coupons = terms.coupons(split, year)
  opening_interest = debt.interest(coupons, if year == 0 { terms.first_days } else { 180 })
  principal = split[year] * bond_cents
  payments: List<Payment> = if dates.size == 1 {
    [Payment { date: dates[0], principal, interest: opening_interest }]
  } else {
    [
      Payment { date: dates[0], principal: 0, interest: opening_interest },
      Payment { date: dates[1], principal, interest: debt.interest(coupons, 180) },
    ]
  }

  Year { end: dates[dates.size - 1], rate: terms.rates[year], payments }
}
