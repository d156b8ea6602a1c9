// Turns a split into dated payments. Money is in cents.
import time { Date }
import ./calendar { Calendar }
import ./debt { Terms, bond_cents }
import ./rules

pub data Payment { date: Date, principal: Int, interest: Int }

// The payments of the twelve months that end with a maturity, and the rate of the maturing bonds.
pub data Year { end: Date, rate: debt.Rate, payments: List<Payment> }

pub fn Year.principal(self) -> Int { @payments.sum(payment => payment.principal) }
pub fn Year.interest(self) -> Int { @payments.sum(payment => payment.interest) }
pub fn Year.total(self) -> Int { @principal() + @interest() }

spec fn principal_paid(year: Year) -> Int { year.payments.sum(payment => payment.principal) }
spec fn interest_paid(year: Year) -> Int { year.payments.sum(payment => payment.interest) }

pub fn lay_out(calendar: Calendar, terms: Terms, split: [Int]) -> List<Year> {
  proved require rules.is_split(terms, split) and calendar.fits(terms)
  claim result.size == split.size

  // The payments are the ones that were leveled.
  claim every at, year in result {
    principal_paid(year) == 5_000_00 * split[at]
      and principal_paid(year) + interest_paid(year) == rules.payment(terms, split, at)
  }

  // The borrower repays what was borrowed, no more and no less.
  claim result.sum(year => principal_paid(year)) == 5_000_00 * terms.bonds

  var years = List<Year>()
  for at, dates in calendar.years {
    invariant years.size == at

    years.push(lay_out_year(dates, terms, split, at))
  }

  years
}

fn lay_out_year(dates: [Date], terms: Terms, split: [Int], year: Int) -> Year {
  proved require dates.size == if year > 0 or terms.pays_twice_in_first_year { 2 } else { 1 }
  proved require 0 <= year < split.size
  claim principal_paid(result) == 5_000_00 * split[year]
  claim principal_paid(result) + interest_paid(result) == rules.payment(terms, split, year)

  coupons = terms.coupons(split, year)
  opening_interest = debt.interest(coupons, if year == 0 { terms.first_days } else { 180 })
  principal = split[year] * bond_cents
  payments: List<Payment> = if dates.size == 1 {
    [Payment { date: dates[0], principal, interest: opening_interest }]
  } else {
    [
      Payment { date: dates[0], principal: 0, interest: opening_interest },
      Payment { date: dates[1], principal, interest: debt.interest(coupons, 180) },
    ]
  }

  Year { end: dates[dates.size - 1], rate: terms.rates[year], payments }
}
