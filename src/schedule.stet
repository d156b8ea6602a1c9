// Turns a split into dated payments. Money is in cents.
import time { Date }
import ./calendar { Calendar }
import ./debt { Terms, bond_cents }
import ./rules

pub data Payment { date: Date, principal: Int, interest: Int }

// The payments of the twelve months that end with a maturity, and the rate of the maturing bonds.
pub data Year { end: Date, rate: debt.Rate, payments: List<Payment> }

pub fn Year.principal(self) -> Int {
  claim result == principal_paid(self)

  @payments.sum(payment => payment.principal)
}

pub fn Year.interest(self) -> Int {
  claim result == interest_paid(self)

  @payments.sum(payment => payment.interest)
}

pub fn Year.total(self) -> Int {
  claim result == total_paid(self)

  @principal() + @interest()
}

pub spec fn principal_paid(year: Year) -> Int { year.payments.sum(payment => payment.principal) }
pub spec fn interest_paid(year: Year) -> Int { year.payments.sum(payment => payment.interest) }
pub spec fn total_paid(year: Year) -> Int { principal_paid(year) + interest_paid(year) }

// The first payment covers the days since the issue, and each later one covers half a year.
spec fn days_paid_for(calendar: Calendar, date: Date) -> Int {
  if date == calendar.first_interest { rules.days_between(calendar.issue_date, date) } else { 180 }
}

// Whether a year has one payment for each of its dates, with the interest for that date's period,
// and has all its principal on the maturity date.
spec fn is_year_of(year: Year, calendar: Calendar, terms: Terms, split: [Int], at: Int) -> Bool {
  dates = calendar.years.get(at) else return false
  bonds = split.get(at) else return false
  coupons = rules.coupons(terms, split, at)
  year.rate == terms.rates.get(at)
    and year.end == dates.last()
    and year.payments.size == dates.size
    and every position, payment in year.payments {
      payment.date == dates[position]
        and payment.principal == (if payment.date == year.end { 5_000_00 * bonds } else { 0 })
        and payment.interest
          == rules.period_interest(coupons, days_paid_for(calendar, payment.date))
    }
}

// Whether these are the payments of the split. This fixes every field of every year.
pub spec fn is_schedule_of(years: [Year], calendar: Calendar, terms: Terms, split: [Int]) -> Bool {
  years.size == split.size
    and every at, year in years { is_year_of(year, calendar, terms, split, at) }
}

pub fn lay_out(calendar: Calendar, terms: Terms, split: [Int]) -> List<Year> {
  proved require rules.is_split(terms, split) and calendar.fits(terms)
  claim is_schedule_of(result, calendar, terms, split)

  // The payments are the ones that were leveled.
  claim every at, year in result {
    principal_paid(year) == 5_000_00 * split[at]
      and total_paid(year) == rules.payment(terms, split, at)
  }

  // The borrower repays what was borrowed, no more and no less.
  claim result.sum(year => principal_paid(year)) == 5_000_00 * terms.bonds

  // Nothing is due before the money is borrowed, and bonds are repaid only on an anniversary of the
  // first maturity.
  claim every at, year in result {
    every payment in year.payments {
      calendar.issue_date < payment.date <= year.end
        and (payment.principal == 0
          or rules.months_between(calendar.first_principal, payment.date) == 12 * at)
    }
  }

  var years = List<Year>()
  for at in 0..calendar.years.size {
    invariant years.size == at

    years.push(lay_out_year(calendar, terms, split, at))
  }

  years
}

fn lay_out_year(calendar: Calendar, terms: Terms, split: [Int], year: Int) -> Year {
  proved require rules.is_split(terms, split) and calendar.fits(terms)
  proved require 0 <= year < split.size
  claim is_year_of(result, calendar, terms, split, year)
  claim principal_paid(result) == 5_000_00 * split[year]
  claim total_paid(result) == rules.payment(terms, split, year)

  dates = calendar.years[year]
  coupons = terms.coupons(split, year)
  opening_interest = debt.interest(coupons, if year == 0 { terms.first_days } else { 180 })
  principal = split[year] * bond_cents
  payments: List<Payment> = if dates.size == 1 {
    [Payment { date: dates[0], principal, interest: opening_interest }]
  } else {
    [
      Payment { date: dates[0], principal: 0, interest: opening_interest },
      Payment { date: dates[1], principal, interest: debt.interest(coupons, 180) },
    ]
  }

  Year { end: dates[dates.size - 1], rate: terms.rates[year], payments }
}
