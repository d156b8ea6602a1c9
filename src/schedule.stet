// Turns a split into dated payments. Money is in cents.
import time { Date }
import ./calendar { Calendar, shape_of_year }
import ./day_count { months_between }
import ./debt { Terms, bond_cents }
import ./existing { Debts }
import ./rules
import ./timetable { pay_day }

// Its date is the day on which it's made.
pub data Payment { date: Date, principal: Int, interest: Int }

// A year's payments on the new bonds, the rate of its maturity, and what older debt costs in it.
// Years before the first maturity's have no rate.
pub data Year { end: Date, rate: debt.Rate?, payments: List<Payment>, existing: debt.Owed }

pub fn Year.principal(self) -> Int {
  claim result == principal_paid(self)

  @payments.sum(payment => payment.principal)
}

pub fn Year.interest(self) -> Int {
  claim result == interest_paid(self)

  @payments.sum(payment => payment.interest)
}

pub fn Year.total(self) -> Int {
  claim result == total_paid(self)

  @principal() + @interest()
}

pub fn Year.combined(self) -> Int {
  claim result == combined_paid(self)

  @total() + @existing
}

pub spec fn principal_paid(year: Year) -> Int { year.payments.sum(payment => payment.principal) }
pub spec fn interest_paid(year: Year) -> Int { year.payments.sum(payment => payment.interest) }
pub spec fn total_paid(year: Year) -> Int { principal_paid(year) + interest_paid(year) }
pub spec fn combined_paid(year: Year) -> Int { total_paid(year) + year.existing }

// The first payment covers the days since the issue, and each later one covers half a year.
spec fn days_paid_for(calendar: Calendar, date: Date) -> Int {
  if date == calendar.given.first_interest {
    rules.days_between(calendar.given.issue_date, date)
  } else {
    180
  }
}

// Whether a payment has the interest for its scheduled period on the bonds that hadn't matured
// before that ended, and the principal of any that mature then.
spec fn is_payment_of(
  payment: Payment,
  scheduled: Date,
  calendar: Calendar,
  terms: Terms,
  split: [Int],
) -> Bool {
  months = rules.months_between(calendar.given.first_principal, scheduled)
  next_maturity = if months <= 0 { 0 } else { (months + 11) / 12 }
  bonds = split.get(next_maturity) else return false
  coupons = rules.coupons(terms, split, next_maturity)
  payment.principal == (if months == 12 * next_maturity { 5_000_00 * bonds } else { 0 })
    and payment.interest == rules.period_interest(coupons, days_paid_for(calendar, scheduled))
}

// Moving a payment never adds interest to it, or takes any away. Whatever days two calendars pay
// on, the same bonds cost the same for the same scheduled date.
pub proof fn waiting_is_free(
  payments: (Payment, Payment),
  calendars: (Calendar, Calendar),
  terms: (Terms, Terms),
  scheduled: Date,
  split: [Int],
) {
  require calendars.0.given.issue_date == calendars.1.given.issue_date
  require calendars.0.given.first_interest == calendars.1.given.first_interest
  require calendars.0.given.first_principal == calendars.1.given.first_principal
  require terms.0.rates == terms.1.rates
  require is_payment_of(payments.0, scheduled, calendars.0, terms.0, split)
  require is_payment_of(payments.1, scheduled, calendars.1, terms.1, split)
  claim payments.0.interest == payments.1.interest and payments.0.principal == payments.1.principal
}

// Whether a year has the payment for each of its dates, its own rate and its own existing debt.
spec fn is_year_of(
  year: Year,
  calendar: Calendar,
  terms: Terms,
  split: [Int],
  debts: Debts,
  at: Int,
) -> Bool {
  held = calendar.years.get(at) else return false
  year.rate == terms.rates.get(at - calendar.earlier_years)
    and year.end == rules.pay_day(
      held.end,
      calendar.given.skips_weekends and calendar.given.fiscal_year_end is none,
    )
    and year.existing == debts.owed_in(held.end.year)
    and year.payments.size == held.dates.size
    and every position, payment in year.payments {
      payment.date == rules.pay_day(held.dates[position], calendar.given.skips_weekends)
        and is_payment_of(payment, held.dates[position], calendar, terms, split)
    }
}

// Whether these are the payments of the split. This fixes every field of every year.
pub spec fn is_schedule_of(
  years: [Year],
  calendar: Calendar,
  terms: Terms,
  split: [Int],
  debts: Debts,
) -> Bool {
  years.size == calendar.earlier_years + split.size
    and every at, year in years { is_year_of(year, calendar, terms, split, debts, at) }
}

pub fn lay_out(calendar: Calendar, terms: Terms, split: [Int], debts: Debts) -> List<Year> {
  proved require rules.is_split(terms, split) and calendar.fits(terms, debts)
  claim is_schedule_of(result, calendar, terms, split, debts)

  // The payments are the ones that were leveled.
  claim every at, year in result[calendar.earlier_years..] {
    principal_paid(year) == 5_000_00 * split[at]
      and combined_paid(year) == rules.payment(terms, split, at)
  }

  // The borrower repays what was borrowed, no more and no less.
  claim result.sum(year => principal_paid(year)) == 5_000_00 * terms.bonds

  // Nothing is due before the money is borrowed, or is counted in a year that doesn't hold it.
  claim every at, year in result {
    every position, payment in year.payments {
      calendar.given.issue_date < payment.date
        and payment.date <= year.end
        and (at == 0 or result[at - 1].end < payment.date)
        and (rules.is_in_year(payment.date, year.end)
          or (calendar.given.skips_weekends and calendar.given.fiscal_year_end is none))
    }
  } by {
    holds_its_payments(result, calendar, terms, split, debts, at, position)
  }

  // Bonds are repaid only for the first principal date, or for an anniversary of it.
  claim every at, year in result {
    every position, payment in year.payments {
      months =
        rules.months_between(calendar.given.first_principal, calendar.years[at].dates[position])
      payment.principal == 0
        or (calendar.given.first_principal <= payment.date
          and months == 12 * (at - calendar.earlier_years))
    }
  } by {
    adds_up(result[at], calendar, terms, split, debts, at)
  }

  // When weekends are skipped, no payment is shown on one.
  claim every year in result {
    every payment in year.payments {
      not (calendar.given.skips_weekends and rules.is_weekend(payment.date))
    }
  }

  var years = List<Year>()
  for at in 0..calendar.years.size {
    invariant years.size == at
    invariant years.sum(year => principal_paid(year))
      == 5_000_00 * split[..max(at - calendar.earlier_years, 0)].sum()

    years.push(lay_out_year(calendar, terms, split, debts, at))
  }

  years
}

// Whether `named` has just the years that owe something and have no row, once each and in order.
pub spec fn names_left_out(named: [Int], years: [Year], debts: Debts) -> Bool {
  (every at in 1..named.size { named[at - 1] < named[at] }) and every due: Int {
    named.has(due) == (debts.owed_in(due) > 0 and not any year in years { year.end.year == due })
  }
}

// Whether every cent of existing debt is in its year's row, or its year is named.
pub spec fn hides_no_debt(named: [Int], years: [Year], debts: Debts) -> Bool {
  every due: Int {
    debts.owed_in(due) == 0
      or named.has(due)
      or any year in years { year.end.year == due and year.existing == debts.owed_in(due) }
  }
}

// Returns the fiscal years whose existing debt isn't in the schedule.
pub fn left_out(years: [Year], debts: Debts) -> List<Int> {
  claim names_left_out(result, years, debts)
  claim if every year in years { year.existing == debts.owed_in(year.end.year) } {
    hides_no_debt(result, years, debts)
  }

  debts.by_year.keys()
    .filter(due => debts.owed_in(due) > 0 and not years.any(year => year.end.year == due))
    .sorted()
}

fn lay_out_year(calendar: Calendar, terms: Terms, split: [Int], debts: Debts, at: Int) -> Year {
  proved require rules.is_split(terms, split) and calendar.fits(terms, debts)
  proved require 0 <= at < calendar.years.size
  claim is_year_of(result, calendar, terms, split, debts, at)

  spec year = at - calendar.earlier_years
  claim principal_paid(result) == if year >= 0 { 5_000_00 * split[year] } else { 0 }
  claim if year >= 0 { combined_paid(result) == rules.payment(terms, split, year) }

  end = calendar.years[at].end
  laid_out = Year {
    end: if calendar.given.fiscal_year_end is none {
      pay_day(end, calendar.given.skips_weekends)
    } else {
      end
    },
    rate: terms.rates.get(at - calendar.earlier_years),
    payments: calendar.years[at].dates.map(date => payment_on(date, calendar, terms, split)),
    existing: debts.owed_in(end.year),
  }

  proof adds_up(laid_out, calendar, terms, split, debts, at)
  laid_out
}

// A year's dated payments add up to the figure that was leveled.
proof fn adds_up(
  year: Year,
  calendar: Calendar,
  terms: Terms,
  split: [Int],
  debts: Debts,
  at: Int,
) {
  require rules.is_split(terms, split), calendar.fits(terms, debts), 0 <= at < calendar.years.size
  require is_year_of(year, calendar, terms, split, debts, at)

  spec leveled = at - calendar.earlier_years
  claim principal_paid(year) == if leveled >= 0 { 5_000_00 * split[leveled] } else { 0 }
  claim if leveled >= 0 { combined_paid(year) == rules.payment(terms, split, leveled) }
  claim every position, payment in year.payments {
    payment.principal == 0
      or rules.months_between(calendar.given.first_principal, calendar.years[at].dates[position])
        == 12 * leveled
  }

  shape_of_year(calendar, terms, debts, at)
  spec payments = year.payments
  spec first = rules.months_between(calendar.given.first_principal, calendar.years[at].dates[0])
  spec dates = calendar.years[at].dates

  prove every position, payment in payments {
    is_payment_of(payment, dates[position], calendar, terms, split)
      and rules.months_between(calendar.given.first_principal, dates[position])
        == first + 6 * position
  }

  prove every position, payment in payments {
    payment.principal
      == if leveled >= 0 and first + 6 * position == 12 * leveled {
        5_000_00 * split[leveled]
      } else {
        0
      }
  }

  prove if leveled >= 0 {
    every position, payment in payments {
      payment.interest == rules.period_interest(
        rules.coupons(
          terms,
          split,
          if first + 6 * position > 12 * leveled { leveled + 1 } else { leveled },
        ),
        if leveled == 0 and position == 0 { terms.first_days } else { 180 },
      )
    }
  }

  sums_of_three(year)
  prove rules.coupons(terms, split, split.size) == 0
}

proof fn sums_of_three(year: Year) {
  require 1 <= year.payments.size <= 3

  spec payments = year.payments
  claim principal_paid(year)
    == payments[0].principal
      + (if payments.size > 1 { payments[1].principal } else { 0 })
      + (if payments.size > 2 { payments[2].principal } else { 0 })
  claim interest_paid(year)
    == payments[0].interest
      + (if payments.size > 1 { payments[1].interest } else { 0 })
      + (if payments.size > 2 { payments[2].interest } else { 0 })
}

// A payment is made after the year before has ended, and by the end of its own.
proof fn holds_its_payments(
  years: [Year],
  calendar: Calendar,
  terms: Terms,
  split: [Int],
  debts: Debts,
  at: Int,
  position: Int,
) {
  require calendar.fits(terms, debts), is_schedule_of(years, calendar, terms, split, debts)
  require years.size == calendar.years.size,
    0 <= at < years.size,
    0 <= position < years[at].payments.size

  spec paid = years[at].payments[position].date
  claim calendar.given.issue_date < paid <= years[at].end
  claim at == 0 or years[at - 1].end < paid
  claim rules.is_in_year(paid, years[at].end)
    or (calendar.given.skips_weekends and calendar.given.fiscal_year_end is none)

  spec scheduled = calendar.years[at].dates[position]
  shape_of_year(calendar, terms, debts, at)
  prove is_year_of(years[at], calendar, terms, split, debts, at)
  prove paid == rules.pay_day(scheduled, calendar.given.skips_weekends)
  prove calendar.given.first_interest <= scheduled

  if at > 0 {
    prove is_year_of(years[at - 1], calendar, terms, split, debts, at - 1)
    prove rules.months_between(calendar.years[at - 1].end, calendar.years[at].end) == 12
  }
}

fn payment_on(scheduled: Date, calendar: Calendar, terms: Terms, split: [Int]) -> Payment {
  claim result.date == rules.pay_day(scheduled, calendar.given.skips_weekends)
  claim if rules.months_between(calendar.given.first_principal, scheduled)
      <= 12 * (split.size - 1) {
    is_payment_of(result, scheduled, calendar, terms, split)
  }

  months = months_between(calendar.given.first_principal, scheduled)
  next_maturity = max(months, 0).ceil_div(12)
  days = if scheduled == calendar.given.first_interest { calendar.first_days } else { 180 }
  Payment {
    date: pay_day(scheduled, calendar.given.skips_weekends),
    principal: if months == 12 * next_maturity { split[next_maturity] * bond_cents } else { 0 },
    interest: debt.interest(terms.coupons(split, next_maturity), days),
  }
}
