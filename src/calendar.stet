// The payment dates, and the 30/360 day count.
import time { Date }
import ./debt
import ./rules

pub table Problem       | message: LogLine {
  interest_before_issue | "--first-interest has to be after --issue-date"
  first_period_too_long | "--first-interest has to be within five years of --issue-date"
  principal_off_cycle   | "--first-principal has to be on --first-interest, or six months after it"
  past_last_year        | "the last maturity would be after the year 9999"
}

pub type Calendar {
  pub readonly issue_date: Date,
  pub readonly first_interest: Date,
  pub readonly first_principal: Date,
  pub readonly first_days: debt.FirstDays,
  // Each year's payment dates. Its bonds mature on the last of them.
  pub readonly years: List<List<Date>>,
}
  claim @first_days == rules.days_between(@issue_date, @first_interest)
  claim every year, dates in @years {
    dates.size == if year == 0 and @first_principal == @first_interest { 1 } else { 2 }
  }

  // Payments start on the dates that were given, and after the money is borrowed.
  claim @issue_date < @first_interest <= @first_principal
  claim @years.size > 0
    and @years[0].first() == @first_interest
    and @years[0].last() == @first_principal

  // Each year ends twelve months after the one before, and its other payment is six months earlier.
  claim every year, dates in @years {
    every at, date in dates {
      rules.months_between(@first_principal, date) == 12 * year - 6 * (dates.size - 1 - at)
        and rules.is_on_payment_day(date, @first_interest, @first_principal)
    }
  }

// Whether the terms count the years, the days and the payments that these dates give.
pub spec fn Calendar.fits(self, terms: debt.Terms) -> Bool {
  terms.rates.size == @years.size
    and terms.first_days == rules.days_between(@issue_date, @first_interest)
    and terms.pays_twice_in_first_year == (@first_principal != @first_interest)
    and not terms.pays_after_maturity
}

pub fn Calendar.new(
  issue_date: Date,
  first_interest: Date,
  first_principal: Date,
  year_count: Int,
) -> Calendar {
  require 1 <= year_count <= debt.max_years
  claim if succeeds {
    result.issue_date == issue_date
      and result.first_interest == first_interest
      and result.first_principal == first_principal
      and result.years.size == year_count
  }

  // Dates are refused for these reasons alone, and the reason that's given is true.
  spec is_too_early = first_interest <= issue_date
  spec is_too_long = rules.days_between(issue_date, first_interest) > 5 * 360
  spec is_off_cycle = not rules.is_on_cycle(first_interest, first_principal)
  spec ends_too_late = first_principal.year + year_count - 1 > 9999
  claim fails == (is_too_early or is_too_long or is_off_cycle or ends_too_late)
  claim if fails Problem.interest_before_issue { is_too_early }
  claim if fails Problem.first_period_too_long { is_too_long }
  claim if fails Problem.principal_off_cycle { is_off_cycle }
  claim if fails Problem.past_last_year { ends_too_late }

  if first_interest <= issue_date { fail Problem.interest_before_issue }
  first_days = debt.FirstDays.of(days_30_360(issue_date, first_interest))
    else fail Problem.first_period_too_long

  day = payment_day(first_interest, first_principal)
  if first_interest.with_day(day) != first_interest { fail Problem.principal_off_cycle }
  var first_year: List<Date> = [first_interest]
  if first_principal != first_interest {
    second_interest = first_interest.plus_months(6)?.with_day(day)
    if second_interest != first_principal { fail Problem.principal_off_cycle }
    first_year.push(first_principal)
  }

  var years: List<List<Date>> = [first_year]
  for year in 1..year_count {
    years.push([
      months_later(first_principal, 12 * year - 6, day),
      months_later(first_principal, 12 * year, day),
    ])
  }

  Calendar { issue_date, first_interest, first_principal, first_days, years }
}

pub fn Calendar.terms(self, bonds: debt.BondCount, rates: debt.Rates) -> debt.Terms {
  require rates.size == @years.size
  claim @fits(result)
  claim result.bonds == bonds and result.rates == rates

  debt.Terms {
    bonds,
    rates,
    first_days: @first_days,
    pays_twice_in_first_year: @years[0].size == 2,
  }
}

// Counts days by the municipal bond rule (MSRB G-33). A 31st at the start counts as the 30th, and
// so does one at the end if the start is a 30th or a 31st. February's last day counts as it is.
fn days_30_360(start: Date, end: Date) -> Int {
  claim result == rules.days_between(start, end)

  // No period earns negative interest, and a whole number of months costs just those months.
  claim if start <= end { result >= 0 }
  claim if start.day == end.day { result == 30 * rules.months_between(start, end) }

  start_day = min(start.day, 30)
  end_day = if start_day == 30 { min(end.day, 30) } else { end.day }
  360 * (end.year - start.year) + 30 * (end.month - start.month) + end_day - start_day
}

// Returns the day of the month on which payments fall, in the months that are long enough.
fn payment_day(first_interest: Date, first_principal: Date) -> Int {
  if is_month_end(first_interest) and is_month_end(first_principal) { return 31 }
  max(first_interest.day, first_principal.day)
}

fn is_month_end(date: Date) -> Bool { date == date.with_day(31) }

fn months_later(date: Date, months: Int, day: Int) -> Date {
  later = date.plus_months(months) else fail Problem.past_last_year
  later.with_day(day)
}
