// The payment dates, and the years that hold them.
import time { Date, Month }
import ./day_count { days_30_360, months_between }
import ./debt
import ./existing { Debts }
import ./rules

part calendar_terms, proofs/calendar

const max_deferral_months = 120

pub table Problem       | message: LogLine {
  interest_before_issue | "--first-interest has to be after --issue-date"
  first_period_too_long | "--first-interest has to be within five years of --issue-date"
  principal_off_cycle   | "--first-principal has to be on --first-interest, or six months after it"
  deferral_off_cycle    | "--first-principal has to be an interest date within ten years of the first"
  past_last_year        | "the last maturity would be after the year 9999"
  past_last_budget      | "the last fiscal year would end after the year 9999"
}

// The first maturity that a weekend would take out of its fiscal year.
pub data MaturityMovesOut { scheduled: Date }

pub fn MaturityMovesOut.message(self) -> LogLine {
  var message: LogLine =
    "--skip-weekends would move the maturity on {@scheduled} into the next fiscal year; "
  message.add(
    "leave the option off, or have bonds mature at least two days before the year's last day"
  )
  message
}

// A year's last day, and the dates of the payments that are made in it. These are all as scheduled,
// so if a weekend carries a payment into a fiscal year, its date is in the year before.
pub data YearDates { end: Date, dates: List<Date> }

pub type Calendar {
  pub readonly issue_date: Date,
  pub readonly first_interest: Date,
  pub readonly first_principal: Date,
  pub readonly fiscal_year_end: Month?,  // Without one, a year ends on each maturity date.
  pub readonly skips_weekends: Bool,
  pub readonly first_days: debt.FirstDays,
  pub readonly years: List<YearDates>,  // From the first payment's to the last maturity's.
  pub readonly earlier_years: Int,      // How many of those come before the first maturity's.
}
  claim @first_days == rules.days_between(@issue_date, @first_interest)
  claim rules.is_on_cycle(@first_interest, @first_principal, @fiscal_year_end)

  // Payments start on the dates that were given, and after the money is borrowed.
  claim @issue_date < @first_interest <= @first_principal
  claim 0 <= @earlier_years < @years.size
    and @years[0].dates.first() == @first_interest
    and @years[@earlier_years].dates.has(@first_principal)

  // Each year ends twelve months after the one before, on a maturity date or as the month does.
  claim every at, year in @years {
    rules.months_between(@first_principal, year.end)
        == 12 * (at - @earlier_years) + rules.months_to_year_end(@first_principal, @fiscal_year_end)
      and match @fiscal_year_end {
        some(month) => year.end.month == month and year.end.day == rules.last_day(year.end)
        none => year.end == year.dates.last()
      }
  }

  claim every year in @years {
    year.lists_its_dates(
      @first_interest,
      @first_principal,
      @years.size - @earlier_years,
      @skips_weekends and @fiscal_year_end is not none,
    )
  }

  // No weekend takes a maturity out of its year.
  claim not (@skips_weekends
    and rules.moves_a_maturity_out(
      @first_interest,
      @first_principal,
      @years.size - @earlier_years,
      @fiscal_year_end,
    ))

// Whether these are the dates of the payments that are made in this year, in order, with no room
// for one before or after. A year that ends on a maturity moves with it, so a weekend can only
// carry a payment over the end of a fiscal year.
spec fn YearDates.lists_its_dates(
  self,
  first_interest: Date,
  first_principal: Date,
  maturities: Int,
  can_carry: Bool,
) -> Bool {
  first = @dates.first() else return false
  last = @dates.last() else return false
  months = rules.months_between(first_principal, @end)
  carried_in = can_carry and rules.leaves_its_month(first_interest, first_principal, months - 12)
  carried_out = can_carry and rules.leaves_its_month(first_interest, first_principal, months)
  (earliest, latest) = (if carried_in { 12 } else { 11 }, if carried_out { 1 } else { 0 })
  @dates.size <= 3
    and rules.months_between(first, @end) <= earliest
    and rules.months_between(last, @end) >= latest
    and (first == first_interest or rules.months_between(first, @end) + 6 > earliest)
    and (rules.months_between(first_principal, last) == 12 * (maturities - 1)
      or rules.months_between(last, @end) - 6 < latest)
    and every at, date in @dates {
      rules.is_payment_date(date, first_interest, first_principal, maturities)
        and rules.is_in_year(rules.pay_day(date, can_carry), @end)
        and rules.months_between(first, date) == 6 * at
    }
}

pub fn Calendar.new(
  issue_date: Date,
  first_interest: Date,
  first_principal: Date,
  year_count: Int,
  fiscal_year_end: Month? = none,
  skips_weekends: Bool = false,
) -> Calendar {
  require 1 <= year_count <= debt.max_years
  claim if succeeds {
    result.issue_date == issue_date
      and result.first_interest == first_interest
      and result.first_principal == first_principal
      and result.fiscal_year_end == fiscal_year_end
      and result.skips_weekends == skips_weekends
      and result.years.size - result.earlier_years == year_count
  }

  // Dates are refused for these reasons alone, and the reason that's given is true.
  spec is_too_early = first_interest <= issue_date
  spec is_too_long = rules.days_between(issue_date, first_interest) > 5 * 360
  spec is_off_cycle = not rules.is_on_cycle(first_interest, first_principal, fiscal_year_end)
  spec last_year = first_principal.year + year_count - 1
  spec closes_next_year = fiscal_year_end is some(month) and month < first_principal.month
  spec ends_too_late = last_year > 9999
  spec closes_too_late = last_year == 9999 and closes_next_year
  spec moves_out = skips_weekends
    and rules.moves_a_maturity_out(first_interest, first_principal, year_count, fiscal_year_end)
  claim fails
    == (is_too_early
      or is_too_long
      or is_off_cycle
      or ends_too_late
      or closes_too_late
      or moves_out)
  claim if fails Problem.interest_before_issue { is_too_early }
  claim if fails Problem.first_period_too_long { is_too_long }
  claim if fails Problem.principal_off_cycle { is_off_cycle and fiscal_year_end is none }
  claim if fails Problem.deferral_off_cycle { is_off_cycle and fiscal_year_end is not none }
  claim if fails Problem.past_last_year { ends_too_late }
  claim if fails Problem.past_last_budget { closes_too_late }
  claim if fails MaturityMovesOut { scheduled } {
    moves_out and rules.is_first_to_move_out(scheduled, first_interest, first_principal, year_count)
  }

  if first_interest <= issue_date { fail Problem.interest_before_issue }
  first_days = debt.FirstDays.of(days_30_360(issue_date, first_interest))
    else fail Problem.first_period_too_long

  if fiscal_year_end is none {
    if not is_on_cycle(first_interest, first_principal, 6) { fail Problem.principal_off_cycle }
  } else if not is_on_cycle(first_interest, first_principal, max_deferral_months) {
    fail Problem.deferral_off_cycle
  }

  year_end_month = fiscal_year_end else first_principal.month
  months_to_end = (year_end_month - first_principal.month).floor_mod(12)
  prove months_to_end == rules.months_to_year_end(first_principal, fiscal_year_end)
  if first_principal.year + year_count - 1 > 9999 { fail Problem.past_last_year }
  if first_principal.plus_months(12 * (year_count - 1) + months_to_end) is none {
    fail Problem.past_last_budget
  }

  day = payment_day(first_interest, first_principal)
  can_carry = skips_weekends and fiscal_year_end is not none

  // Such a year would have no principal, and a later one might have two maturities.
  if can_carry and months_to_end == 0 {
    for year in 0..year_count {
      invariant every before in 0..year {
        not rules.leaves_its_month(first_interest, first_principal, 12 * before)
      }

      if leaves_its_month(first_interest, first_principal, 12 * year) {
        fail MaturityMovesOut { scheduled: payment_date(first_interest, first_principal, 2 * year) }
      }
    }
  }

  prove not (skips_weekends
    and rules.moves_a_maturity_out(first_interest, first_principal, year_count, fiscal_year_end))
  prove if can_carry and months_to_end == 0 {
    not rules.leaves_its_month(first_interest, first_principal, 0)
  }

  first_counted = pay_day(first_interest, can_carry)
  earlier_years = (months_between(first_counted, first_principal) + months_to_end) / 12
  end_day = if fiscal_year_end is none { day } else { 31 }
  var years = List<YearDates>()
  for year in -earlier_years..year_count {
    invariant years.size == year + earlier_years
    invariant every listed in years {
      listed.lists_its_dates(first_interest, first_principal, year_count, can_carry)
    }

    invariant every at, listed in years {
      rules.months_between(first_principal, listed.end) == 12 * (at - earlier_years) + months_to_end
        and listed.end.day == min(end_day, rules.last_day(listed.end))
        and (fiscal_year_end is not none or listed.end == listed.dates.last())
    }

    invariant if years.size > 0 { years[0].dates.first() == first_interest }
    invariant if year > 0 { years[earlier_years].dates.has(first_principal) }

    end = months_later(first_principal, 12 * year + months_to_end, end_day)
    years.push(YearDates(end, first_interest, first_principal, year_count, can_carry))
  }

  Calendar {
    issue_date,
    first_interest,
    first_principal,
    fiscal_year_end,
    skips_weekends,
    first_days,
    years,
    earlier_years,
  }
}

// Twelve months hold two payment dates, unless one would be before the first or after the last.
// A weekend can carry the second out of the year, or the one before the first into it.
fn YearDates.new(
  end: Date,
  first_interest: Date,
  first_principal: Date,
  maturities: Int,
  can_carry: Bool,
) -> YearDates {
  proved require rules.is_payment_date(first_interest, first_interest, first_principal, maturities)
  proved require rules.is_payment_date(first_principal, first_interest, first_principal, maturities)
  proved require rules.months_between(rules.pay_day(first_interest, can_carry), end) >= 0
  proved require rules.months_between(first_principal, end) < 12 * maturities
  proved require end.day == rules.last_day(end)
    or (not can_carry and rules.is_on_payment_day(end, first_interest, first_principal))
  claim result.end == end
    and result.lists_its_dates(first_interest, first_principal, maturities, can_carry)
  claim if 0 <= rules.months_between(first_principal, end) < 12
      and not (can_carry
        and rules.months_between(first_principal, end) == 0
        and rules.leaves_its_month(first_interest, first_principal, 0)) {
    result.dates.has(first_principal)
  }

  claim if not can_carry
      and rules.is_payment_date(end, first_interest, first_principal, maturities) {
    result.dates.last() == end
  }

  // These count half years from the first maturity.
  opening = months_between(first_principal, first_interest) / 6
  closing = months_between(first_principal, end).floor_div(6)
  prove 6 * opening == rules.months_between(first_principal, first_interest)

  can_cross = can_carry and 6 * closing == months_between(first_principal, end)
  carried_in = can_cross
    and closing - 2 >= opening
    and leaves_its_month(first_interest, first_principal, 6 * closing - 12)
  carried_out = can_cross and leaves_its_month(first_interest, first_principal, 6 * closing)
  first = max(opening, closing - if carried_in { 2 } else { 1 })
  last = min(2 * (maturities - 1), closing - if carried_out { 1 } else { 0 })
  prove first <= last

  dates = List.filled_by(
    last - first + 1,
    at => payment_date(first_interest, first_principal, first + at),
  )
  prove every at, date in dates {
    rules.months_between(first_principal, date) == 6 * (first + at)
  }

  prove every date in dates {
    rules.is_payment_date(date, first_interest, first_principal, maturities)
  }

  prove every date in dates { rules.is_in_year(rules.pay_day(date, can_carry), end) }
  prove if first == opening { dates[0] == first_interest }
  prove if first <= 0 <= last { dates[-first] == first_principal }
  YearDates { end, dates }
}

fn payment_date(first_interest: Date, first_principal: Date, half_years: Int) -> Date {
  claim rules.months_between(first_principal, result) == 6 * half_years
  claim rules.is_on_payment_day(result, first_interest, first_principal)
  claim if rules.months_between(first_interest, first_principal) % 6 == 0 {
    rules.months_between(first_interest, result) % 6 == 0
  }

  months_later(first_principal, 6 * half_years, payment_day(first_interest, first_principal))
}

fn leaves_its_month(first_interest: Date, first_principal: Date, months: Int) -> Bool {
  claim result == rules.leaves_its_month(first_interest, first_principal, months)

  date = months_later(first_principal, months, payment_day(first_interest, first_principal))
  pay_day(date, true).month != date.month
}

// Whether its first payment was scheduled for the year before.
fn YearDates.is_carried_into(self) -> Bool {
  @dates.first() is some(first) and months_between(first, @end) >= 12
}

// Returns the day on which a payment is made. Holidays move nothing.
pub fn pay_day(scheduled: Date, skips_weekends: Bool) -> Date {
  claim result == rules.pay_day(scheduled, skips_weekends)

  weekday = scheduled.weekday()
  if not skips_weekends or weekday <= 5 { return scheduled }
  scheduled.plus_days(8 - weekday) else panic("the year 9999 ends on a Friday")
}

// The years from the first maturity's to the last's.
pub fn Calendar.leveled_years(self) -> Int { @years.size - @earlier_years }

pub fn Calendar.moved_payments(self) -> Int {
  @years.sum(year => year.dates.count(date => pay_day(date, @skips_weekends) != date))
}

// Returns how many payments weekends move into the next fiscal year, leveled or not.
pub fn Calendar.carried_payments(self) -> Int {
  claim result == @years.sum(year => year.dates.count(date => @changes_year_of(date)))

  // No payment changes its year unnoticed.
  claim every date: Date {
    if rules.is_payment_date(date, @first_interest, @first_principal, @leveled_years())
        and @changes_year_of(date) {
      result > 0
    }
  } by {
    counts_each_payment_once(self, date)
    spec home = (rules.months_between(@years[0].end, rules.pay_day(date, true)) + 11).floor_div(12)
    prove @years[home].dates.has(date)
    prove @years[home].is_carried_into()
  }

  prove every year in @years {
    year.dates.count(date => @changes_year_of(date)) == if year.is_carried_into() { 1 } else { 0 }
  }

  @years.count(year => year.is_carried_into())
}

spec fn Calendar.changes_year_of(self, scheduled: Date) -> Bool {
  rules.changes_fiscal_year(scheduled, @skips_weekends, @fiscal_year_end)
}

fn is_on_cycle(first_interest: Date, first_principal: Date, most_months: Int) -> Bool {
  months = months_between(first_interest, first_principal)
  day = payment_day(first_interest, first_principal)
  0 <= months <= most_months
    and months % 6 == 0
    and first_interest.with_day(day) == first_interest
    and first_principal.with_day(day) == first_principal
}

// Returns the day of the month on which payments fall, in the months that are long enough.
fn payment_day(first_interest: Date, first_principal: Date) -> Int {
  if is_month_end(first_interest) and is_month_end(first_principal) { return 31 }
  max(first_interest.day, first_principal.day)
}

fn is_month_end(date: Date) -> Bool { date == date.with_day(31) }

fn months_later(date: Date, months: Int, day: Int) -> Date {
  claim rules.months_between(date, result) == months
  claim result.day == max(1, min(day, rules.last_day(result)))

  later = date.plus_months(months) else panic("the first and the last dates were checked")
  later.with_day(day)
}
