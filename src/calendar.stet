// The payment dates, and the years that hold them.
import time { Date }
import ./day_count { days_30_360, months_between }
import ./debt
import ./existing { Debts }
import ./refusals { MaturityMovesOut, Problem }
import ./rules
import ./timetable { Timetable, months_later, pay_day }

part calendar_terms, proofs/calendar

// A year's last day, and the dates of the payments that are made in it. These are all as scheduled,
// so if a weekend carries a payment into a fiscal year, its date is in the year before.
pub data YearDates { end: Date, dates: List<Date> }

pub type Calendar {
  pub readonly given: Timetable,
  pub readonly first_days: debt.FirstDays,
  pub readonly years: List<YearDates>,  // From the first payment's to the last maturity's.
  pub readonly earlier_years: Int,      // How many of those come before the first maturity's.
}
  claim @first_days == rules.days_between(@given.issue_date, @given.first_interest)
  claim rules.is_on_cycle(@given)
  claim @years.size == @earlier_years + @given.maturities

  // Payments start on the dates that were given, and after the money is borrowed.
  claim @given.issue_date < @given.first_interest <= @given.first_principal
  claim 0 <= @earlier_years < @years.size
    and @years[0].dates.first() == @given.first_interest
    and @years[@earlier_years].dates.has(@given.first_principal)

  // Each year ends twelve months after the one before, on a maturity date or as the month does.
  claim every at, year in @years {
    rules.months_between(@given.first_principal, year.end)
        == 12 * (at - @earlier_years) + rules.months_to_year_end(@given)
      and match @given.fiscal_year_end {
        some(month) => year.end.month == month and year.end.day == rules.last_day(year.end)
        none => year.end == year.dates.last()
      }
  }

  claim every year in @years { year.lists_its_dates(@given) }

  // No weekend takes a maturity out of its year.
  claim not rules.moves_a_maturity_out(@given)

// Whether these are the dates of the payments that are made in this year, in order, with no room
// for one before or after.
spec fn YearDates.lists_its_dates(self, given: Timetable) -> Bool {
  first = @dates.first() else return false
  last = @dates.last() else return false
  months = rules.months_between(given.first_principal, @end)
  carried_in = rules.can_carry(given) and rules.leaves_its_month(given, months - 12)
  carried_out = rules.can_carry(given) and rules.leaves_its_month(given, months)
  (earliest, latest) = (if carried_in { 12 } else { 11 }, if carried_out { 1 } else { 0 })
  @dates.size <= 3
    and rules.months_between(first, @end) <= earliest
    and rules.months_between(last, @end) >= latest
    and (first == given.first_interest or rules.months_between(first, @end) + 6 > earliest)
    and (rules.months_between(given.first_principal, last) == 12 * (given.maturities - 1)
      or rules.months_between(last, @end) - 6 < latest)
    and every at, date in @dates {
      rules.is_payment_date(given, date)
        and rules.is_in_year(rules.pay_day(date, rules.can_carry(given)), @end)
        and rules.months_between(first, date) == 6 * at
    }
}

pub fn Calendar.new(given: Timetable) -> Calendar {
  claim if succeeds { result.given == given }

  // Dates are refused for these reasons alone, and the reason that's given is true.
  claim fails == refusals.has_a_reason(given)
  claim if fails Problem(problem) { problem.is_true_of(given) }
  claim if fails MaturityMovesOut { scheduled } {
    rules.moves_a_maturity_out(given) and rules.is_first_to_move_out(given, scheduled)
  }

  refusals.check(given)
  months_to_end = given.months_to_year_end()
  prove if rules.can_carry(given) and months_to_end == 0 { not rules.leaves_its_month(given, 0) }

  first_counted = pay_day(given.first_interest, given.can_carry())
  earlier_years = (months_between(first_counted, given.first_principal) + months_to_end) / 12
  end_day = if given.fiscal_year_end is none { given.payment_day() } else { 31 }
  var years = List<YearDates>()
  for year in -earlier_years..given.maturities {
    invariant years.size == year + earlier_years
    invariant every listed in years { listed.lists_its_dates(given) }
    invariant every at, listed in years {
      rules.months_between(given.first_principal, listed.end)
          == 12 * (at - earlier_years) + months_to_end
        and listed.end.day == min(end_day, rules.last_day(listed.end))
        and (given.fiscal_year_end is not none or listed.end == listed.dates.last())
    }

    invariant if years.size > 0 { years[0].dates.first() == given.first_interest }
    invariant if year > 0 { years[earlier_years].dates.has(given.first_principal) }

    end = months_later(given.first_principal, 12 * year + months_to_end, end_day)
    years.push(YearDates(given, end))
  }

  first_days = debt.FirstDays(days_30_360(given.issue_date, given.first_interest))
  Calendar { given, first_days, years, earlier_years }
}

// Twelve months hold two payment dates, unless one would be before the first or after the last.
// A weekend can carry the second out of the year, or the one before the first into it.
fn YearDates.new(given: Timetable, end: Date) -> YearDates {
  spec can_carry = rules.can_carry(given)
  spec months = rules.months_between(given.first_principal, end)

  proved require rules.is_payment_date(given, given.first_interest)
  proved require rules.is_payment_date(given, given.first_principal)
  proved require rules.months_between(rules.pay_day(given.first_interest, can_carry), end) >= 0
  proved require months < 12 * given.maturities
  proved require end.day == rules.last_day(end)
    or (not can_carry and rules.is_on_payment_day(given, end))
  claim result.end == end and result.lists_its_dates(given)
  claim if 0 <= months < 12
      and not (can_carry and months == 0 and rules.leaves_its_month(given, 0)) {
    result.dates.has(given.first_principal)
  }

  claim if not can_carry and rules.is_payment_date(given, end) { result.dates.last() == end }

  // These count half years from the first maturity.
  opening = months_between(given.first_principal, given.first_interest) / 6
  closing = months_between(given.first_principal, end).floor_div(6)
  prove 6 * opening == rules.months_between(given.first_principal, given.first_interest)

  can_cross = given.can_carry() and 6 * closing == months_between(given.first_principal, end)
  carried_in = can_cross and closing - 2 >= opening and given.leaves_its_month(6 * closing - 12)
  carried_out = can_cross and given.leaves_its_month(6 * closing)
  first = max(opening, closing - if carried_in { 2 } else { 1 })
  last = min(2 * (given.maturities - 1), closing - if carried_out { 1 } else { 0 })
  prove first <= last

  dates = List.filled_by(last - first + 1, at => given.payment_date(first + at))
  prove every at, date in dates {
    rules.months_between(given.first_principal, date) == 6 * (first + at)
  }

  prove every date in dates { rules.is_payment_date(given, date) }
  prove every date in dates { rules.is_in_year(rules.pay_day(date, can_carry), end) }
  prove if first == opening { dates[0] == given.first_interest }
  prove if first <= 0 <= last { dates[-first] == given.first_principal }
  YearDates { end, dates }
}

// Whether its first payment was scheduled for the year before.
fn YearDates.is_carried_into(self) -> Bool {
  @dates.first() is some(first) and months_between(first, @end) >= 12
}

pub fn Calendar.moved_payments(self) -> Int {
  @years.sum(year => year.dates.count(date => pay_day(date, @given.skips_weekends) != date))
}

// Returns how many payments weekends move into the next fiscal year, leveled or not.
pub fn Calendar.carried_payments(self) -> Int {
  claim result
    == @years.sum(year => year.dates.count(date => rules.changes_fiscal_year(@given, date)))

  // No payment changes its year unnoticed.
  claim every date: Date {
    if rules.is_payment_date(@given, date) and rules.changes_fiscal_year(@given, date) {
      result > 0
    }
  } by {
    counts_each_payment_once(self, date)
    spec home = (rules.months_between(@years[0].end, rules.pay_day(date, true)) + 11).floor_div(12)
    prove @years[home].dates.has(date)
    prove @years[home].is_carried_into()
  }

  prove every year in @years {
    year.dates.count(date => rules.changes_fiscal_year(@given, date))
      == if year.is_carried_into() { 1 } else { 0 }
  }

  @years.count(year => year.is_carried_into())
}
