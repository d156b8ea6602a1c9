// The dates that the user gave, and from them, when each payment is scheduled and when it's made.
import time { Date, Month }
import ./debt
import ./rules

pub type Maturities = Int where 1 <= it <= debt.max_years

// These may not fit together, and then `Calendar.new` refuses them.
pub data Timetable {
  issue_date: Date,
  first_interest: Date,
  first_principal: Date,
  maturities: Maturities,
  fiscal_year_end: Month? = none,  // Without one, a year ends on each maturity date.
  skips_weekends: Bool = false,
}

// Returns the scheduled date that's this many half years after the first maturity.
pub fn Timetable.payment_date(self, half_years: Int) -> Date {
  claim rules.months_between(@first_principal, result) == 6 * half_years
  claim rules.is_on_payment_day(self, result)
  claim if rules.months_between(@first_interest, @first_principal) % 6 == 0 {
    rules.months_between(@first_interest, result) % 6 == 0
  }

  months_later(@first_principal, 6 * half_years, @payment_day())
}

// Returns the day of the month on which payments fall, in the months that are long enough.
pub fn Timetable.payment_day(self) -> Int {
  if is_month_end(@first_interest) and is_month_end(@first_principal) { return 31 }
  max(@first_interest.day, @first_principal.day)
}

// Returns how many months after a maturity its year ends.
pub fn Timetable.months_to_year_end(self) -> Int {
  claim result == rules.months_to_year_end(self)

  last_month = @fiscal_year_end else @first_principal.month
  (last_month - @first_principal.month).floor_mod(12)
}

// Whether a weekend can carry a payment into the next year. A year that ends on a maturity moves
// with it, so only the end of a fiscal year can be crossed.
pub fn Timetable.can_carry(self) -> Bool {
  claim result == rules.can_carry(self)

  @skips_weekends and @fiscal_year_end is not none
}

// Whether a weekend would move the payment that's this many months after the first maturity into
// the next month.
pub fn Timetable.leaves_its_month(self, months: Int) -> Bool {
  claim result == rules.leaves_its_month(self, months)

  date = months_later(@first_principal, months, @payment_day())
  pay_day(date, true).month != date.month
}

// Returns the day on which a payment is made. Holidays move nothing.
pub fn pay_day(scheduled: Date, skips_weekends: Bool) -> Date {
  claim result == rules.pay_day(scheduled, skips_weekends)

  weekday = scheduled.weekday()
  if not skips_weekends or weekday <= 5 { return scheduled }
  scheduled.plus_days(8 - weekday) else panic("the year 9999 ends on a Friday")
}

fn is_month_end(date: Date) -> Bool { date == date.with_day(31) }

pub fn months_later(date: Date, months: Int, day: Int) -> Date {
  claim rules.months_between(date, result) == months
  claim result.day == max(1, min(day, rules.last_day(result)))

  later = date.plus_months(months) else panic("the first and the last dates were checked")
  later.with_day(day)
}
