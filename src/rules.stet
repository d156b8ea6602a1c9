// The spec's terms, as the claims use them. None of this is built into the program.
import time { Date, Month }
import ./debt { Terms }
import ./timetable { Timetable }

// Each year has a whole number of $5,000 bonds, and together they are the amount borrowed.
pub spec fn is_split(terms: Terms, split: [Int]) -> Bool {
  split.size == terms.rates.size
    and split.sum() == terms.bonds
    and every bonds in split { bonds >= 0 }
}

// The sum of the rates of the bonds that mature in this year or later.
pub spec fn coupons(terms: Terms, split: [Int], year: Int) -> Int {
  decreases max(split.size - year, 0)

  if year < 0 or year >= split.size or year >= terms.rates.size { return 0 }
  split[year] * terms.rates[year] + coupons(terms, split, year + 1)
}

// One more bond adds its own rate to each year until it matures, and nothing to any year after.
pub proof fn bond_earns_until_maturity(
  terms: Terms,
  split: [Int],
  more: [Int],
  due: Int,
  year: Int,
) {
  require split.size == more.size == terms.rates.size, 0 <= due < split.size, 0 <= year
  require every at, bonds in more {
    bonds == split[at] + if at == due { 1 } else { 0 }
  }

  claim coupons(terms, more, year) - coupons(terms, split, year)
    == if year <= due { terms.rates[due] } else { 0 }
  decreases max(split.size - year, 0)

  if year < split.size { bond_earns_until_maturity(terms, split, more, due, year + 1) }
}

// $5,000 times each rate in millionths, times days / 360, to the nearest cent.
pub spec fn period_interest(rate_sum: Int, days: Int) -> Int {
  divisor = 1_000_000 * 360
  (5_000_00 * (rate_sum * days) + divisor / 2).floor_div(divisor)
}

pub spec fn carries_into(terms: Terms, year: Int) -> Bool {
  0 <= year < terms.carried.size and terms.carried[year]
}

// A payment after the year's maturity is only on the bonds that are left. If it's carried into the
// next year, it counts there instead.
pub spec fn year_interest(terms: Terms, year: Int, rate_sum: Int, rate_sum_left: Int) -> Int {
  opening = period_interest(rate_sum, if year > 0 { 180 } else { terms.first_days })
    + if carries_into(terms, year) { period_interest(rate_sum, 180) } else { 0 }
  if terms.pays_after_maturity {
    opening + if carries_into(terms, year + 1) { 0 } else { period_interest(rate_sum_left, 180) }
  } else if year > 0 or terms.first_year_has_both_dates {
    opening + period_interest(rate_sum, 180)
  } else {
    opening
  }
}

pub spec fn owed_in(terms: Terms, year: Int) -> Int {
  if 0 <= year < terms.existing.size { terms.existing[year] } else { 0 }
}

// All that the town pays in a year, on the new bonds and the old.
pub spec fn payment(terms: Terms, split: [Int], year: Int) -> Int {
  5_000_00 * (split.get(year) else 0)
    + year_interest(terms, year, coupons(terms, split, year), coupons(terms, split, year + 1))
    + owed_in(terms, year)
}

// The lowest payment in the first `years` years.
pub spec fn lowest(terms: Terms, split: [Int], years: Int) -> Int {
  claim every year in 0..years { result <= payment(terms, split, year) }

  if years <= 1 { return payment(terms, split, 0) }
  min(lowest(terms, split, years - 1), payment(terms, split, years - 1))
}

// The highest payment in the first `years` years.
pub spec fn highest(terms: Terms, split: [Int], years: Int) -> Int {
  claim every year in 0..years { result >= payment(terms, split, year) }

  if years <= 1 { return payment(terms, split, 0) }
  max(highest(terms, split, years - 1), payment(terms, split, years - 1))
}

pub spec fn gap(terms: Terms, split: [Int]) -> Int {
  claim result >= 0

  highest(terms, split, terms.rates.size) - lowest(terms, split, terms.rates.size)
}

pub spec fn no_gap_below(terms: Terms, floor: Int) -> Bool {
  every split: List<Int> {
    if is_split(terms, split) { gap(terms, split) >= floor }
  }
}

pub spec fn matures_at_least(split: [Int], fewest: Int) -> Bool {
  every bonds in split { bonds >= fewest }
}

pub spec fn matures_every_year(split: [Int]) -> Bool { matures_at_least(split, 1) }

// Whether a gap as small as this can only be had by leaving some year without a maturity.
pub spec fn needs_empty_year(terms: Terms, limit: Int) -> Bool {
  every split: List<Int> {
    if is_split(terms, split) and matures_every_year(split) { gap(terms, split) > limit }
  }
}

pub spec fn months_between(start: Date, end: Date) -> Int {
  (12 * end.year + end.month) - (12 * start.year + start.month)
}

// Every month has 30 days. A 31st at the start counts as the 30th, and so does one at the end if
// the start is a 30th or a 31st.
pub spec fn days_between(start: Date, end: Date) -> Int {
  start_day = if start.day == 31 { 30 } else { start.day }
  end_day = if end.day == 31 and start.day >= 30 { 30 } else { end.day }
  30 * months_between(start, end) + end_day - start_day
}

pub spec fn last_day(date: Date) -> Int { time.days_in_month(date.year, date.month) }

// If both given dates end their months, every payment does. Otherwise payments keep their day, or
// take the last day of a month that's too short.
pub spec fn is_on_payment_day(given: Timetable, date: Date) -> Bool {
  if given.first_interest.day == last_day(given.first_interest)
      and given.first_principal.day == last_day(given.first_principal) {
    date.day == last_day(date)
  } else {
    date.day == min(max(given.first_interest.day, given.first_principal.day), last_day(date))
  }
}

// The first maturity is on the first or the second interest date. With fiscal years, it may be on
// any that's up to ten years after the first.
pub spec fn is_on_cycle(given: Timetable) -> Bool {
  months = months_between(given.first_interest, given.first_principal)
  0 <= months <= (if given.fiscal_year_end is none { 6 } else { 10 * 12 })
    and months % 6 == 0
    and is_on_payment_day(given, given.first_interest)
    and is_on_payment_day(given, given.first_principal)
}

// Payments fall every six months, from the first interest date to the last maturity.
pub spec fn is_payment_date(given: Timetable, date: Date) -> Bool {
  months_between(given.first_interest, date) >= 0
    and months_between(given.first_interest, date) % 6 == 0
    and months_between(given.first_principal, date) <= 12 * (given.maturities - 1)
    and is_on_payment_day(given, date)
}

pub spec fn is_weekend(date: Date) -> Bool { time.weekday_of(date) >= 6 }

// The day on which a payment is made. A Saturday's waits two days, and a Sunday's waits one.
pub spec fn pay_day(scheduled: Date, skips_weekends: Bool) -> Date {
  opaque

  claim if not skips_weekends { result == scheduled }
  claim scheduled <= result and 0 <= months_between(scheduled, result) <= 1

  // It's the first day from then on that isn't on a weekend.
  claim if skips_weekends { not is_weekend(result) }
  claim every day: Date {
    if scheduled <= day < result { is_weekend(day) }
  }

  if not skips_weekends or not is_weekend(scheduled) { return scheduled }
  wait = if time.weekday_of(scheduled) == 6 { 2 } else { 1 }
  time.date_of_epoch_day(time.epoch_day(scheduled) + wait)
}

// Whether a weekend can carry a payment into the next year. A year that ends on a maturity moves
// with it, so that takes fiscal years.
pub spec fn can_carry(given: Timetable) -> Bool {
  given.skips_weekends and given.fiscal_year_end is not none
}

// Whether a weekend would move the payment that's this many months after the first maturity into
// the next month.
pub spec fn leaves_its_month(given: Timetable, months: Int) -> Bool {
  opaque

  claim every date: Date {
    if is_on_payment_day(given, date) and months_between(given.first_principal, date) == months {
      months_between(date, pay_day(date, true)) == if result { 1 } else { 0 }
    }
  }

  any date: Date {
    is_on_payment_day(given, date)
      and months_between(given.first_principal, date) == months
      and pay_day(date, true).month != date.month
  }
}

// A fiscal year goes by the calendar year in which it ends.
pub spec fn fiscal_year_of(date: Date, last_month: Month) -> Int {
  if date.month > last_month { date.year + 1 } else { date.year }
}

// Whether a payment is made in another fiscal year than it was scheduled for.
pub spec fn changes_fiscal_year(given: Timetable, scheduled: Date) -> Bool {
  given.fiscal_year_end is some(month)
    and fiscal_year_of(pay_day(scheduled, given.skips_weekends), month)
      != fiscal_year_of(scheduled, month)
}

// Whether bonds mature in a fiscal year's last month, and a weekend takes some out of it.
pub spec fn moves_a_maturity_out(given: Timetable) -> Bool {
  given.skips_weekends
    and given.fiscal_year_end == given.first_principal.month
    and any year in 0..given.maturities { leaves_its_month(given, 12 * year) }
}

// Whether this is the date of the earliest maturity that a weekend would move into the next month.
pub spec fn is_first_to_move_out(given: Timetable, date: Date) -> Bool {
  year = date.year - given.first_principal.year
  0 <= year < given.maturities
    and date.month == given.first_principal.month
    and is_on_payment_day(given, date)
    and leaves_its_month(given, 12 * year)
    and every before in 0..year { not leaves_its_month(given, 12 * before) }
}

// How many months after a maturity its year ends.
pub spec fn months_to_year_end(given: Timetable) -> Int {
  month = given.fiscal_year_end else return 0
  maturity = given.first_principal
  if month >= maturity.month { month - maturity.month } else { month + 12 - maturity.month }
}

// Whether the date is in the twelve calendar months that finish on `end`.
pub spec fn is_in_year(date: Date, end: Date) -> Bool {
  date <= end and months_between(date, end) < 12
}
