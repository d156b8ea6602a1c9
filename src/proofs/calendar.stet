// Why a calendar's years hold each payment once, and hold the payments that the sizing counts.
part of calendar

// Every payment counts in exactly one year, the one that holds the day on which it's made.
pub proof fn counts_each_payment_once(calendar: Calendar, date: Date) {
  require rules.is_payment_date(calendar.given, date)

  spec counted = rules.pay_day(date, rules.can_carry(calendar.given))
  spec home = (rules.months_between(calendar.years[0].end, counted) + 11).floor_div(12)
  claim 0 <= home < calendar.years.size
  claim every at, year in calendar.years {
    rules.is_in_year(counted, year.end) == (at == home)
      and year.dates.count(listed => listed == date) == if at == home { 1 } else { 0 }
  }

  spec last = calendar.years.size - 1
  spec months = rules.months_between(calendar.given.first_principal, date)
  spec leaves = rules.leaves_its_month(calendar.given, months)
  spec can_carry = rules.can_carry(calendar.given)
  prove rules.months_between(date, counted) == if can_carry and leaves { 1 } else { 0 }
  prove if can_carry and calendar.given.fiscal_year_end == calendar.given.first_principal.month {
    not rules.leaves_its_month(calendar.given, 12 * (last - calendar.earlier_years))
  }

  prove rules.months_between(counted, calendar.years[last].end) >= 0
  prove every at, year in calendar.years { rules.is_in_year(counted, year.end) == (at == home) }
  spec dates = calendar.years[home].dates
  spec position = rules.months_between(dates[0], date) / 6
  months_of_year(calendar, home)
  on_half_year(calendar, date)
  prove rules.months_between(dates[0], date) == 6 * position
  prove rules.months_between(dates[position], date) == 0
  prove dates[position] == date
  prove every at, listed in dates { (listed == date) == (at == position) }
  prove dates.count(listed => listed == date) == 1
  prove every at, year in calendar.years {
    if at != home { not year.dates.has(date) }
  }
}

proof fn on_half_year(calendar: Calendar, date: Date) {
  require rules.is_payment_date(calendar.given, date)
  claim rules.months_between(calendar.given.first_principal, date)
    == 6 * rules.months_between(calendar.given.first_principal, date).floor_div(6)
}

// A year's first and last payments, in months from the first maturity.
proof fn months_of_year(calendar: Calendar, at: Int) {
  require 0 <= at < calendar.years.size

  spec dates = calendar.years[at].dates
  spec (interest, principal) = (calendar.given.first_interest, calendar.given.first_principal)
  spec can_carry = rules.can_carry(calendar.given)
  spec to_end = rules.months_to_year_end(calendar.given)
  spec maturity = 12 * (at - calendar.earlier_years)
  spec closing = maturity + if to_end >= 6 { 6 } else { 0 }
  spec can_cross = can_carry and (to_end == 0 or to_end == 6)
  spec carried_in = can_cross and rules.leaves_its_month(calendar.given, closing - 12)
  spec carried_out = can_cross and rules.leaves_its_month(calendar.given, closing)
  claim 1 <= dates.size <= 3
  claim rules.months_between(principal, calendar.years[at].end) == maturity + to_end
  claim rules.months_between(principal, dates[0])
    == max(rules.months_between(principal, interest), closing - if carried_in { 12 } else { 6 })
  claim rules.months_between(principal, dates[0]) + 6 * (dates.size - 1)
    == min(12 * (calendar.given.maturities - 1), closing - if carried_out { 6 } else { 0 })

  prove calendar.years[at].lists_its_dates(calendar.given)
  prove rules.months_between(principal, calendar.years[at].end) == maturity + to_end
  prove 0 <= to_end < 12
  on_half_year(calendar, interest)
  on_half_year(calendar, dates[0])
  prove rules.months_between(dates[0], dates[dates.size - 1]) == 6 * (dates.size - 1)
}

// The months of a year's payments, counted from the first maturity, in the terms of the sizing.
pub proof fn shape_of_year(calendar: Calendar, terms: debt.Terms, debts: Debts, at: Int) {
  require calendar.fits(terms, debts), 0 <= at < calendar.years.size

  spec year = at - calendar.earlier_years
  spec dates = calendar.years[at].dates
  spec first = rules.months_between(calendar.given.first_principal, dates[0])
  spec last = first + 6 * (dates.size - 1)
  spec is_last = year + 1 == terms.rates.size
  spec pays_before = not terms.pays_after_maturity and (year > 0 or terms.first_year_has_both_dates)
  spec pays_after =
    terms.pays_after_maturity and not is_last and not rules.carries_into(terms, year + 1)
  claim 1 <= dates.size <= 3
  claim every position, date in dates {
    rules.months_between(calendar.given.first_principal, date) == first + 6 * position
      and (date == calendar.given.first_interest) == (at == 0 and position == 0)
  }

  claim terms.first_days
    == if calendar.earlier_years == 0 {
      rules.days_between(calendar.given.issue_date, calendar.given.first_interest)
    } else {
      180
    }

  claim if year < 0 { last < 0 }

  // Only the first leveled year can take in a payment from twelve months before its maturity.
  claim if year > 0 { first > 12 * year - 12 }
  claim if year >= 0 {
    last == 12 * year + if pays_after { 6 } else { 0 }
  }

  claim if year >= 0 {
    first
      == 12 * year
        - (if pays_before { 6 } else { 0 })
        - (if rules.carries_into(terms, year) { 6 } else { 0 })
  }

  months_of_year(calendar, at)
  months_of_year(calendar, calendar.earlier_years)
  if at + 1 < calendar.years.size { months_of_year(calendar, at + 1) }
  on_half_year(calendar, calendar.given.first_interest)
  prove if year >= 0
      and calendar.given.skips_weekends
      and calendar.given.fiscal_year_end == calendar.given.first_principal.month {
    not rules.leaves_its_month(calendar.given, 12 * year)
  }
}
