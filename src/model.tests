// A slow, plain model, written from the spec's words. It calls nothing that the program uses.
import time { Date }
import ./debt { Terms }
import ./samples { Issue }

// Returns the interest in cents that's paid for `days`, on the bonds of `year` and later.
fn interest_paid(terms: Terms, split: [Int], year: Int, days: Int) -> Int {
  var exact: i128 = 0
  for maturity, bonds in split {
    if maturity >= year {
      exact += i128(bonds) * 5_000_00 * terms.rates[maturity] * days
    }
  }

  divisor: i128 = 1_000_000 * 360
  Int(exact / divisor) + if 2 * (exact % divisor) >= divisor { 1 } else { 0 }
}

fn interest_payments(terms: Terms, split: [Int], year: Int) -> List<Int> {
  first_days = if year == 0 { terms.first_days } else { 180 }
  var payments: List<Int> = [interest_paid(terms, split, year, first_days)]
  if terms.carried.get(year) == true { payments.push(interest_paid(terms, split, year, 180)) }
  if terms.pays_after_maturity {
    if terms.carried.get(year + 1) == true { return payments }
    return payments + [interest_paid(terms, split, year + 1, 180)]
  }

  if year == 0 and not terms.first_year_has_both_dates { return payments }
  payments + [interest_paid(terms, split, year, 180)]
}

pub fn annual_payments(terms: Terms, split: [Int]) -> List<Int> {
  List.filled_by(split.size, year => {
    split[year] * 5_000_00
      + interest_payments(terms, split, year).sum()
      + (terms.existing.get(year) else 0)
  })
}

pub fn gap(terms: Terms, split: [Int]) -> Int {
  payments = annual_payments(terms, split).sorted()
  payments[payments.size - 1] - payments[0]
}

fn all_splits(bonds: Int, years: Int) -> List<List<Int>> {
  if years == 1 { return [[bonds]] }
  var splits = List<List<Int>>()
  for first in 0..=bonds {
    for rest in all_splits(bonds - first, years - 1) { splits.push([first] + rest) }
  }

  splits
}

pub fn smallest_gap(terms: Terms) -> Int {
  gaps = all_splits(terms.bonds, terms.rates.size).map(split => gap(terms, split))
  gaps.min() else panic("there's always a split")
}

// Whether some split has bonds in every year, and a gap within the limit.
pub fn can_fill_every_year(terms: Terms, limit: Int) -> Bool {
  spare = terms.bonds - terms.rates.size
  spare >= 0 and all_splits(spare, terms.rates.size)
    .any(split => { gap(terms, split.map(bonds => bonds + 1)) <= limit })
}

fn next_day(date: Date) -> Date { date.plus_days(1) else panic("past the year 9999") }

fn ends_month(date: Date) -> Bool { next_day(date).day == 1 }

fn payment_day(first_interest: Date, first_principal: Date) -> Int {
  if not ends_month(first_interest) { return first_interest.day }
  if ends_month(first_principal) { 31 } else { first_principal.day }
}

// Counts off the days of a month, and stops early if it's too short.
fn day_in(year: Int, month: Int, day: Int) -> Date {
  var date = Date.of(year, month, 1) else panic("past the year 9999")
  while not ends_month(date) and date.day != day { date = next_day(date) }
  date
}

// Returns the payment dates up to each maturity, by turning six pages of a calendar at a time.
pub fn payment_dates(first_interest: Date, first_principal: Date, count: Int) -> List<List<Date>> {
  day = payment_day(first_interest, first_principal)
  var years = List<List<Date>>(), dates = List<Date>(), date = first_interest
  while years.size < count {
    dates.push(date)
    if date >= first_principal and date.month == first_principal.month {
      years.push(replace(edit dates, []))
    }

    year = if date.month > 6 { date.year + 1 } else { date.year }
    date = day_in(year, (date.month + 5) % 12 + 1, day)
  }

  years
}

pub fn first_days(issue: Issue) -> Int {
  (start, end) = (issue.issue_date, issue.first_interest)
  var days = (end.year - start.year) * 360 + (end.month - start.month) * 30 + end.day - start.day
  if start.day == 31 { days += 1 }
  if start.day >= 30 and end.day == 31 { days -= 1 }
  days
}

// By Zeller's rule, in which 0 is a Saturday and 1 is a Sunday.
fn is_weekend(date: Date) -> Bool {
  year = if date.month < 3 { date.year - 1 } else { date.year }
  month = if date.month < 3 { date.month + 12 } else { date.month }
  (date.day + 13 * (month + 1) / 5 + year + year / 4 - year / 100 + year / 400) % 7 < 2
}

fn day_paid(issue: Issue, scheduled: Date) -> Date {
  var date = scheduled
  while issue.skips_weekends and is_weekend(date) { date = next_day(date) }
  date
}

// Returns the last day of the first year to end in this month, on or after a date's month.
fn next_end(date: Date, month: Int, day: Int) -> Date {
  day_in(if date.month <= month { date.year } else { date.year + 1 }, month, day)
}

// Returns the last day of the year in which a payment is made.
fn year_end(issue: Issue, scheduled: Date) -> Date {
  if issue.fiscal_year_end is some(month) { return next_end(day_paid(issue, scheduled), month, 31) }
  day = payment_day(issue.first_interest, issue.first_principal)
  day_paid(issue, next_end(scheduled, issue.first_principal.month, day))
}

fn is_carried(issue: Issue, scheduled: Date) -> Bool {
  issue.fiscal_year_end is some(month)
    and day_paid(issue, scheduled) > next_end(scheduled, month, 31)
}

fn scheduled_dates(issue: Issue) -> List<List<Date>> {
  payment_dates(issue.first_interest, issue.first_principal, issue.rates.size)
}

pub fn first_maturity_moved_out(issue: Issue) -> Date? {
  maturities = scheduled_dates(issue).map(dates => dates[dates.size - 1])
  maturities.filter(date => is_carried(issue, date)).min()
}

pub fn moved_payments(issue: Issue) -> Int {
  scheduled_dates(issue).sum(dates => dates.count(date => day_paid(issue, date) != date))
}

pub fn carried_payments(issue: Issue) -> Int {
  scheduled_dates(issue).sum(dates => dates.count(date => is_carried(issue, date)))
}

pub fn terms_of(issue: Issue) -> Terms {
  count = issue.rates.size + 1
  dates = payment_dates(issue.first_interest, issue.first_principal, count).flat_map(each => each)
  carried_to = dates.filter(date => is_carried(issue, date)).map(date => year_end(issue, date).year)
  first_end = year_end(issue, issue.first_principal)
  carried = List.filled_by(issue.rates.size, year => carried_to.has(first_end.year + year))
  first_year = dates.filter(date => year_end(issue, date) == first_end)
  Terms {
    bonds: issue.bonds,
    rates: issue.rates,
    first_days: if first_year[0] == issue.first_interest { first_days(issue) } else { 180 },
    first_year_has_both_dates: first_year.count(date => not is_carried(issue, date)) == 2,
    pays_after_maturity: dates.any(date => issue.first_principal < date <= first_end),
    existing: List.filled_by(
      issue.rates.size,
      year => debt.Owed(owed(issue, first_end.year + year)),
    ),
    carried: if carried_to.is_empty() { [] } else { carried },
  }
}

pub fn owed(issue: Issue, year: Int) -> Int {
  lines = issue.existing else return 0
  lines.sum(((due, cents)) => if due == year { Int(cents) } else { 0 })
}

// What's paid on a date, or in the year that ends on it.
pub data Row { date: Date, principal: Int = 0, interest: Int = 0 }

pub fn by_date(issue: Issue, split: [Int]) -> List<Row> {
  terms = terms_of(issue)
  var rows = List<Row>()
  for maturity, dates in scheduled_dates(issue) {
    for date in dates {
      days = if date == issue.first_interest { first_days(issue) } else { 180 }
      principal = if date == dates.last() { split[maturity] * 5_000_00 } else { 0 }
      interest = interest_paid(terms, split, maturity, days)
      rows.push(Row { date: day_paid(issue, date), principal, interest })
    }
  }

  rows
}

// Adds each dated payment to the year that holds it. This doesn't use `annual_payments`, so the two
// check each other.
pub fn by_year(issue: Issue, split: [Int]) -> List<Row> {
  var rows = Map<Date, Row>()
  scheduled = scheduled_dates(issue).flat_map(each => each)
  for at, payment in by_date(issue, split) {
    end = year_end(issue, scheduled[at])
    edit row = rows.get_or_insert(end, Row { date: end })
    row.principal += payment.principal
    row.interest += payment.interest
  }

  rows.values()
}
