// Bond issues for the tests, as a user would give them.
import random { Rng }
import time { Date, Month }
import ./debt

pub data Issue {
  bonds: debt.BondCount,
  issue_date: Date,
  first_interest: Date,
  first_principal: Date,
  rates: debt.Rates,
  fiscal_year_end: Month? = none,
  existing: List<(Int, debt.Owed)>? = none,  // The file's lines, each a year and its cents.
  skips_weekends: Bool = false,
}

fn between(edit rng: Rng, low: Int, high: Int) -> Int { low + rng.below(high - low + 1) }

// Picks dates whose first period is `days` calendar days. Half of them pay near the end of a month.
fn with_dates(edit rng: Rng, bonds: debt.BondCount, rates: debt.Rates, days: Int) -> Issue {
  month = Date { year: between(edit rng, 2027, 2032), month: between(edit rng, 1, 12), day: 1 }
  earliest_day = if rng.below(2) == 0 { 1 } else { 28 }
  day = between(edit rng, earliest_day, 31)
  first_interest = month.with_day(day)
  issue_date = first_interest.plus_days(-days) else panic("it's in this century")
  maturity_month = month.plus_months(6 * rng.below(2)) else panic("it's in this century")
  Issue { bonds, issue_date, first_interest, first_principal: maturity_month.with_day(day), rates }
}

// Rates jump about between 0 and 12%, and the first period is up to five years.
pub fn erratic(seed: Int, most_bonds: Int, years: Int) -> Issue {
  var rng = random.new(seed)
  bonds = between(edit rng, 1, most_bonds)
  rates: List<debt.Rate> = List.filled_by(years, _ => between(edit rng, 0, 120_000))
  days = between(edit rng, 1, 1820)
  with_dates(edit rng, bonds, rates, days)
}

// $1 million to $150 million over 10 to 30 years, with a first period of 1 to 18 months.
pub fn ordinary(seed: Int) -> Issue {
  var rng = random.new(seed)
  most_bonds = if rng.below(2) == 0 { 3000 } else { 30_000 }  // Small issues are the commonest.
  bonds = between(edit rng, 200, most_bonds)
  rates = ordinary_rates(edit rng)
  days = between(edit rng, 28, 550)
  with_dates(edit rng, bonds, rates, days)
}

// The rates rise gently, or step down from 5% to 4% and then rise. They rise by the same amount
// each year, or by an eighth of a percent now and then.
fn ordinary_rates(edit rng: Rng) -> List<debt.Rate> {
  years = between(edit rng, 10, 30)
  steps_down = rng.below(2) == 0
  years_at_five = if steps_down { between(edit rng, 1, years - 2) } else { 0 }
  rises_evenly = rng.below(2) == 0
  even_rise = 50 * between(edit rng, 1, 25)

  var rates: List<debt.Rate> = List.filled(years_at_five, 50_000)
  var rate = if steps_down { 40_000 } else { 100 * between(edit rng, 150, 450) }
  while rates.size < years {
    rates.push(rate)
    rate += if rises_evenly { even_rise } else { 1250 * rng.below(2) }
  }

  rates
}

// The same issue, for a town whose fiscal year ends in some month. Half of them put off the first
// maturity, by up to ten years.
pub fn budgeted(issue: Issue, seed: Int) -> Issue {
  var rng = random.new(-1 - seed)
  fiscal_year_end = Month(between(edit rng, 1, 12))
  if rng.below(2) == 0 { return Issue { ..issue, fiscal_year_end } }

  month =
    issue.first_interest.plus_months(6 * between(edit rng, 2, 20)) else panic("it's before 2050")
  Issue { ..issue, fiscal_year_end, first_principal: month.with_day(issue.first_interest.day) }
}

// The same issue, around one to four older ones. Each costs from a twentieth of the new one's
// payment to twice it, for up to 25 more years. Its payments are level, falling or rising, or end
// in a balloon.
pub fn with_older_issues(issue: Issue, seed: Int) -> Issue {
  var rng = random.new(1_000_000_000 + seed), lines = List<(Int, debt.Owed)>()
  new_payment = issue.bonds * (5_000_00 / issue.rates.size + 150_00)
  for _ in 0..between(edit rng, 1, 4) {
    most_percent = if rng.below(2) == 0 { 50 } else { 200 }
    payment = min(new_payment * between(edit rng, 5, most_percent) / 100, debt.max_owed / 20)
    years = between(edit rng, 2, 25)
    shape = rng.below(4)
    for year in 0..years {
      cents = match shape {
        0 => payment + rng.below(5_000_00)
        1 => payment * (100 + 4 * (years - year)) / (100 + 4 * years)
        2 => payment * (100 + 3 * year) / 100
        else => if year == years - 1 { 3 * payment } else { payment / 3 }
      }

      lines.push((issue.first_interest.year + year, debt.Owed(cents)))
    }
  }

  Issue { ..budgeted(issue, seed), existing: lines }
}

// The same issue, with weekends skipped, and every payment at a month's end. A fiscal year ends on
// the day of the interest that's paid between maturities, so weekends often carry that over.
pub fn carrying(issue: Issue) -> Issue {
  Issue {
    ..issue,
    first_interest: issue.first_interest.with_day(31),
    first_principal: issue.first_principal.with_day(31),
    issue_date: issue.issue_date.with_day(31).plus_days(-1) else panic("it's in this century"),
    fiscal_year_end: Month((issue.first_principal.month + 5) % 12 + 1),
    skips_weekends: true,
  }
}

// A thirty-year issue of $20 to $150 million, with interest carried over, around one level debt
// that has 6 to 11 years left. A year that pays that and three coupons is often the highest, even
// with no maturity.
pub fn carrying_around_one_debt(seed: Int) -> Issue {
  var rng = random.new(seed)
  bonds = between(edit rng, 4000, 30_000)
  first = Date { year: between(edit rng, 2027, 2032), month: 6 * between(edit rng, 1, 2), day: 30 }
  issue_date = first.plus_days(-between(edit rng, 30, 180)) else panic("it's in this century")
  rates = long_rising_rates(edit rng)
  cents = bonds * between(edit rng, 40_00, 220_00)
  existing = level_debt(first.year, between(edit rng, 6, 11), cents)
  carrying(Issue {
    bonds,
    issue_date,
    first_interest: first,
    first_principal: first,
    rates,
    existing,
  })
}

// Thirty rates that start at 3% to 4.5%, and rise by up to an eighth a year, evenly or not.
fn long_rising_rates(edit rng: Rng) -> List<debt.Rate> {
  rises_evenly = rng.below(2) == 0
  even_rise = 50 * between(edit rng, 8, 25)
  var rates = List<debt.Rate>(), rate = 100 * between(edit rng, 300, 450)
  while rates.size < 30 {
    rates.push(rate)
    rate += if rises_evenly { even_rise } else { between(edit rng, 100, 1250) }
  }

  rates
}

fn level_debt(first_year: Int, years: Int, cents: Int) -> List<(Int, debt.Owed)> {
  List.filled_by(years, at => (first_year + at, debt.Owed(cents)))
}

// A thirty-year issue of $1 to $5 million, around one debt that ends soon and one that ends midway.
// The early years then have no maturity, or just one bond. Half have a first period of exactly six
// or twelve months.
pub fn small_around_two_debts(seed: Int) -> Issue {
  var rng = random.new(seed)
  bonds = between(edit rng, 200, 1000)
  first_interest = Date { year: 2028, month: 2, day: 1 }
  days = if rng.below(2) == 0 {
    between(edit rng, 150, 380)
  } else if rng.below(2) == 0 {
    184
  } else {
    365
  }

  Issue {
    bonds,
    issue_date: first_interest.plus_days(-days) else panic("it's in this century"),
    first_interest,
    first_principal: Date { ..first_interest, month: if rng.below(2) == 0 { 2 } else { 8 } },
    rates: long_rising_rates(edit rng),
    fiscal_year_end: Month(6 * between(edit rng, 1, 2)),
    existing: level_debt(2028, between(edit rng, 1, 4), bonds * between(edit rng, 100_00, 300_00))
      + level_debt(2028, between(edit rng, 13, 19), bonds * between(edit rng, 170_00, 270_00)),
  }
}
