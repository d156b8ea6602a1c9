// Why narrowing a region never loses a split that's within the limit.
part of region

// The coupons outstanding in a year, beyond what they'd be if every bond had that year's rate.
spec fn extra_in(terms: Terms, split: [Int], year: Int) -> Int {
  rules.coupons(terms, split, year) - rate_in(terms, year) * outstanding_in(split, year)
}

spec fn rate_in(terms: Terms, year: Int) -> Int {
  claim result >= 0

  terms.rates.get(year) else 0
}

spec fn has_extras(extras: [Range], terms: Terms, split: [Int], from: Int) -> Bool {
  every year, extra in extras {
    if year >= from { extra.has(extra_in(terms, split, year)) }
  }
}

spec fn interest_with(terms: Terms, year: Int, start: Int, end: Int, extra: Int) -> Int {
  rate = rate_in(terms, year)
  rules.year_interest(terms, year, rate * start + extra, rate * end + extra)
}

spec fn cost_with(terms: Terms, year: Int, start: Int, end: Int, extra: Int) -> Int {
  (start - end) * bond_cents + interest_with(terms, year, start, end, extra)
}

// What a year costs in all, if it starts with these coupons and `due` bonds mature in it.
spec fn cost_from(terms: Terms, year: Int, coupons: Int, due: Int) -> Int {
  due * bond_cents
    + rules.year_interest(terms, year, coupons, coupons - due * rate_in(terms, year))
    + rules.owed_in(terms, year)
}

// A year costs more if it starts with more bonds or coupons. It also costs more if it ends with
// fewer bonds, since a bond's principal is more than the half year of interest that it saves.
proof fn cost_grows(terms: Terms, year: Int, less: (Int, Int, Int), more: (Int, Int, Int)) {
  claim if less.0 <= more.0 and less.1 >= more.1 and less.2 <= more.2 {
    cost_with(terms, year, less.0, less.1, less.2) <= cost_with(terms, year, more.0, more.1, more.2)
  } by {
    cases terms.pays_after_maturity,
      rules.carries_into(terms, year),
      rules.carries_into(terms, year + 1)
  }
}

// A year's payment, in the terms that a region keeps.
proof fn year_of_split(terms: Terms, split: [Int], year: Int) {
  require rules.is_split(terms, split), 0 <= year < split.size

  spec start = outstanding_in(split, year)
  spec end = outstanding_in(split, year + 1)
  claim start - end == split[year] and split[year] >= 0
  claim rules.payment(terms, split, year) - rules.owed_in(terms, year)
    == cost_with(terms, year, start, end, extra_in(terms, split, year))
  claim rules.lowest(terms, split, split.size) <= rules.payment(terms, split, year)
  claim rules.payment(terms, split, year)
    <= rules.lowest(terms, split, split.size) + rules.gap(terms, split)
}

proof fn costs_at_most(terms: Terms, split: [Int], year: Int, start: Int, end: Int, extra: Int) {
  require rules.is_split(terms, split), 0 <= year < split.size
  require end <= outstanding_in(split, year + 1), extra_in(terms, split, year) <= extra
  claim if outstanding_in(split, year) <= start {
    rules.payment(terms, split, year) - rules.owed_in(terms, year)
      <= cost_with(terms, year, start, end, extra)
  }

  cost_grows(terms, year, figures_in(terms, split, year), (start, end, extra))
}

proof fn costs_at_least(terms: Terms, split: [Int], year: Int, start: Int, end: Int, extra: Int) {
  require rules.is_split(terms, split), 0 <= year < split.size
  require outstanding_in(split, year + 1) <= end, extra <= extra_in(terms, split, year)
  claim if start <= outstanding_in(split, year) {
    cost_with(terms, year, start, end, extra)
      <= rules.payment(terms, split, year) - rules.owed_in(terms, year)
  }

  cost_grows(terms, year, (start, end, extra), figures_in(terms, split, year))
}

spec fn figures_in(terms: Terms, split: [Int], year: Int) -> (Int, Int, Int) {
  (outstanding_in(split, year), outstanding_in(split, year + 1), extra_in(terms, split, year))
}

proof fn interest_within(
  terms: Terms,
  split: [Int],
  year: Int,
  start: Range,
  end: Range,
  extra: Range,
) {
  require rules.is_split(terms, split), 0 <= year < split.size

  spec own = figures_in(terms, split, year)

  require start.has(own.0), end.has(own.1), extra.has(own.2)

  claim interest_with(terms, year, start.low, end.low, extra.low)
    <= interest_with(terms, year, own.0, own.1, own.2)
    <= interest_with(terms, year, start.high, end.high, extra.high)
}

proof fn extra_step(terms: Terms, split: [Int], year: Int) {
  require rules.is_split(terms, split), 0 <= year < split.size
  claim if year + 1 == split.size {
    extra_in(terms, split, year) == 0
  } else {
    extra_in(terms, split, year)
      == extra_in(terms, split, year + 1)
        + (terms.rates[year + 1] - terms.rates[year]) * outstanding_in(split, year + 1)
  }
}

proof fn coupons_bounded(terms: Terms, split: [Int], year: Int) {
  require rules.is_split(terms, split), 0 <= year <= split.size
  claim 0 <= rules.coupons(terms, split, year) <= 1_000_000 * outstanding_in(split, year)
  decreases split.size - year

  if year < split.size { coupons_bounded(terms, split, year + 1) }
}

proof fn needs_principal(
  terms: Terms,
  split: [Int],
  year: Int,
  most_coupons: Int,
  most_left: Int,
  least: Int,
) {
  require rules.is_split(terms, split), 0 <= year < split.size
  require rules.coupons(terms, split, year) <= most_coupons
  require rules.coupons(terms, split, year + 1) <= most_left
  require rules.payment(terms, split, year) >= least
  claim split[year] * bond_cents
    >= least
      - rules.owed_in(terms, year)
      - rules.year_interest(terms, year, most_coupons, most_left)
}

proof fn coupons_fall(terms: Terms, split: [Int], year: Int, fewest_due: Int) {
  require rules.is_split(terms, split), 0 <= year < split.size, fewest_due <= split[year]
  claim 0 <= rules.coupons(terms, split, year + 1)
  claim rules.coupons(terms, split, year + 1)
    <= rules.coupons(terms, split, year) - fewest_due * terms.rates[year]
}

proof fn lowest_not_negative(terms: Terms, split: [Int], years: Int) {
  require rules.is_split(terms, split), 1 <= years <= split.size
  claim rules.lowest(terms, split, years) >= 0

  if years > 1 { lowest_not_negative(terms, split, years - 1) }
}

proof fn within_whole(terms: Terms, split: [Int]) {
  require rules.is_split(terms, split)
  claim every year in 0..=split.size { 0 <= outstanding_in(split, year) <= terms.bonds }
  claim 0 <= rules.lowest(terms, split, split.size)
  claim rules.lowest(terms, split, split.size)
    <= terms.bonds * bond_cents
      + rules.year_interest(terms, split.size - 1, terms.bonds * 1_000_000, 0)
      + rules.owed_in(terms, split.size - 1)

  spec last = split.size - 1
  lowest_not_negative(terms, split, split.size)
  coupons_bounded(terms, split, last)
}

proof fn is_only_split(region: Region, terms: Terms, limit: Int, split: [Int]) {
  require region.has(terms, limit, split)
  require region.outstanding.sum(range => range.high - range.low) == 0
  claim every year in 0..split.size {
    split[year] == region.outstanding[year].low - region.outstanding[year + 1].low
  }

  prove every range in region.outstanding { range.high - range.low >= 0 }
}

// A year costs no more than it would if it started at a ceiling.
proof fn under_ceiling(terms: Terms, split: [Int], year: Int, ceiling: Int) {
  require rules.is_split(terms, split), 0 <= year < split.size
  require rules.coupons(terms, split, year) <= ceiling
  claim rules.payment(terms, split, year) <= cost_from(terms, year, ceiling, split[year])
}

// Raising a moving ceiling adds no more to a year of two halves than it adds to the lowest payment.
proof fn under_moving_ceiling(terms: Terms, split: [Int], year: Int, moving: MovingCeiling) {
  require rules.is_split(terms, split), 0 <= year < split.size

  spec lowest = rules.lowest(terms, split, split.size)

  require rules.coupons(terms, split, year) <= moving.at(lowest)

  claim if terms.payments_in(year).are_two_halves() {
    moving.lowest <= cost_from(terms, year, moving.coupons, split[year])
  }

  under_ceiling(terms, split, year, moving.at(lowest))
  prove if terms.payments_in(year).are_two_halves() {
    cost_from(terms, year, moving.at(lowest), split[year])
      == cost_from(terms, year, moving.coupons, split[year])
        + 2 * (lowest - moving.lowest).floor_div(2)
  }
}

// A year costs at least the interest on the coupons that it starts with, since a bond's principal
// is more than the interest that it saves.
proof fn interest_fits(terms: Terms, split: [Int], year: Int) {
  require rules.is_split(terms, split), 0 <= year < split.size

  spec coupons = rules.coupons(terms, split, year)
  spec paid = rules.payment(terms, split, year) - rules.owed_in(terms, year)
  spec days = terms.payments_in(year).days()
  claim coupons * days <= (paid + 2) * 720
  claim if terms.payments_in(year).are_two_halves() {
    2 * rules.period_interest(coupons, 180) <= paid
  }

  claim if year == 0 and terms.first_days == 360 { coupons <= 2 * paid }
}

// Any year's ceiling moves no faster than two coupons a cent, if it's taken at the right end.
proof fn moves_with_lowest(terms: Terms, split: [Int], year: Int, limit: Int, range: Range) {
  require rules.is_split(terms, split), 0 <= year < split.size, rules.gap(terms, split) <= limit

  spec lowest = rules.lowest(terms, split, split.size)
  spec days = terms.payments_in(year).days()
  spec end = if days < 360 { range.high } else { range.low }
  spec coupons = rules.coupons(terms, split, year)

  require range.has(lowest)

  claim if days > 0 {
    coupons - 2 * (lowest - end)
      <= ((end + limit + 2 - rules.owed_in(terms, year)) * 720).floor_div(days)
  }

  interest_fits(terms, split, year)
  year_of_split(terms, split, year)

  // A cent buys at most two coupons in a long year, and at least two in a short one.
  prove 720 * (lowest - end) <= 2 * (lowest - end) * days
}
