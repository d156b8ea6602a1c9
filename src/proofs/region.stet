// Why narrowing a region never loses a split that's within the limit.
part of region

// The coupons outstanding in a year, beyond what they'd be if every bond had that year's rate.
spec fn extra_in(terms: Terms, split: [Int], year: Int) -> Int {
  rules.coupons(terms, split, year) - rate_in(terms, year) * outstanding_in(split, year)
}

spec fn rate_in(terms: Terms, year: Int) -> Int {
  claim result >= 0

  terms.rates.get(year) else 0
}

spec fn has_extras(extras: [Range], terms: Terms, split: [Int], from: Int) -> Bool {
  every year, extra in extras {
    if year >= from { extra.has(extra_in(terms, split, year)) }
  }
}

spec fn interest_with(terms: Terms, year: Int, outstanding: Int, extra: Int) -> Int {
  rules.year_interest(terms, year, rate_in(terms, year) * outstanding + extra)
}

spec fn cost_with(terms: Terms, year: Int, start: Int, end: Int, extra: Int) -> Int {
  (start - end) * bond_cents + interest_with(terms, year, start, extra)
}

proof fn interest_grows(
  terms: Terms,
  year: Int,
  fewer: Int,
  more: Int,
  less_extra: Int,
  more_extra: Int,
) {
  claim if fewer <= more and less_extra <= more_extra {
    interest_with(terms, year, fewer, less_extra) <= interest_with(terms, year, more, more_extra)
  }
}

// A year's payment, in the terms that a region keeps.
proof fn year_of_split(terms: Terms, split: [Int], year: Int) {
  require rules.is_split(terms, split), 0 <= year < split.size

  spec start = outstanding_in(split, year)
  spec end = outstanding_in(split, year + 1)
  claim start - end == split[year] and split[year] >= 0
  claim rules.payment(terms, split, year)
    == cost_with(terms, year, start, end, extra_in(terms, split, year))
  claim rules.lowest(terms, split, split.size) <= rules.payment(terms, split, year)
  claim rules.payment(terms, split, year)
    <= rules.lowest(terms, split, split.size) + rules.gap(terms, split)
}

proof fn extra_step(terms: Terms, split: [Int], year: Int) {
  require rules.is_split(terms, split), 0 <= year < split.size
  claim if year + 1 == split.size {
    extra_in(terms, split, year) == 0
  } else {
    extra_in(terms, split, year)
      == extra_in(terms, split, year + 1)
        + (terms.rates[year + 1] - terms.rates[year]) * outstanding_in(split, year + 1)
  }
}

proof fn coupons_bounded(terms: Terms, split: [Int], year: Int) {
  require rules.is_split(terms, split), 0 <= year <= split.size
  claim 0 <= rules.coupons(terms, split, year) <= 1_000_000 * outstanding_in(split, year)
  decreases split.size - year

  if year < split.size { coupons_bounded(terms, split, year + 1) }
}

proof fn needs_principal(terms: Terms, split: [Int], year: Int, most_coupons: Int, least: Int) {
  require rules.is_split(terms, split), 0 <= year < split.size
  require rules.coupons(terms, split, year) <= most_coupons
  require rules.payment(terms, split, year) >= least
  claim split[year] * bond_cents >= least - rules.year_interest(terms, year, most_coupons)
}

proof fn coupons_fall(terms: Terms, split: [Int], year: Int, fewest_due: Int) {
  require rules.is_split(terms, split), 0 <= year < split.size, fewest_due <= split[year]
  claim 0 <= rules.coupons(terms, split, year + 1)
  claim rules.coupons(terms, split, year + 1)
    <= rules.coupons(terms, split, year) - fewest_due * terms.rates[year]
}

proof fn lowest_not_negative(terms: Terms, split: [Int], years: Int) {
  require rules.is_split(terms, split), 1 <= years <= split.size
  claim rules.lowest(terms, split, years) >= 0

  if years > 1 { lowest_not_negative(terms, split, years - 1) }
}

proof fn within_whole(terms: Terms, split: [Int]) {
  require rules.is_split(terms, split)
  claim every year in 0..=split.size { 0 <= outstanding_in(split, year) <= terms.bonds }
  claim 0 <= rules.lowest(terms, split, split.size)
  claim rules.lowest(terms, split, split.size)
    <= terms.bonds * bond_cents
      + rules.year_interest(terms, split.size - 1, terms.bonds * 1_000_000)

  spec last = split.size - 1
  lowest_not_negative(terms, split, split.size)
  coupons_bounded(terms, split, last)
}

proof fn is_only_split(region: Region, terms: Terms, limit: Int, split: [Int]) {
  require region.has(terms, limit, split)
  require region.outstanding.sum(range => range.high - range.low) == 0
  claim every year in 0..split.size {
    split[year] == region.outstanding[year].low - region.outstanding[year + 1].low
  }

  prove every range in region.outstanding { range.high - range.low >= 0 }
}
