// A region is a set of splits, given by a range for the number of bonds outstanding in each year, a
// range for the lowest year's payment, and a smallest maturity. Narrowing it cuts away splits whose
// gap is over a limit, and never one that's within the limit.
import ./debt { Terms, bond_cents, coupon_days_per_cent }
import ./plan { Plan, Tactic }
import ./rules

part ceilings, proofs/region

// Both ends are included.
pub data Range { low: Int, high: Int }

pub fn Range.width(self) -> Int { @high - @low }

pub spec fn Range.has(self, number: Int) -> Bool { @low <= number <= @high }

pub data Region {
  outstanding: List<Range>,  // At the start of each year, and then after the last one.
  lowest: Range,
  fewest_due: Int,  // At least this many bonds mature in every year.
}

// Whether the region has this split, and its gap is within the limit.
pub spec fn Region.has(self, terms: Terms, limit: Int, split: [Int]) -> Bool {
  rules.is_split(terms, split)
    and rules.gap(terms, split) <= limit
    and rules.matures_at_least(split, @fewest_due)
    and @outstanding.size == split.size + 1
    and @lowest.has(rules.lowest(terms, split, split.size))
    and every year in 0..=split.size { @outstanding[year].has(outstanding_in(split, year)) }
}

pub spec fn outstanding_in(split: [Int], year: Int) -> Int {
  if 0 <= year <= split.size { split[year..].sum() } else { 0 }
}

// Returns the region that holds every split with at least `fewest_due` bonds in each year.
pub fn Region.whole(terms: Terms, fewest_due: Int = 0) -> Region {
  claim every split: List<Int>, limit: Int {
    if rules.is_split(terms, split)
        and rules.gap(terms, split) <= limit
        and rules.matures_at_least(split, fewest_due) {
      result.has(terms, limit, split)
    }
  } by {
    within_whole(terms, split)
  }

  var outstanding = List.filled(terms.years() + 1, Range { low: 0, high: terms.bonds })
  outstanding[0].low = terms.bonds
  outstanding[terms.years()].high = 0

  // No rate is over 100%, so the last year can't cost more than twice what's borrowed, plus the
  // first period's interest if it's the only year, plus its existing debt.
  most_interest = terms.interest_in(terms.years() - 1, terms.bonds * 1_000_000, 0)
  dearest = terms.bonds * bond_cents + most_interest + terms.owed_in(terms.years() - 1)
  Region { outstanding, lowest: Range { low: 0, high: dearest }, fewest_due }
}

// This is 0 when only one split is left.
pub fn Region.width(self) -> Int { @outstanding.sum(range => range.width()) }

// Returns the split of a region whose width is 0.
pub fn Region.only_split(self) -> List<Int> {
  claim every terms: Terms, limit: Int, split: List<Int> {
    if @outstanding.sum(range => range.high - range.low) == 0 and @has(terms, limit, split) {
      result == split
    }
  } by {
    is_only_split(self, terms, limit, split)
  }

  List.filled_by(@outstanding.size - 1, year => @outstanding[year].low - @outstanding[year + 1].low)
}

// Divides a region that has more than one split, and returns the likelier half first.
pub fn Region.halves(self, terms: Terms, tactic: Tactic) -> (Region, Region) {
  claim every limit: Int, split: List<Int> {
    if @has(terms, limit, split) {
      result.0.has(terms, limit, split) or result.1.has(terms, limit, split)
    }
  }

  year = match tactic.year {
    :most_in_doubt => @year_most_in_doubt(terms)
    :last_undecided => @last_undecided_year()
  }

  if 10 * @lowest.width() > tactic.year_weight_in_tenths * @coupon_doubt(terms, year) {
    (lower, upper) = @lowest.halves()
    return (Region { ..self, lowest: upper }, Region { ..self, lowest: lower })
  }

  var first = self, second = self
  (lower, upper) = @outstanding[year].halves()
  first.outstanding[year] = lower
  second.outstanding[year] = upper
  (first, second)
}

fn Range.halves(self) -> (Range, Range) {
  middle = @low + @width() / 2
  (Range { low: @low, high: middle }, Range { low: middle + 1, high: @high })
}

// Returns the undecided year that leaves the most doubt about the interest of the years before it.
fn Region.year_most_in_doubt(self, terms: Terms) -> Int {
  var chosen = 0, most_doubt = 0
  for year in reverse 1..terms.years() {
    doubt = @coupon_doubt(terms, year) * year
    if @outstanding[year].width() > 0 and (chosen == 0 or doubt > most_doubt) {
      chosen = year
      most_doubt = doubt
    }
  }

  chosen
}

fn Region.last_undecided_year(self) -> Int {
  @outstanding.find_last_where(range => range.width() > 0) else panic("there's more than one split")
}

// Returns how far the earlier years' coupons can move with the bonds outstanding in this year.
fn Region.coupon_doubt(self, terms: Terms, year: Int) -> Int {
  @outstanding[year].width() * (terms.rates[year] - terms.rates[year - 1]).abs()
}

// Narrows each year by its neighbors, from the last year to the first and back again. Returns false
// if that leaves no split.
pub fn Region.narrow(edit self, terms: Terms, limit: Int, plan: Plan) -> Bool {
  claim every split: List<Int> {
    if (old self).has(terms, limit, split) { result and @has(terms, limit, split) }
  }

  var extras = List.filled(terms.years(), Range { low: 0, high: 0 })
  for year in reverse 0..terms.years() {
    invariant every split: List<Int> {
      if (old self).has(terms, limit, split) {
        @has(terms, limit, split) and has_extras(extras, terms, split, year)
      }
    }

    if year + 1 < terms.years() {
      rise = terms.rates[year + 1] - terms.rates[year]
      extras[year] = extras[year + 1].plus_multiple(rise, @outstanding[year + 1])
    }

    prove every split: List<Int> {
      if (old self).has(terms, limit, split) { extras[year].has(extra_in(terms, split, year)) }
    } by {
      extra_step(terms, split, year)
    }

    if not @narrow_start(terms, limit, year, extras[year]) { return false }
  }

  for year in 0..terms.years() {
    invariant every split: List<Int> {
      if (old self).has(terms, limit, split) { @has(terms, limit, split) }
    }

    if not @narrow_end(terms, limit, year, extras[year]) { return false }
  }

  (not plan.checks_first_year or @has_enough_bonds(terms, limit))
    and (not plan.uses_ceilings or @narrow_by_ceilings(terms, limit, extras))
}

fn Range.plus_multiple(self, factor: Int, other: Range) -> Range {
  claim every base: Int, number: Int {
    if @has(base) and other.has(number) { result.has(base + factor * number) }
  }

  if factor >= 0 {
    Range { low: @low + factor * other.low, high: @high + factor * other.high }
  } else {
    Range { low: @low + factor * other.high, high: @high + factor * other.low }
  }
}

// Returns a year's interest, as if the bonds outstanding at its start and its end all had that
// year's rate, with `extra` coupons for the later bonds' different rates. Rates change little from
// year to year, so a range for `extra` loses far less than a range for all the coupons would.
fn interest_on(terms: Terms, year: Int, start: Int, end: Int, extra: Int) -> Int {
  require 0 <= year < terms.years()
  claim result == interest_with(terms, year, start, end, extra)

  terms.interest_in(year, terms.rates[year] * start + extra, terms.rates[year] * end + extra)
}

// Narrows the bonds outstanding at the start of a year, given those at its end.
fn Region.narrow_start(edit self, terms: Terms, limit: Int, year: Int, extra: Range) -> Bool {
  require 0 <= year < terms.years()
  claim every split: List<Int> {
    if (old self).has(terms, limit, split) and extra.has(extra_in(terms, split, year)) {
      result and @has(terms, limit, split)
    }
  }

  start = @outstanding[year]
  end = @outstanding[year + 1]
  owed = terms.owed_in(year)
  too_much = @lowest.high + limit + 1 - owed
  enough = first_to_cost(terms, year, start, end.low, extra.high, @lowest.low - owed)
  low = max(end.low + @fewest_due, enough)
  high = first_to_cost(terms, year, start, end.high, extra.low, too_much) - 1
  prove every split: List<Int> {
    if @has(terms, limit, split) and extra.has(extra_in(terms, split, year)) {
      low <= outstanding_in(split, year) <= high
    }
  } by {
    // The year's payment lies between the bounds that were used, and grows with its bonds.
    year_of_split(terms, split, year)
    costs_at_most(terms, split, year, enough - 1, end.low, extra.high)
    costs_at_least(terms, split, year, high + 1, end.high, extra.low)
  }

  @outstanding[year] = Range { low, high }
  low <= high
}

// Returns the fewest bonds in `start` that cost the year at least `amount` when `end` bonds are
// left after it, or one more than `start.high` if none do.
fn first_to_cost(terms: Terms, year: Int, start: Range, end: Int, extra: Int, amount: Int) -> Int {
  require 0 <= year < terms.years()
  claim result <= start.low or cost_with(terms, year, result - 1, end, extra) < amount
  claim result > start.high or cost_with(terms, year, result, end, extra) >= amount

  rate = terms.rates[year]
  payments = terms.payments_in(year)
  coupons_left = rate * end + extra
  var low = start.low, high = start.high + 1
  while low < high {
    // Just below `low` costs too little, and `high` costs enough.
    invariant low <= start.low or cost_with(terms, year, low - 1, end, extra) < amount
    invariant high > start.high or cost_with(terms, year, high, end, extra) >= amount

    middle = low + (high - low) / 2
    interest = payments.total(rate * middle + extra, coupons_left)
    if (middle - end) * bond_cents + interest >= amount { high = middle } else { low = middle + 1 }
  }

  low
}

// Narrows the bonds outstanding at the end of a year, given those at its start, and then narrows
// the lowest payment by what this year can cost.
fn Region.narrow_end(edit self, terms: Terms, limit: Int, year: Int, extra: Range) -> Bool {
  require 0 <= year < terms.years()
  claim every split: List<Int> {
    if (old self).has(terms, limit, split) and extra.has(extra_in(terms, split, year)) {
      result and @has(terms, limit, split)
    }
  } by {
    year_of_split(terms, split, year)
    spec ranges = (old self).outstanding
    interest_within(terms, split, year, ranges[year], ranges[year + 1], extra)
  }

  start = @outstanding[year]
  owed = terms.owed_in(year)

  // What the year costs, apart from its own principal.
  least_other = owed + interest_on(terms, year, start.low, @outstanding[year + 1].low, extra.low)
  most_other = owed + interest_on(terms, year, start.high, @outstanding[year + 1].high, extra.high)
  fewest_due = max(@fewest_due, (@lowest.low - most_other).ceil_div(bond_cents))
  most_due = (@lowest.high + limit - least_other).floor_div(bond_cents)
  end = Range {
    low: max(@outstanding[year + 1].low, start.low - most_due),
    high: min(@outstanding[year + 1].high, start.high - fewest_due),
  }

  if end.low > end.high { return false }
  @outstanding[year + 1] = end

  least_payment = max(@fewest_due, start.low - end.high) * bond_cents + least_other
  most_payment = (start.high - end.low) * bond_cents + most_other
  @lowest = Range {
    low: max(@lowest.low, least_payment - limit),
    high: min(@lowest.high, most_payment),
  }

  @lowest.low <= @lowest.high
}
