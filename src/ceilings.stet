// Narrows a region by its costliest years.
//
// A year's interest has to fit under the highest payment, which puts a ceiling on its coupons. That
// limits each later year's interest, so each needs enough principal to reach the lowest payment,
// which lowers the ceiling for the next.
//
// `has_enough_bonds` is the cheap form of that argument. It starts from the first year alone, and
// only answers yes or no. `narrow_by_ceilings` starts from every year, and narrows the ranges too.
// They rule out different regions, so using either for both could change which of two tied splits
// is printed, and where a search stops. src/plan.stet says which issues get each.
part of region

// Returns false if the first year's ceiling calls for more bonds or coupons than there are.
fn Region.has_enough_bonds(self, terms: Terms, limit: Int) -> Bool {
  claim every split: List<Int> {
    if @has(terms, limit, split) { result }
  }

  var most_coupons = most_coupons_at_first(terms, @lowest.high + limit)
  var most_bonds: Int = terms.bonds
  prove every split: List<Int> {
    if @has(terms, limit, split) { rules.coupons(terms, split, 0) <= most_coupons }
  } by {
    year_of_split(terms, split, 0)
  }

  for year in 0..terms.years() {
    invariant every split: List<Int> {
      if @has(terms, limit, split) {
        rules.coupons(terms, split, year) <= most_coupons
          and outstanding_in(split, year) <= most_bonds
      }
    }

    known_due = @known_due(year)
    due = max(known_due, due_to_reach(terms, year, @lowest.low, most_coupons, known_due))

    // Every split retires at least that many bonds this year, and their coupons with them.
    prove every split: List<Int> {
      if @has(terms, limit, split) {
        outstanding_in(split, year + 1) <= most_bonds - due
          and 0 <= rules.coupons(terms, split, year + 1)
          and rules.coupons(terms, split, year + 1) <= most_coupons - due * terms.rates[year]
      }
    } by {
      coupons_fall(terms, split, year, known_due)
      spec most_left = most_coupons - known_due * terms.rates[year]
      needs_principal(terms, split, year, most_coupons, most_left, @lowest.low)
      coupons_fall(terms, split, year, due)
    }

    end = @outstanding[year + 1]
    most_bonds = min(most_bonds - due, end.high)
    most_coupons -= due * terms.rates[year]
    if most_bonds < end.low or most_coupons < 0 { return false }
  }

  true
}

// A ceiling that moves with the lowest payment: it's `coupons` when that payment is `lowest`.
//
// More coupons add the same to every year that pays twice, so they can leave the gap as it was. A
// fixed ceiling can then only rule out a cent less once the lowest payment is known to the cent.
data MovingCeiling { lowest: Int, coupons: Int }

// Four coupons cost a cent in each half of a year.
spec fn MovingCeiling.at(self, lowest: Int) -> Int {
  @coupons + 4 * (lowest - @lowest).floor_div(2)
}

fn MovingCeiling.is_below(self, other: MovingCeiling) -> Bool {
  @coupons - 2 * @lowest < other.coupons - 2 * other.lowest
}

// Returns false if that leaves no split.
fn Region.narrow_by_ceilings(edit self, terms: Terms, limit: Int, extras: [Range]) -> Bool {
  require extras.size == terms.years()
  claim every split: List<Int> {
    if (old self).has(terms, limit, split) and has_extras(extras, terms, split, 0) {
      result and @has(terms, limit, split)
    }
  }

  var most_coupons = terms.bonds * 1_000_000
  var moving = MovingCeiling { lowest: @lowest.low, coupons: most_coupons }
  for year in 0..terms.years() {
    invariant every split: List<Int> {
      if (old self).has(terms, limit, split) and has_extras(extras, terms, split, 0) {
        @has(terms, limit, split)
          and rules.coupons(terms, split, year) <= most_coupons
          and rules.coupons(terms, split, year) <= moving.at(rules.lowest(terms, split, split.size))
      }
    }

    most_coupons = min(most_coupons, most_coupons_in(terms, year, @lowest.high + limit))
    own = @moving_ceiling_of(terms, limit, year)
    if own.is_below(moving) { moving = copy own }

    var due = fewest_to_reach(terms, year, @lowest.low, most_coupons, @known_due(year))
    if terms.payments_in(year).are_two_halves() {
      due = fewest_to_reach(terms, year, moving.lowest, moving.coupons, due)
    }

    // Every split retires at least that many bonds this year, and their coupons with them.
    prove every split: List<Int> {
      if (old self).has(terms, limit, split) and has_extras(extras, terms, split, 0) {
        split[year] >= due
          and terms.rates[year] * outstanding_in(split, year) <= most_coupons - extras[year].low
          and 0 <= rules.coupons(terms, split, year + 1)
          and rules.coupons(terms, split, year + 1)
            <= rules.coupons(terms, split, year) - due * terms.rates[year]
      }
    } by {
      year_of_split(terms, split, year)
      under_ceiling(terms, split, year, most_coupons)
      under_moving_ceiling(terms, split, year, moving)
      coupons_fall(terms, split, year, due)
    }

    if not @narrow_year(terms, limit, year, most_coupons - extras[year].low, due) { return false }
    most_coupons -= due * terms.rates[year]
    moving.coupons -= due * terms.rates[year]
    if most_coupons < 0 { return false }
  }

  true
}

// Returns the most coupons that a year can start with, and cost no more than `payment`.
fn most_coupons_in(terms: Terms, year: Int, payment: Int) -> Int {
  require 0 <= year < terms.years()
  claim every split: List<Int> {
    if rules.is_split(terms, split) and rules.payment(terms, split, year) <= payment {
      rules.coupons(terms, split, year) <= result
    }
  }

  days = terms.payments_in(year).days()
  if days == 0 { return terms.bonds * 1_000_000 }

  most_coupon_days(terms, year, payment, rounding_cents: 2).floor_div(days)
}

// The same, for a first year that pays some interest.
//
// Rounding takes less than a cent off a year's interest, so either allowance would be sound in both
// functions. But a ceiling that moves by a cent rules out other regions, and that changes how many
// steps some searches take, and so what an unconfirmed run prints.
fn most_coupons_at_first(terms: Terms, payment: Int) -> Int {
  most_coupon_days(terms, 0, payment, rounding_cents: 1) / terms.payments_in(0).days()
}

// Returns the most that a year's coupons times its days can be, if it costs no more than `payment`,
// and rounding took up to `rounding_cents` off its interest.
fn most_coupon_days(terms: Terms, year: Int, payment: Int, rounding_cents: Int) -> Int {
  (payment + rounding_cents - terms.owed_in(year)) * coupon_days_per_cent
}

// Returns the moving ceiling that a year sets for itself.
fn Region.moving_ceiling_of(self, terms: Terms, limit: Int, year: Int) -> MovingCeiling {
  require 0 <= year < terms.years()
  claim every split: List<Int> {
    if @has(terms, limit, split) {
      rules.coupons(terms, split, year) <= result.at(rules.lowest(terms, split, split.size))
    }
  } by {
    interest_fits(terms, split, year)
    moves_with_lowest(terms, split, year, limit, @lowest)
  }

  // A year with just 360 days of interest keeps pace with the others, so these are exact.
  payments = terms.payments_in(year)
  days = payments.days()
  with_no_interest = terms.owed_in(year) - limit
  if payments.are_two_halves() {
    return MovingCeiling { lowest: with_no_interest, coupons: 1 }
  }

  if payments.odd_days == 360 and payments.halves() == 0 {
    return MovingCeiling { lowest: with_no_interest - 1, coupons: 0 }
  }

  // Any other drifts against them, so take the end of the range where it allows the most.
  lowest = if 0 < days < 360 { @lowest.high } else { @lowest.low }
  MovingCeiling { lowest, coupons: most_coupons_in(terms, year, lowest + limit) + 2 }
}

// Returns the smallest maturity, from `known_due` up, that brings a year to `payment` if it starts
// with these coupons. A larger maturity can leave less interest, so it may take a few tries.
fn fewest_to_reach(terms: Terms, year: Int, payment: Int, coupons: Int, known_due: Int) -> Int {
  require 0 <= year < terms.years()
  claim every due: Int {
    if due >= known_due and cost_from(terms, year, coupons, due) >= payment { due >= result }
  }

  var fewest = known_due
  loop {
    needed = due_to_reach(terms, year, payment, coupons, fewest)
    if needed <= fewest { return fewest }
    fewest = needed
  }
}

// One try at that: the maturity that's needed beside the interest of a year that retires `due`.
fn due_to_reach(terms: Terms, year: Int, payment: Int, coupons: Int, due: Int) -> Int {
  interest = terms.interest_in(year, coupons, coupons - due * terms.rates[year])
  (payment - terms.owed_in(year) - interest).ceil_div(bond_cents)
}

// Returns the smallest maturity that the ranges allow in a year.
fn Region.known_due(self, year: Int) -> Int {
  max(@fewest_due, @outstanding[year].low - @outstanding[year + 1].high)
}

// Narrows both ends of a year. At least `due` bonds mature in it, and its rate times the bonds at
// its start is at most `at_own_rate`.
fn Region.narrow_year(
  edit self,
  terms: Terms,
  limit: Int,
  year: Int,
  at_own_rate: Int,
  due: Int,
) -> Bool {
  require 0 <= year < terms.years()
  claim every split: List<Int> {
    if (old self).has(terms, limit, split)
        and terms.rates[year] * outstanding_in(split, year) <= at_own_rate
        and split[year] >= due {
      result and @has(terms, limit, split)
    }
  }

  rate = terms.rates[year]
  var start = @outstanding[year], end = @outstanding[year + 1]
  if rate > 0 { start.high = min(start.high, at_own_rate.floor_div(rate)) }
  end.high = min(end.high, start.high - due)
  @outstanding[year] = start
  @outstanding[year + 1] = end
  start.low <= start.high and end.low <= end.high
}
