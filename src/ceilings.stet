// Narrows a region by its costliest years.
//
// A year's interest has to fit under the highest payment, which puts a ceiling on its coupons. That
// limits each later year's interest, so each needs enough principal to reach the lowest payment,
// which lowers the ceiling for the next. `has_enough_bonds` argues this from a long first year.
// Here it's from any year, since existing debt or carried interest can make any the highest.
part of region

// A ceiling that moves with the lowest payment: it's `coupons` when that payment is `lowest`.
//
// More coupons add the same to every year that pays twice, so they can leave the gap as it was. A
// fixed ceiling can then only rule out a cent less once the lowest payment is known to the cent.
data MovingCeiling { lowest: Int, coupons: Int }

// Four coupons cost a cent in each half of a year.
spec fn MovingCeiling.at(self, lowest: Int) -> Int {
  @coupons + 4 * (lowest - @lowest).floor_div(2)
}

fn MovingCeiling.is_below(self, other: MovingCeiling) -> Bool {
  @coupons - 2 * @lowest < other.coupons - 2 * other.lowest
}

// Returns false if that leaves no split.
fn Region.narrow_by_ceilings(edit self, terms: Terms, limit: Int, extras: [Range]) -> Bool {
  require extras.size == terms.years()
  claim every split: List<Int> {
    if (old self).has(terms, limit, split) and has_extras(extras, terms, split, 0) {
      result and @has(terms, limit, split)
    }
  }

  var most_coupons = terms.bonds * 1_000_000
  var moving = MovingCeiling { lowest: @lowest.low, coupons: most_coupons }
  for year in 0..terms.years() {
    invariant every split: List<Int> {
      if (old self).has(terms, limit, split) and has_extras(extras, terms, split, 0) {
        @has(terms, limit, split)
          and rules.coupons(terms, split, year) <= most_coupons
          and rules.coupons(terms, split, year) <= moving.at(rules.lowest(terms, split, split.size))
      }
    }

    most_coupons = min(most_coupons, most_coupons_in(terms, year, @lowest.high + limit))
    own = @moving_ceiling_of(terms, limit, year)
    if own.is_below(moving) { moving = copy own }

    known_due = max(@fewest_due, @outstanding[year].low - @outstanding[year + 1].high)
    var due = fewest_to_reach(terms, year, @lowest.low, most_coupons, known_due)
    if pays_two_halves(terms, year) {
      due = fewest_to_reach(terms, year, moving.lowest, moving.coupons, due)
    }

    // Every split retires at least that many bonds this year, and their coupons with them.
    prove every split: List<Int> {
      if (old self).has(terms, limit, split) and has_extras(extras, terms, split, 0) {
        split[year] >= due
          and terms.rates[year] * outstanding_in(split, year) <= most_coupons - extras[year].low
          and 0 <= rules.coupons(terms, split, year + 1)
          and rules.coupons(terms, split, year + 1)
            <= rules.coupons(terms, split, year) - due * terms.rates[year]
      }
    } by {
      year_of_split(terms, split, year)
      under_ceiling(terms, split, year, most_coupons)
      under_moving_ceiling(terms, split, year, moving)
      coupons_fall(terms, split, year, due)
    }

    if not @narrow_year(terms, limit, year, most_coupons - extras[year].low, due) { return false }
    most_coupons -= due * terms.rates[year]
    moving.coupons -= due * terms.rates[year]
    if most_coupons < 0 { return false }
  }

  true
}

// Returns the most coupons that a year can start with, and cost no more than `payment`.
fn most_coupons_in(terms: Terms, year: Int, payment: Int) -> Int {
  require 0 <= year < terms.years()
  claim every split: List<Int> {
    if rules.is_split(terms, split) and rules.payment(terms, split, year) <= payment {
      rules.coupons(terms, split, year) <= result
    }
  }

  days = terms.interest_days(year)
  if days == 0 { return terms.bonds * 1_000_000 }

  // Rounding takes less than two cents off a year's interest.
  ((payment + 2 - terms.owed_in(year)) * 720).floor_div(days)
}

// Returns the moving ceiling that a year sets for itself.
fn Region.moving_ceiling_of(self, terms: Terms, limit: Int, year: Int) -> MovingCeiling {
  require 0 <= year < terms.years()
  claim every split: List<Int> {
    if @has(terms, limit, split) {
      rules.coupons(terms, split, year) <= result.at(rules.lowest(terms, split, split.size))
    }
  } by {
    interest_fits(terms, split, year)
    moves_with_lowest(terms, split, year, limit, @lowest)
  }

  // A year with just 360 days of interest keeps pace with the others, so these are exact.
  days = terms.interest_days(year)
  with_no_interest = terms.owed_in(year) - limit
  if pays_two_halves(terms, year) {
    return MovingCeiling { lowest: with_no_interest, coupons: 1 }
  }

  if days == 360 and terms.first_days == 360 {
    return MovingCeiling { lowest: with_no_interest - 1, coupons: 0 }
  }

  // Any other drifts against them, so take the end of the range where it allows the most.
  lowest = if 0 < days < 360 { @lowest.high } else { @lowest.low }
  MovingCeiling { lowest, coupons: most_coupons_in(terms, year, lowest + limit) + 2 }
}

fn pays_two_halves(terms: Terms, year: Int) -> Bool {
  terms.interest_days(year) == 360 and (year > 0 or terms.first_days == 180)
}

// Returns the smallest maturity, from `known_due` up, that brings a year to `payment` if it starts
// with these coupons. A larger maturity can leave less interest, so it may take a few tries.
fn fewest_to_reach(terms: Terms, year: Int, payment: Int, coupons: Int, known_due: Int) -> Int {
  require 0 <= year < terms.years()
  claim every due: Int {
    if due >= known_due and cost_from(terms, year, coupons, due) >= payment { due >= result }
  }

  var fewest = known_due
  loop {
    interest = terms.interest_in(year, coupons, coupons - fewest * terms.rates[year])
    needed = (payment - terms.owed_in(year) - interest).ceil_div(bond_cents)
    if needed <= fewest { return fewest }
    fewest = needed
  }
}

// Narrows both ends of a year. At least `due` bonds mature in it, and its rate times the bonds at
// its start is at most `at_own_rate`.
fn Region.narrow_year(
  edit self,
  terms: Terms,
  limit: Int,
  year: Int,
  at_own_rate: Int,
  due: Int,
) -> Bool {
  require 0 <= year < terms.years()
  claim every split: List<Int> {
    if (old self).has(terms, limit, split)
        and terms.rates[year] * outstanding_in(split, year) <= at_own_rate
        and split[year] >= due {
      result and @has(terms, limit, split)
    }
  }

  rate = terms.rates[year]
  var start = @outstanding[year], end = @outstanding[year + 1]
  if rate > 0 { start.high = min(start.high, at_own_rate.floor_div(rate)) }
  end.high = min(end.high, start.high - due)
  @outstanding[year] = start
  @outstanding[year + 1] = end
  start.low <= start.high and end.low <= end.high
}
