// Rules out a narrow region by following its splits, from the last year back.
//
// When existing debt makes one year the highest, a bond can often move between the others at almost
// no cost. Ranges can't tell those splits apart, and halving tries them in every combination. But
// earlier years depend only on the bonds and the coupons that are outstanding, so here the splits
// that agree on both are followed as one.
import ./debt { Terms, bond_cents }
import ./region { Range, Region, outstanding_in }
import ./rules

// Any limits give the right answer, so these were picked only for speed.
const max_width = 150
const max_tails = 2000

// A tail is the maturities from some year on. Tails are keyed by their bonds and their coupons, and
// each key has a range for the lowest payment that leaves all those years within the limit.
type Tails = Map<(Int, Int), Range>

spec fn tail_of(terms: Terms, split: [Int], year: Int) -> (Int, Int) {
  (outstanding_in(split, year), rules.coupons(terms, split, year))
}

spec fn follows(tails: Tails, terms: Terms, split: [Int], year: Int) -> Bool {
  tails.get(tail_of(terms, split, year)) is some(lowest)
    and lowest.has(rules.lowest(terms, split, split.size))
}

// Returns false if it can't tell. Each maturity that's tried costs a step.
pub fn rules_out(region: Region, terms: Terms, limit: Int, edit steps: Int) -> Bool {
  claim if result {
    every split: List<Int> { not region.has(terms, limit, split) }
  }

  if region.width() > max_width { return false }
  var tails: Tails = Map.of_pairs([((0, 0), region.lowest)])
  for year in reverse 0..terms.years() {
    invariant every split: List<Int> {
      if region.has(terms, limit, split) { follows(tails, terms, split, year) }
    }

    if tails.size > max_tails { return false }
    steps -= tails.size * (region.outstanding[year].width() + 1)
    tails = one_year_longer(tails, region, terms, limit, year)
  }

  tails.is_empty()
}

fn one_year_longer(tails: Tails, region: Region, terms: Terms, limit: Int, year: Int) -> Tails {
  require 0 <= year < terms.years()
  claim every split: List<Int> {
    if region.has(terms, limit, split) and follows(tails, terms, split, year + 1) {
      follows(result, terms, split, year)
    }
  }

  starts = region.outstanding[year]
  var longer: Tails = Map()
  for (end, coupons_left), lowest in tails {
    invariant every split: List<Int> {
      if region.has(terms, limit, split) and follows(tails, terms, split, year + 1) {
        _rest.has(tail_of(terms, split, year + 1)) or follows(longer, terms, split, year)
      }
    }

    spec before = longer
    for start in max(starts.low, end + region.fewest_due)..starts.high + 1 {
      // No split is lost,
      invariant every split: List<Int> {
        if follows(before, terms, split, year) { follows(longer, terms, split, year) }
      }

      // and those that have this tail are added, as far as `start`.
      invariant every split: List<Int> {
        if region.has(terms, limit, split)
            and tail_of(terms, split, year + 1) == (end, coupons_left)
            and lowest.has(rules.lowest(terms, split, split.size))
            and outstanding_in(split, year) < start {
          follows(longer, terms, split, year)
        }
      }

      coupons = coupons_left + (start - end) * terms.rates[year]
      interest = terms.interest_in(year, coupons, coupons_left)
      payment = (start - end) * bond_cents + interest + terms.owed_in(year)
      allowed = Range { low: max(lowest.low, payment - limit), high: min(lowest.high, payment) }
      if allowed.low <= allowed.high { widen(edit longer, (start, coupons), allowed) }
    }
  }

  longer
}

fn widen(edit tails: Tails, key: (Int, Int), lowest: Range) {
  had = tails.get(key) else lowest
  tails[key] = Range { low: min(had.low, lowest.low), high: max(had.high, lowest.high) }
}
