// A quick first split, sized as it would be by hand. It's close to level, but often not the best.
import ./debt { Terms, bond_cents }
import ./rules

// Finds about the highest payment that every year can be brought up to.
pub fn split(terms: Terms) -> List<Int> {
  claim rules.is_split(terms, result)

  var best = List.filled(terms.years(), 0)
  best[0] = terms.bonds

  var low = 0, high = terms.payment(best, 0) * 2
  while low < high {
    target = high - (high - low) / 2
    if fill(terms, target) is some(filled) {
      best = filled
      low = target
    } else {
      high = target - 1
    }
  }

  best
}

// Brings each year up to `target`, from the last year back, since a year's interest depends on the
// later maturities. The first year takes what's left over. Returns none if the bonds run out.
fn fill(terms: Terms, target: Int) -> List<Int>? {
  claim if result is some(filled) { rules.is_split(terms, filled) }

  var filled = List.filled(terms.years(), 0), left: Int = terms.bonds, coupons = 0
  for year in reverse 0..terms.years() {
    // Every bond is either placed or still left.
    invariant filled.size == terms.years() and left >= 0 and filled.sum() + left == terms.bonds

    rate = terms.rates[year]
    shortfall = max(0, target - terms.owed_in(year) - terms.interest_in(year, coupons, coupons))
    due = shortfall.ceil_div(bond_cents + terms.interest_in(year, rate, 0))
    if due > left { return none }
    filled[year] = due
    left -= due
    coupons += due * rate
  }

  filled[0] += left
  filled
}
