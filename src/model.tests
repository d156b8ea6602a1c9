// A slow, plain model, written from the spec's words. It calls nothing that the program uses.
import ./debt { Terms }

// Returns the interest in cents that's paid on one date in `year`, for a period of `days`.
fn interest_paid(terms: Terms, split: [Int], year: Int, days: Int) -> Int {
  var exact: i128 = 0
  for maturity, bonds in split {
    if maturity >= year {
      exact += i128(bonds) * 5_000_00 * terms.rates[maturity] * days
    }
  }

  divisor: i128 = 1_000_000 * 360
  Int(exact / divisor) + if 2 * (exact % divisor) >= divisor { 1 } else { 0 }
}

pub fn annual_payments(terms: Terms, split: [Int]) -> List<Int> {
  List.filled_by(split.size, year => {
    var periods: List<Int> = if year == 0 { [terms.first_days] } else { [180] }
    if year > 0 or terms.pays_twice_in_first_year { periods.push(180) }
    split[year] * 5_000_00 + periods.sum(days => interest_paid(terms, split, year, days))
  })
}

pub fn gap(terms: Terms, split: [Int]) -> Int {
  payments = annual_payments(terms, split).sorted()
  payments[payments.size - 1] - payments[0]
}

fn all_splits(bonds: Int, years: Int) -> List<List<Int>> {
  if years == 1 { return [[bonds]] }
  var splits = List<List<Int>>()
  for first in 0..=bonds {
    for rest in all_splits(bonds - first, years - 1) { splits.push([first] + rest) }
  }

  splits
}

pub fn smallest_gap(terms: Terms) -> Int {
  gaps = all_splits(terms.bonds, terms.rates.size).map(split => gap(terms, split))
  gaps.min() else panic("there's always a split")
}
