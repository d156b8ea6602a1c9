import random
import ./debt
import ./model

type SmallCount = Int where 1 <= it <= 14
type FewRates = List<debt.Rate> where 1 <= it.size <= 5

fn regular(bonds: debt.BondCount, rates: debt.Rates) -> Terms {
  Terms { bonds, rates, first_days: 180, pays_twice_in_first_year: true }
}

fn expect_most_even(terms: Terms) {
  split = level(terms)
  expect split.size == terms.rates.size and split.sum() == terms.bonds
  expect split.all(bonds => bonds >= 0)
  expect model.gap(terms, split) == model.smallest_gap(terms)
}

test "splits that can be worked out by hand" {
  expect level(regular(7, [40_000])) == [7]
  expect level(regular(12, [0, 0, 0])) == [4, 4, 4]
  expect level(regular(41, [50_000, 50_000])) == [20, 21]  // $110,250 in both years.
}

test "a long first period moves principal out of the first year, and a short one moves it in" {
  terms = regular(410, [50_000, 50_000])
  expect level(terms) == [200, 210]
  expect level(Terms { ..terms, first_days: 324 }) == [196, 214]
  expect level(Terms { ..terms, first_days: 36 }) == [204, 206]
}

test "no split is more even, at any rates" (
  bonds: SmallCount,
  rates: FewRates,
  first_days: debt.FirstDays,
  pays_twice_in_first_year: Bool,
) {
  expect_most_even(Terms { bonds, rates, first_days, pays_twice_in_first_year })
}

test "no split is more even, at market rates" {
  var rng = random.new(each(0..40))
  (years, most_bonds) = each((2, 2000), (3, 100), (4, 30), (7, 9))
  expect_most_even(Terms {
    bonds: 1 + rng.below(most_bonds),
    rates: List.filled_by(years, _ => 20_000 + 1250 * rng.below(32)),
    first_days: rng.below(540),
    pays_twice_in_first_year: rng.below(2) == 0,
  })
}
