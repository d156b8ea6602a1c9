import random
import ./model

test "it keeps a region that has a split within the limit, and mostly rules out a cent less" {
  (years, most_bonds) = each((2, 100), (3, 50), (5, 12))
  var ruled_out = 0
  for seed in 0..100 {
    var rng = random.new(seed)
    bonds = 1 + rng.below(most_bonds)
    terms = Terms {
      bonds,
      rates: List.filled_by(years, _ => 40_000 + 1250 * rng.below(4)),
      first_days: rng.below(540),
      first_year_has_both_dates: rng.below(2) == 0,
      pays_after_maturity: rng.below(2) == 0,
      existing: List.filled_by(years, _ => rng.below(bonds * 10_000_00 / years)),
    }

    gap = model.smallest_gap(terms)
    var steps = 0
    expect not rules_out(Region.whole(terms), terms, gap, edit steps)
    if rules_out(Region.whole(terms), terms, gap - 1, edit steps) { ruled_out += 1 }
  }

  expect ruled_out >= 90
}
