import random
import ./debt
import ./model

type Few = Int where 0 <= it <= 40

fn two_years(bonds: debt.BondCount, rate: debt.Rate) -> Terms {
  Terms { bonds, rates: [rate, rate], first_days: 180, first_year_has_both_dates: true }
}

fn plan_for(terms: Terms, uses_ceilings: Bool = false) -> Plan {
  Plan { ..Plan.for_round(terms, 0), uses_ceilings }
}

test "narrowing closes in on the only level split" {
  // At 100%, one bond and then two cost $20,000 a year.
  terms = two_years(3, 1_000_000)
  var region = Region.whole(terms)
  region.lowest = Range { low: 20_000_00, high: 20_000_00 }
  expect region.narrow(terms, 0, plan_for(terms))
  expect region.width() == 0 and region.outstanding[1].low == 2
}

test "narrowing finds that three bonds can't be level over two years without interest" {
  terms = two_years(3, 0)
  var region = Region.whole(terms)
  lowest = each(0, 5_000_00, 7_500_00, 10_000_00)
  region.lowest = Range { low: lowest, high: lowest }
  expect not region.narrow(terms, 4_999_99, plan_for(terms))
}

test "narrowing keeps a split whose gap is just within the limit" (
  years: List<(Few, debt.Rate)>,
  first_days: debt.FirstDays,
  first_year_has_both_dates: Bool,
  pays_after_maturity: Bool,
  existing: List<debt.Owed>,
  carried: List<Bool>,
) {
  split: List<Int> = years.map(year => Int(year.0))
  bonds = debt.BondCount.of(split.sum()) else return
  rates = debt.Rates.of(years.map(year => year.1)) else return
  terms = Terms {
    bonds,
    rates,
    first_days,
    first_year_has_both_dates,
    pays_after_maturity,
    existing,
    carried,
  }

  var region = Region.whole(terms)
  uses_ceilings = each(false, true)
  for _ in 0..10 {
    expect region.narrow(terms, terms.gap(split), plan_for(terms, uses_ceilings))
    for year, range in region.outstanding { expect range.low <= split[year..].sum() <= range.high }
  }
}

// The first year has no maturity and is the highest, and the rest are level to within a bond.
test "ceilings keep a split whose gap is just within the limit, however narrow the region" {
  first_days: debt.FirstDays = each(0, 90, 179, 180, 181, 360, 540)
  (first_year_has_both_dates, pays_after_maturity) =
    each((false, false), (true, false), (true, true))
  for seed in 0..100 {
    var rng = random.new(seed)
    split: List<Int> = [0] + List.filled_by(4, _ => rng.below(3)) + [1]
    terms = Terms {
      bonds: split.sum(),
      rates: List.filled_by(6, _ => 40_000 + rng.below(8)),
      first_days,
      first_year_has_both_dates,
      pays_after_maturity,
      existing: [50_000_00 + rng.below(4)]
        + split[1..].map(bonds => debt.Owed((2 - bonds) * 5_000_00)),
      carried: List.filled_by(6, _ => rng.below(4) == 0),
    }

    lowest = model.annual_payments(terms, split).min() else panic("there are six years")
    var region = Region.whole(terms)
    region.lowest = Range { low: lowest - rng.below(4), high: lowest + rng.below(4) }
    for _ in 0..3 {
      expect region.narrow(terms, model.gap(terms, split), plan_for(terms, uses_ceilings: true))
    }

    for year, range in region.outstanding { expect range.low <= split[year..].sum() <= range.high }
  }
}
