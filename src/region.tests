import ./debt

type Few = Int where 0 <= it <= 40

fn two_years(bonds: debt.BondCount, rate: debt.Rate) -> Terms {
  Terms { bonds, rates: [rate, rate], first_days: 180, pays_twice_in_first_year: true }
}

test "narrowing closes in on the only level split" {
  // At 100%, one bond and then two cost $20,000 a year.
  terms = two_years(3, 1_000_000)
  var region = Region.whole(terms)
  region.lowest = Range { low: 20_000_00, high: 20_000_00 }
  expect region.narrow(terms, 0)
  expect region.width() == 0 and region.outstanding[1].low == 2
}

test "narrowing finds that three bonds can't be level over two years without interest" {
  terms = two_years(3, 0)
  var region = Region.whole(terms)
  lowest = each(0, 5_000_00, 7_500_00, 10_000_00)
  region.lowest = Range { low: lowest, high: lowest }
  expect not region.narrow(terms, 4_999_99)
}

test "narrowing keeps a split whose gap is just within the limit" (
  years: List<(Few, debt.Rate)>,
  first_days: debt.FirstDays,
  pays_twice_in_first_year: Bool,
  pays_after_maturity: Bool,
  existing: List<debt.Owed>,
  carried: List<Bool>,
) {
  split: List<Int> = years.map(year => Int(year.0))
  bonds = debt.BondCount.of(split.sum()) else return
  rates = debt.Rates.of(years.map(year => year.1)) else return
  terms = Terms {
    bonds,
    rates,
    first_days,
    pays_twice_in_first_year,
    pays_after_maturity,
    existing,
    carried,
  }

  var region = Region.whole(terms)
  uses_ceilings = each(false, true)
  for _ in 0..10 {
    expect region.narrow(terms, terms.gap(split), uses_ceilings)
    for year, range in region.outstanding { expect range.low <= split[year..].sum() <= range.high }
  }
}
