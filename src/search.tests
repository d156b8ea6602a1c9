import random
import ./debt
import ./model
import ./plan { Tactic }
import ./samples

type SmallCount = Int where 1 <= it <= 14
type FewRates = List<debt.Rate> where 1 <= it.size <= 5

fn regular(bonds: debt.BondCount, rates: debt.Rates) -> Terms {
  Terms { bonds, rates, first_days: 180, first_year_has_both_dates: true }
}

fn confirmed_split(terms: Terms) -> List<Int> {
  answer = level(terms, 10_000_000)
  expect answer.is_confirmed(terms)
  answer.split
}

fn expect_most_even(terms: Terms) {
  split = confirmed_split(terms)
  expect split.size == terms.rates.size and split.sum() == terms.bonds
  expect split.all(bonds => bonds >= 0)
  expect model.gap(terms, split) == model.smallest_gap(terms)
  expect_no_needless_empty_year(terms, split)

  // Issues this small are settled before the rounds that use ceilings, so try one of those too.
  var answer = Answer { split: guess.split(terms), floor: 0 }, steps_left = 10_000_000
  plan = Plan { ..Plan.for_round(terms, 0), tactic: :last_year_first, uses_ceilings: true }
  answer.improve(terms, plan, 10_000_000, edit steps_left)
  expect answer.floor == model.gap(terms, split) == model.gap(terms, answer.split)
}

fn expect_no_needless_empty_year(terms: Terms, split: [Int]) {
  if split.has(0) {
    expect not model.can_fill_every_year(terms, model.gap(terms, split))
  }
}

test "splits that can be worked out by hand" {
  expect confirmed_split(regular(7, [40_000])) == [7]
  expect confirmed_split(regular(12, [0, 0, 0])) == [4, 4, 4]
  expect confirmed_split(regular(41, [50_000, 50_000])) == [20, 21]  // $110,250 in both years.
}

test "a long first period moves principal out of the first year, and a short one moves it in" {
  terms = regular(410, [50_000, 50_000])
  expect confirmed_split(terms) == [200, 210]
  expect confirmed_split(Terms { ..terms, first_days: 324 }) == [196, 214]
  expect confirmed_split(Terms { ..terms, first_days: 36 }) == [204, 206]
}

test "principal moves out of the years that have existing debt" {
  terms = regular(12, [0, 0, 0])
  expect confirmed_split(Terms { ..terms, existing: [15_000_00] }) == [2, 5, 5]
  expect confirmed_split(Terms { ..terms, existing: [0, debt.max_owed] }) == [6, 0, 6]
}

test "no split is more even, at any rates" (
  bonds: SmallCount,
  rates: FewRates,
  first_days: debt.FirstDays,
  first_year_has_both_dates: Bool,
  pays_after_maturity: Bool,
  existing: List<debt.Owed>,
  carried: List<Bool>,
) {
  expect_most_even(Terms {
    bonds,
    rates,
    first_days,
    first_year_has_both_dates,
    pays_after_maturity,
    existing,
    carried,
  })
}

test "no split is more even, at market rates" {
  var rng = random.new(each(0..40))
  (years, most_bonds) = each((2, 2000), (3, 100), (4, 30), (7, 9))
  expect_most_even(Terms {
    bonds: 1 + rng.below(most_bonds),
    rates: List.filled_by(years, _ => 20_000 + 1250 * rng.below(32)),
    first_days: rng.below(540),
    first_year_has_both_dates: rng.below(2) == 0,
    pays_after_maturity: each(false, true),
  })
}

test "no split is more even, around older debts of about the same size" {
  (years, most_bonds) = each((2, 2000), (3, 100), (4, 30), (7, 9))
  for seed in 0..100 {
    var rng = random.new(seed)
    bonds = 1 + rng.below(most_bonds)
    expect_most_even(Terms {
      bonds,
      rates: List.filled_by(years, _ => 20_000 + 1250 * rng.below(32)),
      first_days: rng.below(540),
      first_year_has_both_dates: rng.below(2) == 0,
      pays_after_maturity: rng.below(2) == 0,
      existing: List.filled_by(years, _ => rng.below(2) * rng.below(bonds * 15_000_00 / years)),
    })
  }
}

test "no split is more even, when some years' interest is carried into the next" {
  (years, most_bonds) = each((2, 2000), (3, 100), (4, 30), (7, 9))
  for seed in 0..100 {
    var rng = random.new(seed)
    expect_most_even(Terms {
      bonds: 1 + rng.below(most_bonds),
      rates: List.filled_by(years, _ => 20_000 + 1250 * rng.below(32)),
      first_days: rng.below(900),
      first_year_has_both_dates: true,
      pays_after_maturity: true,
      carried: List.filled_by(years, _ => rng.below(2) == 0),
    })
  }
}

// Splits tie most often with few bonds, one round rate and a first period of whole months.
test "a year is left without a maturity only if that makes the gap smaller" {
  rate: debt.Rate = each(0, 50_000, 80_000, 100_000, 250_000)
  first_year_has_both_dates = each(false, true)
  for years in 2..=15 {
    for bonds in years - 1..=years + 3 {
      for months in 1..=24 {
        rates: List<debt.Rate> = List.filled(years, rate)
        terms = Terms { bonds, rates, first_days: 30 * months, first_year_has_both_dates }
        expect_no_needless_empty_year(terms, confirmed_split(terms))
      }
    }
  }
}

test "every tactic finds the same gap" {
  rates: List<debt.Rate> = List.filled_by(20, year => 30_000 + 500 * year)
  terms = Terms { ..regular(2400, rates), first_days: each(45, 180, 330, 600) }
  var answer = Answer { split: guess.split(terms), floor: 0 }, steps_left = 10_000_000
  plan = Plan {
    ..Plan.for_round(terms, 0),
    tactic: each(Tactic.all),
    uses_ceilings: each(false, true),
  }

  answer.improve(terms, plan, 10_000_000, edit steps_left)
  expect answer.floor == model.gap(terms, answer.split)
  expect answer.floor == model.gap(terms, confirmed_split(terms))
}

test "a search that runs out of steps still has a split, and a true floor" {
  terms = regular(15, [30_000, 50_000, 35_000, 45_000])
  answer = level(terms, 8 * each(0..30))
  expect answer.split.sum() == 15
  expect answer.floor <= model.smallest_gap(terms) <= model.gap(terms, answer.split)
  expect not level(terms, 0).is_confirmed(terms)
}

test "forty years with a first period of fourteen months" {
  rates: List<debt.Rate> = List.filled_by(40, year => 42_400 + 80 * (year - 8).abs() / 100 * 100)
  terms = Terms { ..regular(1568, rates), first_days: 420 }
  expect confirmed_split(terms)[0] == 0  // Its interest alone is over a level payment.
}

// The command allows 300 million steps, so this fails well before a slower search reaches a user.
test "ordinary issues are confirmed in ten million steps, and 98 in 100 need only 20,000" {
  issues = List.filled_by(2000, seed => model.terms_of(samples.ordinary(seed)))
  slow_issues = issues.filter(terms => not level(terms, 20_000).is_confirmed(terms))
  expect slow_issues.size <= 40
  for terms in slow_issues { _ = confirmed_split(terms) }
}

test "ordinary issues by fiscal year are confirmed in ten million steps, even around older ones" {
  has_older_issues = each(false, true)
  issues = List.filled_by(2000, seed => {
    issue = samples.ordinary(seed)
    model.terms_of(
      if has_older_issues {
        samples.with_older_issues(issue, seed)
      } else {
        samples.budgeted(issue, seed)
      }
    )
  })

  slow_issues = issues.filter(terms => not level(terms, 100_000).is_confirmed(terms))
  expect slow_issues.size <= 40
  for terms in slow_issues { _ = confirmed_split(terms) }
}

test "ordinary issues are confirmed in ten million steps when weekends carry interest over" {
  set_time_limit(120s)
  has_older_issues = each(false, true)
  issues = List.filled_by(500, seed => {
    budgeted = samples.with_older_issues(samples.ordinary(seed), seed)
    issue = if has_older_issues { budgeted } else { samples.Issue { ..budgeted, existing: none } }
    model.terms_of(samples.carrying(issue))
  })

  expect issues.all(terms => terms.carried.has(true))
  for terms in issues { _ = confirmed_split(terms) }
}

test "long issues are confirmed in ten million steps when interest is carried into a costly year" {
  set_time_limit(120s)
  batch = each(0..10)
  for seed in 20 * batch..20 * (batch + 1) {
    _ = confirmed_split(model.terms_of(samples.carrying_around_one_debt(seed)))
  }
}

test "small issues are confirmed in ten million steps when older debts crowd their early years" {
  set_time_limit(120s)
  batch = each(0..10)
  for seed in 50 * batch..50 * (batch + 1) {
    _ = confirmed_split(model.terms_of(samples.small_around_two_debts(seed)))
  }
}
