const plain = Terms {
  bonds: 10,
  rates: [40_000, 40_000],
  first_days: 180,
  first_year_has_both_dates: true,
}

fn first_plans(terms: Terms) -> List<Plan> {
  List.filled_by(8, round => Plan.for_round(terms, round))
}

fn tactics(plans: [Plan]) -> Text { plans.map(plan => plan.tactic.name).join(" ") }

test "a plain issue takes turns with three tactics, and gets no other method" {
  plans = first_plans(Terms { ..plain, existing: [0, 0], carried: [false, false] })
  expect tactics(plans)
    == "balanced payment_first years_first balanced payment_first years_first "
      + "balanced payment_first"
  expect not plans.any(plan => plan.checks_first_year or plan.uses_ceilings or plan.sweeps)
}

test "existing debt or carried interest brings ceilings and a fourth tactic, after three rounds" {
  plans = first_plans(
    each(Terms { ..plain, existing: [0, 1] }, Terms { ..plain, carried: [false, true] })
  )
  expect tactics(plans)
    == "balanced payment_first years_first last_year_first balanced payment_first years_first "
      + "last_year_first"
  for round, plan in plans { expect plan.uses_ceilings == (round >= 3) }
}

test "only existing debt brings the sweep" {
  expect first_plans(Terms { ..plain, existing: [0, 1] }).all(plan => plan.sweeps)
  expect not first_plans(Terms { ..plain, carried: [false, true] }).any(plan => plan.sweeps)
}

test "a first year is checked in every round if it pays over 360 days of interest" {
  terms = each(Terms { ..plain, first_days: 181 }, Terms { ..plain, carried: [true] })
  expect first_plans(terms).all(plan => plan.checks_first_year)
}
