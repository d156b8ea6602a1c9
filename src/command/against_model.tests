// Drawn issues, whose whole output is compared with the models'.
import server/scenarios { CommandResult }
import ../debt
import ../main { maturity_refusal, printed_split, run_issue, unconfirmed, with_tool }
import ../model
import ../model_report
import ../samples { Issue }

// Each model test is run by bond years, by fiscal years, and around existing debt.
type Budget = bond_years | fiscal_years | existing_debt

fn Budget.for_issue(self, issue: Issue, seed: Int) -> Issue {
  match self {
    :bond_years => issue
    :fiscal_years => samples.budgeted(issue, seed)
    :existing_debt => samples.with_older_issues(issue, seed)
  }
}

// Runs an issue, checks all that it prints against the model, and returns its gap. That has to be
// confirmed, unless `searches` is false, and then it mustn't be.
fn checked_gap(issue: Issue, searches: Bool = true) -> Int {
  outcome = run_issue(issue, if searches { "" } else { "--max-steps 0" })
  split = printed_split(outcome.stdout, issue)
  gap = model.gap(model.terms_of(issue), split)
  expect outcome
    == if searches {
      CommandResult { stdout: model_report.text(issue, split, floor: gap) }
    } else {
      unconfirmed(model_report.text(issue, split, floor: 0))
    }

  gap
}

// Checks the whole answer, and that no split is more even. Returns false if it's rightly refused.
fn matches_model(issue: Issue) -> Bool {
  if model.first_maturity_moved_out(issue) is some(scheduled) {
    expect run_issue(issue) == maturity_refusal("{scheduled}")
    return false
  }

  expect checked_gap(issue) == model.smallest_gap(model.terms_of(issue))
  true
}

test "a small issue prints the model's whole schedule, with the smallest gap" with scenarios {
  (years, most_bonds) = each((1, debt.max_bonds), (2, 1000), (3, 50), (6, 8))
  budget = each(Budget.all)
  with_tool(
    () => for seed in 0..20 {
      expect matches_model(budget.for_issue(samples.erratic(seed, most_bonds, years), seed))
    }
  )
}

test "an ordinary issue is confirmed, and prints the model's whole schedule" with scenarios {
  budget = each(Budget.all)
  with_tool(() => {
    for seed in 0..60 {
      _ = checked_gap(budget.for_issue(samples.ordinary(seed), seed))
    }
  })
}

test "with no search, it prints the model's whole schedule and the warning" with scenarios {
  years = each(2, 30, debt.max_years)
  budget = each(Budget.all)
  with_tool(
    () => for seed in 0..5 {
      issue = budget.for_issue(samples.erratic(seed, debt.max_bonds, years), seed)
      _ = checked_gap(issue, searches: false)
    }
  )
}

test "with weekends skipped, a small issue prints the model's whole schedule" with scenarios {
  (years, most_bonds) = each((1, debt.max_bonds), (3, 50), (6, 8))
  budget = each(Budget.all)
  with_tool(
    () => for seed in 0..20 {
      issue = budget.for_issue(samples.erratic(seed, most_bonds, years), seed)
      _ = matches_model(Issue { ..issue, skips_weekends: true })
      expect matches_model(samples.carrying(issue))
    }
  )
}

test "an issue that matures as its fiscal year ends is refused just if a maturity moves out"
    with scenarios {
  with_tool(() => {
    printed = List.filled_by(100, seed => {
      issue = samples.carrying(samples.budgeted(samples.erratic(seed, 200, 2), seed))
      matches_model(Issue { ..issue, fiscal_year_end: issue.first_principal.month })
    })

    expect printed.has(true) and printed.has(false)
  })
}
