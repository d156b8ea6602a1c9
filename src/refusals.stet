// Why dates that don't fit together are refused.
import time { Date }
import ./day_count { days_30_360, months_between }
import ./debt
import ./rules
import ./timetable { Timetable }

const max_deferral_months = 120

pub table Problem       | message: LogLine {
  interest_before_issue | "--first-interest has to be after --issue-date"
  first_period_too_long | "--first-interest has to be within five years of --issue-date"
  principal_off_cycle   | "--first-principal has to be on --first-interest, or six months after it"
  deferral_off_cycle    | "--first-principal has to be an interest date within ten years of the first"
  past_last_year        | "the last maturity would be after the year 9999"
  past_last_budget      | "the last fiscal year would end after the year 9999"
}

// The first maturity that a weekend would take out of its fiscal year.
pub data MaturityMovesOut { scheduled: Date }

pub fn MaturityMovesOut.message(self) -> LogLine {
  var message: LogLine =
    "--skip-weekends would move the maturity on {@scheduled} into the next fiscal year; "
  message.add(
    "leave the option off, or have bonds mature at least two days before the year's last day"
  )
  message
}

pub spec fn Problem.is_true_of(self, given: Timetable) -> Bool {
  last_year = given.first_principal.year + given.maturities - 1
  closes_next_year = given.fiscal_year_end is some(month) and month < given.first_principal.month
  match self {
    :interest_before_issue => given.first_interest <= given.issue_date
    :first_period_too_long => rules.days_between(given.issue_date, given.first_interest) > 5 * 360
    :principal_off_cycle => not rules.is_on_cycle(given) and given.fiscal_year_end is none
    :deferral_off_cycle => not rules.is_on_cycle(given) and given.fiscal_year_end is not none
    :past_last_year => last_year > 9999
    :past_last_budget => last_year == 9999 and closes_next_year
  }
}

pub spec fn has_a_reason(given: Timetable) -> Bool {
  rules.moves_a_maturity_out(given) or any problem in Problem.all { problem.is_true_of(given) }
}

// Fails with the first reason that applies.
pub fn check(given: Timetable) {
  claim fails == has_a_reason(given)
  claim if fails Problem(problem) { problem.is_true_of(given) }
  claim if fails MaturityMovesOut { scheduled } {
    rules.moves_a_maturity_out(given) and rules.is_first_to_move_out(given, scheduled)
  }

  if given.first_interest <= given.issue_date { fail Problem.interest_before_issue }
  if days_30_360(given.issue_date, given.first_interest) > debt.max_first_days {
    fail Problem.first_period_too_long
  }

  if given.fiscal_year_end is none {
    if not is_on_cycle(given, 6) { fail Problem.principal_off_cycle }
  } else if not is_on_cycle(given, max_deferral_months) {
    fail Problem.deferral_off_cycle
  }

  months_to_end = given.months_to_year_end()
  if given.first_principal.year + given.maturities - 1 > 9999 { fail Problem.past_last_year }
  if given.first_principal.plus_months(12 * (given.maturities - 1) + months_to_end) is none {
    fail Problem.past_last_budget
  }

  // A year whose maturity moved out would have no principal, and the next might have two.
  if given.can_carry() and months_to_end == 0 {
    for year in 0..given.maturities {
      invariant every before in 0..year { not rules.leaves_its_month(given, 12 * before) }

      if given.leaves_its_month(12 * year) {
        fail MaturityMovesOut { scheduled: given.payment_date(2 * year) }
      }
    }
  }
}

fn is_on_cycle(given: Timetable, most_months: Int) -> Bool {
  months = months_between(given.first_interest, given.first_principal)
  0 <= months <= most_months
    and months % 6 == 0
    and given.first_interest.with_day(given.payment_day()) == given.first_interest
    and given.first_principal.with_day(given.payment_day()) == given.first_principal
}
