// Reads the terms of a bond issue from the command line, and prints its level schedule.
import cli
import io
import time { Date }
import ./calendar { Calendar }
import ./debt
import ./figures { Amount, InterestRate }
import ./report
import ./schedule
import ./search

// Divides a bond issue into yearly maturities, in $5,000 steps, so that the annual payments are as
// even as possible.
data Options {
  amount: Amount,         // how much to borrow, a multiple of $5,000
  issue_date: Date,       // when interest starts, as 2027-03-15
  first_interest: Date,   // the first interest payment; the rest follow every six months
  first_principal: Date,  // the first maturity, on that date or six months later; the rest yearly
  rates: YearlyRates,     // each year's rate in percent, as 3.125, from the first maturity on
}

type YearlyRates = List<InterestRate>
  where 1 <= it.size <= debt.max_years, "needs one rate for each year, for 1 to 100 years"

Options is cli.Cli {
  amount as "--amount DOLLARS",
  issue_date as "--issue-date DATE",
  first_interest as "--first-interest DATE",
  first_principal as "--first-principal DATE",
  rates as "RATE"
}

fn main() -> u8 {
  options = cli.read<Options>("sizer", reject_repeats: true) catch e { return cli.report(e) }
  dates = Calendar(
    options.issue_date, options.first_interest, options.first_principal, options.rates.size,
  ) catch problem {
    return cli.report(cli.invalid("sizer", problem.message))
  }

  terms = dates.terms(options.amount.bonds, options.rates.map(rate => rate.millionths))
  years = schedule.lay_out(dates, terms, search.level(terms))
  io.write_stdout(report.text(dates, years)) catch e {
    return io.report(1, "sizer: the schedule is incomplete: {e}")
  }

  0
}
