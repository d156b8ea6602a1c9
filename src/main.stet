// Reads the terms of a bond issue from the command line, and prints its level schedule.
import cli
import io
import time { Date, Month }
import ./calendar { Calendar }
import ./debt
import ./evenness { Evenness }
import ./existing { BadLine, Debts }
import ./figures { Amount, InterestRate }
import ./refusals
import ./report
import ./rules
import ./schedule
import ./search
import ./timetable { Timetable }

// Divides a bond issue into yearly maturities, in $5,000 steps, so that the annual payments are as
// even as possible.
data Options {
  amount: Amount,         // how much to borrow, a multiple of $5,000
  issue_date: Date,       // when interest starts, as 2027-03-15
  first_interest: Date,   // the first interest payment; the rest follow every six months
  first_principal: Date,  // the first maturity, on that date or six months later; the rest yearly
  // level by fiscal years that end with this month; the first maturity may then be on any interest
  // date up to ten years after the first
  fiscal_year_end: Month?,
  existing: cli.File?,        // debt to level around, with lines such as "2029 61,250.50"
  skip_weekends: Bool,        // make a Saturday's or a Sunday's payment on the Monday after
  max_steps: Millions = 300,  // when to stop searching, in millions of steps
  rates: YearlyRates,         // each year's rate in percent, as 3.125, from the first maturity on
} where existing is none or fiscal_year_end is not none, "--existing needs --fiscal-year-end"

type Millions = Int where 0 <= it <= 1_000_000_000

type YearlyRates = List<InterestRate>
  where 1 <= it.size <= debt.max_years, "needs one rate for each year, for 1 to 100 years"

Options is cli.Cli {
  amount as "--amount DOLLARS",
  issue_date as "--issue-date DATE",
  first_interest as "--first-interest DATE",
  first_principal as "--first-principal DATE",
  fiscal_year_end as "--fiscal-year-end MONTH",
  existing as "--existing FILE",
  skip_weekends as "--skip-weekends",
  max_steps as "--max-steps MILLIONS",
  rates as "RATE"
}

fn Options.timetable(self) -> Timetable {
  Timetable {
    issue_date: @issue_date,
    first_interest: @first_interest,
    first_principal: @first_principal,
    maturities: @rates.size,
    fiscal_year_end: @fiscal_year_end,
    skips_weekends: @skip_weekends,
  }
}

// Whether these are the dates, the amount and the rates that the user gave.
spec fn Options.asks_for(self, dates: Calendar, terms: debt.Terms) -> Bool {
  dates.given.issue_date == @issue_date
    and dates.given.first_interest == @first_interest
    and dates.given.first_principal == @first_principal
    and dates.given.fiscal_year_end == @fiscal_year_end
    and dates.given.skips_weekends == @skip_weekends
    and terms.bonds == @amount.bonds
    and terms.rates.size == @rates.size
    and every year, rate in @rates { terms.rates[year] == rate.millionths }
}

// The report is given the payments of a split of the user's issue, their gap, a true verdict, and
// the years of any existing debt that those don't show.
claim before report.text(dates, years, evenness, shows_existing, left_out) {
  any cli.read<Options>(_, _, _, _, _) returned options {
    any read_debts(_) returned debts {
      any search.level(terms, _) returned answer {
        options.asks_for(dates, terms)
          and dates.fits(terms, debts)
          and shows_existing == (options.existing is not none)
          and rules.is_split(terms, answer.split)
          and schedule.is_schedule_of(years, dates, terms, answer.split, debts)
          and evenness.describes(years[dates.earlier_years..])
          and evenness.is_true_of(terms, answer.split)
          and schedule.names_left_out(left_out, years, debts)
          and (not shows_existing or schedule.hides_no_debt(left_out, years, debts))
      }
    }
  }
}

// That report is what's written.
claim before io.write_stdout(output) { last report.text returned text and output == text.bytes }

fn read_debts(file: Path?) -> Debts {
  path = file else return Debts {}
  existing.parse(io.read(path))
}

fn main() -> u8 {
  // The exit code agrees with the verdict that was printed.
  claim every report.text(_, _, evenness, _, _) returned _ {
    verdict_code = if evenness.verdict is :confirmed { 0 } else { 3 }
    result == if io.write_stdout returned _ { verdict_code } else { 1 }
  }

  options = cli.read<Options>("sizer", reject_repeats: true) catch e { return cli.report(e) }

  // `reject_repeats` only covers the options that take a value.
  if Env.args().count(arg => arg == "--skip-weekends") > 1 {
    return cli.report(cli.invalid("sizer", "--skip-weekends was given twice"))
  }

  dates = Calendar(options.timetable()) catch e {
    return match e {
      refusals.Problem(problem) => cli.report(cli.invalid("sizer", problem.message))
      refusals.MaturityMovesOut(maturity) => cli.report(cli.invalid("sizer", maturity.message()))
    }
  }

  debts = read_debts(options.existing?.path()) catch e {
    return match e {
      BadLine(bad) => io.report(2, "sizer: --existing: line {bad.number}: {bad.problem.message}")
      io.Error(reason) => io.report(2, "sizer: --existing: {reason}")
    }
  }

  terms = dates.terms(options.amount.bonds, options.rates.map(rate => rate.millionths), debts)
  answer = search.level(terms, options.max_steps * 1_000_000)
  years = schedule.lay_out(dates, terms, answer.split, debts)
  evenness = Evenness(years[dates.earlier_years..], terms, answer)
  printed = report.text(
    dates,
    years,
    evenness,
    shows_existing: options.existing is not none,
    left_out: schedule.left_out(years, debts),
  )
  io.write_stdout(printed) catch e {
    return io.report(1, "sizer: the schedule is incomplete: {e}")
  }

  match evenness.verdict {
    :confirmed => 0
    :unconfirmed(_) =>
      io.report(3, "sizer: a more even split may exist; raise --max-steps to search longer")
    :unsettled_tie =>
      io.report(3, "sizer: an empty year may be needless; raise --max-steps to search longer")
  }
}
