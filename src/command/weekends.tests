// Runs with --skip-weekends.
import time { Date, Month }
import server/scenarios { run_command, write_file }
import ../main {
  around_old, august, dates, expected_output, new_year_issue, printed_split, run_issue, with_tool,
}
import ../samples { Issue }

// Returns the fiscal year of each line in the dated table.
fn fiscal_years_paid(printed: Str, last_month: Month) -> List<Int> {
  table_lines = printed.cut_text("Payment date").1 else panic("no dated table")
  table_lines.lines()[1..].map(line => {
    date = Date.read(line.cut(' ').0) else panic("not a date")
    if date.month > last_month { date.year + 1 } else { date.year }
  })
}

test "a first payment on a Sunday moves only with the option, and costs the same" with scenarios {
  with_tool(() => {
    sunday = "--issue-date 2027-01-10 --first-interest 2027-08-15 --first-principal 2028-02-15"
    expect run_command("--amount 150,000 {sunday} --skip-weekends 4 4.25")
      == expected_output("sunday_moved")
    expect run_command("--amount 150,000 {sunday} 4 4.25") == expected_output("sunday_kept")
  })
}

test "holidays move nothing, and then there's no note" with scenarios {
  with_tool(() => {
    new_year = "--issue-date 2029-09-12 --first-interest 2030-01-01 --first-principal 2030-01-01"
    expect run_command("--amount 225,000 {new_year} --fiscal-year-end 6 --skip-weekends 3.5 3.75")
      == expected_output("holiday_kept")
  })
}

test "a move into the next month doesn't shift a later payment" with scenarios {
  with_tool(() => {
    ends = "--issue-date 2027-05-04 --first-interest 2027-09-30 --first-principal 2028-09-30"
    expect run_command("--amount 400,000 {ends} --fiscal-year-end 6 --skip-weekends 5 5 4")
      == expected_output("month_ends_moved")
  })
}

test "a year is named for the day on which its maturity is paid" with scenarios {
  with_tool(() => {
    expect run_command("--amount 1,000,000 {dates} --skip-weekends 3 3.1 3.25 3.4 3.5")
      == expected_output("school_weekends_skipped")
  })
}

test "fiscal years keep their names when their payments move" with scenarios {
  with_tool(() => {
    write_file(
      "existing.txt",
      "2028 260,000.00\n2029 150,000.00\n2030 190,000.00\n2031 40,000.00\n",
    )
    expect run_command("--amount 500,000 {august} {around_old} --skip-weekends 4 4 4.2 4.4")
      == expected_output("costly_earlier_year_weekends_skipped")
  })
}

// Saturday 2029-06-30's interest is paid on July 2. Counted in the year before, it would make the
// totals of this split 65,000 and 55,000, and another would be more even.
test "interest that's paid in the next fiscal year is budgeted and leveled there" with scenarios {
  with_tool(() => {
    ends = "--issue-date 2028-06-30 --first-interest 2028-12-31 --first-principal 2028-12-31"
    printed =
      run_command("--amount 100,000 {ends} --fiscal-year-end 6 --skip-weekends 20 20").stdout
    expect printed.contains("2029-06-30   20.000%   50,000.00  10,000.00   60,000.00\n")
    expect printed.contains("2030-06-30   20.000%   50,000.00  10,000.00   60,000.00\n")
    expect printed.contains("2029-07-02         0.00   5,000.00   5,000.00\n")
  })
}

test "a carried payment can make three in the first leveled year" with scenarios {
  with_tool(() => {
    ends = "--issue-date 2029-08-15 --first-interest 2029-12-31 --first-principal 2031-06-30"
    expect run_command("--amount 600,000 {ends} --fiscal-year-end 6 --skip-weekends 4 4.25 4.5")
      == expected_output("three_payments_in_first_year")
  })
}

test "payments that move into the next fiscal year are counted in a note" with scenarios {
  december = "--issue-date 2027-06-30 --first-interest 2027-12-31 --first-principal 2027-12-31"
  options = "{december} --fiscal-year-end 6 --skip-weekends"
  with_tool(() => {
    expect run_command("--amount 1,000,000 {options} 5 5 5 5 5")
      == expected_output("two_payments_carried")
    expect run_command("--amount 600,000 {options} 5 5 5") == expected_output("one_payment_carried")
  })
}

test "a first payment that takes its year out of the table gets both notes" with scenarios {
  with_tool(() => {
    write_file("existing.txt", "2029 900,000\n")
    expect run_command("--amount 500,000 {new_year_issue} {around_old} --skip-weekends 4 4")
      == expected_output("first_year_gone")
  })
}

// This compares two runs, so it doesn't share the model's idea of a weekend.
test "--skip-weekends says when it changes a payment's fiscal year, or the bonds" with scenarios {
  options = each("", "--max-steps 0")
  with_tool(
    () => for seed in 0..100 {
      budgeted = samples.budgeted(samples.erratic(seed, 200, 3), seed)
      month = samples.carrying(budgeted).fiscal_year_end else panic("it has fiscal years")
      issue = if seed % 2 == 0 {
        Issue { ..budgeted, fiscal_year_end: month }
      } else {
        samples.carrying(budgeted)
      }

      kept = run_issue(Issue { ..issue, skips_weekends: false }, options).stdout
      moved = run_issue(Issue { ..issue, skips_weekends: true }, options).stdout
      (before, after) = (fiscal_years_paid(kept, month), fiscal_years_paid(moved, month))
      changes = List.filled_by(before.size, at => before[at] != after[at]).count(differs => differs)
      notes = moved.lines().filter(line => line.contains("into the next fiscal year"))
      expect notes.map(note => note.words().list()[3].to_int() else 0)
        == if changes > 0 { [changes] } else { [] }
      expect not kept.contains("into the next fiscal year")
      if changes == 0 {
        expect printed_split(moved, issue) == printed_split(kept, issue)
      }
    }
  )
}
