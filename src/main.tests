// These tests run the real main on a simulated machine.
import random
import server/scenarios { CommandResult, run_command, write_file }
import ./model_report
import ./samples { Issue }

pub const dates = "--issue-date 2027-03-15 --first-interest 2027-12-01 --first-principal 2028-06-01"
pub const autumn = "--issue-date 2027-03-15 --first-interest 2027-09-01"
const expected_files = embed "../test/expected/"

pub fn with_tool(scene: fn()) { scenarios.run(main, autostart: false, scene) }

// A run that succeeds, and prints just what's in test/expected/NAME.out.
fn expected_output(name: Str) -> CommandResult {
  file = expected_files.first_where(file => file.0 == "{name}.out") else panic("no such file")
  CommandResult { stdout: file.1.utf8_lossy() }
}

pub fn unconfirmed(schedule: Str) -> CommandResult {
  CommandResult {
    exit_code: 3,
    stdout: schedule,
    stderr: "sizer: a more even split may exist; raise --max-steps to search longer\n",
  }
}

pub fn refusal(message: Str) -> CommandResult {
  CommandResult { exit_code: 2, stderr: "sizer: {message} (see --help)\n" }
}

test "the README's example" with scenarios {
  with_tool(() => {
    expect run_command("--amount 1,000,000 {dates} 3 3.1 3.25 3.4 3.5") == expected_output("school")
  })
}

test "a short first period that ends with the first maturity" with scenarios {
  with_tool(() => {
    short = "--issue-date 2027-03-01 --first-interest 2027-06-01 --first-principal 2027-06-01"
    printed = run_command("--amount 100000 {short} 4% 5%").stdout
    expect printed.contains("First interest period: 90 days (30/360), to 2027-06-01\n")
    expect printed.contains("2027-06-01   4.000%   50,000.00  1,125.00   51,125.00\n")
    expect printed.contains("2028-06-01   5.000%   50,000.00  2,500.00   52,500.00\n")
  })
}

test "a year with no maturity is pointed out" with scenarios {
  with_tool(() => {
    printed = run_command("--amount 10000 {dates} 4 4 4").stdout
    expect printed.contains("Note: no bonds mature in 1 year.\n")
  })
}

test "no year is left without a maturity when a split that ties has one in each" with scenarios {
  with_tool(() => {
    long = "--issue-date 2027-06-01 --first-interest 2028-03-01 --first-principal 2028-09-01"
    outcome = run_command("--amount 750,000 {long}{" 5".repeat(30)}")
    expect outcome.exit_code == 0
    expect outcome.stdout.contains(" 5,125.00  no other split has a smaller one\n")
    expect not outcome.stdout.contains("no bonds mature")
  })
}

test "a search that's cut short says so" with scenarios {
  with_tool(() => {
    outcome = run_command("--amount 1,000,000 {dates} --max-steps 0 3 3.1 3.25 3.4 3.5")
    expect outcome.exit_code == 3
    expect outcome.stdout.contains("NOT CONFIRMED: the smallest may be as low as 0.00\n")
    expect outcome.stderr
      == "sizer: a more even split may exist; raise --max-steps to search longer\n"
  })
}

fn arguments(issue: Issue) -> Text {
  "--amount {issue.bonds * 5000} --issue-date {issue.issue_date} "
    + "--first-interest {issue.first_interest} --first-principal {issue.first_principal} "
    + (issue.fiscal_year_end.map(month => "--fiscal-year-end {month} ") else "")
    + (if issue.skips_weekends { "--skip-weekends " } else { "" })
    + issue.rates.map(rate => model_report.percent(rate)).join(" ")
}

pub fn run_issue(issue: Issue, options: Str = "") -> CommandResult {
  lines = issue.existing else return run_command("{arguments(issue)} {options}")
  write_file(
    "owed",
    lines.map(((year, cents)) => "{year.zero_pad(4)} {model_report.money(cents)}\n").join(""),
  )
  run_command("{arguments(issue)} --existing owed {options}")
}

// Reads the Principal column. Splits can tie, so the model has to be told which one was chosen.
pub fn printed_split(printed: Str, issue: Issue) -> List<Int> {
  split = printed.lines().filter(line => line.contains("%")).map(line => {
    digits = line.words().list()[2].replace(",", "").replace(".", "")
    (digits.to_int() else panic("not an amount")) / 5_000_00
  })

  expect split.size == issue.rates.size
  expect split.sum() == issue.bonds and split.all(bonds => bonds >= 0)
  split
}

test "fiscal years that end on February's last day" with scenarios {
  with_tool(() => {
    leap = "--issue-date 2027-01-20 --first-interest 2028-02-29 --first-principal 2028-02-29"
    expect run_command("--amount 600,000 {leap} --fiscal-year-end 2 4 4.125 4.25 4.5")
      == expected_output("fiscal_years_end_in_february")
  })
}

test "fiscal years that hold the interest after their maturity" with scenarios {
  with_tool(() => {
    january = "--issue-date 2027-04-10 --first-interest 2028-01-15 --first-principal 2028-01-15"
    expect run_command("--amount 750,000 {january} --fiscal-year-end 12 5 5 4 4.25")
      == expected_output("interest_after_maturity")
  })
}

test "an interest-only year is listed, but not leveled" with scenarios {
  with_tool(() => {
    later = "{autumn} --first-principal 2028-09-01"
    expect run_command("--amount 1,000,000 {later} --fiscal-year-end 6 3 3.1 3.25 3.4 3.5")
      == expected_output("interest_only_year")
  })
}

pub const around_old = "--fiscal-year-end 6 --existing existing.txt"

test "new bonds are fitted around old ones" with scenarios {
  with_tool(() => {
    write_file(
      "existing.txt",
      "2026 300,000\n2028 210,000\n2029 205,500\n2030 201,000\n\n"
        + "2029 61,250.50\n2030   59000\n2031\t56,750.25\n2040 10,000.00\n",
    )
    may = "--issue-date 2027-05-12 --first-interest 2027-11-01 --first-principal 2029-05-01"
    expect run_command("--amount 2,000,000 {may} {around_old} 3.2 3.3 3.45 3.6 3.75")
      == expected_output("around_old_bonds")
  })
}

const august = "--issue-date 2027-06-15 --first-interest 2028-02-01 --first-principal 2029-08-01"

test "all three notes come in their order" with scenarios {
  with_tool(() => {
    write_file("existing.txt", "2028 260,000\n2029 150,000\n2030 190,000\n2031 40,000\n")
    expect run_command("--amount 500,000 {august} {around_old} 4 4 4.2 4.4")
      == expected_output("costly_earlier_year")
  })
}

test "an earlier year is noted if it costs a cent more, and not if it ties" with scenarios {
  with_tool(() => {
    write_file("existing.txt", "2028 5,000.00\n2029 5,000.01\n")
    printed = run_command("--amount 5,000 {august} {around_old} 0").stdout
    expect printed.lines().filter(line => line.contains("costs more"))
      == ["Note: the year ending 2029-06-30 costs more than any leveled year."]
  })
}

test "an empty file of existing debt still adds its columns" with scenarios {
  with_tool(() => {
    write_file("existing.txt", "")
    printed = run_command("--amount 5,000 {august} {around_old} 0").stdout
    expect printed.contains(
      "Year ending    Rate  Principal  Interest     Total  Existing  Combined\n"
    )
    expect printed.contains(
      "Total                 5,000.00      0.00  5,000.00      0.00  5,000.00\n"
    )
  })
}

test "a year is named for the day on which its maturity is paid" with scenarios {
  with_tool(() => {
    expect run_command("--amount 1,000,000 {dates} --skip-weekends 3 3.1 3.25 3.4 3.5")
      == expected_output("school_weekends_skipped")
  })
}

test "fiscal years keep their names, and the note on weekends comes last" with scenarios {
  with_tool(() => {
    write_file(
      "existing.txt",
      "2028 260,000.00\n2029 150,000.00\n2030 190,000.00\n2031 40,000.00\n",
    )
    expect run_command("--amount 500,000 {august} {around_old} --skip-weekends 4 4 4.2 4.4")
      == expected_output("costly_earlier_year_weekends_skipped")
  })
}

test "a first payment on a Sunday moves only with the option, and costs the same" with scenarios {
  with_tool(() => {
    sunday = "--issue-date 2027-01-10 --first-interest 2027-08-15 --first-principal 2028-02-15"
    expect run_command("--amount 150,000 {sunday} --skip-weekends 4 4.25")
      == expected_output("sunday_moved")
    expect run_command("--amount 150,000 {sunday} 4 4.25") == expected_output("sunday_kept")
  })
}

test "holidays move nothing, and then there's no note" with scenarios {
  with_tool(() => {
    new_year = "--issue-date 2029-09-12 --first-interest 2030-01-01 --first-principal 2030-01-01"
    expect run_command("--amount 225,000 {new_year} --fiscal-year-end 6 --skip-weekends 3.5 3.75")
      == expected_output("holiday_kept")
  })
}

test "a move into the next month doesn't shift a later payment" with scenarios {
  with_tool(() => {
    ends = "--issue-date 2027-05-04 --first-interest 2027-09-30 --first-principal 2028-09-30"
    expect run_command("--amount 400,000 {ends} --fiscal-year-end 6 --skip-weekends 5 5 4")
      == expected_output("month_ends_moved")
  })
}

// Saturday 2029-06-30's interest is paid on July 2. Counted in the year before, it would make the
// totals of this split 65,000 and 55,000, and another would be more even.
test "interest that's paid in the next fiscal year is budgeted and leveled there" with scenarios {
  with_tool(() => {
    ends = "--issue-date 2028-06-30 --first-interest 2028-12-31 --first-principal 2028-12-31"
    printed =
      run_command("--amount 100,000 {ends} --fiscal-year-end 6 --skip-weekends 20 20").stdout
    expect printed.contains("2029-06-30   20.000%   50,000.00  10,000.00   60,000.00\n")
    expect printed.contains("2030-06-30   20.000%   50,000.00  10,000.00   60,000.00\n")
    expect printed.contains("2029-07-02         0.00   5,000.00   5,000.00\n")
  })
}

// Returns the gap's line, for thirty years of rising rates, in a thirtieth of the default steps.
fn confirmed_gap(issue: Str, first_rate: Int, rise: Int) -> Text {
  rates = List.filled_by(30, year => model_report.percent(first_rate + rise * year)).join(" ")
  outcome = run_command("{issue} --existing owed --max-steps 10 {rates}")
  expect outcome.exit_code == 0
  line = outcome.stdout.lines().first_where(line => line.starts_with("Gap")) else panic("no gap")
  line.words().list().join(" ")
}

fn owes(first_year: Int, last_year: Int, amount: Str) -> Text {
  List.filled_by(last_year - first_year + 1, at => "{first_year + at} {amount}\n").join("")
}

// The three issues in this test and the next need over 300 million steps without the ceilings.
test "an issue is confirmed when a year has both older debt and carried interest" with scenarios {
  june = "--first-interest 2029-06-30 --first-principal 2029-06-30 --fiscal-year-end 12"
  with_tool(() => {
    write_file("owed", owes(2029, 2035, "1,900,000"))
    larger = "--amount 100,000,000 --issue-date 2029-03-01 {june} --skip-weekends"
    expect confirmed_gap(larger, 40_000, 700) == "Gap 2,261,629.00 no other split has a smaller one"

    write_file("owed", owes(2029, 2035, "3,111,000"))
    steeper = "--amount 85,110,000 --issue-date 2029-04-23 {june} --skip-weekends"
    expect confirmed_gap(steeper, 30_000, 1250)
      == "Gap 3,412,174.99 no other split has a smaller one"
  })
}

test "a small issue is confirmed when two years with no maturity set its gap" with scenarios {
  february = "--issue-date 2027-08-01 --first-interest 2028-02-01 --first-principal 2028-02-01"
  with_tool(() => {
    write_file("owed", owes(2028, 2029, "75,000") + owes(2028, 2043, "78,000"))
    expect confirmed_gap("--amount 1,800,000 {february} --fiscal-year-end 6", 40_000, 800)
      == "Gap 75,000.00 no other split has a smaller one"
  })
}

test "a mistyped year of existing debt is named as left out" with scenarios {
  with_tool(() => {
    write_file("existing.txt", "2028 260,000\n2029 150,000\n2003 190,000\n2031 40,000\n")
    expect run_command("--amount 500,000 {august} {around_old} 4 4 4.2 4.4")
      == expected_output("mistyped_year_left_out")
  })
}

test "left-out years are named once, in order and in four digits, if they owe" with scenarios {
  february = "--issue-date 2027-06-15 --first-interest 2028-02-01 --first-principal 2029-02-01"
  command = "--amount 300,000 {february} {around_old} 4 4.25"
  with_tool(() => {
    write_file(
      "existing.txt",
      "2031 10,000\n2027 0.01\n2040 0\n2029 30,000\n2031 5,000\n0230 20,000\n",
    )
    expect run_command(command) == expected_output("several_years_left_out")

    write_file("existing.txt", "2027 0.00\n2028 30,000\n2030 20,000\n2031 0\n")
    expect run_command(command) == expected_output("no_year_left_out")
  })
}

const new_year_issue =
  "--issue-date 2029-01-01 --first-interest 2029-06-30 --first-principal 2029-12-31"

test "debt in a year that's listed but not leveled isn't left out" with scenarios {
  with_tool(() => {
    write_file("existing.txt", "2029 900,000\n")
    expect run_command("--amount 500,000 {new_year_issue} {around_old} 4 4")
      == expected_output("first_year_kept")
  })
}

// This reads only the file and what's printed, so it doesn't share the model's idea of the table.
test "every cent of existing debt is in the table, or its year is named as left out"
    with scenarios {
  options = each("", "--max-steps 0")
  with_tool(
    () => for seed in 0..100 {
      var rng = random.new(seed)
      budgeted = samples.budgeted(samples.erratic(seed, 50, 3), seed)
      lines = List.filled_by(rng.below(12), _ => {
        year = if rng.below(4) == 0 { rng.below(10_000) } else { 2025 + rng.below(25) }
        (year, debt.Owed(rng.below(3) * rng.below(100_000_00)))
      })

      issue = Issue {
        ..if seed % 2 == 0 { budgeted } else { samples.carrying(budgeted) },
        existing: lines,
      }

      printed = run_issue(issue, options).stdout.lines()
      note = printed.first_where(line => line.contains("is left out for")) else ""
      shown =
        lines.sum(((year, cents)) => if note.contains(year.zero_pad(4)) { 0 } else { Int(cents) })
      totals = printed.first_where(line => line.starts_with("Total")) else panic("no totals")
      expect totals.words().list()[4] == model_report.money(shown)
    }
  )
}

test "payments that move into the next fiscal year are counted in a note" with scenarios {
  december = "--issue-date 2027-06-30 --first-interest 2027-12-31 --first-principal 2027-12-31"
  options = "{december} --fiscal-year-end 6 --skip-weekends"
  with_tool(() => {
    expect run_command("--amount 1,000,000 {options} 5 5 5 5 5")
      == expected_output("two_payments_carried")
    expect run_command("--amount 600,000 {options} 5 5 5") == expected_output("one_payment_carried")
  })
}

test "a first payment that takes its year out of the table gets both notes" with scenarios {
  with_tool(() => {
    write_file("existing.txt", "2029 900,000\n")
    expect run_command("--amount 500,000 {new_year_issue} {around_old} --skip-weekends 4 4")
      == expected_output("first_year_gone")
  })
}

// Returns the fiscal year of each line in the dated table.
fn fiscal_years_paid(printed: Str, last_month: Month) -> List<Int> {
  table_lines = printed.cut_text("Payment date").1 else panic("no dated table")
  table_lines.lines()[1..].map(line => {
    date = Date.read(line.cut(' ').0) else panic("not a date")
    if date.month > last_month { date.year + 1 } else { date.year }
  })
}

// This compares two runs, so it doesn't share the model's idea of a weekend.
test "--skip-weekends says when it changes a payment's fiscal year, or the bonds" with scenarios {
  options = each("", "--max-steps 0")
  with_tool(
    () => for seed in 0..100 {
      budgeted = samples.budgeted(samples.erratic(seed, 200, 3), seed)
      month = samples.carrying(budgeted).fiscal_year_end else panic("it has fiscal years")
      issue = if seed % 2 == 0 {
        Issue { ..budgeted, fiscal_year_end: month }
      } else {
        samples.carrying(budgeted)
      }

      kept = run_issue(Issue { ..issue, skips_weekends: false }, options).stdout
      moved = run_issue(Issue { ..issue, skips_weekends: true }, options).stdout
      (before, after) = (fiscal_years_paid(kept, month), fiscal_years_paid(moved, month))
      changes = List.filled_by(before.size, at => before[at] != after[at]).count(differs => differs)
      notes = moved.lines().filter(line => line.contains("into the next fiscal year"))
      expect notes.map(note => note.words().list()[3].to_int() else 0)
        == if changes > 0 { [changes] } else { [] }
      expect not kept.contains("into the next fiscal year")
      if changes == 0 {
        expect printed_split(moved, issue) == printed_split(kept, issue)
      }
    }
  )
}

pub fn maturity_refusal(scheduled: Str) -> CommandResult {
  refusal(
    "--skip-weekends would move the maturity on {scheduled} into the next fiscal year; leave the "
      + "option off, or have bonds mature at least two days before the year's last day"
  )
}

test "an amount may have a dollar sign and cents, and a rate four decimal places" with scenarios {
  with_tool(() => {
    june = "--issue-date 2027-03-31 --first-interest 2027-06-30 --first-principal 2027-06-30"
    expect run_command("--amount $300,000.00 {june} 4.0625% 4.125% 4.25")
      == expected_output("signs_and_four_places")
  })
}

test "payments on the 30th take the last day of February" with scenarios {
  with_tool(() => {
    leap = "--issue-date 2027-02-28 --first-interest 2027-08-30 --first-principal 2028-02-29"
    expect run_command("--amount 10,000 {leap} 0 0") == expected_output("short_february")
  })
}

test "of the splits that tie, one with bonds in every year is printed" with scenarios {
  with_tool(() => {
    long = "--issue-date 2027-09-01 --first-interest 2029-03-01 --first-principal 2029-09-01"
    expect run_command("--amount 60,000 {long} 8 8 8 8 8 8 8") == expected_output("full_by_a_tie")
  })
}

test "a carried payment can make three in the first leveled year" with scenarios {
  with_tool(() => {
    ends = "--issue-date 2029-08-15 --first-interest 2029-12-31 --first-principal 2031-06-30"
    expect run_command("--amount 600,000 {ends} --fiscal-year-end 6 --skip-weekends 4 4.25 4.5")
      == expected_output("three_payments_in_first_year")
  })
}

test "all six notes come in their order, even if the gap isn't confirmed" with scenarios {
  ends = "--issue-date 2028-06-30 --first-interest 2028-12-31 --first-principal 2029-12-31"
  command = "--amount 300,000 {ends} {around_old} --skip-weekends --max-steps 0 4 4.25 4.5"
  with_tool(() => {
    write_file("existing.txt", "\u{feff}2029 400,000\r\n2031 300,000.00\r\n2045 1,000\r\n")
    expect run_command(command) == unconfirmed(expected_output("all_six_notes").stdout)
  })
}

// Many splits tie here, so a change in the order of the search is likely to print another.
test "an issue that takes several rounds to settle always gets the same split" with scenarios {
  february = "--issue-date 2027-08-01 --first-interest 2028-02-01 --first-principal 2028-02-01"
  rates = List.filled_by(30, year => model_report.percent(40_000 + 800 * year)).join(" ")
  with_tool(() => {
    write_file("existing.txt", owes(2028, 2029, "75,000") + owes(2028, 2043, "78,000"))
    expect run_command("--amount 1,800,000 {february} {around_old} {rates}")
      == expected_output("small_around_two_debts")
  })
}
