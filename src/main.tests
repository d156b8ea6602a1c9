// These tests run the real main on a simulated machine. This file has what they share, and then the
// tests of a schedule's dates and notes. Each other topic has a file in src/command.
import server/scenarios { CommandResult, run_command, write_file }
import ./model_report
import ./samples { Issue }

pub const dates = "--issue-date 2027-03-15 --first-interest 2027-12-01 --first-principal 2028-06-01"
pub const autumn = "--issue-date 2027-03-15 --first-interest 2027-09-01"

pub const august =
  "--issue-date 2027-06-15 --first-interest 2028-02-01 --first-principal 2029-08-01"

pub const new_year_issue =
  "--issue-date 2029-01-01 --first-interest 2029-06-30 --first-principal 2029-12-31"

pub const around_old = "--fiscal-year-end 6 --existing existing.txt"
const expected_files = embed "../test/expected/"

pub fn with_tool(scene: fn()) { scenarios.run(main, autostart: false, scene) }

fn arguments(issue: Issue) -> Text {
  "--amount {issue.bonds * 5000} --issue-date {issue.issue_date} "
    + "--first-interest {issue.first_interest} --first-principal {issue.first_principal} "
    + (issue.fiscal_year_end.map(month => "--fiscal-year-end {month} ") else "")
    + (if issue.skips_weekends { "--skip-weekends " } else { "" })
    + issue.rates.map(rate => model_report.percent(rate)).join(" ")
}

pub fn run_issue(issue: Issue, options: Str = "") -> CommandResult {
  lines = issue.existing else return run_command("{arguments(issue)} {options}")
  write_file(
    "owed",
    lines.map(((year, cents)) => "{year.zero_pad(4)} {model_report.money(cents)}\n").join(""),
  )
  run_command("{arguments(issue)} --existing owed {options}")
}

// Reads the Principal column. Splits can tie, so the model has to be told which one was chosen.
pub fn printed_split(printed: Str, issue: Issue) -> List<Int> {
  split = printed.lines().filter(line => line.contains("%")).map(line => {
    digits = line.words().list()[2].replace(",", "").replace(".", "")
    (digits.to_int() else panic("not an amount")) / 5_000_00
  })

  expect split.size == issue.rates.size
  expect split.sum() == issue.bonds and split.all(bonds => bonds >= 0)
  split
}

// A run that succeeds, and prints just what's in test/expected/NAME.out.
pub fn expected_output(name: Str) -> CommandResult {
  file = expected_files.first_where(file => file.0 == "{name}.out") else panic("no such file")
  CommandResult { stdout: file.1.utf8_lossy() }
}

pub fn unconfirmed(schedule: Str) -> CommandResult {
  CommandResult {
    exit_code: 3,
    stdout: schedule,
    stderr: "sizer: a more even split may exist; raise --max-steps to search longer\n",
  }
}

pub fn refusal(message: Str) -> CommandResult {
  CommandResult { exit_code: 2, stderr: "sizer: {message} (see --help)\n" }
}

pub fn maturity_refusal(scheduled: Str) -> CommandResult {
  refusal(
    "--skip-weekends would move the maturity on {scheduled} into the next fiscal year; leave the "
      + "option off, or have bonds mature at least two days before the year's last day"
  )
}

test "the README's example" with scenarios {
  with_tool(() => {
    expect run_command("--amount 1,000,000 {dates} 3 3.1 3.25 3.4 3.5") == expected_output("school")
  })
}

test "an amount may have a dollar sign and cents, and a rate four decimal places" with scenarios {
  with_tool(() => {
    june = "--issue-date 2027-03-31 --first-interest 2027-06-30 --first-principal 2027-06-30"
    expect run_command("--amount $300,000.00 {june} 4.0625% 4.125% 4.25")
      == expected_output("signs_and_four_places")
  })
}

test "a short first period that ends with the first maturity" with scenarios {
  with_tool(() => {
    short = "--issue-date 2027-03-01 --first-interest 2027-06-01 --first-principal 2027-06-01"
    printed = run_command("--amount 100000 {short} 4% 5%").stdout
    expect printed.contains("First interest period: 90 days (30/360), to 2027-06-01\n")
    expect printed.contains("2027-06-01   4.000%   50,000.00  1,125.00   51,125.00\n")
    expect printed.contains("2028-06-01   5.000%   50,000.00  2,500.00   52,500.00\n")
  })
}

test "payments on the 30th take the last day of February" with scenarios {
  with_tool(() => {
    leap = "--issue-date 2027-02-28 --first-interest 2027-08-30 --first-principal 2028-02-29"
    expect run_command("--amount 10,000 {leap} 0 0") == expected_output("short_february")
  })
}

test "fiscal years that end on February's last day" with scenarios {
  with_tool(() => {
    leap = "--issue-date 2027-01-20 --first-interest 2028-02-29 --first-principal 2028-02-29"
    expect run_command("--amount 600,000 {leap} --fiscal-year-end 2 4 4.125 4.25 4.5")
      == expected_output("fiscal_years_end_in_february")
  })
}

test "fiscal years that hold the interest after their maturity" with scenarios {
  with_tool(() => {
    january = "--issue-date 2027-04-10 --first-interest 2028-01-15 --first-principal 2028-01-15"
    expect run_command("--amount 750,000 {january} --fiscal-year-end 12 5 5 4 4.25")
      == expected_output("interest_after_maturity")
  })
}

test "an interest-only year is listed, but not leveled" with scenarios {
  with_tool(() => {
    later = "{autumn} --first-principal 2028-09-01"
    expect run_command("--amount 1,000,000 {later} --fiscal-year-end 6 3 3.1 3.25 3.4 3.5")
      == expected_output("interest_only_year")
  })
}

test "a year with no maturity is pointed out" with scenarios {
  with_tool(() => {
    printed = run_command("--amount 10000 {dates} 4 4 4").stdout
    expect printed.contains("Note: no bonds mature in 1 year.\n")
  })
}

test "all six notes come in their order, even if the gap isn't confirmed" with scenarios {
  ends = "--issue-date 2028-06-30 --first-interest 2028-12-31 --first-principal 2029-12-31"
  command = "--amount 300,000 {ends} {around_old} --skip-weekends --max-steps 0 4 4.25 4.5"
  with_tool(() => {
    write_file("existing.txt", "\u{feff}2029 400,000\r\n2031 300,000.00\r\n2045 1,000\r\n")
    expect run_command(command) == unconfirmed(expected_output("all_six_notes").stdout)
  })
}
