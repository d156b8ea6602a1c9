// Which split is printed when several tie, and whether its gap is confirmed.
import server/scenarios { run_command, write_file }
import ../main { around_old, dates, expected_output, with_tool }
import ../model_report

fn owes(first_year: Int, last_year: Int, amount: Str) -> Text {
  List.filled_by(last_year - first_year + 1, at => "{first_year + at} {amount}\n").join("")
}

// Returns the gap's line, for thirty years of rising rates, in a thirtieth of the default steps.
fn confirmed_gap(issue: Str, first_rate: Int, rise: Int) -> Text {
  rates = List.filled_by(30, year => model_report.percent(first_rate + rise * year)).join(" ")
  outcome = run_command("{issue} --existing owed --max-steps 10 {rates}")
  expect outcome.exit_code == 0
  line = outcome.stdout.lines().first_where(line => line.starts_with("Gap")) else panic("no gap")
  line.words().list().join(" ")
}

test "no year is left without a maturity when a split that ties has one in each" with scenarios {
  with_tool(() => {
    long = "--issue-date 2027-06-01 --first-interest 2028-03-01 --first-principal 2028-09-01"
    outcome = run_command("--amount 750,000 {long}{" 5".repeat(30)}")
    expect outcome.exit_code == 0
    expect outcome.stdout.contains(" 5,125.00  no other split has a smaller one\n")
    expect not outcome.stdout.contains("no bonds mature")
  })
}

test "of the splits that tie, one with bonds in every year is printed" with scenarios {
  with_tool(() => {
    long = "--issue-date 2027-09-01 --first-interest 2029-03-01 --first-principal 2029-09-01"
    expect run_command("--amount 60,000 {long} 8 8 8 8 8 8 8") == expected_output("full_by_a_tie")
  })
}

// Many splits tie here, so a change in the order of the search is likely to print another.
test "an issue that takes several rounds to settle always gets the same split" with scenarios {
  february = "--issue-date 2027-08-01 --first-interest 2028-02-01 --first-principal 2028-02-01"
  rates = List.filled_by(30, year => model_report.percent(40_000 + 800 * year)).join(" ")
  with_tool(() => {
    write_file("existing.txt", owes(2028, 2029, "75,000") + owes(2028, 2043, "78,000"))
    expect run_command("--amount 1,800,000 {february} {around_old} {rates}")
      == expected_output("small_around_two_debts")
  })
}

test "a search that's cut short says so" with scenarios {
  with_tool(() => {
    outcome = run_command("--amount 1,000,000 {dates} --max-steps 0 3 3.1 3.25 3.4 3.5")
    expect outcome.exit_code == 3
    expect outcome.stdout.contains("NOT CONFIRMED: the smallest may be as low as 0.00\n")
    expect outcome.stderr
      == "sizer: a more even split may exist; raise --max-steps to search longer\n"
  })
}

// The three issues in this test and the next need over 300 million steps without the ceilings.
test "an issue is confirmed when a year has both older debt and carried interest" with scenarios {
  june = "--first-interest 2029-06-30 --first-principal 2029-06-30 --fiscal-year-end 12"
  with_tool(() => {
    write_file("owed", owes(2029, 2035, "1,900,000"))
    larger = "--amount 100,000,000 --issue-date 2029-03-01 {june} --skip-weekends"
    expect confirmed_gap(larger, 40_000, 700) == "Gap 2,261,629.00 no other split has a smaller one"

    write_file("owed", owes(2029, 2035, "3,111,000"))
    steeper = "--amount 85,110,000 --issue-date 2029-04-23 {june} --skip-weekends"
    expect confirmed_gap(steeper, 30_000, 1250)
      == "Gap 3,412,174.99 no other split has a smaller one"
  })
}

test "a small issue is confirmed when two years with no maturity set its gap" with scenarios {
  february = "--issue-date 2027-08-01 --first-interest 2028-02-01 --first-principal 2028-02-01"
  with_tool(() => {
    write_file("owed", owes(2028, 2029, "75,000") + owes(2028, 2043, "78,000"))
    expect confirmed_gap("--amount 1,800,000 {february} --fiscal-year-end 6", 40_000, 800)
      == "Gap 75,000.00 no other split has a smaller one"
  })
}
