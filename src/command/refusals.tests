// Commands that are refused, with exit code 2 and no schedule.
import server/scenarios { CommandResult, run_command, write_file }
import ../main { around_old, autumn, dates, maturity_refusal, refusal, with_tool }

test "mistakes are refused with the option's name" with scenarios {
  with_tool(() => {
    expect run_command("{dates} 4") == refusal("--amount is needed")
    expect run_command("--amount 5000 --amount 10000 {dates} 4")
      == refusal("--amount was given twice")
    expect run_command("--amount 12000 {dates} 4") == refusal(
      "--amount must be a multiple of $5,000, from $5,000 to $100 billion, written as 1,250,000"
    )
    expect run_command("--amount 5000 {dates} 4 -1")
      == refusal("RATE must be a percentage from 0 to 100, with at most four decimal places")
    expect run_command("--amount 5000 {dates}{" 4".repeat(each(0, 101))}")
      == refusal("RATE: needs one rate for each year, for 1 to 100 years")
    expect run_command("--amount 5000 {dates.replace("2028-06", "2028-07")} 4")
      == refusal("--first-principal has to be on --first-interest, or six months after it")
  })
}

// A shell turns an unquoted $10,500,000 into this, because it takes $1 for a variable.
test "an amount that has lost its first digit is refused" with scenarios {
  with_tool(() => {
    outcome = run_command("--amount 0,500,000 {dates} 4")
    expect outcome.exit_code == 2 and outcome.stdout == ""
    expect outcome.stderr.contains("--amount")
  })
}

test "a fiscal year ends in a month from 1 to 12" with scenarios {
  with_tool(() => {
    outcome = run_command("--amount 5000 {dates} --fiscal-year-end {each("0", "13", "June")} 4")
    expect outcome.exit_code == 2 and outcome.stdout == ""
    expect outcome.stderr.contains("--fiscal-year-end")
  })
}

test "principal can be put off only with fiscal years, and only for ten years" with scenarios {
  with_tool(() => {
    expect run_command("--amount 1,000,000 {autumn} --first-principal 2028-09-01 3 3.1")
      == refusal("--first-principal has to be on --first-interest, or six months after it")
    too_late = "{autumn} --first-principal 2038-03-01"
    expect run_command("--amount 1,000,000 {too_late} --fiscal-year-end 6 3 3.1")
      == refusal("--first-principal has to be an interest date within ten years of the first")
  })
}

test "existing debt is refused without fiscal years, or if it can't be read" with scenarios {
  with_tool(() => {
    issue = "--amount 1,000,000 {autumn} --first-principal 2028-03-01 3 3.1"
    expect run_command("{issue} {around_old}") == CommandResult {
      exit_code: 2,
      stderr: "sizer: --existing: \"existing.txt\": no such file or folder\n",
    }

    write_file("existing.txt", "2029 205,500\n")
    expect run_command("{issue} --existing existing.txt")
      == refusal("--existing needs --fiscal-year-end")

    write_file("existing.txt", "2029 205,500\n\n2030 20,10.00\n")
    expect run_command("{issue} {around_old}") == CommandResult {
      exit_code: 2,
      stderr: "sizer: --existing: line 3: "
        + "the amount has to be from 0 to $100 billion, written as 61,250.50 or 61250\n",
    }
  })
}

test "--skip-weekends takes no value, and is given once" with scenarios {
  with_tool(() => {
    expect run_command("--amount 5000 {dates} --skip-weekends=yes 4")
      == refusal("--skip-weekends doesn't take a value")
    expect run_command("--amount 5000 {dates} --skip-weekends --skip-weekends 4")
      == refusal("--skip-weekends was given twice")
  })
}

test "the dates that are given are the scheduled ones" with scenarios {
  with_tool(() => {
    monday = "--issue-date 2029-06-12 --first-interest 2029-12-01 --first-principal 2030-06-03"
    expect run_command("--amount 150,000 {monday} --skip-weekends 4 4")
      == refusal("--first-principal has to be on --first-interest, or six months after it")
  })
}

// June 30 is a Saturday in 2029, and a Sunday in 2030.
test "a refusal names the first maturity that would leave its year, and two ways out"
    with scenarios {
  issue = "--amount 1,000,000 --issue-date 2027-03-15 --fiscal-year-end 6 4 4 4 4 4"
  last_day = "--first-interest 2027-12-31 --first-principal 2028-06-30"
  earlier = "--first-interest 2027-12-28 --first-principal 2028-06-28"
  with_tool(() => {
    expect run_command("{issue} {last_day} --skip-weekends") == maturity_refusal("2029-06-30")
    expect run_command("{issue} {last_day}").exit_code == 0
    expect run_command("{issue} {earlier} --skip-weekends").exit_code == 0
  })
}
