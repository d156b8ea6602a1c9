// Runs with --existing.
import random
import server/scenarios { run_command, write_file }
import ../debt
import ../main { around_old, august, expected_output, new_year_issue, run_issue, with_tool }
import ../model_report
import ../samples { Issue }

test "new bonds are fitted around old ones" with scenarios {
  with_tool(() => {
    write_file(
      "existing.txt",
      "2026 300,000\n2028 210,000\n2029 205,500\n2030 201,000\n\n"
        + "2029 61,250.50\n2030   59000\n2031\t56,750.25\n2040 10,000.00\n",
    )
    may = "--issue-date 2027-05-12 --first-interest 2027-11-01 --first-principal 2029-05-01"
    expect run_command("--amount 2,000,000 {may} {around_old} 3.2 3.3 3.45 3.6 3.75")
      == expected_output("around_old_bonds")
  })
}

test "an empty file of existing debt still adds its columns" with scenarios {
  with_tool(() => {
    write_file("existing.txt", "")
    printed = run_command("--amount 5,000 {august} {around_old} 0").stdout
    expect printed.contains(
      "Year ending    Rate  Principal  Interest     Total  Existing  Combined\n"
    )
    expect printed.contains(
      "Total                 5,000.00      0.00  5,000.00      0.00  5,000.00\n"
    )
  })
}

test "existing debt can make an earlier year the costliest, and leave a year with no bonds"
    with scenarios {
  with_tool(() => {
    write_file("existing.txt", "2028 260,000\n2029 150,000\n2030 190,000\n2031 40,000\n")
    expect run_command("--amount 500,000 {august} {around_old} 4 4 4.2 4.4")
      == expected_output("costly_earlier_year")
  })
}

test "an earlier year is noted if it costs a cent more, and not if it ties" with scenarios {
  with_tool(() => {
    write_file("existing.txt", "2028 5,000.00\n2029 5,000.01\n")
    printed = run_command("--amount 5,000 {august} {around_old} 0").stdout
    expect printed.lines().filter(line => line.contains("costs more"))
      == ["Note: the year ending 2029-06-30 costs more than any leveled year."]
  })
}

test "a mistyped year of existing debt is named as left out" with scenarios {
  with_tool(() => {
    write_file("existing.txt", "2028 260,000\n2029 150,000\n2003 190,000\n2031 40,000\n")
    expect run_command("--amount 500,000 {august} {around_old} 4 4 4.2 4.4")
      == expected_output("mistyped_year_left_out")
  })
}

test "left-out years are named once, in order and in four digits, if they owe" with scenarios {
  february = "--issue-date 2027-06-15 --first-interest 2028-02-01 --first-principal 2029-02-01"
  command = "--amount 300,000 {february} {around_old} 4 4.25"
  with_tool(() => {
    write_file(
      "existing.txt",
      "2031 10,000\n2027 0.01\n2040 0\n2029 30,000\n2031 5,000\n0230 20,000\n",
    )
    expect run_command(command) == expected_output("several_years_left_out")

    write_file("existing.txt", "2027 0.00\n2028 30,000\n2030 20,000\n2031 0\n")
    expect run_command(command) == expected_output("no_year_left_out")
  })
}

test "debt in a year that's listed but not leveled isn't left out" with scenarios {
  with_tool(() => {
    write_file("existing.txt", "2029 900,000\n")
    expect run_command("--amount 500,000 {new_year_issue} {around_old} 4 4")
      == expected_output("first_year_kept")
  })
}

// This reads only the file and what's printed, so it doesn't share the model's idea of the table.
test "every cent of existing debt is in the table, or its year is named as left out"
    with scenarios {
  options = each("", "--max-steps 0")
  with_tool(
    () => for seed in 0..100 {
      var rng = random.new(seed)
      budgeted = samples.budgeted(samples.erratic(seed, 50, 3), seed)
      lines = List.filled_by(rng.below(12), _ => {
        year = if rng.below(4) == 0 { rng.below(10_000) } else { 2025 + rng.below(25) }
        (year, debt.Owed(rng.below(3) * rng.below(100_000_00)))
      })

      issue = Issue {
        ..if seed % 2 == 0 { budgeted } else { samples.carrying(budgeted) },
        existing: lines,
      }

      printed = run_issue(issue, options).stdout.lines()
      note = printed.first_where(line => line.contains("is left out for")) else ""
      shown =
        lines.sum(((year, cents)) => if note.contains(year.zero_pad(4)) { 0 } else { Int(cents) })
      totals = printed.first_where(line => line.starts_with("Total")) else panic("no totals")
      expect totals.words().list()[4] == model_report.money(shown)
    }
  )
}
