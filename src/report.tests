import ./helpers { no_debts, timetable_of }
import ./model
import ./model_report
import ./samples
import ./search

// The command counts steps in millions, which is too coarse to stop a small search partway.
test "wherever the search stops, the report is the model's and its floor is true" {
  issue = samples.erratic(each(0..5), 20, 4)
  dates = Calendar(
    timetable_of("{issue.issue_date}", "{issue.first_interest}", "{issue.first_principal}", 4)
  )
  terms = dates.terms(issue.bonds, issue.rates, no_debts)
  smallest_gap = model.smallest_gap(model.terms_of(issue))
  var stopped_partway = false
  for steps in 0..400 by 4 {
    answer = search.level(terms, steps)
    years = schedule.lay_out(dates, terms, answer.split, no_debts)
    is_tie_open = answer.split.has(0) and answer.full_floor <= smallest_gap
    expect text(dates, years, Evenness(years, terms, answer), shows_existing: false, left_out: [])
      == model_report.text(issue, answer.split, answer.floor, is_tie_open)
    expect not model.can_fill_every_year(model.terms_of(issue), answer.full_floor - 1)
    expect answer.floor <= smallest_gap
    if 0 < answer.floor < smallest_gap { stopped_partway = true }
  }

  expect stopped_partway
}

// At 8%, 12 bonds can be in every year with no wider a gap. At 9% they can't.
test "a search that stops before it has tried to fill an empty year says so" {
  (rate, ends_full) = each((80_000, true), (90_000, false))
  dates = Calendar(timetable_of("2027-09-01", "2029-03-01", "2029-09-01", 7))
  terms = dates.terms(12, List.filled(7, rate), no_debts)
  var remarks = List<Text>(), is_full = false
  for steps in 0..3000 by 7 {
    answer = search.level(terms, steps)
    years = schedule.lay_out(dates, terms, answer.split, no_debts)
    printed =
      text(dates, years, Evenness(years, terms, answer), shows_existing: false, left_out: [])
    gap_line = printed.lines().first_where(line => line.starts_with("Gap")) else panic("no gap")
    remarks.push(gap_line.words().list()[2..].join(" "))
    is_full = not answer.split.has(0)
  }

  remarks.dedup()
  expect remarks.last_items(2) == [
    "NOT CONFIRMED: a split with bonds in every year may tie it",
    "no other split has a smaller one",
  ]
  expect is_full == ends_full
}
