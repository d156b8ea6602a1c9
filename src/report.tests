import ./model
import ./model_report
import ./samples
import ./search

// The command counts steps in millions, which is too coarse to stop a small search partway.
test "wherever the search stops, the report is the model's and its floor is true" {
  issue = samples.erratic(each(0..5), 20, 4)
  dates = Calendar(issue.issue_date, issue.first_interest, issue.first_principal, 4)
  terms = dates.terms(issue.bonds, issue.rates)
  smallest_gap = model.smallest_gap(model.terms_of(issue))
  var stopped_partway = false
  for steps in 0..400 by 4 {
    answer = search.level(terms, steps)
    years = schedule.lay_out(dates, terms, answer.split)
    expect text(dates, years, Evenness(years, terms, answer))
      == model_report.text(issue, answer.split, answer.floor)
    expect answer.floor <= smallest_gap
    if 0 < answer.floor < smallest_gap { stopped_partway = true }
  }

  expect stopped_partway
}
