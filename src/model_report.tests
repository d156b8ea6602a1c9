// A plain model of the whole printed schedule. It calls none of the program's code, and does its
// own formatting.
import ./model
import ./samples { Issue }

fn grouped(number: Int) -> Text {
  if number < 1000 { "{number}" } else { "{grouped(number / 1000)},{(number % 1000).zero_pad(3)}" }
}

fn money(cents: Int) -> Text { "{grouped(cents / 100)}.{(cents % 100).zero_pad(2)}" }

pub fn percent(millionths: Int) -> Text {
  places = millionths % 10_000
  digits = if places % 10 == 0 { (places / 10).zero_pad(3) } else { places.zero_pad(4) }
  "{millionths / 10_000}.{digits}%"
}

fn counted(count: Int, noun: Str) -> Text {
  "{grouped(count)} {noun}{if count == 1 { "" } else { "s" }}"
}

fn amounts(principal: Int, interest: Int) -> Text {
  "{money(principal)}|{money(interest)}|{money(principal + interest)}"
}

// Each line has a bar between its cells. `sides` has an L or an R for each column.
fn columns(sides: Str, lines: [Text]) -> Text {
  rows = lines.map(line => line.split('|').list())
  widths = List.filled_by(sides.size, at => rows.map(row => row[at].size).max() else 0)
  var text = ""
  for row in rows {
    cells = List.filled_by(row.size, at => {
      if sides[at] == 'L' { row[at].pad_end(widths[at]) } else { row[at].pad_start(widths[at]) }
    })

    text.add("{cells.join("  ").trim_end()}\n")
  }

  text
}

fn heading(issue: Issue) -> Text {
  days = counted(model.terms_of(issue).first_days, "day")
  "${money(issue.bonds * 5_000_00)} of serial bonds, issued {issue.issue_date}\n"
    + "First interest period: {days} (30/360), to {issue.first_interest}\n"
}

// `floor` is the gap that the search has shown no split can go below. `is_tie_open` is true if
// a year is empty, and the search hasn't shown that it has to be.
pub fn text(issue: Issue, split: [Int], floor: Int, is_tie_open: Bool = false) -> Text {
  terms = model.terms_of(issue)
  dates = model.payment_dates(issue.first_interest, issue.first_principal, split.size)
  ends = dates.map(year => "{year[year.size - 1]}")
  var by_year: List<Text> = ["Year ending|Rate|Principal|Interest|Total"]
  var by_date: List<Text> = ["Payment date|Principal|Interest|Total"]
  for year, bonds in split {
    principal = bonds * 5_000_00
    interest = model.interest_payments(terms, split, year)
    by_year.push("{ends[year]}|{percent(issue.rates[year])}|{amounts(principal, interest.sum())}")
    if interest.size == 2 { by_date.push("{dates[year][0]}|{amounts(0, interest[0])}") }
    by_date.push("{ends[year]}|{amounts(principal, interest[interest.size - 1])}")
  }

  totals = model.annual_payments(terms, split)
  borrowed = issue.bonds * 5_000_00
  by_year.push("Total||{amounts(borrowed, totals.sum() - borrowed)}")
  middle = summary(totals, ends, floor, is_tie_open) + note(split)
  [heading(issue), columns("LRRRR", by_year), middle, columns("LRRR", by_date)].join("\n")
}

fn summary(totals: [Int], ends: [Text], floor: Int, is_tie_open: Bool) -> Text {
  var highest = 0, lowest = 0
  for year, total in totals {
    if total > totals[highest] { highest = year }
    if total < totals[lowest] { lowest = year }
  }

  gap = totals[highest] - totals[lowest]
  remark: Text = if gap != floor {
    "NOT CONFIRMED: the smallest may be as low as {money(floor)}"
  } else if is_tie_open {
    "NOT CONFIRMED: a split with bonds in every year may tie it"
  } else {
    "no other split has a smaller one"
  }

  columns("LRL", [
    "Highest year|{money(totals[highest])}|ending {ends[highest]}",
    "Lowest year|{money(totals[lowest])}|ending {ends[lowest]}",
    "Gap|{money(gap)}|{remark}",
  ])
}

fn note(split: [Int]) -> Text {
  empty_years = split.count(bonds => bonds == 0)
  if empty_years == 0 { "" } else { "Note: no bonds mature in {counted(empty_years, "year")}.\n" }
}
