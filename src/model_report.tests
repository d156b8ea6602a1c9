// A plain model of the whole printed schedule. It calls none of the program's code, and does its
// own formatting.
import ./model
import ./samples { Issue }

fn grouped(number: Int) -> Text {
  if number < 1000 { "{number}" } else { "{grouped(number / 1000)},{(number % 1000).zero_pad(3)}" }
}

pub fn money(cents: Int) -> Text { "{grouped(cents / 100)}.{(cents % 100).zero_pad(2)}" }

pub fn percent(millionths: Int) -> Text {
  places = millionths % 10_000
  digits = if places % 10 == 0 { (places / 10).zero_pad(3) } else { places.zero_pad(4) }
  "{millionths / 10_000}.{digits}%"
}

fn counted(count: Int, noun: Str) -> Text {
  "{grouped(count)} {noun}{if count == 1 { "" } else { "s" }}"
}

fn amounts(principal: Int, interest: Int) -> Text {
  "{money(principal)}|{money(interest)}|{money(principal + interest)}"
}

// Each line has a bar between its cells. `sides` has an L or an R for each column.
fn columns(sides: Str, lines: [Text]) -> Text {
  rows = lines.map(line => line.split('|').list())
  widths = List.filled_by(sides.size, at => rows.map(row => row[at].size).max() else 0)
  var text = ""
  for row in rows {
    cells = List.filled_by(row.size, at => {
      if sides[at] == 'L' { row[at].pad_end(widths[at]) } else { row[at].pad_start(widths[at]) }
    })

    text.add("{cells.join("  ").trim_end()}\n")
  }

  text
}

fn heading(issue: Issue) -> Text {
  days = counted(model.first_days(issue), "day")
  "${money(issue.bonds * 5_000_00)} of serial bonds, issued {issue.issue_date}\n"
    + "First interest period: {days} (30/360), to {issue.first_interest}\n"
}

// `floor` is the gap that the search has shown no split can go below. `is_tie_open` is true if
// a year is empty, and the search hasn't shown that it has to be.
pub fn text(issue: Issue, split: [Int], floor: Int, is_tie_open: Bool = false) -> Text {
  var by_date: List<Text> = ["Payment date|Principal|Interest|Total"]
  for row in model.by_date(issue, split) {
    by_date.push("{row.date}|{amounts(row.principal, row.interest)}")
  }

  years = model.by_year(issue, split)
  ends = years.map(year => "{year.date}")
  totals = years.map(year => year.principal + year.interest + model.owed(issue, year.date.year))
  earlier = years.count(year => year.date < issue.first_principal)
  middle = summary(totals[earlier..], ends[earlier..], floor, is_tie_open)
    + notes_on_earlier_years(totals, ends, earlier)
    + note(split)
    + weekend_note(issue)
    + carried_note(issue)
    + left_out_note(issue, years)
  [heading(issue), by_year(issue, years, earlier), middle, columns("LRRR", by_date)].join("\n")
}

fn by_year(issue: Issue, years: [model.Row], earlier: Int) -> Text {
  var lines: List<Text> = ["Year ending|Rate|Principal|Interest|Total"]
  for at, year in years {
    rate: Text = if at < earlier { "" } else { percent(issue.rates[at - earlier]) }
    lines.push("{year.date}|{rate}|{amounts(year.principal, year.interest)}")
  }

  lines.push("Total||{amounts(issue.bonds * 5_000_00, years.sum(year => year.interest))}")
  if issue.existing is none { return columns("LRRRR", lines) }

  lines[0].add("|Existing|Combined")
  var all_owed = 0, all_combined = 0
  for at, year in years {
    owed = model.owed(issue, year.date.year)
    combined = year.principal + year.interest + owed
    lines[at + 1].add("|{money(owed)}|{money(combined)}")
    all_owed += owed
    all_combined += combined
  }

  lines[years.size + 1].add("|{money(all_owed)}|{money(all_combined)}")
  columns("LRRRRRR", lines)
}

fn notes_on_earlier_years(totals: [Int], ends: [Text], earlier: Int) -> Text {
  if earlier == 0 { return "" }
  var notes = "Note: leveling starts with the year ending {ends[earlier]}.\n"
  for at in 0..earlier {
    if totals[earlier..].all(total => totals[at] > total) {
      notes.add("Note: the year ending {ends[at]} costs more than any leveled year.\n")
    }
  }

  notes
}

fn summary(totals: [Int], ends: [Text], floor: Int, is_tie_open: Bool) -> Text {
  var highest = 0, lowest = 0
  for year, total in totals {
    if total > totals[highest] { highest = year }
    if total < totals[lowest] { lowest = year }
  }

  gap = totals[highest] - totals[lowest]
  remark: Text = if gap != floor {
    "NOT CONFIRMED: the smallest may be as low as {money(floor)}"
  } else if is_tie_open {
    "NOT CONFIRMED: a split with bonds in every year may tie it"
  } else {
    "no other split has a smaller one"
  }

  columns("LRL", [
    "Highest year|{money(totals[highest])}|ending {ends[highest]}",
    "Lowest year|{money(totals[lowest])}|ending {ends[lowest]}",
    "Gap|{money(gap)}|{remark}",
  ])
}

fn note(split: [Int]) -> Text {
  empty_years = split.count(bonds => bonds == 0)
  if empty_years == 0 { "" } else { "Note: no bonds mature in {counted(empty_years, "year")}.\n" }
}

fn weekend_note(issue: Issue) -> Text {
  moved = model.moved_payments(issue)
  if moved == 0 { "" } else { "Note: weekends move {counted(moved, "payment")}.\n" }
}

fn carried_note(issue: Issue) -> Text {
  carried = model.carried_payments(issue)
  if carried == 0 { return "" }
  "Note: weekends move {counted(carried, "payment")} into the next fiscal year, "
    + "which may change the maturities.\n"
}

fn left_out_note(issue: Issue, years: [model.Row]) -> Text {
  lines = issue.existing else return ""
  var named = List<Text>()
  for (year, cents) in lines {
    if cents > 0 and not years.any(row => row.date.year == year) {
      named.push_unique(year.zero_pad(4))
    }
  }

  if named.is_empty() {
    ""
  } else {
    "Note: existing debt is left out for {named.sorted().join(", ")}.\n"
  }
}
