// The printed schedule.
import unicode
import ./calendar { Calendar }
import ./evenness { Evenness }
import ./figures { dollars, percent }
import ./schedule { Year }

pub fn text(
  calendar: Calendar,
  years: [Year],
  evenness: Evenness,
  shows_existing: Bool,
  left_out: [Int],
) -> Text {
  // The summary is of the gap and the verdict that were handed in.
  claim summary(evenness: evenness) called
  claim before summary(shown) { shown == evenness }

  findings = summary(evenness) + notes(calendar, years, evenness, left_out)
  [heading(calendar, years), by_year(years, shows_existing), findings, by_date(years)].join("\n")
}

fn heading(calendar: Calendar, years: [Year]) -> Text {
  amount = dollars(years.sum(year => year.principal()))
  days = calendar.first_days.with_noun("day", "days")
  "${amount} of serial bonds, issued {calendar.given.issue_date}\n"
    + "First interest period: {days} (30/360), to {calendar.given.first_interest}\n"
}

fn by_year(years: [Year], shows_existing: Bool) -> Text {
  var titles: List<Text> = ["Year ending", "Rate", "Principal", "Interest", "Total"]
  if shows_existing { titles.append(["Existing", "Combined"]) }

  var rows: List<List<Text>> = [titles]
  for at, year in years {
    rate: Text = if year.rate is some(given) { percent(given) } else { "" }
    rows.push(row_of_years(["{year.end}", rate], years[at..at + 1], shows_existing))
  }

  rows.push(row_of_years(["Total", ""], years, shows_existing))
  unicode.format_table(rows, [:left, :right, :right, :right, :right, :right, :right])
}

// Returns the row that adds up these years.
fn row_of_years(take labels: List<Text>, years: [Year], shows_existing: Bool) -> List<Text> {
  cells = row(labels, years.sum(year => year.principal()), years.sum(year => year.interest()))
  if not shows_existing { return cells }

  existing = years.sum(year => Int(year.existing))
  cells + [dollars(existing), dollars(years.sum(year => year.combined()))]
}

fn by_date(years: [Year]) -> Text {
  var rows: List<List<Text>> = [["Payment date", "Principal", "Interest", "Total"]]
  for year in years {
    for payment in year.payments {
      rows.push(row(["{payment.date}"], payment.principal, payment.interest))
    }
  }

  unicode.format_table(rows, [:left, :right, :right, :right])
}

fn row(take labels: List<Text>, principal: Int, interest: Int) -> List<Text> {
  labels + [dollars(principal), dollars(interest), dollars(principal + interest)]
}

fn summary(evenness: Evenness) -> Text {
  // The last line shows the gap, and calls it the smallest just when that's confirmed.
  claim before unicode.format_table(rows, _) {
    rows.last() is some([_, gap, remark])
      and gap == dollars(evenness.gap)
      and match evenness.verdict {
        :confirmed => remark == "no other split has a smaller one"
        :unconfirmed(floor) =>
          remark.starts_with("NOT CONFIRMED") and remark.ends_with(dollars(floor))
        :unsettled_tie => remark.starts_with("NOT CONFIRMED")
      }
  }

  verdict: Text = match evenness.verdict {
    :confirmed => "no other split has a smaller one"
    :unconfirmed(floor) => "NOT CONFIRMED: the smallest may be as low as {dollars(floor)}"
    :unsettled_tie => "NOT CONFIRMED: a split with bonds in every year may tie it"
  }

  rows: List<List<Text>> = [
    ["Highest year", dollars(evenness.highest.combined()), "ending {evenness.highest.end}"],
    ["Lowest year", dollars(evenness.lowest.combined()), "ending {evenness.lowest.end}"],
    ["Gap", dollars(evenness.gap), verdict],
  ]

  unicode.format_table(rows, [:left, :right, :left])
}

// Returns all the notes that apply, in the order that they're printed.
fn notes(calendar: Calendar, years: [Year], evenness: Evenness, left_out: [Int]) -> Text {
  earlier = years[..calendar.earlier_years]
  leveled = years[calendar.earlier_years..]
  var lines = List<Text>()
  if not earlier.is_empty() {
    lines.push("leveling starts with the year ending {leveled[0].end}")
  }

  for year in earlier {
    if year.combined() > evenness.highest.combined() {
      lines.push("the year ending {year.end} costs more than any leveled year")
    }
  }

  empty_years = leveled.count(year => year.principal() == 0)
  if empty_years > 0 {
    lines.push("no bonds mature in {empty_years.with_noun("year", "years")}")
  }

  moved = calendar.moved_payments()
  if moved > 0 {
    lines.push("weekends move {moved.with_noun("payment", "payments")}")
  }

  carried = calendar.carried_payments()
  if carried > 0 {
    payments = carried.with_noun("payment", "payments")
    lines.push(
      "weekends move {payments} into the next fiscal year, which may change the maturities"
    )
  }

  if not left_out.is_empty() {
    lines.push("existing debt is left out for {left_out.map(year => year.zero_pad(4)).join(", ")}")
  }

  lines.map(line => "Note: {line}.\n").join("")
}
