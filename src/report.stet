// The printed schedule.
import unicode
import ./calendar { Calendar }
import ./evenness { Evenness }
import ./figures { dollars, percent }
import ./schedule { Year }

pub fn text(
  calendar: Calendar,
  years: [Year],
  evenness: Evenness,
  shows_existing: Bool = false,
  left_out: [Int] = [],
) -> Text {
  // The summary is of the gap and the verdict that were handed in.
  claim summary(evenness: evenness) called
  claim before summary(shown) { shown == evenness }

  findings = summary(evenness)
    + notes(years[..calendar.earlier_years], years[calendar.earlier_years..], evenness)
    + weekend_note(calendar.moved_payments())
    + carried_note(calendar.carried_payments())
    + left_out_note(left_out)
  [heading(calendar, years), by_year(years, shows_existing), findings, by_date(years)].join("\n")
}

fn heading(calendar: Calendar, years: [Year]) -> Text {
  amount = dollars(years.sum(year => year.principal()))
  days = calendar.first_days.with_noun("day", "days")
  "${amount} of serial bonds, issued {calendar.given.issue_date}\n"
    + "First interest period: {days} (30/360), to {calendar.given.first_interest}\n"
}

fn by_year(years: [Year], shows_existing: Bool) -> Text {
  var rows: List<List<Text>> = [["Year ending", "Rate", "Principal", "Interest", "Total"]]
  for year in years {
    rate: Text = if year.rate is some(given) { percent(given) } else { "" }
    rows.push(row(["{year.end}", rate], year.principal(), year.interest()))
  }

  principal = years.sum(year => year.principal())
  rows.push(row(["Total", ""], principal, years.sum(year => year.interest())))
  if shows_existing {
    for at, cells in existing_columns(years) { rows[at].extend(cells) }
  }

  unicode.format_table(rows, [:left, :right, :right, :right, :right, :right, :right])
}

// Returns the two cells that each row of the yearly table gains.
fn existing_columns(years: [Year]) -> List<List<Text>> {
  var rows: List<List<Text>> = [["Existing", "Combined"]]
  for year in years {
    rows.push([dollars(year.existing), dollars(year.combined())])
  }

  existing = years.sum(year => Int(year.existing))
  rows.push([dollars(existing), dollars(years.sum(year => year.combined()))])
  rows
}

fn by_date(years: [Year]) -> Text {
  var rows: List<List<Text>> = [["Payment date", "Principal", "Interest", "Total"]]
  for year in years {
    for payment in year.payments {
      rows.push(row(["{payment.date}"], payment.principal, payment.interest))
    }
  }

  unicode.format_table(rows, [:left, :right, :right, :right])
}

fn row(take labels: List<Text>, principal: Int, interest: Int) -> List<Text> {
  labels + [dollars(principal), dollars(interest), dollars(principal + interest)]
}

fn summary(evenness: Evenness) -> Text {
  // The last line shows the gap, and calls it the smallest just when that's confirmed.
  claim before unicode.format_table(rows, _) {
    rows.last() is some([_, gap, remark])
      and gap == dollars(evenness.gap)
      and match evenness.verdict {
        :confirmed => remark == "no other split has a smaller one"
        :unconfirmed(floor) =>
          remark.starts_with("NOT CONFIRMED") and remark.ends_with(dollars(floor))
        :unsettled_tie => remark.starts_with("NOT CONFIRMED")
      }
  }

  verdict: Text = match evenness.verdict {
    :confirmed => "no other split has a smaller one"
    :unconfirmed(floor) => "NOT CONFIRMED: the smallest may be as low as {dollars(floor)}"
    :unsettled_tie => "NOT CONFIRMED: a split with bonds in every year may tie it"
  }

  rows: List<List<Text>> = [
    ["Highest year", dollars(evenness.highest.combined()), "ending {evenness.highest.end}"],
    ["Lowest year", dollars(evenness.lowest.combined()), "ending {evenness.lowest.end}"],
    ["Gap", dollars(evenness.gap), verdict],
  ]

  unicode.format_table(rows, [:left, :right, :left])
}

fn notes(earlier: [Year], leveled: [Year], evenness: Evenness) -> Text {
  var lines = ""
  if not earlier.is_empty() {
    lines.add("Note: leveling starts with the year ending {leveled[0].end}.\n")
  }

  for year in earlier {
    if year.combined() > evenness.highest.combined() {
      lines.add("Note: the year ending {year.end} costs more than any leveled year.\n")
    }
  }

  empty_years = leveled.count(year => year.principal() == 0)
  if empty_years > 0 {
    lines.add("Note: no bonds mature in {empty_years.with_noun("year", "years")}.\n")
  }

  lines
}

fn weekend_note(moved: Int) -> Text {
  if moved == 0 {
    ""
  } else {
    "Note: weekends move {moved.with_noun("payment", "payments")}.\n"
  }
}

fn carried_note(carried: Int) -> Text {
  if carried == 0 { return "" }
  "Note: weekends move {carried.with_noun("payment", "payments")} into the next fiscal year, "
    + "which may change the maturities.\n"
}

fn left_out_note(years: [Int]) -> Text {
  if years.is_empty() { return "" }
  "Note: existing debt is left out for {years.map(year => year.zero_pad(4)).join(", ")}.\n"
}
