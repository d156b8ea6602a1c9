// The printed schedule.
import unicode
import ./calendar { Calendar }
import ./figures { dollars, percent }
import ./schedule { Year }

// `floor` is the gap that no split can go below.
pub fn text(calendar: Calendar, years: [Year], floor: Int) -> Text {
  [heading(calendar, years), by_year(years), evenness(years, floor), by_date(years)].join("\n")
}

fn heading(calendar: Calendar, years: [Year]) -> Text {
  amount = dollars(years.sum(year => year.principal()))
  days = calendar.first_days.with_noun("day", "days")
  "${amount} of serial bonds, issued {calendar.issue_date}\n"
    + "First interest period: {days} (30/360), to {calendar.first_interest}\n"
}

fn by_year(years: [Year]) -> Text {
  var rows: List<List<Text>> = [["Year ending", "Rate", "Principal", "Interest", "Total"]]
  for year in years {
    rows.push(row(["{year.end}", percent(year.rate)], year.principal(), year.interest()))
  }

  principal = years.sum(year => year.principal())
  rows.push(row(["Total", ""], principal, years.sum(year => year.interest())))
  unicode.format_table(rows, [:left, :right, :right, :right, :right])
}

fn by_date(years: [Year]) -> Text {
  var rows: List<List<Text>> = [["Payment date", "Principal", "Interest", "Total"]]
  for year in years {
    for payment in year.payments {
      rows.push(row(["{payment.date}"], payment.principal, payment.interest))
    }
  }

  unicode.format_table(rows, [:left, :right, :right, :right])
}

fn row(take labels: List<Text>, principal: Int, interest: Int) -> List<Text> {
  labels + [dollars(principal), dollars(interest), dollars(principal + interest)]
}

fn evenness(years: [Year], floor: Int) -> Text {
  highest = years.max_by(year => year.total()) else panic("there's at least one year")
  lowest = years.min_by(year => year.total()) else panic("there's at least one year")
  gap = highest.total() - lowest.total()
  verdict: Text = if gap <= floor {
    "no other split has a smaller one"
  } else {
    "NOT CONFIRMED: the smallest may be as low as {dollars(floor)}"
  }

  rows: List<List<Text>> = [
    ["Highest year", dollars(highest.total()), "ending {highest.end}"],
    ["Lowest year", dollars(lowest.total()), "ending {lowest.end}"],
    ["Gap", dollars(gap), verdict],
  ]

  var summary = unicode.format_table(rows, [:left, :right, :left])
  empty_years = years.count(year => year.principal() == 0)
  if empty_years > 0 {
    summary.add("Note: no bonds mature in {empty_years.with_noun("year", "years")}.\n")
  }

  summary
}
