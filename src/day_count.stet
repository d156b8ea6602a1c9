// The months and the 30/360 days between two dates.
import time { Date }
import ./rules

// Counts pages of the calendar, whatever the days are.
pub fn months_between(start: Date, end: Date) -> Int {
  claim result == rules.months_between(start, end)

  12 * (end.year - start.year) + end.month - start.month
}

// Counts days by the municipal bond rule (MSRB G-33). A 31st at the start counts as the 30th, and
// so does one at the end if the start is a 30th or a 31st. February's last day counts as it is.
pub fn days_30_360(start: Date, end: Date) -> Int {
  claim result == rules.days_between(start, end)

  // No period earns negative interest, and a whole number of months costs just those months.
  claim if start <= end { result >= 0 }
  claim if start.day == end.day { result == 30 * rules.months_between(start, end) }

  start_day = min(start.day, 30)
  end_day = if start_day == 30 { min(end.day, 30) } else { end.day }
  360 * (end.year - start.year) + 30 * (end.month - start.month) + end_day - start_day
}
