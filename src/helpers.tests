// What several files of tests share.
import time { Date }
import ./existing { Debts }
import ./timetable { Maturities, Timetable }

pub const no_debts = Debts {}

pub fn date(text: Str) -> Date { Date.read(text) else panic("not a date") }

pub fn timetable_of(
  issue_date: Str,
  first_interest: Str,
  first_principal: Str,
  maturities: Maturities,
) -> Timetable {
  Timetable {
    issue_date: date(issue_date),
    first_interest: date(first_interest),
    first_principal: date(first_principal),
    maturities,
  }
}
