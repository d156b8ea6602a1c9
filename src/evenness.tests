import ./calendar { Calendar }
import ./helpers { date, no_debts, timetable_of }

// Six bonds over four years, without interest, can't have a gap below one bond.
fn six_bonds(floor: Int) -> Evenness {
  dates = Calendar(timetable_of("2027-06-01", "2027-12-01", "2028-06-01", 4))
  terms = dates.terms(6, [0, 0, 0, 0], no_debts)
  answer = Answer { split: [1, 2, 2, 1], floor }
  Evenness(schedule.lay_out(dates, terms, answer.split, no_debts), terms, answer)
}

test "a gap is confirmed only if not one cent is in doubt" {
  expect six_bonds(5_000_00).verdict == :confirmed
  expect six_bonds(4_999_99).verdict == :unconfirmed(4_999_99)
}

test "if years tie for highest or lowest, the earliest is named" {
  evenness = six_bonds(5_000_00)
  expect evenness.lowest.end == date("2028-06-01") and evenness.highest.end == date("2029-06-01")
  expect evenness.gap == 5_000_00
}
