// What the town already owes, from a file with a line such as `2029 61,250.50` for each debt.
import ./debt { Owed }
import ./figures

const separators = ascii_set(" \t")
const outer_space = ascii_set(" \t\r")

pub table Problem | message: LogLine {
  not_two_fields  | "expected a year and then an amount, as 2029 61,250.50"
  bad_year        | "the year has to have four digits"
  bad_amount      | "the amount has to be from 0 to $100 billion, written as 61,250.50 or 61250"
  too_much        | "this year's lines add up to more than $100 billion"
}

pub data BadLine { number: Int, problem: Problem }

// A fiscal year goes by the calendar year in which it ends.
pub data Debts { by_year: Map<Int, Owed> = Map() }

pub fn Debts.owed_in(self, year: Int) -> Owed { @by_year.get(year) else 0 }

pub fn parse(contents: [u8]) -> Debts {
  var debts = Debts {}
  text = contents.utf8_lossy()  // Bytes that aren't text make their own line a bad one.
  for index, line in text.lines() {
    debts.add_line(line) catch problem { fail BadLine { number: index + 1, problem } }
  }

  debts
}

fn Debts.add_line(edit self, line: Str) {
  fields = line.trim_chars(outer_space).split_in(separators).filter(field => not field.is_empty())
  if fields.is_empty() { return }
  [digits, amount] = fields else fail Problem.not_two_fields
  year = digits.parse_digits(10) else fail Problem.bad_year
  if digits.size != 4 { fail Problem.bad_year }
  @add(Int(year), figures.read_owed(amount) else fail Problem.bad_amount)
}

fn Debts.add(edit self, year: Int, owed: Owed) {
  // A line adds to its own year alone, and is refused just when that goes over $100 billion.
  spec sum = (old self).owed_in(year) + owed
  claim fails == (sum > 100_000_000_000_00)
  claim if succeeds {
    every other: Int {
      @owed_in(other) == if other == year { sum } else { (old self).owed_in(other) }
    }
  }

  @by_year[year] = Owed.of(@owed_in(year) + owed) else fail Problem.too_much
}
