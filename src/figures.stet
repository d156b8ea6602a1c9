// Amounts and rates as people write them.
import ./debt

const bond_dollars = debt.bond_cents / 100

type Dollars = Decimal(2)
type Percent = Decimal(4)

pub fn dollars(cents: Int) -> Text { Dollars.units(cents).text().with_commas() }

// Shows three decimal places, as bond documents do, or four if the rate needs them.
pub fn percent(rate: debt.Rate) -> Text { "{Percent.units(rate).text().trim_suffix("0")}%" }

// Any other spelling, such as a misplaced comma or a leading zero, often means a lost digit.
fn read_whole_dollars(text: Str) -> Int? {
  number = try text.replace(",", "").to_int()
  if text == "{number}" or text == number.with_commas() { number } else { none }
}

// Reads existing debt, which has two decimal places or none, and no dollar sign.
pub fn read_owed(text: Str) -> debt.Owed? {
  (whole, fraction) = text.cut('.')
  digits = fraction else "00"
  number = try read_whole_dollars(whole)
  if digits.size != 2 or number < 0 or number > debt.max_owed / 100 { return none }
  debt.Owed.of(100 * number + Int(try digits.parse_digits(10)))
}

pub data Amount { bonds: debt.BondCount }

Amount is Shown {
  fn text(self) -> Text { "${dollars(@bonds * debt.bond_cents)}" }
}

pub Amount is FromText {
  misfit = "must be a multiple of $5,000, from $5,000 to $100 billion, written as 1,250,000"

  fn read(text: Str) -> Amount? {
    (whole, cents) = text.trim_prefix("$").cut('.')
    if cents is some(digits) and digits is not "" | "0" | "00" { return none }
    number = try read_whole_dollars(whole)
    if number % bond_dollars != 0 { return none }
    Amount { bonds: try debt.BondCount.of(number / bond_dollars) }
  }
}

pub data InterestRate { millionths: debt.Rate }

InterestRate is Shown {
  fn text(self) -> Text { percent(@millionths) }
}

pub InterestRate is FromText {
  misfit = "must be a percentage from 0 to 100, with at most four decimal places"

  fn read(text: Str) -> InterestRate? {
    percentage = try Percent.read(text.trim_suffix("%"))
    InterestRate { millionths: try debt.Rate.of(percentage.units) }
  }
}
