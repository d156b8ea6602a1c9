// What a bond issue costs each year. Money is in cents, principal is counted in $5,000 bonds, and
// years are numbered from 0, which has the first maturity. A split is a list of how many bonds
// mature in each year.
import ./rules

pub const bond_cents = 500_000

// Coupons are the sum of the outstanding bonds' rates. For $5,000 bonds and rates in millionths, a
// coupon earns half a cent in 360 days.
pub const coupon_days_per_cent = 720

// The spec has no limits. These are far beyond any real issue, and keep the arithmetic in 64 bits.
pub const max_bonds = 20_000_000
pub const max_years = 100
pub const max_first_days = 1800
pub const max_owed = 100_000_000_000_00

pub type BondCount = Int where 1 <= it <= max_bonds
pub type Rate = Int where 0 <= it <= 1_000_000  // In millionths a year, so 4% is 40,000.
pub type Rates = List<Rate> where 1 <= it.size <= max_years
pub type FirstDays = Int where 0 <= it <= max_first_days
pub type Owed = Int where 0 <= it <= max_owed  // What older debt costs in one year.

// A year has two interest dates of its own. `payments_in` works out which payments it makes.
pub data Terms {
  bonds: BondCount,
  rates: Rates,  // The rate of the bonds that mature in each year.
  first_days: FirstDays,  // The 30/360 days that year 0's first interest payment covers.
  first_year_has_both_dates: Bool,  // Whether year 0 pays on both, besides any that's carried in.
  pays_after_maturity: Bool = false,  // Whether a year's maturity is on the first of its two dates.
  existing: List<Owed> = [],  // By year. A year past the end of the list owes nothing.

  // By year: whether it also pays the interest that was scheduled for the end of the year before.
  // A year past the end of the list doesn't.
  carried: List<Bool> = [],
}

pub fn Terms.years(self) -> Int { @rates.size }

pub fn Terms.owed_in(self, year: Int) -> Owed {
  claim result == rules.owed_in(self, year)

  @existing.get(year) else 0
}

pub fn Terms.has_existing_debt(self) -> Bool { @existing.any(owed => owed > 0) }

pub fn Terms.has_carried_interest(self) -> Bool { @carried.has(true) }

fn Terms.carries_into(self, year: Int) -> Bool {
  claim result == rules.carries_into(self, year)

  @carried.get(year) else false
}

pub fn Terms.is_split(self, split: [Int]) -> Bool {
  claim result == rules.is_split(self, split)

  split.size == @years() and split.all(bonds => bonds >= 0) and split.sum() == @bonds
}

// Returns one interest payment, rounded to the nearest cent, with half a cent rounded up.
pub fn interest(coupons: Int, days: Int) -> Int {
  claim result == rules.period_interest(coupons, days)

  (coupons * days + coupon_days_per_cent / 2).floor_div(coupon_days_per_cent)
}

// The same for 180 days, in which four coupons earn a cent. The search spends most of its time
// here, and this saves it a multiplication and a division.
fn half_year_interest(coupons: Int) -> Int {
  claim result == rules.period_interest(coupons, 180)

  (coupons + 2).floor_div(4)
}

// The interest payments that one year makes. Those up to its maturity are on the bonds that it
// starts with, and one after is on the bonds that are left.
pub data InterestPayments {
  odd_days: FirstDays?,  // What its first payment covers, if that isn't half a year.
  halves_before: Int,    // Its payments for half a year, up to and including its maturity.
  has_half_after: Bool,
}

// If `pays_after_maturity`, even the last year has a payment after its maturity, on no bonds.
pub fn Terms.payments_in(self, year: Int) -> InterestPayments {
  is_odd = year <= 0 and @first_days != 180
  has_second_before = not @pays_after_maturity and (year > 0 or @first_year_has_both_dates)
  InterestPayments {
    odd_days: if is_odd { @first_days } else { none },
    halves_before: (if is_odd { 0 } else { 1 })
      + (if @carries_into(year) { 1 } else { 0 })
      + (if has_second_before { 1 } else { 0 }),
    has_half_after: @pays_after_maturity and not @carries_into(year + 1),
  }
}

// Returns their total, given the coupons before and after the year's maturity.
pub fn InterestPayments.total(self, coupons: Int, coupons_left: Int) -> Int {
  (if @odd_days is some(days) { interest(coupons, days) } else { 0 })
    + @halves_before * half_year_interest(coupons)
    + (if @has_half_after { half_year_interest(coupons_left) } else { 0 })
}

pub fn InterestPayments.days(self) -> Int { (@odd_days else 0) + 180 * @halves() }

pub fn InterestPayments.halves(self) -> Int {
  @halves_before + if @has_half_after { 1 } else { 0 }
}

pub fn InterestPayments.are_two_halves(self) -> Bool { @odd_days is none and @halves() == 2 }

pub fn Terms.interest_in(self, year: Int, coupons: Int, coupons_left: Int) -> Int {
  claim result == rules.year_interest(self, year, coupons, coupons_left)

  @payments_in(year).total(coupons, coupons_left)
}

// Returns the sum of the rates of the bonds that are outstanding at the start of a year.
pub fn Terms.coupons(self, split: [Int], year: Int) -> Int {
  require split.size == @years() and 0 <= year <= @years()
  claim result == rules.coupons(self, split, year)

  var total = 0
  for maturity in reverse year..@years() { total += split[maturity] * @rates[maturity] }

  total
}

// Returns a year's principal and interest, plus its existing debt.
pub fn Terms.payment(self, split: [Int], year: Int) -> Int {
  require split.size == @years() and 0 <= year < @years()
  claim result == rules.payment(self, split, year)

  coupons = @coupons(split, year)
  coupons_left = coupons - split[year] * @rates[year]
  split[year] * bond_cents + @interest_in(year, coupons, coupons_left) + @owed_in(year)
}

// Returns the highest year's payment less the lowest year's.
pub fn Terms.gap(self, split: [Int]) -> Int {
  require split.size == @years()
  claim result == rules.gap(self, split)

  var lowest = @payment(split, 0), highest = lowest
  for year in 1..@years() {
    // This is the lowest of the years before this one,
    invariant lowest == rules.lowest(self, split, year)

    // and this is the highest.
    invariant highest == rules.highest(self, split, year)

    payment = @payment(split, year)
    lowest = min(lowest, payment)
    highest = max(highest, payment)
  }

  highest - lowest
}
