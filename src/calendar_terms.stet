// Turns a calendar into the terms that the search sizes, which have no dates.
part of calendar

// Whether the terms count the years, the days and the payments that these dates give, and the debts
// that fall in each leveled year.
pub spec fn Calendar.fits(self, terms: debt.Terms, debts: Debts) -> Bool {
  first_year = @years[@earlier_years]
  first_days = rules.days_between(@given.issue_date, @given.first_interest)
  terms.rates.size == @given.maturities
    and terms.first_days
      == (if first_year.dates.has(@given.first_interest) { first_days } else { 180 })
    and terms.first_year_has_both_dates
      == (first_year.dates.size == if first_year.is_carried_into() { 3 } else { 2 })
    and terms.pays_after_maturity
      == (rules.months_between(@given.first_principal, first_year.end) >= 6)
    and every at, year in @years[@earlier_years..] {
      rules.owed_in(terms, at) == debts.owed_in(year.end.year)
        and rules.carries_into(terms, at) == year.is_carried_into()
    }
    and terms.carried.size <= terms.rates.size
}

pub fn Calendar.terms(self, bonds: debt.BondCount, rates: debt.Rates, debts: Debts) -> debt.Terms {
  require rates.size == @given.maturities
  claim @fits(result, debts)
  claim result.bonds == bonds and result.rates == rates

  first_year = @years[@earlier_years]
  carried = @years[@earlier_years..].map(year => year.is_carried_into())
  debt.Terms {
    bonds,
    rates,
    first_days: if @earlier_years == 0 { @first_days } else { 180 },
    first_year_has_both_dates: first_year.dates.size == if carried[0] { 3 } else { 2 },
    pays_after_maturity: months_between(@given.first_principal, first_year.end) >= 6,
    existing: @years[@earlier_years..].map(year => debts.owed_in(year.end.year)),
    carried,
  }
}
