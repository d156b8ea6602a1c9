import ./debt

test "the guess uses every bond" (terms: Terms) {
  guessed = split(terms)
  expect guessed.sum() == terms.bonds and guessed.all(bonds => bonds >= 0)
}

test "the guess for an ordinary issue is within a few bonds of level" {
  rates: List<debt.Rate> = List.filled_by(25, year => 30_000 + 500 * year)
  terms = Terms {
    bonds: 2400,
    rates,
    first_days: each(30, 180, 300),
    first_year_has_both_dates: true,
  }

  expect terms.gap(split(terms)) < 3 * bond_cents
}
