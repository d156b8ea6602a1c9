# Notes

## Rules that must always hold
1. Every maturity is a multiple of $5,000, and they add up to exactly what I borrow. None is
   negative, and none comes before my first principal date.
2. No other split has a smaller gap between my highest and my lowest leveled year, existing debt
   included. If one might, I'm told so.
3. Some principal comes due in every leveled year, unless that would widen the gap or there are too
   few bonds.
4. I pay interest on each bond, at its own rate, until it matures and never after. The first period
   costs what its 30/360 days cost, and moving a payment never changes its interest.
5. Every payment, including the first, counts in exactly one year, the one that holds its date. So
   each row is exactly what I must budget: its payments add up to it, to the cent, and are the ones
   that were leveled.
6. With `--skip-weekends`, I'm never shown a payment on a Saturday or a Sunday, and I'm told if one
   moves into another fiscal year.
7. Every cent of my existing debt is in the table, or its year is named as left out.

## Other rules
- `--amount` may have a dollar sign, commas and zero cents. Any other spelling is refused, since a
  digit is probably missing: a misplaced comma, a leading zero, three decimal places or an exponent.
- A rate may have a percent sign. It's a percentage either way, so 0.04 is 0.04% and not 4%. It may
  have an exponent, so 4e-2 is 0.04% too.
- An option that's given twice is refused.
- Both given dates decide the payment day. So after a first interest date of June 30,
  `--first-principal` may be a December 30 or a December 31, and the other Decembers follow it.
- In the file of existing debt, the first bad line is the one that's named. For a year that's over
  $100 billion, it's the line that takes it over. A UTF-8 byte-order mark at the start is ignored.
- Only the gap decides between splits, apart from rule 3. So when one year's interest or existing
  debt sets the gap, the other years may lie anywhere between the highest and the lowest.
- If several years tie for highest or lowest, the earliest is named.
- If a weekend moves the first payment out of a fiscal year that has no other, that year isn't
  listed.
- Notes follow the gap's line: where leveling starts, each earlier year that costs more than every
  leveled one, how many leveled years have no bonds, how many payments weekends move, how many of
  those change their fiscal year, and the years whose existing debt is left out. Unconfirmed
  schedules have them too, and none changes the exit code.
