# Notes

## Open questions about the spec
- **What if the last fiscal year would end after 9999?** Its last day can't be written as a date, so
  we refuse the issue, as we do when the last maturity is after 9999.
- **Which days are interest dates, when the first is a month's last?** As before, both given dates
  decide. So after a first interest date of June 30, `--first-principal` may be a December 30 or a
  December 31, and the other December payments follow it.

## Rules that must always hold
1. Every maturity is a multiple of $5,000, and none is negative.
2. The maturities add up to exactly what I borrow, and none comes before my first principal date.
3. No other split has a smaller gap between my highest and my lowest leveled year, existing debt
   included.
4. I pay interest on each bond, at its own rate, until it matures and never after.
5. The first period costs what its 30/360 days cost, in whichever year pays it. If that year is
   leveled, the sizing counts it.
6. The payments that I'm shown add up, to the cent, and are the ones that were leveled.
7. If a more even split might exist, I'm told so.
8. Some principal comes due in every leveled year, unless that would widen the gap or there are too
   few bonds.
9. Every payment counts in exactly one year, the one that holds its date, so each row is exactly
   what I must budget.

## Other rules
- An amount may have a dollar sign, commas and zero cents. Any other spelling is refused, since a
  digit is probably missing: a misplaced comma, a leading zero, three decimal places or an exponent.
- A rate may have a percent sign. It's a percentage either way, so 0.04 is 0.04% and not 4%. It may
  have an exponent, so 4e-2 is 0.04% too.
- An option that's given twice is refused.
- If several years tie for highest or lowest, the earliest is named.
- Only the gap decides between splits, apart from rule 8. So when one year's interest or existing
  debt sets the gap, the other years may lie anywhere between the highest and the lowest.
- With `--fiscal-year-end`, a year ends on that month's last day, and the first maturity may be on
  any interest date up to ten years after the first. Years before its own are listed, not leveled.
- `--existing` needs `--fiscal-year-end`. Each line of its file is a four-digit year and an amount.
  One year's lines add up, to $100 billion at most. What's leveled is then the Combined column.
- In that file, the first bad line is the one that's named. For a year that's over $100 billion,
  it's the line that takes it over. A UTF-8 byte-order mark at the start is ignored.
- Notes follow the gap's line: where leveling starts, each earlier year that costs more than every
  leveled one, and how many leveled years have no bonds.
