# Notes

## Rules that must always hold
1. Every maturity is a multiple of $5,000, and none is negative.
2. The maturities add up to exactly what I borrow, and none comes before my first principal date.
3. No other split has a smaller gap between my highest and my lowest leveled year, existing debt
   included.
4. I pay interest on each bond, at its own rate, until it matures and never after.
5. The first period costs what its 30/360 days cost, in whichever year pays it. If that year is
   leveled, the sizing counts it.
6. The payments that I'm shown add up, to the cent, and are the ones that were leveled.
7. If a more even split might exist, I'm told so.
8. Some principal comes due in every leveled year, unless that would widen the gap or there are too
   few bonds.
9. Every payment counts in exactly one year, the one that holds its date, so each row is exactly
   what I must budget.
10. With `--skip-weekends`, I'm never shown a payment on a Saturday or a Sunday.
11. Moving a payment never adds interest to it, or takes any away.
12. Every cent of my existing debt is in the table, or its year is named as left out.
13. If a weekend moves a payment into another fiscal year, I'm told.

## Other rules
- An amount may have a dollar sign, commas and zero cents. Any other spelling is refused, since a
  digit is probably missing: a misplaced comma, a leading zero, three decimal places or an exponent.
- A rate may have a percent sign. It's a percentage either way, so 0.04 is 0.04% and not 4%. It may
  have an exponent, so 4e-2 is 0.04% too.
- An option that's given twice is refused.
- If several years tie for highest or lowest, the earliest is named.
- Only the gap decides between splits, apart from rule 8. So when one year's interest or existing
  debt sets the gap, the other years may lie anywhere between the highest and the lowest.
- With `--fiscal-year-end`, a year ends on that month's last day, and the first maturity may be on
  any interest date up to ten years after the first. Years before its own are listed, not leveled.
- An issue whose last fiscal year would end after 9999 is refused.
- Both given dates decide the payment day. So after a first interest date of June 30,
  `--first-principal` may be a December 30 or a December 31, and the other Decembers follow it.
- With `--skip-weekends`, a payment that's scheduled for a weekend is made on the Monday after. The
  dated table shows that day, and so does the name of a year that ends on a maturity. The options,
  the heading and the interest go by the scheduled dates, and holidays move nothing.
- Interest that a weekend moves past a fiscal year's end is counted and leveled in the year that
  pays it. If a maturity would move there, the issue is refused, with the earliest one's date.
- If the first payment moves out of a fiscal year that has no other, that year isn't listed.
- `--existing` needs `--fiscal-year-end`. Each line of its file is a four-digit year and an amount.
  One year's lines add up, to $100 billion at most. What's leveled is then the Combined column.
- In that file, the first bad line is the one that's named. For a year that's over $100 billion,
  it's the line that takes it over. A UTF-8 byte-order mark at the start is ignored.
- Notes follow the gap's line: where leveling starts, each earlier year that costs more than every
  leveled one, how many leveled years have no bonds, how many payments weekends move, how many of
  those change their fiscal year, and the years whose existing debt is left out. Unconfirmed
  schedules have them too, and none changes the exit code.
