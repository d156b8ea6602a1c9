# Notes

## Open questions about the spec
- **May a year have no maturity?** The spec says that some principal comes due each year, but also
  that no split in multiples of $5,000 may be more even, and $0 is such a multiple. We let a year
  have $0 only when that makes the gap smaller, or there are fewer bonds than years, and say so
  under the schedule. It happens in small issues, and when a long first period's interest is already
  about a level payment, as for $20 million over 30 years at 5% with a first period of a year.
- **Which twelve months are a year?** We use bond years, which end on each maturity date. A town
  whose fiscal year separates a maturity from the interest payment before it would get other totals.
- **May principal be deferred?** We take "each year" to rule that out, so the first maturity has to
  fall on the first or the second interest date. That also refuses bonds issued on May 1 that first
  pay interest on June 1 and first mature on the next June 1, just 13 months after the issue.
- **Should the other years be leveled too, when the first year's interest sets the gap?** Only the
  highest and the lowest year count, so the others may lie anywhere between. With a long first
  period and rates that step down, they can differ by tens of thousands of dollars.
- **Should a dollar sign be allowed in the amount?** It's natural to type one, but a shell drops it
  and the first digit unless it's quoted. We refuse what's left if it starts with a comma or a zero,
  and can't tell otherwise.
- **What if the best split can't be confirmed in reasonable time?** The spec asks for the smallest
  gap, always. For rare, extreme terms the search would run too long, so it stops at `--max-steps`,
  prints its best schedule with a warning, and exits with 3.

## Rules that must always hold
1. Every maturity is a multiple of $5,000, and none is negative.
2. The maturities add up to exactly what I borrow.
3. No other split has a smaller gap between my highest and my lowest year.
4. I pay interest on each bond, at its own rate, until it matures and never after.
5. The first period costs what its 30/360 days cost, and the sizing counts that.
6. The payments that I'm shown add up, to the cent, and are the ones that were leveled.
7. If a more even split might exist, I'm told so.
8. Some principal comes due every year, unless that would widen the gap.

## Other rules
- An amount may have a dollar sign, commas and zero cents. Any other spelling is refused, since a
  digit is probably missing: a misplaced comma, a leading zero, three decimal places or an exponent.
- A rate may have a percent sign. It's a percentage either way, so 0.04 is 0.04% and not 4%. It may
  have an exponent, so 4e-2 is 0.04% too.
- An option that's given twice is refused.
- If several years tie for highest or lowest, the earliest is named.
