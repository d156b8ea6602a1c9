# Level Debt Service Sizer

A town that borrows for a new school often sells serial bonds, some of which come due each year.
`sizer` is a command for its finance officer. It picks how much should mature each year, in $5,000
steps, so that the gap between the highest and the lowest annual payment is as small as it can be.
Then it prints the schedule.

## Sizing an issue
Build the command with `stet release -o out/sizer`. Then give it the amount, the dates, and a rate
in percent for each year's bonds. The number of rates is the number of years.

    out/sizer --amount 1,000,000 --issue-date 2027-03-15 \
      --first-interest 2027-12-01 --first-principal 2028-06-01 \
      3 3.1 3.25 3.4 3.5

It prints this, followed by what's due on each payment date:

    $1,000,000.00 of serial bonds, issued 2027-03-15
    First interest period: 256 days (30/360), to 2027-12-01

    Year ending    Rate     Principal    Interest         Total
    2028-06-01   3.000%    185,000.00   39,470.11    224,470.11
    2029-06-01   3.100%    195,000.00   27,040.00    222,040.00
    2030-06-01   3.250%    200,000.00   20,995.00    220,995.00
    2031-06-01   3.400%    205,000.00   14,495.00    219,495.00
    2032-06-01   3.500%    215,000.00    7,525.00    222,525.00
    Total                1,000,000.00  109,525.11  1,109,525.11

    Highest year  224,470.11  ending 2028-06-01
    Lowest year   219,495.00  ending 2031-06-01
    Gap             4,975.11  no other split has a smaller one

Two slips can size the wrong issue with no error, so check the heading and the Rate column:
- A shell turns an unquoted `$25,000,000` into `5,000,000` before `sizer` sees it. Leave the dollar
  sign off the amount, or put it in single quotes.
- A stray number is read as a rate. So `--fiscal-year-end 6 30 4 4`, meant as June 30, sizes three
  years, with the first at 30%.

The command exits with 0 on success, and 1 if the output couldn't be written. It exits with 2 for a
mistake in the command or in the file of existing debt, and 3 if the schedule is `NOT CONFIRMED`.
`out/sizer --help` lists all the options.

## If it says NOT CONFIRMED
The schedule is still a valid one, and its payments are right. But the search stopped before it
could show that no other split is better. The gap's line says what's in doubt:
- "The smallest may be as low as" gives a figure that no split's gap is below. If that's close to
  the gap that you have, there's little to gain.
- "A split with bonds in every year may tie it" means that the gap is the smallest, but a year has
  no maturity, and that may be needless.

You can use the schedule as it is, or run the command again with `--max-steps 3000`, which searches
ten times as long. That option counts millions of steps, and is 300 by default. Some steps cost more
than others, so the default runs out after anything from a few seconds to a minute or so.

Most issues are confirmed in a few milliseconds, and ordinary ones within seconds, even around older
debt or with weekends skipped. An issue may not be confirmed in these cases:
- Its rates jump up and down by several percent from year to year.
- It runs for 60 years or more, especially if its rates fall or rise steeply.
- It's shorter, but its rates fall or rise steeply, and one year's interest and existing debt alone
  are more than a level payment, as after a first period of several years.

## Leveling a town's budget
`--fiscal-year-end MONTH`, from 1 to 12, levels by fiscal year. `--first-principal` may then be any
interest date up to ten years after `--first-interest`. Years before the one that holds it are
listed, but not leveled.

`--existing FILE` fits the new bonds around what the town already owes, and needs
`--fiscal-year-end`. Each line of the file has the four-digit year in which a fiscal year ends, then
spaces or tabs, then dollars. To try it, save these lines as existing.txt:

    2028 260,000
    2029 150,000.00
    2030 190000
    2031 40,000

Then run this in the same folder:

    out/sizer --amount 500,000 --issue-date 2027-06-15 \
      --first-interest 2028-02-01 --first-principal 2029-08-01 \
      --fiscal-year-end 6 --existing existing.txt 4 4 4.2 4.4

The yearly table gains two columns. Combined is what's leveled, and what the summary and the notes
compare:

    Year ending    Rate   Principal   Interest       Total    Existing      Combined
    2028-06-30                 0.00  13,246.11   13,246.11  260,000.00    273,246.11
    2029-06-30                 0.00  21,100.00   21,100.00  150,000.00    171,100.00
    2030-06-30   4.000%        0.00  21,100.00   21,100.00  190,000.00    211,100.00
    2031-06-30   4.000%  135,000.00  18,400.00  153,400.00   40,000.00    193,400.00
    2032-06-30   4.200%  180,000.00  11,920.00  191,920.00        0.00    191,920.00
    2033-06-30   4.400%  185,000.00   4,070.00  189,070.00        0.00    189,070.00
    Total                500,000.00  89,836.11  589,836.11  640,000.00  1,229,836.11

    Highest year  211,100.00  ending 2030-06-30
    Lowest year   189,070.00  ending 2033-06-30
    Gap            22,030.00  no other split has a smaller one
    Note: leveling starts with the year ending 2030-06-30.
    Note: the year ending 2028-06-30 costs more than any leveled year.
    Note: no bonds mature in 1 year.

Amounts in the file have correct commas or none, two decimal places or none, and no sign, dollar
sign or needless leading zero. Lines may be blank, or in any order. Those for one year add up, to
$100 billion at most. A missing year owes nothing.

A year that owes something but has no row in the yearly table isn't counted, and the last note names
it, as in `Note: existing debt is left out for 2003, 2040.` A wrong year inside the table, a
shortened amount or a repeated line can't be detected, so check the Existing column.

## Skipping weekends
With `--skip-weekends`, a payment that's scheduled for a Saturday or a Sunday is made on the Monday
after. Holidays move nothing. The dated table shows the day on which each payment is made, and a
note counts those that moved. Without `--fiscal-year-end`, a year is named for the day on which
its maturity is paid. Fiscal years keep their names.

The wait is free. Interest is counted between the scheduled dates, and one move never shifts a later
payment. `--first-interest`, `--first-principal` and the heading have the scheduled dates.

A Monday can be in the next fiscal year, as July 2 is after Saturday, June 30:
- Interest is then budgeted and leveled in the year that pays it, so the split may differ from the
  one that you'd get without the option. A second note counts those payments, even in years that
  aren't leveled. If you see it, don't use the schedule for bonds that were sized without the
  option.
- A maturity would leave its year with no principal, so the issue is refused, with exit code 2.
  The refusal gives the earliest such maturity's scheduled date. Leave the option off, or have bonds
  mature at least two days before the fiscal year's last day, which are never refused for this.

## How it counts
- **Payment dates.** Interest is paid on `--first-interest` and every six months after it. Bonds
  mature on `--first-principal` and every year after it. Without `--fiscal-year-end`, that has to be
  the first or the second interest date.
- **Years.** A year ends on each maturity date. The first has everything paid up to the first
  maturity, including all of a long or short first period. With `--fiscal-year-end`, a year ends on
  that month's last day instead. Each payment counts in the year that holds its date, even if it's
  interest that comes after that year's maturity.
- **Days.** The first period is counted 30/360, by the municipal rule: a 31st at the start counts as
  the 30th, and so does one at the end if the start is a 30th or a 31st. The last day of February
  counts as it is. Every later period is 180 days.
- **Month ends.** If both payment dates that you give are the last day of a month, every payment is,
  so June 30 is followed by December 31. Otherwise payments keep their day, or take the last day of
  a month that's too short. Holidays move nothing, and nor do weekends without `--skip-weekends`.
- **Cents.** Each date's interest is added up exactly over all the outstanding bonds, and then
  rounded once to the nearest cent, with half a cent going up. The sizing uses those rounded
  payments. A paying agent who rounds each maturity separately may differ by a few cents.
- **Limits.** An issue can have up to $100 billion, 100 maturities and a first period of five years,
  and its last year has to end by 9999. Rates run from 0 to 100%, with up to four decimal places.

## How it searches
The search starts from a split that's sized from the last year back, as it would be by hand. Then it
asks, by branch and bound, whether any split has a gap within some limit, and moves the limit until
it has a split and has ruled out a gap of one cent less. If that split leaves a year without a
maturity, it looks for one with the same gap that has bonds in every year. Of other ties, it prints
the first that it finds, which is the same on every run.

Some issues get more methods, and src/plan.stet says which and why. With existing debt, the search
rules out groups of similar splits by following them together from the last year back. It can also
work forward from a costly year, whose interest limits the later bonds, and so sets the least that
each later year has to retire. It does that from a first year with over a year's interest, and from
every year if an issue with existing debt or carried interest is slow to settle.

## What's proved
These hold for every run that prints a schedule. The proofs start from the options and each year's
existing debt, once they've been read, and stop at the figures that are handed to the report.
- **Maturities.** Each is a multiple of $5,000, none is negative, and together they're the amount
  that you gave. None comes before `--first-principal`.
- **Dates.** Payments are scheduled as described above. Each counts in exactly one year, the one
  that holds the day on which it's made. The first period's 30/360 days come from the dates that you
  gave, and its cost is in the year that pays it.
- **Weekends.** With `--skip-weekends`, each payment is made on the first weekday on or after its
  scheduled date, and the wait doesn't change what the bonds in that schedule cost. But a run
  without the option may pick different maturities, and so show different payments, if a weekend
  moves interest into the next fiscal year. Those payments are counted exactly, for the note.
- **Payments.** Each date has the interest for its own period, on just the bonds still outstanding,
  each at its own rate. A year's principal is all paid on its maturity date, and its rate is the one
  that you gave for that year. Each year has its own existing debt. In a leveled year, that and the
  payments add up to the figure that was leveled.
- **Existing debt.** Each year's is in that year's row, or the year is listed as left out. That list
  has just the years that owe something and have no row, once each, earliest first.
- **The gap.** It's the highest leveled year less the lowest, existing debt included, and the years
  that are named are those two. If it's confirmed, no other split has a smaller gap. If it isn't,
  none has a gap below the figure that's given.
- **Empty years.** If a confirmed schedule has a leveled year with no maturity, every split that has
  bonds in all those years has a larger gap.

These are proved too:
- The gap's line says "no other split has a smaller one" if it's confirmed, and `NOT CONFIRMED` if
  it isn't. The exit code is 0 or 3 to match, or 1 if the report couldn't be written.
- Dates are refused exactly when the first interest date isn't after the issue, the first period is
  over 1,800 days, the first maturity isn't on an interest date that's allowed, the last year would
  end after 9999, or `--skip-weekends` would move a maturity into the next fiscal year. That last
  refusal has the scheduled date of the earliest such maturity.

src/rules.stet defines the terms that the claims use, and the claims in src/main.stet tie them to
the command.

## What's only tested
- **Finishing the search.** It isn't proved that the search finishes, or confirms its split. The
  tests size thousands of ordinary issues, and each has to be confirmed in a thirtieth of the
  default steps. Those borrow $1 million to $150 million over 10 to 30 years, with a first period of
  1 to 18 months, and rates that rise gently or step down from 5% to 4% and then rise. They're also
  sized by fiscal year, around older debt and with weekends skipped. Small issues are compared with
  trying every split.
- **Reading the input.** Reading the command line and the file of existing debt is only tested, and
  so is the wording of the refusals.
- **Writing the report.** Only tests check which row and column each figure goes in, the tables'
  totals, the heading, the notes, how numbers are written, and that every part is printed. They
  compare the whole output with a separate model's, for hundreds of issues of 1 to 100 years,
  confirmed and not.
- **Large figures.** Tests check that the arithmetic fits in 64 bits, up to the limits. That's also
  checked as the program runs, so an overflow would stop it and not give a wrong figure.

`stet prove --thorough` checks the proofs, and `stet test --thorough --scripts` runs the tests.
