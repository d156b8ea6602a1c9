# Reviews

## 2027-01-06, after `--skip-weekends`
I found one bug, and no wrong figure or date.

### Bug: with `--skip-weekends`, some ordinary issues around one older issue aren't confirmed
    seq 2029 2035 | sed 's/$/ 1,900,000/' > owed
    sizer --amount 100,000,000 --issue-date 2029-03-01 \
      --first-interest 2029-06-30 --first-principal 2029-06-30 \
      --fiscal-year-end 12 --existing owed --skip-weekends $(seq 4 0.07 6.03)

- **The right answer** is a confirmed gap of 2,261,629.00, which `--max-steps 3000` finds in a
  minute. SPEC.md asks for the smallest gap. The search may stop short, but the fiscal-year ticket
  says "Ordinary issues fitted around a few older ones should still be confirmed within seconds",
  and 30 years of gently rising rates is what README.md calls ordinary.
- **The program** searched for 26 s, printed a gap of 2,300,874.00, which is $39,245 wider, marked
  it `NOT CONFIRMED` and exited with 3. Without `--skip-weekends` it confirms at once.
- **A second case** has 3,111,000 a year owed, `--amount 85,110,000`, `--issue-date 2029-04-23` and
  the rates `$(seq 3 0.125 6.625)`. It gave up after 30 s, at 3,456,174.99. The smallest gap is
  3,412,174.99, and took two minutes.
- **How often.** I tried 1,000 thirty-year issues on the first case's dates: $20 to $150 million,
  with rates that start at 3% to 4% and rise 0.04 to 0.08 a year, around one level debt that ends in
  2034 to 2039. Of those, 210 needed more than the 10 million steps that the tests allow. I ran
  about 90 of them with the default steps, and 10 exited with 3. It's rare over dates at large.

### For the owner to decide
Each of these is as README.md or NOTES.md says, but could hurt a user.
1. **`--skip-weekends` can change which bonds are sold, and no note says so.** Take $20,000,000 over
   30 years at 5%, issued 2027-06-30, with both first payments on 2027-12-31 and
   `--fiscal-year-end 6`. The option takes the gap from 4,625.00 to 120,375.00. Fiscal 2029's
   principal goes from 310,000 to 880,000, and 2031's from 340,000 to nothing. A treasurer who adds
   it after the sale, to fill in the cash calendar, would copy payments for bonds that weren't sold.
2. **It refuses most issues that mature on the fiscal year's last day,** such as
   `--first-principal 2028-06-30 --fiscal-year-end 6` with two rates. The ticket names no refusal.
3. **February 28 is taken as a month's end.** With both first payments on 2029-02-28, August's is on
   the 31st, even for bonds issued on August 28. But as an issue date it counts as the 28th, so from
   2029-02-28 to August 31 costs 183 days, while the same half year later on costs 180.
4. **A stray number becomes a rate.** `--fiscal-year-end 6 30 4 4`, meant as June 30, sizes three
   years with the first at 30%, and exits with 0. `--skip-weekends 1` adds a year at 1%.
5. **A damaged file of existing debt can pass.** `2029 260,000` cut short to `2029 260` is read as
   $260, and lines that are pasted twice count twice. Only the table's figures show it.

### What I tried
- 12,000 commands against a model of my own, comparing every printed line: month ends, leap years,
  weekends at a fiscal year's end, deferred principal and existing debt. About 8,000 small ones were
  also compared with every split. All agreed, as did the 753 that were refused.
- 25,000 issues of realistic size, for speed. Only those whose interest weekends carry into the next
  fiscal year needed over 10 million steps. $100 billion over 100 years of steep rates stopped after
  97 s with `NOT CONFIRMED`, as README.md says.
- Odd amounts, rates and dates, the years 0000 and 9999, and repeated or misspelled options.
- Files of existing debt that are empty, missing, a folder, a link or a pipe, or that have
  byte-order marks, bare carriage returns or NUL bytes. Each was read correctly or refused.

## 2027-01-06, a second look
I looked where the review above didn't, and found one minor bug. Its own bug is still open.

### Bug: without `--skip-weekends`, a few small issues around older ones aren't confirmed
    { seq 2028 2029 | sed 's/$/ 75,000/'; seq 2028 2043 | sed 's/$/ 78,000/'; } > owed
    sizer --amount 1,800,000 --issue-date 2027-08-01 \
      --first-interest 2028-02-01 --first-principal 2028-02-01 \
      --fiscal-year-end 6 --existing owed $(seq 4 0.08 6.32)

- **The right answer** is a confirmed gap of 75,000.00, which `--max-steps 500` gives in 5 s. The
  fiscal-year ticket says "Ordinary issues fitted around a few older ones should still be confirmed
  within seconds", and this one is ordinary by README.md.
- **The program** gave up after 4 s, though README.md puts its limit at about half a minute. It
  printed the same schedule, with `NOT CONFIRMED: the smallest may be as low as 74,707.05`, and
  exited with 3.
- **How often.** It's rare: I found it by changing slow issues to make them slower. Then I tried
  16,000 like it, of $1 to $5 million over 30 years, around one debt that ends soon and one or two
  that end midway, and 14 exited with 3. In each, the printed gap was in fact the smallest, and
  `--max-steps 3000` confirmed it within 7 s.

### For the owner to decide
Each of these is as README.md or NOTES.md says, but could hurt a user.
1. **A mistyped year of existing debt is dropped with no note.** In README.md's example, type 2003
   for 2030. Then $130,000 of bonds mature in 2030, and the gap is a confirmed 4,400.00. That year
   is shown at 148,250.00, but would really cost 338,250.00.
2. **`--skip-weekends` can hide the warning about a costly year.** Take $500,000 at `4 4`, issued
   2029-01-01, with first interest on 2029-06-30, first principal on 2029-12-31,
   `--fiscal-year-end 6` and `2029 900,000` owed. With the option, fiscal 2029 has no new payment,
   so its row goes, and so does the note that it costs more than any leveled year.
3. **Rates copied as fractions are accepted.** `0.04 0.04`, meant as 4%, sizes $1,000,000 with $600
   of interest in all. Only the table's figures show it.
4. **An unquoted dollar sign can size another amount.** The shell turns `--amount $25,000,000` into
   a valid $5,000,000. README.md warns of it, but `--help` doesn't.

### What I tried
- 300,000 random issues by fiscal year, for speed and panics, without `--skip-weekends`. Rates were
  flat, rising, dipping, or stepping from 5% to 4% to 3%. Older debts were up to ten times the new
  payment, started late or ended in a balloon. All were confirmed.
- 40,000 without fiscal years, of up to 40 years and $500 million, some with falling rates. All were
  confirmed, the slowest in 6 s.
- Whether a year that sets the gap leaves the others ragged, as NOTES.md allows. In all but 54 of
  12,000 schedules, every year with bonds was within $10,000 of the lowest. In the three worst, the
  exception was a single $5,000 bond in a year that older debt had already made costly.
- Odd file names, `--option=value`, rates on both sides of an option, numbers past 64 bits, huge
  exponents, other ways to write a date, and a closed standard output.
- Existing debt as UTF-16, with a spreadsheet's quotes, tabs or no-break spaces, as two files
  joined, from a pipe that stalls mid-line, as ten million lines (1 s), and as the program's own
  output. Each was read correctly or refused.
