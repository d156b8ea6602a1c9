#!/bin/sh
# Tests the output and exit codes of the built program, $PROGRAM. It runs in an empty folder.
set -eu

# Runs a command, saves what it prints in the files out and err, and checks its exit code.
expect_exit() {
  expected_code=$1
  shift
  code=0
  "$@" > out 2> err || code=$?
  if [ "$code" != "$expected_code" ]; then
    echo "$*: expected exit code $expected_code, but got $code: $(cat err)"
    exit 1
  fi
}

expect_text() {
  grep -qF -- "$2" "$1" || { echo "expected '$2' in $1, but got: $(cat "$1")"; exit 1; }
}

# Like seq, with a decimal point after the first digit, so 400 5 410 gives 4.00, 4.05 and 4.10.
rising() { seq "$@" | sed 's/./&./'; }

dates='--issue-date 2027-03-15 --first-interest 2027-12-01 --first-principal 2028-06-01'

expect_exit 0 "$PROGRAM" --amount '$1,000,000' $dates 3 3.1 3.25 3.4 3.5
expect_text out '4,975.11  no other split has a smaller one'

expect_exit 2 "$PROGRAM" --amount 1,000,001 $dates 3
expect_text err 'multiple of $5,000'

expect_exit 0 "$PROGRAM" --help
expect_text out usage
expect_text out '(300 by default)'

# Ordinary issues that are unusually slow still have to be confirmed within the default limit.
expect_exit 0 "$PROGRAM" --amount 127,510,000 --issue-date 2028-09-02 \
  --first-interest 2029-07-15 --first-principal 2030-01-15 5 5 5 5 5 $(rising 400 5 520)
expect_text out ' 31,112.87  no other split has a smaller one'

expect_exit 0 "$PROGRAM" --amount 28,970,000 --issue-date 2028-02-28 \
  --first-interest 2029-07-15 --first-principal 2029-07-15 5 5 5 $(rising 400 5 530)
expect_text out ' 28,382.36  no other split has a smaller one'

# These two need over 300 million steps without Region.has_enough_bonds.
expect_exit 0 "$PROGRAM" --amount 113,220,000 --issue-date 2028-09-05 --max-steps 10 \
  --first-interest 2029-07-15 --first-principal 2030-01-15 5 5 5 5 $(rising 4000 75 5875)
expect_text out ' 197,340.56  no other split has a smaller one'

expect_exit 0 "$PROGRAM" --amount 69,900,000 --issue-date 2028-08-15 --max-steps 10 \
  --first-interest 2029-07-15 --first-principal 2030-01-15 5 5 5 5 $(rising 4000 45 5125)
expect_text out ' 151,354.79  no other split has a smaller one'

# The largest amount over a century of rising rates.
expect_exit 0 "$PROGRAM" --amount 100,000,000,000 --issue-date 2027-06-01 \
  --first-interest 2027-12-01 --first-principal 2028-06-01 $(rising 200 299)
expect_text out '2127-06-01'
expect_text out 'no other split has a smaller one'

# The same, with a long first period.
expect_exit 0 "$PROGRAM" --amount 100,000,000,000 $dates --max-steps 10 $(rising 200 299)
expect_text out ' 312,064,628.46  no other split has a smaller one'

# With steeper rates this is too hard to confirm, and the search has to stop and say so.
expect_exit 3 "$PROGRAM" --amount 100,000,000,000 $dates --max-steps 10 $(rising 200 5 695)
expect_text out 'NOT CONFIRMED'

# The largest amount, the most years, the highest rates and the longest first period.
expect_exit 0 "$PROGRAM" --amount 100,000,000,000 --issue-date 2022-12-01 \
  --first-interest 2027-12-01 --first-principal 2028-06-01 $(yes 100 | head -n 100)
expect_text out 'no other split has a smaller one'

# Rates that swing between 0 and 100% make the search's figures largest. An overflow would exit 101.
expect_exit 3 "$PROGRAM" --amount 100,000,000,000 --issue-date 2022-12-01 --max-steps 1 \
  --first-interest 2027-12-01 --first-principal 2028-06-01 $(yes '100 0' | head -n 50)
expect_text out 'NOT CONFIRMED'

# Prints lines of existing debt: from one year to another, the same amount in each.
owes() { seq "$1" "$2" | sed "s/$/ $3/"; }

fitted='--issue-date 2028-08-15 --first-interest 2029-02-15 --fiscal-year-end 9 --existing owed'

# These three need over 30 million steps with neither the sweep nor the ceilings.
{ owes 2029 2030 512,000; owes 2031 2034 419,000; owes 2035 2037 95,000; } > owed
expect_exit 0 "$PROGRAM" --amount 3,910,000 $fitted --first-principal 2029-08-15 --max-steps 10 \
  $(rising 399 12 747)
expect_text out ' 416,989.50  no other split has a smaller one'

{ owes 2031 2033 866,862.43; owes 2053 2056 884,735.88; } > owed
expect_exit 0 "$PROGRAM" --amount 13,725,000 $fitted --first-principal 2029-02-15 --max-steps 10 \
  5 $(rising 4000 85 6295)
expect_text out ' 499,981.56  no other split has a smaller one'

{ owes 2029 2030 911,000; owes 2031 2031 597,000; owes 2032 2040 345,000; } > owed
expect_exit 0 "$PROGRAM" --amount 9,655,000 $fitted --first-principal 2029-02-15 --max-steps 30 \
  5 5 5 5 5 $(rising 40 63)
expect_text out ' 566,000.00  no other split has a smaller one'

# The largest figures again, after ten years of interest only, and with the most existing debt.
seq 1000 2 9999 | sed 's/$/ 100,000,000,000/' > owed
expect_exit 0 "$PROGRAM" --amount 100,000,000,000 $fitted --first-principal 2039-02-15 \
  --max-steps 1 $(yes '100 0' | head -n 50)
expect_text out '2138-09-30'
expect_text out ' 100,000,000,000.00  no other split has a smaller one'

# The same, with years that pay three times, since weekends carry June 30's interest into July.
expect_exit 0 "$PROGRAM" --amount 100,000,000,000 --issue-date 2024-06-30 --skip-weekends \
  --first-interest 2029-06-30 --first-principal 2029-12-31 --fiscal-year-end 6 --existing owed \
  --max-steps 1 $(yes '100 0' | head -n 50)
expect_text out '2029-07-02'
expect_text out ' 98,000,000,000.00  no other split has a smaller one'

# With that much owed in every year, the search goes through all its tactics and has to stop.
owes 1000 9999 100,000,000,000 > owed
expect_exit 3 "$PROGRAM" --amount 100,000,000,000 --issue-date 2029-06-29 --skip-weekends \
  --first-interest 2029-06-30 --first-principal 2029-12-31 --fiscal-year-end 6 --existing owed \
  --max-steps 5 $(yes '100 0' | head -n 50)
expect_text out 'NOT CONFIRMED'

# A schedule that couldn't be written isn't a success. Not every system has /dev/full.
if [ -c /dev/full ]; then
  expect_exit 1 sh -c '"$@" > /dev/full' sh "$PROGRAM" --amount 5000 $dates 4
  expect_text err 'the schedule is incomplete'
fi
