$300,000.00 of serial bonds, issued 2028-06-30
First interest period: 180 days (30/360), to 2028-12-31

Year ending    Rate   Principal   Interest       Total    Existing      Combined
2029-06-30                 0.00   6,387.50    6,387.50  400,000.00    406,387.50
2030-06-30   4.000%  145,000.00  12,775.00  157,775.00        0.00    157,775.00
2031-06-30   4.250%        0.00  10,462.50   10,462.50  300,000.00    310,462.50
2032-06-30   4.500%  155,000.00   3,487.50  158,487.50        0.00    158,487.50
Total                300,000.00  33,112.50  333,112.50  700,000.00  1,033,112.50

Highest year  310,462.50  ending 2031-06-30
Lowest year   157,775.00  ending 2030-06-30
Gap           152,687.50  NOT CONFIRMED: the smallest may be as low as 0.00
Note: leveling starts with the year ending 2030-06-30.
Note: the year ending 2029-06-30 costs more than any leveled year.
Note: no bonds mature in 1 year.
Note: weekends move 3 payments.
Note: weekends move 2 payments into the next fiscal year, which may change the maturities.
Note: existing debt is left out for 2045.

Payment date   Principal  Interest       Total
2029-01-01          0.00  6,387.50    6,387.50
2029-07-02          0.00  6,387.50    6,387.50
2029-12-31    145,000.00  6,387.50  151,387.50
2030-07-01          0.00  3,487.50    3,487.50
2030-12-31          0.00  3,487.50    3,487.50
2031-06-30          0.00  3,487.50    3,487.50
2031-12-31    155,000.00  3,487.50  158,487.50
