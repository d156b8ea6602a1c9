$1,000,000.00 of serial bonds, issued 2027-06-30
First interest period: 180 days (30/360), to 2027-12-31

Year ending    Rate     Principal    Interest         Total
2028-06-30   5.000%    180,000.00   45,500.00    225,500.00
2029-06-30   5.000%    205,000.00   20,500.00    225,500.00
2030-06-30   5.000%    195,000.00   30,750.00    225,750.00
2031-06-30   5.000%    200,000.00   26,500.00    226,500.00
2032-06-30   5.000%    220,000.00    5,500.00    225,500.00
Total                1,000,000.00  128,750.00  1,128,750.00

Highest year  226,500.00  ending 2031-06-30
Lowest year   225,500.00  ending 2028-06-30
Gap             1,000.00  no other split has a smaller one
Note: weekends move 3 payments.
Note: weekends move 2 payments into the next fiscal year, which may change the maturities.

Payment date   Principal   Interest       Total
2027-12-31    180,000.00  25,000.00  205,000.00
2028-06-30          0.00  20,500.00   20,500.00
2029-01-01    205,000.00  20,500.00  225,500.00
2029-07-02          0.00  15,375.00   15,375.00
2029-12-31    195,000.00  15,375.00  210,375.00
2030-07-01          0.00  10,500.00   10,500.00
2030-12-31    200,000.00  10,500.00  210,500.00
2031-06-30          0.00   5,500.00    5,500.00
2031-12-31    220,000.00   5,500.00  225,500.00
