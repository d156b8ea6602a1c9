$600,000.00 of serial bonds, issued 2027-06-30
First interest period: 180 days (30/360), to 2027-12-31

Year ending    Rate   Principal   Interest       Total
2028-06-30   5.000%  190,000.00  25,250.00  215,250.00
2029-06-30   5.000%  205,000.00  10,250.00  215,250.00
2030-06-30   5.000%  205,000.00  10,250.00  215,250.00
Total                600,000.00  45,750.00  645,750.00

Highest year  215,250.00  ending 2028-06-30
Lowest year   215,250.00  ending 2028-06-30
Gap                 0.00  no other split has a smaller one
Note: weekends move 2 payments.
Note: weekends move 1 payment into the next fiscal year, which may change the maturities.

Payment date   Principal   Interest       Total
2027-12-31    190,000.00  15,000.00  205,000.00
2028-06-30          0.00  10,250.00   10,250.00
2029-01-01    205,000.00  10,250.00  215,250.00
2029-07-02          0.00   5,125.00    5,125.00
2029-12-31    205,000.00   5,125.00  210,125.00
