$600,000.00 of serial bonds, issued 2029-08-15
First interest period: 136 days (30/360), to 2029-12-31

Year ending    Rate   Principal   Interest       Total
2030-06-30                 0.00   9,656.94    9,656.94
2031-06-30   4.000%  185,000.00  38,343.75  223,343.75
2032-06-30   4.250%  205,000.00  18,162.50  223,162.50
2033-06-30   4.500%  210,000.00   9,450.00  219,450.00
Total                600,000.00  75,613.19  675,613.19

Highest year  223,343.75  ending 2031-06-30
Lowest year   219,450.00  ending 2033-06-30
Gap             3,893.75  no other split has a smaller one
Note: leveling starts with the year ending 2031-06-30.
Note: weekends move 1 payment.
Note: weekends move 1 payment into the next fiscal year, which may change the maturities.

Payment date   Principal   Interest       Total
2029-12-31          0.00   9,656.94    9,656.94
2030-07-01          0.00  12,781.25   12,781.25
2030-12-31          0.00  12,781.25   12,781.25
2031-06-30    185,000.00  12,781.25  197,781.25
2031-12-31          0.00   9,081.25    9,081.25
2032-06-30    205,000.00   9,081.25  214,081.25
2032-12-31          0.00   4,725.00    4,725.00
2033-06-30    210,000.00   4,725.00  214,725.00
