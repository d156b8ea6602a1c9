$500,000.00 of serial bonds, issued 2029-01-01
First interest period: 179 days (30/360), to 2029-06-30

Year ending    Rate   Principal   Interest       Total  Existing    Combined
2030-06-30   4.000%  245,000.00  19,944.44  264,944.44      0.00  264,944.44
2031-06-30   4.000%  255,000.00  10,200.00  265,200.00      0.00  265,200.00
Total                500,000.00  30,144.44  530,144.44      0.00  530,144.44

Highest year  265,200.00  ending 2031-06-30
Lowest year   264,944.44  ending 2030-06-30
Gap               255.56  no other split has a smaller one
Note: weekends move 2 payments.
Note: weekends move 2 payments into the next fiscal year, which may change the maturities.
Note: existing debt is left out for 2029.

Payment date   Principal   Interest       Total
2029-07-02          0.00   9,944.44    9,944.44
2029-12-31    245,000.00  10,000.00  255,000.00
2030-07-01          0.00   5,100.00    5,100.00
2030-12-31    255,000.00   5,100.00  260,100.00
