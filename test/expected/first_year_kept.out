$500,000.00 of serial bonds, issued 2029-01-01
First interest period: 179 days (30/360), to 2029-06-30

Year ending    Rate   Principal   Interest       Total    Existing      Combined
2029-06-30                 0.00   9,944.44    9,944.44  900,000.00    909,944.44
2030-06-30   4.000%  245,000.00  15,100.00  260,100.00        0.00    260,100.00
2031-06-30   4.000%  255,000.00   5,100.00  260,100.00        0.00    260,100.00
Total                500,000.00  30,144.44  530,144.44  900,000.00  1,430,144.44

Highest year  260,100.00  ending 2030-06-30
Lowest year   260,100.00  ending 2030-06-30
Gap                 0.00  no other split has a smaller one
Note: leveling starts with the year ending 2030-06-30.
Note: the year ending 2029-06-30 costs more than any leveled year.

Payment date   Principal   Interest       Total
2029-06-30          0.00   9,944.44    9,944.44
2029-12-31    245,000.00  10,000.00  255,000.00
2030-06-30          0.00   5,100.00    5,100.00
2030-12-31    255,000.00   5,100.00  260,100.00
