$150,000.00 of serial bonds, issued 2027-01-10
First interest period: 215 days (30/360), to 2027-08-15

Year ending    Rate   Principal  Interest       Total
2028-02-15   4.000%   75,000.00  6,789.06   81,789.06
2029-02-15   4.250%   75,000.00  3,187.50   78,187.50
Total                150,000.00  9,976.56  159,976.56

Highest year  81,789.06  ending 2028-02-15
Lowest year   78,187.50  ending 2029-02-15
Gap            3,601.56  no other split has a smaller one
Note: weekends move 1 payment.

Payment date  Principal  Interest      Total
2027-08-16         0.00  3,695.31   3,695.31
2028-02-15    75,000.00  3,093.75  78,093.75
2028-08-15         0.00  1,593.75   1,593.75
2029-02-15    75,000.00  1,593.75  76,593.75
