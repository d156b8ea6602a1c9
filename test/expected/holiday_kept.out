$225,000.00 of serial bonds, issued 2029-09-12
First interest period: 109 days (30/360), to 2030-01-01

Year ending    Rate   Principal  Interest       Total
2030-06-30   3.500%  115,000.00  2,467.64  117,467.64
2031-06-30   3.750%  110,000.00  4,125.00  114,125.00
Total                225,000.00  6,592.64  231,592.64

Highest year  117,467.64  ending 2030-06-30
Lowest year   114,125.00  ending 2031-06-30
Gap             3,342.64  no other split has a smaller one

Payment date   Principal  Interest       Total
2030-01-01    115,000.00  2,467.64  117,467.64
2030-07-01          0.00  2,062.50    2,062.50
2031-01-01    110,000.00  2,062.50  112,062.50
