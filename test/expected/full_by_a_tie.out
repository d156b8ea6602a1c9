$60,000.00 of serial bonds, issued 2027-09-01
First interest period: 540 days (30/360), to 2029-03-01

Year ending    Rate  Principal   Interest      Total
2029-09-01   8.000%   5,000.00   9,600.00  14,600.00
2030-09-01   8.000%   5,000.00   4,400.00   9,400.00
2031-09-01   8.000%  10,000.00   4,000.00  14,000.00
2032-09-01   8.000%  10,000.00   3,200.00  13,200.00
2033-09-01   8.000%  10,000.00   2,400.00  12,400.00
2034-09-01   8.000%  10,000.00   1,600.00  11,600.00
2035-09-01   8.000%  10,000.00     800.00  10,800.00
Total                60,000.00  26,000.00  86,000.00

Highest year  14,600.00  ending 2029-09-01
Lowest year    9,400.00  ending 2030-09-01
Gap            5,200.00  no other split has a smaller one

Payment date  Principal  Interest      Total
2029-03-01         0.00  7,200.00   7,200.00
2029-09-01     5,000.00  2,400.00   7,400.00
2030-03-01         0.00  2,200.00   2,200.00
2030-09-01     5,000.00  2,200.00   7,200.00
2031-03-01         0.00  2,000.00   2,000.00
2031-09-01    10,000.00  2,000.00  12,000.00
2032-03-01         0.00  1,600.00   1,600.00
2032-09-01    10,000.00  1,600.00  11,600.00
2033-03-01         0.00  1,200.00   1,200.00
2033-09-01    10,000.00  1,200.00  11,200.00
2034-03-01         0.00    800.00     800.00
2034-09-01    10,000.00    800.00  10,800.00
2035-03-01         0.00    400.00     400.00
2035-09-01    10,000.00    400.00  10,400.00
