$1,000,000.00 of serial bonds, issued 2027-03-15
First interest period: 166 days (30/360), to 2027-09-01

Year ending    Rate     Principal    Interest         Total
2028-06-30                   0.00   31,322.61     31,322.61
2029-06-30   3.000%    185,000.00   29,815.00    214,815.00
2030-06-30   3.100%    195,000.00   24,017.50    219,017.50
2031-06-30   3.250%    200,000.00   17,745.00    217,745.00
2032-06-30   3.400%    205,000.00   11,010.00    216,010.00
2033-06-30   3.500%    215,000.00    3,762.50    218,762.50
Total                1,000,000.00  117,672.61  1,117,672.61

Highest year  219,017.50  ending 2030-06-30
Lowest year   214,815.00  ending 2029-06-30
Gap             4,202.50  no other split has a smaller one
Note: leveling starts with the year ending 2029-06-30.

Payment date   Principal   Interest       Total
2027-09-01          0.00  15,027.61   15,027.61
2028-03-01          0.00  16,295.00   16,295.00
2028-09-01    185,000.00  16,295.00  201,295.00
2029-03-01          0.00  13,520.00   13,520.00
2029-09-01    195,000.00  13,520.00  208,520.00
2030-03-01          0.00  10,497.50   10,497.50
2030-09-01    200,000.00  10,497.50  210,497.50
2031-03-01          0.00   7,247.50    7,247.50
2031-09-01    205,000.00   7,247.50  212,247.50
2032-03-01          0.00   3,762.50    3,762.50
2032-09-01    215,000.00   3,762.50  218,762.50
