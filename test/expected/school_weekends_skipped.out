$1,000,000.00 of serial bonds, issued 2027-03-15
First interest period: 256 days (30/360), to 2027-12-01

Year ending    Rate     Principal    Interest         Total
2028-06-01   3.000%    185,000.00   39,470.11    224,470.11
2029-06-01   3.100%    195,000.00   27,040.00    222,040.00
2030-06-03   3.250%    200,000.00   20,995.00    220,995.00
2031-06-02   3.400%    205,000.00   14,495.00    219,495.00
2032-06-01   3.500%    215,000.00    7,525.00    222,525.00
Total                1,000,000.00  109,525.11  1,109,525.11

Highest year  224,470.11  ending 2028-06-01
Lowest year   219,495.00  ending 2031-06-02
Gap             4,975.11  no other split has a smaller one
Note: weekends move 4 payments.

Payment date   Principal   Interest       Total
2027-12-01          0.00  23,175.11   23,175.11
2028-06-01    185,000.00  16,295.00  201,295.00
2028-12-01          0.00  13,520.00   13,520.00
2029-06-01    195,000.00  13,520.00  208,520.00
2029-12-03          0.00  10,497.50   10,497.50
2030-06-03    200,000.00  10,497.50  210,497.50
2030-12-02          0.00   7,247.50    7,247.50
2031-06-02    205,000.00   7,247.50  212,247.50
2031-12-01          0.00   3,762.50    3,762.50
2032-06-01    215,000.00   3,762.50  218,762.50
