$300,000.00 of serial bonds, issued 2027-03-31
First interest period: 90 days (30/360), to 2027-06-30

Year ending     Rate   Principal   Interest       Total
2027-06-30   4.0625%  105,000.00   3,108.59  108,108.59
2028-06-30    4.125%   95,000.00   8,168.76  103,168.76
2029-06-30    4.250%  100,000.00   4,250.00  104,250.00
Total                 300,000.00  15,527.35  315,527.35

Highest year  108,108.59  ending 2027-06-30
Lowest year   103,168.76  ending 2028-06-30
Gap             4,939.83  no other split has a smaller one

Payment date   Principal  Interest       Total
2027-06-30    105,000.00  3,108.59  108,108.59
2027-12-31          0.00  4,084.38    4,084.38
2028-06-30     95,000.00  4,084.38   99,084.38
2028-12-31          0.00  2,125.00    2,125.00
2029-06-30    100,000.00  2,125.00  102,125.00
