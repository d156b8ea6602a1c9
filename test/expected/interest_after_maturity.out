$750,000.00 of serial bonds, issued 2027-04-10
First interest period: 275 days (30/360), to 2028-01-15

Year ending    Rate   Principal   Interest       Total
2028-12-31   5.000%  170,000.00  38,785.42  208,785.42
2029-12-31   5.000%  185,000.00  20,925.00  205,925.00
2030-12-31   4.000%  195,000.00  12,400.00  207,400.00
2031-12-31   4.250%  200,000.00   4,250.00  204,250.00
Total                750,000.00  76,360.42  826,360.42

Highest year  208,785.42  ending 2028-12-31
Lowest year   204,250.00  ending 2031-12-31
Gap             4,535.42  no other split has a smaller one

Payment date   Principal   Interest       Total
2028-01-15    170,000.00  26,010.42  196,010.42
2028-07-15          0.00  12,775.00   12,775.00
2029-01-15    185,000.00  12,775.00  197,775.00
2029-07-15          0.00   8,150.00    8,150.00
2030-01-15    195,000.00   8,150.00  203,150.00
2030-07-15          0.00   4,250.00    4,250.00
2031-01-15    200,000.00   4,250.00  204,250.00
