$600,000.00 of serial bonds, issued 2027-01-20
First interest period: 399 days (30/360), to 2028-02-29

Year ending    Rate   Principal   Interest       Total
2028-02-29   4.000%  140,000.00  28,117.03  168,117.03
2029-02-28   4.125%  145,000.00  19,768.76  164,768.76
2030-02-28   4.250%  155,000.00  13,787.50  168,787.50
2031-02-28   4.500%  160,000.00   7,200.00  167,200.00
Total                600,000.00  68,873.29  668,873.29

Highest year  168,787.50  ending 2030-02-28
Lowest year   164,768.76  ending 2029-02-28
Gap             4,018.74  no other split has a smaller one

Payment date   Principal   Interest       Total
2028-02-29    140,000.00  28,117.03  168,117.03
2028-08-31          0.00   9,884.38    9,884.38
2029-02-28    145,000.00   9,884.38  154,884.38
2029-08-31          0.00   6,893.75    6,893.75
2030-02-28    155,000.00   6,893.75  161,893.75
2030-08-31          0.00   3,600.00    3,600.00
2031-02-28    160,000.00   3,600.00  163,600.00
