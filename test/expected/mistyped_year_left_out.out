$500,000.00 of serial bonds, issued 2027-06-15
First interest period: 226 days (30/360), to 2028-02-01

Year ending    Rate   Principal   Interest       Total    Existing      Combined
2028-06-30                 0.00  13,089.17   13,089.17  260,000.00    273,089.17
2029-06-30                 0.00  20,850.00   20,850.00  150,000.00    170,850.00
2030-06-30   4.000%  130,000.00  18,250.00  148,250.00        0.00    148,250.00
2031-06-30   4.000%   90,000.00  13,850.00  103,850.00   40,000.00    143,850.00
2032-06-30   4.200%  135,000.00   9,215.00  144,215.00        0.00    144,215.00
2033-06-30   4.400%  145,000.00   3,190.00  148,190.00        0.00    148,190.00
Total                500,000.00  78,444.17  578,444.17  450,000.00  1,028,444.17

Highest year  148,250.00  ending 2030-06-30
Lowest year   143,850.00  ending 2031-06-30
Gap             4,400.00  no other split has a smaller one
Note: leveling starts with the year ending 2030-06-30.
Note: the year ending 2028-06-30 costs more than any leveled year.
Note: the year ending 2029-06-30 costs more than any leveled year.
Note: existing debt is left out for 2003.

Payment date   Principal   Interest       Total
2028-02-01          0.00  13,089.17   13,089.17
2028-08-01          0.00  10,425.00   10,425.00
2029-02-01          0.00  10,425.00   10,425.00
2029-08-01    130,000.00  10,425.00  140,425.00
2030-02-01          0.00   7,825.00    7,825.00
2030-08-01     90,000.00   7,825.00   97,825.00
2031-02-01          0.00   6,025.00    6,025.00
2031-08-01    135,000.00   6,025.00  141,025.00
2032-02-01          0.00   3,190.00    3,190.00
2032-08-01    145,000.00   3,190.00  148,190.00
