$500,000.00 of serial bonds, issued 2027-06-15
First interest period: 226 days (30/360), to 2028-02-01

Year ending    Rate   Principal   Interest       Total    Existing      Combined
2028-06-30                 0.00  13,246.11   13,246.11  260,000.00    273,246.11
2029-06-30                 0.00  21,100.00   21,100.00  150,000.00    171,100.00
2030-06-30   4.000%        0.00  21,100.00   21,100.00  190,000.00    211,100.00
2031-06-30   4.000%  135,000.00  18,400.00  153,400.00   40,000.00    193,400.00
2032-06-30   4.200%  180,000.00  11,920.00  191,920.00        0.00    191,920.00
2033-06-30   4.400%  185,000.00   4,070.00  189,070.00        0.00    189,070.00
Total                500,000.00  89,836.11  589,836.11  640,000.00  1,229,836.11

Highest year  211,100.00  ending 2030-06-30
Lowest year   189,070.00  ending 2033-06-30
Gap            22,030.00  no other split has a smaller one
Note: leveling starts with the year ending 2030-06-30.
Note: the year ending 2028-06-30 costs more than any leveled year.
Note: no bonds mature in 1 year.
Note: weekends move 3 payments.

Payment date   Principal   Interest       Total
2028-02-01          0.00  13,246.11   13,246.11
2028-08-01          0.00  10,550.00   10,550.00
2029-02-01          0.00  10,550.00   10,550.00
2029-08-01          0.00  10,550.00   10,550.00
2030-02-01          0.00  10,550.00   10,550.00
2030-08-01    135,000.00  10,550.00  145,550.00
2031-02-03          0.00   7,850.00    7,850.00
2031-08-01    180,000.00   7,850.00  187,850.00
2032-02-02          0.00   4,070.00    4,070.00
2032-08-02    185,000.00   4,070.00  189,070.00
