$400,000.00 of serial bonds, issued 2027-05-04
First interest period: 146 days (30/360), to 2027-09-30

Year ending    Rate   Principal   Interest       Total
2028-06-30                 0.00  16,843.33   16,843.33
2029-06-30   5.000%  125,000.00  15,475.00  140,475.00
2030-06-30   5.000%  135,000.00   8,975.00  143,975.00
2031-06-30   4.000%  140,000.00   2,800.00  142,800.00
Total                400,000.00  44,093.33  444,093.33

Highest year  143,975.00  ending 2030-06-30
Lowest year   140,475.00  ending 2029-06-30
Gap             3,500.00  no other split has a smaller one
Note: leveling starts with the year ending 2029-06-30.
Note: weekends move 4 payments.

Payment date   Principal  Interest       Total
2027-09-30          0.00  7,543.33    7,543.33
2028-03-31          0.00  9,300.00    9,300.00
2028-10-02    125,000.00  9,300.00  134,300.00
2029-04-02          0.00  6,175.00    6,175.00
2029-10-01    135,000.00  6,175.00  141,175.00
2030-04-01          0.00  2,800.00    2,800.00
2030-09-30    140,000.00  2,800.00  142,800.00
