$300,000.00 of serial bonds, issued 2027-06-15
First interest period: 226 days (30/360), to 2028-02-01

Year ending    Rate   Principal   Interest       Total   Existing    Combined
2028-06-30                 0.00   7,800.14    7,800.14       0.00    7,800.14
2029-06-30   4.000%  130,000.00  12,425.00  142,425.00  30,000.00  172,425.00
2030-06-30   4.250%  170,000.00   7,225.00  177,225.00       0.00  177,225.00
Total                300,000.00  27,450.14  327,450.14  30,000.00  357,450.14

Highest year  177,225.00  ending 2030-06-30
Lowest year   172,425.00  ending 2029-06-30
Gap             4,800.00  no other split has a smaller one
Note: leveling starts with the year ending 2029-06-30.
Note: existing debt is left out for 0230, 2027, 2031.

Payment date   Principal  Interest       Total
2028-02-01          0.00  7,800.14    7,800.14
2028-08-01          0.00  6,212.50    6,212.50
2029-02-01    130,000.00  6,212.50  136,212.50
2029-08-01          0.00  3,612.50    3,612.50
2030-02-01    170,000.00  3,612.50  173,612.50
