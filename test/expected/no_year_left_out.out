$300,000.00 of serial bonds, issued 2027-06-15
First interest period: 226 days (30/360), to 2028-02-01

Year ending    Rate   Principal   Interest       Total   Existing    Combined
2028-06-30                 0.00   7,760.90    7,760.90  30,000.00   37,760.90
2029-06-30   4.000%  155,000.00  12,362.50  167,362.50       0.00  167,362.50
2030-06-30   4.250%  145,000.00   6,162.50  151,162.50  20,000.00  171,162.50
Total                300,000.00  26,285.90  326,285.90  50,000.00  376,285.90

Highest year  171,162.50  ending 2030-06-30
Lowest year   167,362.50  ending 2029-06-30
Gap             3,800.00  no other split has a smaller one
Note: leveling starts with the year ending 2029-06-30.

Payment date   Principal  Interest       Total
2028-02-01          0.00  7,760.90    7,760.90
2028-08-01          0.00  6,181.25    6,181.25
2029-02-01    155,000.00  6,181.25  161,181.25
2029-08-01          0.00  3,081.25    3,081.25
2030-02-01    145,000.00  3,081.25  148,081.25
