$10,000.00 of serial bonds, issued 2027-02-28
First interest period: 182 days (30/360), to 2027-08-30

Year ending    Rate  Principal  Interest      Total
2028-02-29   0.000%   5,000.00      0.00   5,000.00
2029-02-28   0.000%   5,000.00      0.00   5,000.00
Total                10,000.00      0.00  10,000.00

Highest year  5,000.00  ending 2028-02-29
Lowest year   5,000.00  ending 2028-02-29
Gap               0.00  no other split has a smaller one

Payment date  Principal  Interest     Total
2027-08-30         0.00      0.00      0.00
2028-02-29     5,000.00      0.00  5,000.00
2028-08-30         0.00      0.00      0.00
2029-02-28     5,000.00      0.00  5,000.00
