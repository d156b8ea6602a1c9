$2,000,000.00 of serial bonds, issued 2027-05-12
First interest period: 169 days (30/360), to 2027-11-01

Year ending    Rate     Principal    Interest         Total    Existing      Combined
2028-06-30                   0.00   68,326.44     68,326.44  210,000.00    278,326.44
2029-06-30   3.200%    230,000.00   70,480.00    300,480.00  266,750.50    567,230.50
2030-06-30   3.300%    245,000.00   63,120.00    308,120.00  260,000.00    568,120.00
2031-06-30   3.450%    455,000.00   55,035.00    510,035.00   56,750.25    566,785.25
2032-06-30   3.600%    525,000.00   39,337.50    564,337.50        0.00    564,337.50
2033-06-30   3.750%    545,000.00   20,437.50    565,437.50        0.00    565,437.50
Total                2,000,000.00  316,736.44  2,316,736.44  793,500.75  3,110,237.19

Highest year  568,120.00  ending 2030-06-30
Lowest year   564,337.50  ending 2032-06-30
Gap             3,782.50  no other split has a smaller one
Note: leveling starts with the year ending 2029-06-30.
Note: existing debt is left out for 2026, 2040.

Payment date   Principal   Interest       Total
2027-11-01          0.00  33,086.44   33,086.44
2028-05-01          0.00  35,240.00   35,240.00
2028-11-01          0.00  35,240.00   35,240.00
2029-05-01    230,000.00  35,240.00  265,240.00
2029-11-01          0.00  31,560.00   31,560.00
2030-05-01    245,000.00  31,560.00  276,560.00
2030-11-01          0.00  27,517.50   27,517.50
2031-05-01    455,000.00  27,517.50  482,517.50
2031-11-01          0.00  19,668.75   19,668.75
2032-05-01    525,000.00  19,668.75  544,668.75
2032-11-01          0.00  10,218.75   10,218.75
2033-05-01    545,000.00  10,218.75  555,218.75
