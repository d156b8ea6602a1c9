$1,800,000.00 of serial bonds, issued 2027-08-01
First interest period: 180 days (30/360), to 2028-02-01

Year ending    Rate     Principal      Interest         Total      Existing      Combined
2028-06-30   4.000%          0.00     52,468.00     52,468.00    153,000.00    205,468.00
2029-06-30   4.080%          0.00    104,936.00    104,936.00    153,000.00    257,936.00
2030-06-30   4.160%          0.00    104,936.00    104,936.00     78,000.00    182,936.00
2031-06-30   4.240%      5,000.00    104,936.00    109,936.00     78,000.00    187,936.00
2032-06-30   4.320%      5,000.00    104,724.00    109,724.00     78,000.00    187,724.00
2033-06-30   4.400%      5,000.00    104,508.00    109,508.00     78,000.00    187,508.00
2034-06-30   4.480%      5,000.00    104,288.00    109,288.00     78,000.00    187,288.00
2035-06-30   4.560%      5,000.00    104,064.00    109,064.00     78,000.00    187,064.00
2036-06-30   4.640%      5,000.00    103,836.00    108,836.00     78,000.00    186,836.00
2037-06-30   4.720%      5,000.00    103,604.00    108,604.00     78,000.00    186,604.00
2038-06-30   4.800%      5,000.00    103,368.00    108,368.00     78,000.00    186,368.00
2039-06-30   4.880%      5,000.00    103,128.00    108,128.00     78,000.00    186,128.00
2040-06-30   4.960%      5,000.00    102,884.00    107,884.00     78,000.00    185,884.00
2041-06-30   5.040%      5,000.00    102,636.00    107,636.00     78,000.00    185,636.00
2042-06-30   5.120%      5,000.00    102,384.00    107,384.00     78,000.00    185,384.00
2043-06-30   5.200%      5,000.00    102,128.00    107,128.00     78,000.00    185,128.00
2044-06-30   5.280%     85,000.00    101,868.00    186,868.00          0.00    186,868.00
2045-06-30   5.360%     90,000.00     97,380.00    187,380.00          0.00    187,380.00
2046-06-30   5.440%     95,000.00     92,556.00    187,556.00          0.00    187,556.00
2047-06-30   5.520%    100,000.00     87,388.00    187,388.00          0.00    187,388.00
2048-06-30   5.600%    105,000.00     81,868.00    186,868.00          0.00    186,868.00
2049-06-30   5.680%    110,000.00     75,988.00    185,988.00          0.00    185,988.00
2050-06-30   5.760%    115,000.00     69,740.00    184,740.00          0.00    184,740.00
2051-06-30   5.840%    125,000.00     63,116.00    188,116.00          0.00    188,116.00
2052-06-30   5.920%    130,000.00     55,816.00    185,816.00          0.00    185,816.00
2053-06-30   6.000%    140,000.00     48,120.00    188,120.00          0.00    188,120.00
2054-06-30   6.080%    145,000.00     39,720.00    184,720.00          0.00    184,720.00
2055-06-30   6.160%    155,000.00     30,904.00    185,904.00          0.00    185,904.00
2056-06-30   6.240%    165,000.00     21,356.00    186,356.00          0.00    186,356.00
2057-06-30   6.320%    175,000.00     11,060.00    186,060.00          0.00    186,060.00
Total                1,800,000.00  2,485,708.00  4,285,708.00  1,398,000.00  5,683,708.00

Highest year  257,936.00  ending 2029-06-30
Lowest year   182,936.00  ending 2030-06-30
Gap            75,000.00  no other split has a smaller one
Note: no bonds mature in 3 years.

Payment date   Principal   Interest       Total
2028-02-01          0.00  52,468.00   52,468.00
2028-08-01          0.00  52,468.00   52,468.00
2029-02-01          0.00  52,468.00   52,468.00
2029-08-01          0.00  52,468.00   52,468.00
2030-02-01          0.00  52,468.00   52,468.00
2030-08-01          0.00  52,468.00   52,468.00
2031-02-01      5,000.00  52,468.00   57,468.00
2031-08-01          0.00  52,362.00   52,362.00
2032-02-01      5,000.00  52,362.00   57,362.00
2032-08-01          0.00  52,254.00   52,254.00
2033-02-01      5,000.00  52,254.00   57,254.00
2033-08-01          0.00  52,144.00   52,144.00
2034-02-01      5,000.00  52,144.00   57,144.00
2034-08-01          0.00  52,032.00   52,032.00
2035-02-01      5,000.00  52,032.00   57,032.00
2035-08-01          0.00  51,918.00   51,918.00
2036-02-01      5,000.00  51,918.00   56,918.00
2036-08-01          0.00  51,802.00   51,802.00
2037-02-01      5,000.00  51,802.00   56,802.00
2037-08-01          0.00  51,684.00   51,684.00
2038-02-01      5,000.00  51,684.00   56,684.00
2038-08-01          0.00  51,564.00   51,564.00
2039-02-01      5,000.00  51,564.00   56,564.00
2039-08-01          0.00  51,442.00   51,442.00
2040-02-01      5,000.00  51,442.00   56,442.00
2040-08-01          0.00  51,318.00   51,318.00
2041-02-01      5,000.00  51,318.00   56,318.00
2041-08-01          0.00  51,192.00   51,192.00
2042-02-01      5,000.00  51,192.00   56,192.00
2042-08-01          0.00  51,064.00   51,064.00
2043-02-01      5,000.00  51,064.00   56,064.00
2043-08-01          0.00  50,934.00   50,934.00
2044-02-01     85,000.00  50,934.00  135,934.00
2044-08-01          0.00  48,690.00   48,690.00
2045-02-01     90,000.00  48,690.00  138,690.00
2045-08-01          0.00  46,278.00   46,278.00
2046-02-01     95,000.00  46,278.00  141,278.00
2046-08-01          0.00  43,694.00   43,694.00
2047-02-01    100,000.00  43,694.00  143,694.00
2047-08-01          0.00  40,934.00   40,934.00
2048-02-01    105,000.00  40,934.00  145,934.00
2048-08-01          0.00  37,994.00   37,994.00
2049-02-01    110,000.00  37,994.00  147,994.00
2049-08-01          0.00  34,870.00   34,870.00
2050-02-01    115,000.00  34,870.00  149,870.00
2050-08-01          0.00  31,558.00   31,558.00
2051-02-01    125,000.00  31,558.00  156,558.00
2051-08-01          0.00  27,908.00   27,908.00
2052-02-01    130,000.00  27,908.00  157,908.00
2052-08-01          0.00  24,060.00   24,060.00
2053-02-01    140,000.00  24,060.00  164,060.00
2053-08-01          0.00  19,860.00   19,860.00
2054-02-01    145,000.00  19,860.00  164,860.00
2054-08-01          0.00  15,452.00   15,452.00
2055-02-01    155,000.00  15,452.00  170,452.00
2055-08-01          0.00  10,678.00   10,678.00
2056-02-01    165,000.00  10,678.00  175,678.00
2056-08-01          0.00   5,530.00    5,530.00
2057-02-01    175,000.00   5,530.00  180,530.00
