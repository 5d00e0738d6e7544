YIELD
Bin    Wants  Per hour   Purity  Recovery
bales  PET      10.000  80.000%  100.000%

BELTS, per hour
From   Outlet  To       PET   film   Total
kerb   -       a      4.000      0   4.000
shops  -       a          0  2.000   2.000
clean  -       bales  4.000      0   4.000
a      on      b      8.000  8.000  16.000
b      back    a      4.000  6.000  10.000
b      out     bales  4.000  2.000   6.000

MACHINE LOADS, per hour, counting every pass
Machine    PET   film   Total
a        8.000  8.000  16.000
b        8.000  8.000  16.000

BALANCE, per hour
Bin          PET   film   Total
bales      8.000  2.000  10.000
Total out  8.000  2.000  10.000
Total in   8.000  2.000  10.000

LIMITS
Verdict  Name  Measure           Must be   Limit  Actual
MISSED   b     load of film      at most   6.000   8.000
MISSED   b     load              at most  12.000  16.000
MISSED   a     load of film,PET  at most  12.000  16.000
met      a     load              at most  16.000  16.000

Highest feed: 7.500 per hour, set by a, b
