YIELD
Bin    Wants  Per hour    Purity  Recovery
bales  PET       2.000  100.000%   66.667%
Bales  PET       2.000   50.000%   33.333%

BELTS, per hour
From   Outlet     To       PET    PTE  Total
kerb   -          feed   3.000      0  3.000
shops  -          Bales      0  1.000  1.000
feed   Feed       bales  2.000      0  2.000
feed   feed_back  feed   1.000      0  1.000
feed   out        Bales  1.000      0  1.000

MACHINE LOADS, per hour, counting every pass
Machine    PET  PTE  Total
feed     4.000    0  4.000

BALANCE, per hour
Bin          PET    PTE  Total
bales      2.000      0  2.000
Bales      1.000  1.000  2.000
Total out  3.000  1.000  4.000
Total in   3.000  1.000  4.000
