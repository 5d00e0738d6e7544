Switched off: eddy

YIELD
Bin      Wants  Per hour   Purity  Recovery
metals   cans          0        -        0%
bales    PET       7.400  97.297%   90.000%
residue  -         2.600        -         -

BELTS, per hour
From     Outlet   To        cans    PET   Total
tip      -        eddy     2.000  8.000  10.000
eddy     thrown   metals       0      0       0
eddy     passed   optical  2.000  8.000  10.000
optical  ejected  bales    0.200  7.200   7.400
optical  passed   residue  1.800  0.800   2.600

MACHINE LOADS, per hour, counting every pass
Machine   cans    PET   Total
eddy     2.000  8.000  10.000
optical  2.000  8.000  10.000

BALANCE, per hour
Bin         cans    PET   Total
metals         0      0       0
bales      0.200  7.200   7.400
residue    1.800  0.800   2.600
Total out  2.000  8.000  10.000
Total in   2.000  8.000  10.000
