YIELD
Bin    Wants  Per hour    Purity  Recovery
bales  PET       5.000  100.000%  100.000%
spare  film          0         -         -

BELTS, per hour
From    Outlet  To        PET  film  Total
tip     -       screen  5.000     0  5.000
screen  snags   drum        0     0      0
screen  out     bales   5.000     0  5.000
drum    again   drum        0     0      0

MACHINE LOADS, per hour, counting every pass
Machine    PET  film  Total
screen   5.000     0  5.000
drum         0     0      0

BALANCE, per hour
Bin          PET  film  Total
bales      5.000     0  5.000
spare          0     0      0
Total out  5.000     0  5.000
Total in   5.000     0  5.000
