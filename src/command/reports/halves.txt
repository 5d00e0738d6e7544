YIELD
Bin      Wants  Per hour  Purity  Recovery
bales    PET           5     50%       25%
residue  -             8       -         -

BELTS, per hour
From    Outlet  To       PET  film  Total
tip     -       screen    10     3     13
screen  overs   bales      3     3      5
screen  unders  residue    8     0      8

MACHINE LOADS, per hour, counting every pass
Machine  PET  film  Total
screen    10     3     13

BALANCE, per hour
Bin        PET  film  Total
bales        3     3      5
residue      8     0      8
Total out   10     3     13
Total in    10     3     13
