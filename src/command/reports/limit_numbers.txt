YIELD
Bin      Wants  Per hour   Purity  Recovery
bales    PET       9.500  94.737%  100.000%
residue  -         0.500        -         -

BELTS, per hour
From    Outlet  To         PET   film  glass   Total
tip     -       screen   9.000  1.000      0  10.000
screen  overs   bales    9.000  0.500      0   9.500
screen  unders  residue      0  0.500      0   0.500

MACHINE LOADS, per hour, counting every pass
Machine    PET   film  glass   Total
screen   9.000  1.000      0  10.000

BALANCE, per hour
Bin          PET   film  glass   Total
bales      9.000  0.500      0   9.500
residue        0  0.500      0   0.500
Total out  9.000  1.000      0  10.000
Total in   9.000  1.000      0  10.000

LIMITS
Verdict  Name     Measure           Must be     Limit   Actual
MISSED   bales    content of film   at most    0.500%   5.263%
met      bales    purity            at least  94.737%  94.737%
met      bales    content of glass  at most        0%       0%
met      residue  recovery of PET   at most        0%       0%
met      screen   load of film      at most     1.000    1.000
met      screen   load              at most    12.500   10.000

Highest feed: 10.000 per hour, set by screen
