Switched off: screen

YIELD
Bin      Wants  Per hour    Purity  Recovery
cullet   glass         0         -        0%
bales    PET       4.000  100.000%   66.667%
residue  -         6.000         -         -

BELTS, per hour
From     Outlet   To         PET  glass   Total
tip      -        screen   6.000  4.000  10.000
screen   unders   cullet       0      0       0
screen   overs    optical  8.000  8.000  16.000
optical  ejected  bales    4.000      0   4.000
optical  again    screen   2.000  4.000   6.000
optical  out      residue  2.000  4.000   6.000

MACHINE LOADS, per hour, counting every pass
Machine    PET  glass   Total
screen   8.000  8.000  16.000
optical  8.000  8.000  16.000

BALANCE, per hour
Bin          PET  glass   Total
cullet         0      0       0
bales      4.000      0   4.000
residue    2.000  4.000   6.000
Total out  6.000  4.000  10.000
Total in   6.000  4.000  10.000

LIMITS
Verdict  Name     Measure        Must be   Limit  Actual
met      screen   load           at most  20.000  16.000
met      optical  load of glass  at most   9.000   8.000

Highest feed: 11.250 per hour, set by optical
