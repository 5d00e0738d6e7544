YIELD
Bin      Wants  Per hour   Purity  Recovery
bales    PET      10.000  80.000%   88.889%
residue  -        19.000        -         -

BELTS, per hour
From    Outlet  To         PET   glass   Total
tip     -       screen   9.000  20.000  29.000
screen  overs   bales    8.000   2.000  10.000
screen  limit   screen   1.000       0   1.000
screen  unders  residue  1.000  18.000  19.000

MACHINE LOADS, per hour, counting every pass
Machine     PET   glass   Total
screen   10.000  20.000  30.000

BALANCE, per hour
Bin          PET   glass   Total
bales      8.000   2.000  10.000
residue    1.000  18.000  19.000
Total out  9.000  20.000  29.000
Total in   9.000  20.000  29.000

LIMITS
Verdict  Name     Measure          Must be     Limit   Actual
met      bales    purity           at least  80.000%  80.000%
met      screen   load             at most    40.000   30.000
met      residue  recovery of PET  at most   11.111%  11.111%
met      screen   load of PET      at most    15.000   10.000

Highest feed: 38.666 per hour, set by screen
