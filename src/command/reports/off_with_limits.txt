Switched off: scavenger

YIELD
Bin      Wants  Per hour   Purity  Recovery
bales    PET       7.500  96.000%   80.000%
residue  -         4.500        -         -

BELTS, per hour
From       Outlet   To           PET   film   Total
tip        -        optical    9.000  3.000  12.000
optical    ejected  bales      7.200  0.300   7.500
optical    passed   scavenger  1.800  2.700   4.500
scavenger  again    optical        0      0       0
scavenger  out      residue    1.800  2.700   4.500

MACHINE LOADS, per hour, counting every pass
Machine      PET   film   Total
optical    9.000  3.000  12.000
scavenger  1.800  2.700   4.500

BALANCE, per hour
Bin          PET   film   Total
bales      7.200  0.300   7.500
residue    1.800  2.700   4.500
Total out  9.000  3.000  12.000
Total in   9.000  3.000  12.000

LIMITS
Verdict  Name       Measure   Must be     Limit   Actual
MISSED   bales      recovery  at least  85.000%  80.000%
met      optical    load      at most    14.000   12.000
met      scavenger  load      at most     5.000    4.500

Highest feed: 13.333 per hour, set by scavenger
