YIELD
Bin      Wants  Per hour  Purity  Recovery
residue  -         1.000       -         -

BELTS, per hour
From  Outlet  To             film       Total
tip   -       drum          1.000       1.000
drum  out     residue       1.000       1.000
drum  again   drum     999999.000  999999.000

MACHINE LOADS, per hour, counting every pass
Machine         film        Total
drum     1000000.000  1000000.000

BALANCE, per hour
Bin         film  Total
residue    1.000  1.000
Total out  1.000  1.000
Total in   1.000  1.000

LIMITS
Verdict  Name  Measure  Must be    Limit       Actual
MISSED   drum  load     at most  900.000  1000000.000

Highest feed: <0.001 per hour, set by drum
