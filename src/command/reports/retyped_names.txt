Switched off: sép

YIELD
Bin      Wants   Per hour    Purity  Recovery
cullet   Gläser     3.000  100.000%   75.000%
residue  -          1.000         -         -

BELTS, per hour
From   Outlet  To       Gläser  Total
kerb   -       sép       3.000  3.000
shops  -       residue   1.000  1.000
sép    out     cullet    3.000  3.000
sép    lost    residue       0      0

MACHINE LOADS, per hour, counting every pass
Machine  Gläser  Total
sép       3.000  3.000

BALANCE, per hour
Bin        Gläser  Total
cullet      3.000  3.000
residue     1.000  1.000
Total out   4.000  4.000
Total in    4.000  4.000
