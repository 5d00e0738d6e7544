YIELD
Bin      Wants  Per hour   Purity  Recovery
Total    PET       4.000  75.000%   50.000%
residue  -         4.000        -         -

BELTS, per hour
From   Outlet  To         PET  Totals    Sum  Total
TOTAL  -       total    6.000   1.000  1.000  8.000
total  Total   Total    3.000       0  1.000  4.000
total  out     residue  3.000   1.000      0  4.000

MACHINE LOADS, per hour, counting every pass
Machine    PET  Totals    Sum  Total
total    6.000   1.000  1.000  8.000

BALANCE, per hour
Bin          PET  Totals    Sum  Total
Total      3.000       0  1.000  4.000
residue    3.000   1.000      0  4.000
Total out  6.000   1.000  1.000  8.000
Total in   6.000   1.000  1.000  8.000
