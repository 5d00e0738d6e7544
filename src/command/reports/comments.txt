YIELD
Bin      Wants  Per hour   Purity  Recovery
bales    PET       8.500  94.118%   80.000%
residue  -         3.500        -         -

BELTS, per hour
From    Outlet  To          PET  glass   Total
tip     -       screen   10.000  2.000  12.000
screen  overs   bales     8.000  0.500   8.500
screen  unders  residue   2.000  1.500   3.500

MACHINE LOADS, per hour, counting every pass
Machine     PET  glass   Total
screen   10.000  2.000  12.000

BALANCE, per hour
Bin           PET  glass   Total
bales       8.000  0.500   8.500
residue     2.000  1.500   3.500
Total out  10.000  2.000  12.000
Total in   10.000  2.000  12.000
