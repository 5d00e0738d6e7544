YIELD
Bin      Wants     Per hour   Purity  Recovery
paper    OCC,news     6.500  98.462%   80.000%
residue  -            3.500        -         -

BELTS, per hour
From    Outlet  To        news    OCC   film   Total
tip     -       screen   6.000  2.000  2.000  10.000
screen  flats   paper    5.400  1.000  0.100   6.500
screen  rounds  residue  0.600  1.000  1.900   3.500

MACHINE LOADS, per hour, counting every pass
Machine   news    OCC   film   Total
screen   6.000  2.000  2.000  10.000

BALANCE, per hour
Bin         news    OCC   film   Total
paper      5.400  1.000  0.100   6.500
residue    0.600  1.000  1.900   3.500
Total out  6.000  2.000  2.000  10.000
Total in   6.000  2.000  2.000  10.000
