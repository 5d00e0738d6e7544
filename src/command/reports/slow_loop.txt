YIELD
Bin      Wants  Per hour    Purity  Recovery
bales    PET       3.000  >99.999%   75.000%
residue  -         1.000         -         -

BELTS, per hour
From  Outlet  To                             PET    film                      Total
tip   -       a                            4.000  <0.001                      4.000
a     on      b        100000000000000000000.000  <0.001  100000000000000000000.000
b     kept    bales                        3.000  <0.001                      3.000
b     lost    residue                      1.000       0                      1.000
b     back    a         99999999999999999996.000       0   99999999999999999996.000

MACHINE LOADS, per hour, counting every pass
Machine                        PET    film                      Total
a        100000000000000000000.000  <0.001  100000000000000000000.000
b        100000000000000000000.000  <0.001  100000000000000000000.000

BALANCE, per hour
Bin          PET    film  Total
bales      3.000  <0.001  3.000
residue    1.000       0  1.000
Total out  4.000  <0.001  4.000
Total in   4.000  <0.001  4.000
