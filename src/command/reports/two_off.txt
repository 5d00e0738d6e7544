Switched off: magnet, eddy

YIELD
Bin      Wants       Per hour  Purity  Recovery
metals   steel,cans         0       -        0%
bales    PET              8.0   87.5%    100.0%
residue  -                2.0       -         -

BELTS, per hour
From    Outlet  To       steel  cans  PET  Total
tip     -       magnet     1.0   2.0  7.0   10.0
magnet  on      eddy       1.0   2.0  7.0   10.0
magnet  lifted  metals       0     0    0      0
eddy    thrown  metals       0     0    0      0
eddy    passed  air        1.0   2.0  7.0   10.0
air     light   bales        0   1.0  7.0    8.0
air     heavy   residue    1.0   1.0    0    2.0

MACHINE LOADS, per hour, counting every pass
Machine  steel  cans  PET  Total
magnet     1.0   2.0  7.0   10.0
eddy       1.0   2.0  7.0   10.0
air        1.0   2.0  7.0   10.0

BALANCE, per hour
Bin        steel  cans  PET  Total
metals         0     0    0      0
bales          0   1.0  7.0    8.0
residue      1.0   1.0    0    2.0
Total out    1.0   2.0  7.0   10.0
Total in     1.0   2.0  7.0   10.0
