YIELD
Bin      Wants     Per hour  Purity  Recovery
paper    news,OCC       6.3   96.0%     66.7%
residue  -              5.8       -         -

BELTS, per hour
From    Outlet  To       news  OCC  film  trash  Total
tip     -       screen    6.0  3.0   1.0    2.0   12.0
screen  flats   paper     4.5  1.5   0.2    0.1    6.3
screen  rounds  residue   1.5  1.5   0.8    2.0    5.8

MACHINE LOADS, per hour, counting every pass
Machine  news  OCC  film  trash  Total
screen    6.0  3.0   1.0    2.0   12.0

BALANCE, per hour
Bin        news  OCC  film  trash  Total
paper       4.5  1.5   0.2    0.1    6.3
residue     1.5  1.5   0.8    2.0    5.8
Total out   6.0  3.0   1.0    2.0   12.0
Total in    6.0  3.0   1.0    2.0   12.0

LIMITS
Verdict  Name     Measure                Must be   Limit  Actual
MISSED   paper    recovery               at least  66.7%   66.7%
met      paper    content of trash,film  at most    4.0%    4.0%
met      paper    recovery of news       at least  70.0%   75.0%
MISSED   residue  content of news,OCC    at most   50.0%   52.2%
