YIELD
Bin    Wants   Per hour    Purity  Recovery
bales  PP,PET     5.000  100.000%  100.000%
empty  PET            0         -        0%

BELTS, per hour
From   Outlet  To       PET  PP  Total
tip    -       bales  5.000   0  5.000
spare  out     empty      0   0      0

MACHINE LOADS, per hour, counting every pass
Machine  PET  PP  Total
spare      0   0      0

BALANCE, per hour
Bin          PET  PP  Total
bales      5.000   0  5.000
empty          0   0      0
Total out  5.000   0  5.000
Total in   5.000   0  5.000

LIMITS
Verdict  Name   Measure         Must be      Limit    Actual
MISSED   empty  content of PP   at most     1.000%         -
met      empty  recovery        at most         0%        0%
MISSED   bales  recovery of PP  at least        0%         -
met      bales  recovery        at least  100.000%  100.000%
met      spare  load            at most          0         0

Highest feed: no limit
