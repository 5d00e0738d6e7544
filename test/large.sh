#!/bin/sh
# Runs the built program on layouts far larger than a real plant, whose answers are known.
set -eu

# Prints a row of $1 machines. Each sends $2 of the PET forward and the rest back, and the first
# sends what goes back to $3. The last sends what goes forward to $4.
row() {
  awk -v n="$1" -v forward="$2" -v start="$3" -v end="$4" 'BEGIN {
    print "feed infeed -> m1: PET 1"
    for (i = 1; i <= n; i++) {
      print "machine m" i
      print "  on -> " (i == n ? end : "m" (i + 1)) ": PET " forward
      print "  back -> " (i == 1 ? start : "m" (i - 1)) ": rest"
    }
    print "bin near wants PET"
    print "bin far wants PET"
  }'
}

# This is the gambler's ruin: with even odds, 1 / (n + 1) of it gets to the far end.
row 9999 1/2 near far | "$PROGRAM" - > out
grep -Eq '^far +PET +<0\.001 +100\.000% +0\.010%$' out
grep -Eq '^near +PET +1\.000 +100\.000% +99\.990%$' out

# The only way out is against the odds, so an item makes about 9^1000 passes. All of it leaves.
row 1000 0.1 m1 far | "$PROGRAM" - > out
grep -Eq '^far +PET +1\.000 +100\.000% +100\.000%$' out
grep -Eq '^m1 +[0-9]{955}\.[0-9]{3} ' out

# Everything goes straight through, so all the machines tie, in whatever order they're rated.
{
  row 10000 1 near far
  awk 'BEGIN { for (i = 10000; i >= 1; i--) print "limit m" i ": load at most 5/3" }'
} | "$PROGRAM" - > out
[ "$(grep -c '^met ' out)" = 10000 ]
grep -q '^Highest feed: 1\.666 per hour, set by m1, m2, .*, m9999, m10000$' out

# With every machine off, nothing goes forward, so it all rides back from the far end.
all_off=$(awk 'BEGIN { for (i = 10000; i >= 1; i--) print "--off m" i }')
row 10000 1/2 near far | sed 's/infeed -> m1:/infeed -> m10000:/' | "$PROGRAM" $all_off - > out
head -n 1 out | grep -q '^Switched off: m1, m2, .*, m9999, m10000$'
grep -Eq '^near +PET +1\.000 +100\.000% +100\.000%$' out
[ "$(grep -Ec '^m[0-9]+ +on +[a-z0-9]+ +0 +0$' out)" = 10000 ]

# A bin wants 50,000 of the 100,000 materials that it gets.
awk 'BEGIN {
  printf "feed infeed -> bales: m1 1"
  for (i = 2; i <= 100000; i++) printf ", m%d 1", i
  printf "\nbin bales wants m1"
  for (i = 2; i <= 50000; i++) printf ", m%d", i
  print "\nlimit bales: purity at least 1/2"
}' | "$PROGRAM" - > out
grep -Eq '^met +bales +purity +at least +50\.000% +50\.000%$' out

# With both ends closed, every machine is in the trap.
code=0
row 10000 1/2 m1 m1 | "$PROGRAM" - 2> err || code=$?
[ "$code" = 1 ]
grep -q 'PET can never leave the loop of m1, m2, .*, m9999, m10000 (' err

# With every machine off, it all rides back to the first, and the refusal begins by naming them all.
code=0
row 10000 1/2 m1 far | "$PROGRAM" $all_off - > out 2> err || code=$?
[ "$code" = 1 ]
[ ! -s out ]
head -n 1 err | grep -q '^sortline: Switched off: m1, m2, .*, m9999, m10000$'
[ "$(tail -n +2 err)" = \
  'sortline: PET can never leave the loop of m1 (it gets there by infeed -> m1)' ]
