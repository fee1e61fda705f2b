#!/bin/sh
# Runs the built program, $PROGRAM, on large chains, a plan of many bands and drifts, and
# a log of a million cans.
set -eu
. "$(dirname "$0")/helpers.sh"
peas=$(dirname "$0")/../examples/peas.plan

grep -v '^set ' "$peas" > wide.plan
cat >> wide.plan <<'END'
rule mostly_low:  14 of 17 in low3 low2 low1 low0
rule mostly_high: 14 of 17 in high0 high1 high2 high3
set wide: mostly_low mostly_high
END

# These two averages were worked out separately, by adding up each reading's chance of no stop yet.
"$PROGRAM" compare wide.plan > out
grep -q '^wide  *4,759  *4,759  *294.28  *18.63  met$' out

# The rules are the same on both sides, so a drift of 2 g either way has that average too.
sed '/^band/s/ healthy.*//' wide.plan > described.plan
cat >> described.plan <<'END'
healthy: mean 400 spread 2
drift light: mean 398 spread 2
drift heavy: mean 402 spread 2 share 3
END
"$PROGRAM" compare described.plan > out
grep -q '^wide  *4,759  *4,759  *294.28  *18.63  *18.63  *18.63  met$' out

# These four figures come from a separate model that uses floats.
cat "$peas" - > more.plan <<'END'
rule a_low:   3 of 7 in low3 low2
rule a_high:  3 of 7 in high2 high3
rule b_low:   4 of 10 in low3 low2
rule b_high:  4 of 10 in high2 high3
rule c_low:   10 of 11 in low3 low2 low1 low0
rule c_high:  10 of 11 in high0 high1 high2 high3
rule d_low:   12 of 14 in low3 low2 low1 low0
rule d_high:  12 of 14 in high0 high1 high2 high3
END
sed -n 's/^set everything:\(.*\)/set more:\1 a_low a_high b_low b_high c_low c_high d_low d_high/p' \
  "$peas" >> more.plan
"$PROGRAM" compare more.plan > out
grep -q '^more  *130,495  *6,087  *75.21  *8.68  missed$' out

awk 'BEGIN {
  print "healthy: mean 500 spread 100"
  for (n = 0; n < 20; n++) print "drift d" n ": mean " 400 + n " spread 100"
  for (n = 0; n < 1000; n++) print "band b" n ": below " n
  print "band top: heavier\nrule over: 1 of 1 in top\nset only: over\nlimit 1"
}' > many.plan
"$PROGRAM" chances many.plan > out
grep -q '^top  *0.000000301896  0.000000001049 ' out

# This set has only 9,547 histories, but takes minutes. The warning has to come before that wait.
grep -v '^set ' "$peas" > long.plan
cat >> long.plan <<'END'
rule a_low:   2 of 10 in low3
rule a_high:  2 of 10 in high3
rule b_low:   6 of 8 in low3 low2 low1
rule b_high:  6 of 8 in high1 high2 high3
set long: a_low a_high b_low b_high
END
expect_exit 124 timeout 5 "$PROGRAM" compare long.plan 2> err
grep -q 'set long has 2,000 states or more after merging' err

# Solving the set `slow` takes minutes, and the refusal mustn't wait for that.
cat >> wide.plan <<'END'
rule slow_low:  16 of 20 in low3 low2 low1 low0
rule slow_high: 16 of 20 in high0 high1 high2 high3
rule half_low:  20 of 40 in low3 low2 low1 low0
set slow: slow_low slow_high
set too_wide: half_low
END
expect_exit 2 timeout 20 "$PROGRAM" compare wide.plan 2> err
[ ! -s out ]
grep -q 'set too_wide has more than 200,000 histories' err

# Nor for merging, though it takes 200,000 readings to tell some of these states apart.
sed 's/20 of 40/2 of 200000/' wide.plan > far.plan
expect_exit 2 timeout 20 "$PROGRAM" compare far.plan 2> err
[ ! -s out ]
grep -q 'set too_wide has more than 50,000 states after merging' err

awk 'BEGIN { for (n = 0; n < 1000000; n++) print (n % 2 ? 399.5 : 400.5); print 393 }' > long.log
expect_exit 1 "$PROGRAM" replay "$peas" everything long.log
grep -q '^Stop at reading 1,000,001 ' out
