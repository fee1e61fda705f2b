#!/bin/sh
# Runs the built program, $PROGRAM, on large chains and a log of a million cans.
set -eu
peas=$(dirname "$0")/../examples/peas.plan

grep -v '^set ' "$peas" > wide.plan
cat >> wide.plan <<'END'
rule mostly_low:  14 of 17 in low3 low2 low1 low0
rule mostly_high: 14 of 17 in high0 high1 high2 high3
set wide: mostly_low mostly_high
END

# These two averages were worked out separately, by adding up each reading's chance of no stop yet.
"$PROGRAM" compare wide.plan > out
grep -q '^wide  *4,759  *4,759  *294.28  *18.63  met$' out

# Solving the set `slow` takes minutes, and the refusal mustn't wait for that.
cat >> wide.plan <<'END'
rule slow_low:  16 of 20 in low3 low2 low1 low0
rule slow_high: 16 of 20 in high0 high1 high2 high3
rule half_low:  20 of 40 in low3 low2 low1 low0
set slow: slow_low slow_high
set too_wide: half_low
END
code=0
timeout 20 "$PROGRAM" compare wide.plan > out 2> err || code=$?
[ "$code" = 2 ]
[ ! -s out ]
grep -q 'set too_wide has more than 50,000 histories' err

awk 'BEGIN { for (n = 0; n < 1000000; n++) print (n % 2 ? 399.5 : 400.5); print 393 }' > long.log
code=0
"$PROGRAM" replay "$peas" everything long.log > out || code=$?
[ "$code" = 1 ]
grep -q '^Stop at reading 1,000,001 ' out
