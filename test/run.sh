#!/bin/sh
# Runs the built program, $PROGRAM, on README.md's examples and on a pipe that stays open.
set -eu
. "$(dirname "$0")/helpers.sh"
examples=$(dirname "$0")/../examples

expect_exit 0 "$PROGRAM" compare "$examples/peas.plan"
diff - out <<'END'
Average readings until a stop. A healthy filler has to average at least 200.

Set           Histories  Merged  Healthy  Drifting  Limit
limits_only           1       1   370.37     43.90  met
two_of_three          7       7   225.43     20.01  met
four_of_five         29      29   166.04     12.66  missed
long_runs            15      15   152.73     14.58  missed
everything          295     215    91.75      9.22  missed

Recommended: two_of_three
It catches the drift in 20.01 readings on average.
END

expect_exit 0 "$PROGRAM" compare "$examples/beans.plan"
diff - out <<'END'
Average readings until a stop. A healthy filler has to average at least 100.

Set           Histories  Merged  Healthy  light   jam  Overall  Limit
limits_only           1       1   167.80  24.91  4.41     9.54  met
two_of_three          3       3    44.14   5.80  2.24     3.13  missed
three_in_row          3       3   144.26  13.94  3.17     5.86  met

Recommended: three_in_row
It catches the drift in 5.86 readings on average.
END

expect_exit 0 "$PROGRAM" chances "$examples/beans.plan"
diff - out <<'END'
Band  Healthy         light           jam
tiny  0.002979763235  0.040059156864  0.226627352377
low   0.102670010432  0.361234517453  0.546745295246
fine  0.891370463098  0.598617908398  0.226626335294
high  0.002979763235  0.000088417285  0.000001017083
END

grep -v '^limit ' "$examples/peas.plan" > timed.plan
printf 'every 5 minutes\nlimit 24 hours\n' >> timed.plan
expect_exit 0 "$PROGRAM" compare timed.plan
diff - out <<'END'
Average readings until a stop. A healthy filler has to average at least 288.00 (24 hours).

Set           Histories  Merged  Healthy  Drifting  Limit
limits_only           1       1   370.37     43.90  met
two_of_three          7       7   225.43     20.01  missed
four_of_five         29      29   166.04     12.66  missed
long_runs            15      15   152.73     14.58  missed
everything          295     215    91.75      9.22  missed

Recommended: limits_only
It catches the drift in 43.90 readings (219.49 minutes) on average.
END

expect_exit 1 "$PROGRAM" replay "$examples/peas.plan" two_of_three "$examples/monday.log"
diff - out <<'END'
Stop at reading 9 (line 10 of the log).
  one_out fired (1 of 1):
    reading 9 weighs 393.8 (low3)
  two_low fired (2 of 3):
    reading 7 weighs 395.1 (low2)
    reading 9 weighs 393.8 (low3)
END

# The scale's end of the pipe is still open, so the stop can't wait for the end of the log.
mkfifo scale
exec 3<> scale
printf '400\n380\n' >&3
expect_exit 1 timeout 20 "$PROGRAM" replay "$examples/peas.plan" limits_only - < scale
grep -q '^Stop at reading 2 ' out
exec 3>&-

expect_exit 2 "$PROGRAM" compare missing.plan 2> err
grep -q 'no such file' err
