# filler

`filler` is a command for the quality manager of a canning line. The line weighs a can at intervals,
and stops its filler on patterns such as two of three readings running low. Stricter rules catch a
drifting filler sooner, but they also stop a healthy one more often.

You write your candidate sets of rules in a text file, which is called a plan. `filler` calculates
exactly how many readings each set takes on average to stop the line, both needlessly and after a
real drift, and recommends one. It can also replay a log of real weights, to show where a set would
have stopped.

## A first comparison

Build the program with `stet build -o filler`, and then run it on examples/peas.plan. That plan has
five sets of rules for 400 g cans, and asks that a healthy filler average at least 200 readings
until a false alarm.

    $ ./filler compare examples/peas.plan
    Average readings until a stop. A healthy filler has to average at least 200.

    Set           Histories  Merged  Healthy  Drifting  Limit
    limits_only           1       1   370.37     43.90  met
    two_of_three          7       7   225.43     20.01  met
    four_of_five         29      29   166.04     12.66  missed
    long_runs            15      15   152.73     14.58  missed
    everything          295     215    91.75      9.22  missed

    Recommended: two_of_three
    It catches the drift in 20.01 readings on average.

Two sets meet the limit, and `two_of_three` is recommended because it catches the drift sooner. A
set that never catches it isn't recommended.

Healthy and Drifting are the average readings until a stop, counting the one that causes it, or
`never`. They start from no history, with any drift there before the first reading, and they assume
that readings are independent. They're printed to the nearest hundredth, with a half rounded up. Add
`--exact` to see them as fractions too.

Histories is how many recent histories matter to the rules, and Merged is how many are left once the
equivalent ones are merged. Those are the states of the chain that the program solves, so they tell
you how much work a set takes.

A set is held to the limit exactly, so it can miss one that its printed Healthy seems to reach. With
`limit 225.43`, this line is added under the table:

    two_of_three is just under the limit, though rounding hides it.

## Writing a plan

A plan divides the weights into bands, gives each band's chance for a healthy and a drifting filler,
and then lists the rules, the sets and the limit. This is a whole plan:

    band low:   below 396  healthy 2.3%   drifting 16%
    band fine:  up to 404  healthy rest   drifting rest
    band high:  heavier    healthy 0.023  drifting 0.001

    rule two_low:    2 of 3 in low
    rule three_off:  3 in a row in low high

    set quiet: three_off
    set quick: two_low three_off

    limit 500

- **Bands** go from lightest to heaviest, and each begins where the one before it ends. `below`
  leaves out the weight that it names, and `up to` includes it. The last band is `heavier`.
- **Each filler's chances** have to add up to exactly 1. One of them may be `rest`.
- **A rule** fires when at least K of the last N readings are in any of its bands. So `three_off`
  fires on low, high, low. For "on the same side", write a rule for each side.
- **A set** stops the filler when any of its rules fires.
- **The limit** is the fewest readings that a healthy filler may average until a stop, so an average
  of exactly that many meets it. A plan has just one limit, in readings or in hours.

Define each name before you use it. Any `#` begins a comment, and blank lines are skipped.

In a plan or a log, a weight has at most nine decimal places, though it may have zeros past its
ninth. It may also have an exponent, as in `3.93E+02`. Lines end with LF or CR LF. A file whose
lines are parted in another way, such as by CR alone, is refused.

### Describing fillers by mean and spread

A plan may describe its fillers in place of typing their chances, and can then have several drifts.
examples/beans.plan begins like this:

    healthy:      mean 400  spread 2
    drift light:  mean 398  spread 2
    drift jam:    mean 396  spread 2  share 3  # This happens three times as often.
    scale 1

    band tiny:  below 395
    band low:   below 398
    band fine:  up to 405
    band high:  heavier

- **The fillers** are one `healthy` line and at least one drift, and the bands then have no chances.
  Weights are normal, and the spread is their standard deviation. Drifts have different names, and
  none is `healthy` or `overall`, in any capitals.
- **A share** says how often a drift happens, relative to the others. It's a whole number, and is 1
  if it's left out.
- **The scale** is optional, and rounds each can's weight to the nearest multiple of its step. So
  `below 395` here takes cans lighter than 394.5, and `up to 405` those lighter than 405.5.

The `healthy`, `drift` and `scale` lines may come anywhere, but a plan with typed chances can't have
any of them.

    $ ./filler compare examples/beans.plan
    Average readings until a stop. A healthy filler has to average at least 100.

    Set           Histories  Merged  Healthy  light   jam  Overall  Limit
    limits_only           1       1   167.80  24.91  4.41     9.54  met
    two_of_three          3       3    44.14   5.80  2.24     3.13  missed
    three_in_row          3       3   144.26  13.94  3.17     5.86  met

    Recommended: three_in_row
    It catches the drift in 5.86 readings on average.

With two or more drifts, Overall is the mean of their exact averages, weighted by their shares, or
`never` if any of them is. The recommended set has the lowest Overall of those that meet the limit.

The command `chances` prints each band's chances, for either kind of plan, and solves nothing. For a
described filler, the chance of being in a band or a lighter one is correctly rounded to 12 places,
and a band's own is the difference between its edges'. Typing them into a plan gives just the same
averages.

    $ ./filler chances examples/beans.plan
    Band  Healthy         light           jam
    tiny  0.002979763235  0.040059156864  0.226627352377
    low   0.102670010432  0.361234517453  0.546745295246
    fine  0.891370463098  0.598617908398  0.226626335294
    high  0.002979763235  0.000088417285  0.000001017083

### Giving the limit in hours

Either kind of plan may say how often a can is weighed, and can then give its limit in hours. Put
these lines in place of the limit in examples/peas.plan, and save that as timed.plan:

    every 5 minutes
    limit 24 hours

The table stays in readings:

    $ ./filler compare timed.plan
    Average readings until a stop. A healthy filler has to average at least 288.00 (24 hours).

    Set           Histories  Merged  Healthy  Drifting  Limit
    limits_only           1       1   370.37     43.90  met
    two_of_three          7       7   225.43     20.01  missed
    four_of_five         29      29   166.04     12.66  missed
    long_runs            15      15   152.73     14.58  missed
    everything          295     215    91.75      9.22  missed

    Recommended: limits_only
    It catches the drift in 43.90 readings (219.49 minutes) on average.

- **`every`** is the time between readings, a whole number of minutes from 1 to 1440. A plan may
  have one such line, anywhere. The recommendation then gives minutes too, with either kind of
  limit.
- **A limit in hours** needs `every`, and can't be shorter than one interval. Each reading stands
  for one interval, so the limit is exactly hours × 60 ÷ the interval, in readings. Hours have at
  most 9 decimal places, and are at most 1000000.
- The words are always `minutes` and `hours`, even for 1.

## Replaying a log

The command `replay` takes a plan, the name of one of its sets and a log, and finds the first stop.

    $ ./filler replay examples/peas.plan two_of_three examples/monday.log
    Stop at reading 9 (line 10 of the log).
      one_out fired (1 of 1):
        reading 9 weighs 393.8 (low3)
      two_low fired (2 of 3):
        reading 7 weighs 395.1 (low2)
        reading 9 weighs 393.8 (low3)

A log has one weight on each line. Name it `-` to read standard input. What follows the stop is
ignored, and may be used up, so a second replay can't carry on from the same pipe.

Blank lines and comments are skipped, and any other line before the stop that isn't a weight is
refused. A line that begins with `#` is a comment only if a space, a tab or the line's end comes
next, so a spreadsheet's `#N/A` is refused. After a weight, any `#` begins a comment. A log that
ends without a single weight is refused.

A replay uses the log's weights as they're written, whatever the scale. If the plan has a `scale`,
the first reading that isn't an exact multiple of its step gets a warning on standard error, as soon
as it's read. The replay goes on, with the same output and exit code.

    filler: monday.log, line 3: 394.6 isn't a multiple of the scale's step, 1, so the plan's averages may not hold for this log

## Exit codes

The exit code is 0 for a recommendation, a table of chances or a log with no stop. It's 1 for no
recommendation or a stop, 2 for bad input, and 3 if the output couldn't be written.

## What to watch for

### Large sets take a long time

The chain grows quickly with a rule's window. The first example takes a hundredth of a second,
`14 of 17` on both sides (4,759 states) takes seconds, and `16 of 20` on both sides (31,007) takes
about six minutes. A set that's within the limits below can take half an hour or more. Each drift is
solved separately, on as many cores as there are, so more drifts take longer. A warning is printed
before solving each set whose Merged is 2,000 or more. No set's averages are printed until they're
all done.

A set may have at most 200,000 histories, and at most 50,000 states after merging. `20 of 40` is
over the first limit, and `2 of 60000` the second. Such a plan is refused before any set is solved,
and the message names the first set that's over either, with its histories if it's over both.
`replay` and `chances` still take it.

Refusing a set that's too large costs more with many bands. With 1,000 bands, `2 of 200000` took
half a minute and 6.5 GB.

### The averages are only as good as the chances

Real weights may not be normal, and a false alarm depends mostly on the tails. If you've measured
the bands' chances, type those in.

A described filler's chances have 12 places, which spoils an average's last digits long before the
hundreds of billions. With mean 400 and spread 2, one can `below 390` gives 3,488,550.58, where the
normal distribution gives 3,488,555.79. Further out, a chance has only a digit or two, and from
about 7.13 spreads from the mean it rounds to 0. That can give `never`, and a healthy filler's
`never` meets any limit.

A drift that begins in mid-run can reverse the order of two close sets, since the averages start
from no history. With the peas example's bands, `4 of 5 in low3 low2 low1` beats `10 of 11` below
400 from no history (15.49 readings to 16.57), and loses in mid-run (14.90 to 14.67).

### A replay trusts the log to be whole

A last line with no line ending counts as a whole weight, since editors save files that way. So a
log that's cut off in the middle of `400.3` can stop on a can that weighs 40. It can give a false
all-clear too: with the peas example's `limits_only`, `406.4` stops the line and `406` doesn't.

A replay of a file doesn't see cans that are added while it runs.

A pipe whose lines end with CR alone gets no answer until it closes, and is then refused.

## What's proved, and what's only tested

What's proved holds for any rules, chances and readings, and for any answer that's given. The proofs
don't show that a run finishes, or fits in memory. They take Stet's own libraries as right, for big
numbers, decimals and splitting lines.

### Reading a plan

It's proved that:
- A plan that's accepted has chances that add up to exactly 1 for each filler, bands that rise and
  cover every weight, and at least one set, whose rules count only those bands. If its limit is in
  hours, it has an interval, and the limit is no shorter.
- Each of its lines has one of the forms shown above, with every fixed word in its place and just
  one word for each number, chance or new name. A comment never hides a line that follows it after a
  lone CR.
- With a scale, each band's edge is moved to just the true weight at which the scale's readings
  cross it, such as 394.5 for `below 395` on a scale of whole grams.

The other proofs are about the plan as the program has read it. It's only tested that it reads every
line, and each number, name and unit as you meant it, so that `limit 40 hours` is 40 hours and not
40 readings. It's also only tested that a valid plan is accepted, that its other mistakes are
refused at the right line, and that rarer line endings, such as a form feed, hide nothing. The tests
spoil each word of each kind of line.

Working out the bands' chances from a mean and a spread is only tested, though every run checks that
none is negative. The normal distribution matches published tails, floats on generated inputs, and
twelve chances that are within 1e-35 of a half in their last place.

### The averages

It's proved that:
- The chain that's solved stops on exactly the first reading that completes a pattern, both before
  and after its histories are merged.
- The averages are exact for the bands' chances, given the checks below. An average is `never` just
  when those chances can never cause a stop. src/run_length.stet defines the average from the rules
  and the chances alone, so the proof also covers setting up the equations.
- Overall is exactly the mean of the drifts' averages, weighted by their shares, and is `never` just
  when one of them is.
- An average is rounded to the nearest hundredth for printing, with a half rounded up, and is turned
  into minutes exactly.
- No set is solved until every set of the plan is known to have at most 200,000 histories, and at
  most 50,000 states after merging.

Finding a solution's digits isn't proved, so every run checks them, and ends with a panic and no
answer if a check fails. Each digit has to satisfy the chain's equations, and together they have to
give a positive fraction that's within the size that the average is proved to have. The factor that
puts Overall in its lowest terms has to leave no remainder.

It's only tested that those checks pass, and that a fraction is in its lowest terms. The averages
equal two plain models' on generated plans, of up to four rules, five bands, windows of seven and
chances with 18 places. They also match those that Champ and Woodall published for the Western
Electric rules.

It's also only tested that histories are counted rightly, and that merging leaves no two equivalent
states. So is the rest of the handling of large sets: only a set that's over a limit is refused, the
first such set is named with the right limit, and with a few bands that takes little time and
memory. The warning of a long wait goes to just the sets that it should, before they're solved.

### The recommendation

It's proved that:
- `compare` works out every set's average for each filler.
- The set that the report names meets the plan's limit and catches every drift, and no set that
  meets the limit has a lower Overall. There's a recommendation whenever any set qualifies.
- A set meets a limit in hours just when its exact healthy average, times the plan's interval, is at
  least that long.

It's only tested how a tie between sets is broken, that the minutes that are printed are the
recommended set's Overall, and that adding `every` to a plan changes nothing else that `compare` or
`chances` prints.

### A replay

It's proved that:
- The readings are the weights on the log's lines, in order, with their signs and all their digits.
  Each is in the lightest band that admits it.
- No weight is skipped, even one that follows a comment after a lone CR. A line that isn't a weight,
  a comment or blank is never passed over, and a line such as `#N/A` is no comment.
- A replay uses the rules of the set that you name, and goes on until a reading completes a pattern
  or the log ends. It takes no reading after that, so there's one stop, and the report gives that
  reading's number. The rules that it finds to have fired are just those that did.
- "No stop" is only reported if there was at least one reading.

It's only tested that a valid log is accepted, which side of a band's edge a weight falls on, that
rarer line endings hide nothing, and that the lines after the stop are ignored. So is the warning of
the first reading that's off the scale, and of no other.

### What's printed

The rest of what's printed is only tested. That includes the table's rows and cells, the text of
each number, and the rules and readings that are listed under a stop. Tests show that a missed set
is explained just when its printed Healthy reaches the printed limit, and that `chances` prints each
chance in full and in its place, so that typing them in gives the same averages. The command line,
writing the report and the exit codes are only tested too.

## Changing the program

src/main.stet runs each command. src/parser.stet reads a plan, src/comparison.stet compares its
sets, src/log_reader.stet replays a log, and src/report.stet words the answers. Each module's tests
are beside it, the tests of whole commands are in src/commands by topic, and the scripts in test/
run the built program. NOTES.md has the rules that a change has to keep.

Run `stet prove --thorough` to check the proofs, and `stet test --thorough --scripts` to run all the
tests.
