# filler

Calculates exactly how soon control chart rules will stop a canning line, both needlessly and after
a real drift, and recommends the best of your candidate rule sets. It can also replay a weight log.

Build it with `stet build -o filler`.

## Comparing rule sets

    $ ./filler compare examples/peas.plan
    Average readings until a stop. A healthy filler has to average at least 200.

    Set           Histories  Merged  Healthy  Drifting  Limit
    limits_only           1       1   370.37     43.90  met
    two_of_three          7       7   225.43     20.01  met
    four_of_five         29      29   166.04     12.66  missed
    long_runs            15      15   152.73     14.58  missed
    everything          295     215    91.75      9.22  missed

    Recommended: two_of_three
    It catches the drift in 20.01 readings on average.

Healthy and Drifting are the average readings until a stop, counting the one that causes it, or
`never`. They start from no history, and assume that readings are independent. Add `--exact` to see
them as fractions too. Histories is how many recent histories matter to the rules, and Merged is how
many are left once the equivalent ones are merged.

The chain grows quickly with a rule's window. The example takes a hundredth of a second, `14 of 17`
on both sides (4,759 states) takes seconds, and `16 of 20` on both sides (31,007) takes about six
minutes. So does `2 of 50000`, which has exactly 50,000 histories. A warning is printed for a set
with 10,000 histories or more. If any set has more than 50,000, as `20 of 40` does, the plan is
refused before any set is solved, though `replay` still takes it. No set's averages are printed
until they're all done.

## Replaying a log

    $ ./filler replay examples/peas.plan two_of_three examples/monday.log
    Stop at reading 9 (line 10 of the log).
      one_out fired (1 of 1):
        reading 9 weighs 393.8 (low3)
      two_low fired (2 of 3):
        reading 7 weighs 395.1 (low2)
        reading 9 weighs 393.8 (low3)

A log has one weight on each line. Name it `-` to read standard input. What follows the stop is
ignored, and may be used up, so a second replay can't carry on from the same pipe.

Blank lines and comments are skipped. A line that begins with `#` is a comment only if a space, a
tab or the line's end comes next, so a spreadsheet's `#N/A` is refused. After a weight, any `#`
begins a comment. A log that ends without a single weight is refused.

The exit code is 0 for a recommendation or a log with no stop, 1 for no recommendation or a stop,
2 for bad input, and 3 if the output couldn't be written.

## Writing a plan

    band low:   below 396  healthy 2.3%   drifting 16%
    band fine:  up to 404  healthy rest   drifting rest
    band high:  heavier    healthy 0.023  drifting 0.001

    rule two_low:    2 of 3 in low
    rule three_off:  3 in a row in low high

    set quiet: three_off
    set quick: two_low three_off

    limit 500

- **Bands** go from lightest to heaviest, and each begins where the one before it ends. `below`
  leaves out the weight that it names, and `up to` includes it. The last band is `heavier`.
- **Each filler's chances** have to add up to exactly 1. One of them may be `rest`.
- **A rule** fires when at least K of the last N readings are in any of its bands. So `three_off`
  fires on low, high, low. For "on the same side", write a rule for each side.
- **A set** stops the filler when any of its rules fires.
- **The limit** is the fewest readings that a healthy filler may average until a stop.

Define each name before you use it. Any `#` begins a comment, and blank lines are skipped. In a
plan or a log, lines end with LF or CR LF. A file whose lines are parted in another way, such as by
CR alone, is refused.

## Limits

- A drift that begins in mid-run can reverse the order of two close sets, since the averages start
  from no history. With the example's bands, `4 of 5 in low3 low2 low1` beats `10 of 11` below 400
  from no history (15.49 readings to 16.57), and loses in mid-run (14.90 to 14.67).
- A last line with no line ending counts as a whole weight, even if it was cut off. A log that ends
  in the middle of `400.3` can stop on a can that weighs 40.
- A pipe whose lines end with CR alone gets no answer until it closes, and is then refused.

## What's proved, and what's tested

The proofs are about any answer that's given. They don't show that a run finishes, or fits in
memory. They take Stet's own libraries as right, for big numbers, decimals and splitting lines.

Proved, for any rules, chances and readings:
- **The averages are exact,** given the checks under "Checked on every run". Each is the limit of the
  average readings until a stop, as a cap on the readings is raised. It's `never` just when the
  filler is certain to run for ever. src/run_length.stet defines that from the rules and the chances
  alone, so the proof covers setting up the equations, and turning their digits into a fraction. An
  average is rounded to the nearest hundredth for printing, with a half rounded up.
- **The chain** that's solved stops on exactly the first reading that completes a pattern, both
  before and after its histories are merged.
- **The recommendation.** `compare` reports on every set of the plan that it read, in order, each
  with its own averages. The set that the report names meets the plan's limit and does catch the
  drift, and no set that meets the limit catches it faster. There's a recommendation whenever any
  set qualifies.
- **No set is solved** until every set of the plan is known to have at most 50,000 histories.
- **A replay's readings** are the weights on the log's lines, in order, with their signs and all
  their digits. None is skipped, and a line that isn't a weight, a comment or blank is never passed
  over. A line such as `#N/A` is no comment. Each reading is in the lightest band that admits it.
- **"No stop"** is only reported if there was at least one reading.
- **A replay's stop.** It uses the rules of the set that you name, and goes on until a reading
  completes a pattern or the log ends. It takes no reading after that, so there's one stop, and the
  report gives that reading's number. The rules that it finds to have fired are just those that did.
- **A plan that's accepted** has chances that add up to exactly 1 for each filler, bands that rise
  and cover every weight, and at least one set, whose rules count only those bands. Each of its
  lines has one of the forms under "Writing a plan", with every fixed word in its place and just one
  word for each number, chance or new name.
- **A comment** never hides a weight or a line of a plan that follows it after a lone CR.

Checked on every run, with a panic and no answer if the check fails:
- Each digit of a solution satisfies the chain's equations. Finding the digits isn't proved.
- The digits give a positive fraction that's within the size that the average is proved to have.

Only tested:
- That those checks pass, and that a fraction is in its lowest terms. The averages equal two plain
  models' on generated plans, of up to four rules, five bands, windows of seven and chances with 18
  places. They also match those that Champ and Woodall published for the Western Electric rules.
- That merging leaves no two equivalent states, and how a tie between sets is broken.
- That histories are counted rightly, that only a set with more than 50,000 is refused, that the
  first such set is named, and that counting them takes little memory.
- That every line of a plan is used, and its numbers and names are read as they're meant. That a
  valid plan or log is accepted, and that a plan's other mistakes are refused. The tests spoil each
  word of each kind of line.
- That rarer line endings, such as a form feed, hide nothing either.
- Which side of a band's edge a weight falls on, and that a replay ignores the lines after its stop.
- The rest of what's printed: that the table has a row for each set, its cells, the text of each
  number, and the rules and readings that are listed under a stop. So are the command line, writing
  the report and the exit codes.
