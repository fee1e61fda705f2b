# filler

Calculates exactly how soon control chart rules will stop a canning line, both needlessly and after
a real drift, and recommends the best of your candidate rule sets. It can also replay a weight log.

Build it with `stet build -o filler`.

## Comparing rule sets

    $ ./filler compare examples/peas.plan
    Average readings until a stop. A healthy filler has to average at least 200.

    Set           Histories  Merged  Healthy  Drifting  Limit
    limits_only           1       1   370.37     43.90  met
    two_of_three          7       7   225.43     20.01  met
    four_of_five         29      29   166.04     12.66  missed
    long_runs            15      15   152.73     14.58  missed
    everything          295     215    91.75      9.22  missed

    Recommended: two_of_three
    It catches the drift in 20.01 readings on average.

Healthy and Drifting are the average readings until a stop, counting the one that causes it, or
`never`. They start from no history, and assume that readings are independent. Add `--exact` to see
them as fractions too. Histories is how many recent histories matter to the rules, and Merged is how
many are left once the equivalent ones are merged.

The chain grows quickly with a rule's window. The example takes a hundredth of a second, `14 of 17`
on both sides (4,759 states) takes seconds, and `16 of 20` (15,504) takes minutes. `20 of 40` won't
fit in memory. There's no limit, but a warning is printed at 10,000 histories.

## Replaying a log

    $ ./filler replay examples/peas.plan two_of_three examples/monday.log
    Stop at reading 9 (line 10 of the log).
      one_out fired (1 of 1):
        reading 9 weighs 393.8 (low3)
      two_low fired (2 of 3):
        reading 7 weighs 395.1 (low2)
        reading 9 weighs 393.8 (low3)

A log has one weight on each line. Name it `-` to read standard input.

The exit code is 0 for a recommendation or a log with no stop, 1 for no recommendation or a stop,
2 for bad input, and 3 if the output couldn't be written.

## Writing a plan

    band low:   below 396  healthy 2.3%   drifting 16%
    band fine:  up to 404  healthy rest   drifting rest
    band high:  heavier    healthy 0.023  drifting 0.001

    rule two_low:    2 of 3 in low
    rule three_off:  3 in a row in low high

    set quiet: three_off
    set quick: two_low three_off

    limit 500

- **Bands** go from lightest to heaviest, and each begins where the one before it ends. `below`
  leaves out the weight that it names, and `up to` includes it. The last band is `heavier`.
- **Each filler's chances** have to add up to exactly 1. One of them may be `rest`.
- **A rule** fires when at least K of the last N readings are in any of its bands. So `three_off`
  fires on low, high, low. For "on the same side", write a rule for each side.
- **A set** stops the filler when any of its rules fires.
- **The limit** is the fewest readings that a healthy filler may average until a stop.

Define each name before you use it. In a plan or a log, `#` begins a comment, and blank lines are
skipped.

## What's proved, and what's tested

Proved, for any rules and readings:
- The chain that's solved stops on exactly the first reading that completes a pattern, both before
  and after its histories are merged.
- A replay counts as stopped just when its latest reading completes a pattern, and takes no reading
  after that. So there's one stop, and the rules that it lists as fired are just those that did.
- Given the averages, the recommended set meets the limit and does catch the drift, and no set that
  meets the limit catches it faster. There's a recommendation whenever any set qualifies.

Checked on every run: each digit of a solution satisfies the chain's equations.

Only tested:
- Setting up those equations, and turning the digits into a fraction. The averages equal a plain
  model's on generated rules, and match those that Champ and Woodall published for the Western
  Electric rules.
- That merging leaves no two equivalent states, and how a tie between sets is broken.
- Reading plans and logs, which side of a band's edge a weight falls on, passing each step's result
  to the next, and the printed reports.
