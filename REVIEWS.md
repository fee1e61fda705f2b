# Reviews

## 2027-01-07, at 488cbad: no bug found

### What I tried
- **3,980 random plans against a separate model** in Python, with exact fractions and whole windows
  of up to five readings. They had typed and described fillers, scales, shares, and limits in
  readings or hours, most of them within two billionths of a set's average. Every average,
  `met`, recommendation, number of minutes and chance agreed, and so did a replay of a random log
  for each plan that was accepted.
- **The edges of `every` and `limit`:** 0, 1, 1440 and 1441 minutes, a billionth under one interval,
  a billionth over 1000000 hours, repeated lines, misspelt words, and rules and sets named `every`
  and `hours`. Seven plans without the new lines print the same as before the ticket.
- **Odd input:** byte-order marks, UTF-16, stray CRs, decimal commas, units, the largest numbers, a
  plan pasted twice, a plan or a report given as the log, links, folders, open pipes and a full disk.
- **Large input,** on four cores. Sets of 5,000 to 9,999 histories took at most 15 s. A set of 4,759
  took 20 s with 20 drifts, and 23 s with 201 bands. A million cans replay in under a second with a
  window of 1,000, and in 29 s with one of 50,000. I didn't solve a set of 10,000 histories or more.

### For the owner to decide
README.md or NOTES.md describes each of these, so none is a bug, but each could mislead. They use
examples/peas.plan unless another is named.
1. **A log that's cut off can give a false all-clear.** With `limits_only`, the lines `400` and
   `406.4` stop at reading 2. Cut off after `406`, the log gets "No stop in 2 readings", exit code 0
   and no warning. Cut off after `40`, it stops on a can that weighs 40. Should a last line with no
   line ending get a warning?
2. **The recommended set may be the slower one for a drift that begins in mid-run.** With
   `limit 100`, `4 of 5 in low3 low2 low1` is recommended over `10 of 11 in low3 low2 low1 low0`, by
   15.49 readings to 16.57. In mid-run I get 14.90 to 14.67, as README.md does. The report doesn't
   say that its readings and minutes start from no history. Should it?
3. **A replay ignores `scale`.** With examples/beans.plan, a logged 394.6 stops `limits_only`, but
   the averages count that can as 395, which doesn't. So a log with finer weights than the scale
   can stop more or less often than `compare` says. Should such a weight get a warning?
4. **A live scale that ends its lines with CR alone is never stopped.** `400`, CR, `393`, CR on an
   open pipe gets no answer and no message until the pipe closes. Should it be refused at once?
5. **A set can miss a limit that's printed as the same number.** With `every 5 minutes` and
   `limit 18.7862 hours`, the limit and `two_of_three` both show 225.43, and the set has `missed`.
   That's right, but the recommendation goes from 20.01 readings to 43.90 for no visible reason.

## 2027-01-07, at 149c98f: no bug found

This review looked where the one above didn't: large chains, wide windows and files that change.

### What I tried
- **15 sets of up to 10 rules and 31,009 histories,** against a separate model in Python that uses
  floats. Histories, Merged and both averages agreed. Four of the sets had over 10,000 histories.
- **Exact fractions against formulas,** for `N in a row`, `2 of N` and `1 of N` in 300 plans with up
  to 18 decimal places, and for `2 of 50000`. `2 of 50001` is refused, and the warning begins at
  just 10,000 histories. A chance that's a multiple of the solver's modulus is solved rightly too.
- **15,776 band edges against a 70-digit normal distribution,** with and without a scale, from
  billionths to a billion. Each chance was correctly rounded.
- **1,000 replays against a model,** with windows of up to 600 and of 2^63 - 1. Every line agreed.
- **Files that change:** both example plans cut off at each byte, and a log that's replaced, emptied,
  overwritten or added to during a replay. One that's emptied is refused with "it's busy".
- **Odd input:** a pipe that sends a byte at a time, a non-blocking pipe, closed input and output,
  30 spellings of a log's line, and sets named `-2s`, `help` or in other scripts.
- **Long plans:** 1,000 drifts took 23 s, and 20,000 sets took 8 s.

### For the owner to decide
None of these breaks a rule in SPEC.md, README.md or NOTES.md, and the five above are still open.
Items 1 to 3 use the bands of examples/peas.plan, with `healthy: mean 400 spread 2` and
`drift light: mean 398 spread 2`. Each rule is there for both sides, and just its low side is shown.
The times are on four cores, with one other job running.
1. **A set of ordinary rules can take far longer than README.md's six minutes.**
   `3 of 10 in low3 low2`, `4 of 5 in low3 low2 low1` and `8 in a row in low3 low2 low1 low0` have
   31,009 histories, and took 26 minutes. The answer was right, and NOTES.md accepts minutes for the
   sake of exactness. But my model got the same 134.50 and 10.79 in 4 s, and after the one warning
   there's no sign of progress. Is that wait wanted, even without `--exact`?
2. **A set can take over a minute with no warning.** `2 of 10 in low3` and `6 of 8 in low3 low2 low1`
   have 9,547 histories, and took 93 s in silence. Should the warning begin sooner?
3. **A set can be refused though its merged chain is small.** Add `3 of 7 in low3 low2`,
   `4 of 10 in low3 low2`, and `10 of 11` and `12 of 14` below 400 to the rules of `everything`. The
   whole plan is refused for having over 50,000 histories. By my model, the set's 130,495 merge to
   6,087, and sets of that size take seconds. Should the limit count them after they're merged?
4. **A replay doesn't see cans that are added to a file while it runs.** I added `393` to a log of
   8 million good cans, 0.3 s into its replay with `everything`. It went on to print "No stop in
   8,000,000 readings", with exit code 0, and a second replay stopped at that can. That's right for
   the log as it was at the start. Should README.md say so?
5. **A far tail's average is printed with more digits than are right,** well before the "hundreds of
   billions" that README.md calls rough. With `mean 400 spread 2`, one can `below 390` gives
   3,488,550.58, where the normal distribution gives 3,488,555.79. Below 388 it's 1,013,171,225.94
   for 1,013,594,691.79. Both are exact for the 12-place chances. Should README.md warn of it?
