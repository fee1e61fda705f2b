# Reviews

## 2027-01-07, at 488cbad: no bug found

### What I tried
- **3,980 random plans against a separate model** in Python, with exact fractions and whole windows
  of up to five readings. They had typed and described fillers, scales, shares, and limits in
  readings or hours, most of them within two billionths of a set's average. Every average,
  `met`, recommendation, number of minutes and chance agreed, and so did a replay of a random log
  for each plan that was accepted.
- **The edges of `every` and `limit`:** 0, 1, 1440 and 1441 minutes, a billionth under one interval,
  a billionth over 1000000 hours, repeated lines, misspelt words, and rules and sets named `every`
  and `hours`. Seven plans without the new lines print the same as before the ticket.
- **Odd input:** byte-order marks, UTF-16, stray CRs, decimal commas, units, the largest numbers, a
  plan pasted twice, a plan or a report given as the log, links, folders, open pipes and a full disk.
- **Large input,** on four cores. Sets of 5,000 to 9,999 histories took at most 15 s. A set of 4,759
  took 20 s with 20 drifts, and 23 s with 201 bands. A million cans replay in under a second with a
  window of 1,000, and in 29 s with one of 50,000. I didn't solve a set of 10,000 histories or more.

### For the owner to decide
README.md or NOTES.md describes each of these, so none is a bug, but each could mislead. They use
examples/peas.plan unless another is named.
1. **A log that's cut off can give a false all-clear.** With `limits_only`, the lines `400` and
   `406.4` stop at reading 2. Cut off after `406`, the log gets "No stop in 2 readings", exit code 0
   and no warning. Cut off after `40`, it stops on a can that weighs 40. Should a last line with no
   line ending get a warning?
2. **The recommended set may be the slower one for a drift that begins in mid-run.** With
   `limit 100`, `4 of 5 in low3 low2 low1` is recommended over `10 of 11 in low3 low2 low1 low0`, by
   15.49 readings to 16.57. In mid-run I get 14.90 to 14.67, as README.md does. The report doesn't
   say that its readings and minutes start from no history. Should it?
3. **A replay ignores `scale`.** With examples/beans.plan, a logged 394.6 stops `limits_only`, but
   the averages count that can as 395, which doesn't. So a log with finer weights than the scale
   can stop more or less often than `compare` says. Should such a weight get a warning?
4. **A live scale that ends its lines with CR alone is never stopped.** `400`, CR, `393`, CR on an
   open pipe gets no answer and no message until the pipe closes. Should it be refused at once?
5. **A set can miss a limit that's printed as the same number.** With `every 5 minutes` and
   `limit 18.7862 hours`, the limit and `two_of_three` both show 225.43, and the set has `missed`.
   That's right, but the recommendation goes from 20.01 readings to 43.90 for no visible reason.
