# Notes

## Open questions about the spec
1. May two drifts be named `light` and `Light`? They may for now, as two bands, rules or sets may.
   "In any capitals" is taken to be only about `healthy` and `overall`.
2. Is a band with no chances one of the "new lines" that can't be mixed with typed chances? For now
   those are just `healthy`, `drift` and `scale`. Such a plan is refused either way, and only the
   line that's named could differ. In a plan with none of the three, it's the band's own line.

## Rules that must always hold
1. Replaying a weight log stops at exactly the first reading that completes a pattern. Its readings
   are the log's weights, just as they're written, whatever the scale, and no line ending can hide
   one.
2. Rules that fire on the same reading cause one stop.
3. The averages describe the rules that I wrote: whatever the readings, the chain stops when the
   rules do, before and after its histories are merged.
4. The averages are exact. They're rounded only to be printed, and never to be compared.
5. The recommended set meets my false alarm limit and catches every drift, and no set in my plan
   that meets the limit has a lower Overall. With one drift, Overall is that drift's average.
6. A plan with a mistake in it, such as chances that don't add up to 1, is refused and not guessed at.
7. "No stop" means that at least one can was weighed, and that only blank lines and comments were
   passed over.
8. No set is ever left out of a comparison that's printed.
9. Each filler's chances add up to exactly 1, and its averages are just those I'd get by typing in
   what `chances` prints.
10. A plan with typed chances gives the answers that it gave before fillers had a mean and a spread.

## Other rules
- Every rule is "at least K of the last N readings are in these bands". Rules about order, such as
  "six in a row rising", can't be written.
- A rule doesn't wait for a full window. "2 of 3" fires on the second reading if both are low.
- A drift's average is for a filler that has drifted before the first reading, with no history
  behind it (the usual "zero-state" run length).
- The false alarm limit is the least average number of readings that a healthy filler has to run for
  until a stop. A set whose average is exactly the limit meets it.
- If each set that meets the limit has a drift that it never catches, none is recommended.
- Averages are exact however wide the window, even where that takes minutes.
- If sets tie on Overall, the one with the longest healthy average is recommended, and then the
  one that's listed first.
- Averages are printed to the nearest hundredth, with a half rounded up. So 199.999 is printed as
  200.00, and still misses a limit of 200.
- A chance has at most 18 decimal places, and a weight or a limit at most 9. One with more is
  refused, and never rounded. A limit is at least 1, and a weight may be negative.
- A share has no upper limit, and a mean may be negative.
- A scale's multiples are counted from 0, and not from the mean or from an edge.
- A drift may be named like another column, such as `Limit` or `drifting`, and is printed as it's
  written.
- Naming a band twice in a rule, or a rule twice in a set, is refused as a likely slip.
- The limit of 50,000 histories counts them before they're merged. A plan that's refused for it gets
  just that message, which names the first such set, and no warning about 10,000.
- `replay` and `chances` need a whole valid plan, even the parts that they don't use.
- A replay refuses a line that isn't a weight if it comes before the stop, and ignores any after
  the stop.
- A log's last line is a whole weight even with no line ending, since editors save files that way.
- A log whose lines end with CR alone is refused. On a pipe, that's only once the pipe closes.
- A stray CR or form feed before a log line's `#` is like a space, so `#N/A` is still refused.
