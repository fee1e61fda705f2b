# Notes

## Open questions about the spec
None.

## Rules that must always hold
1. Replaying a weight log stops at exactly the first reading that completes a pattern. Its readings
   are the log's weights, just as they're written, and no line ending can hide one.
2. Rules that fire on the same reading cause one stop.
3. The averages describe the rules that I wrote: whatever the readings, the chain stops when the
   rules do, before and after its histories are merged.
4. The averages are exact. They're rounded only to be printed, and never to be compared.
5. The recommended set meets my false alarm limit, and no set in my plan that meets it catches the
   drift faster.
6. A plan with a mistake in it, such as chances that don't add up to 1, is refused and not guessed at.
7. "No stop" means that at least one can was weighed, and that only blank lines and comments were
   passed over.
8. No set is ever left out of a comparison that's printed.

## Other rules
- Every rule is "at least K of the last N readings are in these bands". Rules about order, such as
  "six in a row rising", can't be written.
- A rule doesn't wait for a full window. "2 of 3" fires on the second reading if both are low.
- The drifting average is for a filler that has drifted before the first reading, with no history
  behind it (the usual "zero-state" run length).
- The false alarm limit is the least average number of readings that a healthy filler has to run for
  until a stop. A set whose average is exactly the limit meets it.
- If the only sets that meet the limit never catch the drift, none is recommended.
- Averages are exact however wide the window, even where that takes minutes.
- If sets tie on the drift, the one with the longest healthy average is recommended, and then the
  one that's listed first.
- Averages are printed to the nearest hundredth, with a half rounded up. So 199.999 is printed as
  200.00, and still misses a limit of 200.
- A chance has at most 18 decimal places, and a weight or a limit at most 9. One with more is
  refused, and never rounded. A limit is at least 1, and a weight may be negative.
- Naming a band twice in a rule, or a rule twice in a set, is refused as a likely slip.
- The limit of 50,000 histories counts them before they're merged. A plan that's refused for it gets
  just that message, which names the first such set, and no warning about 10,000.
- A replay needs a whole valid plan, though it doesn't use the chances or the limit.
- A replay refuses a line that isn't a weight if it comes before the stop, and ignores any after
  the stop.
- A log's last line is a whole weight even with no line ending, since editors save files that way.
- A log whose lines end with CR alone is refused. On a pipe, that's only once the pipe closes.
- A stray CR or form feed before a log line's `#` is like a space, so `#N/A` is still refused.
