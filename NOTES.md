# Notes

## Open questions about the spec
None.

## Rules that must always hold
1. Replaying a weight log stops at exactly the first reading that completes a pattern. Its readings
   are the log's weights, just as they're written, whatever the scale, and no line ending can hide
   one.
2. Rules that fire on the same reading cause one stop.
3. The averages describe the rules that I wrote: whatever the readings, the chain stops when the
   rules do, before and after its histories are merged.
4. The averages are exact. They're rounded only to be printed, and never to be compared.
5. The recommended set meets my false alarm limit and catches every drift, and no set in my plan
   that meets the limit has a lower Overall. With one drift, Overall is that drift's average.
6. A plan with a mistake in it, such as chances that don't add up to 1, is refused and not guessed at.
7. "No stop" means that at least one can was weighed, and that only blank lines and comments were
   passed over.
8. No set is ever left out of a comparison that's printed.
9. Each filler's chances add up to exactly 1, and its averages are just those I'd get by typing in
   what `chances` prints.
10. A plan gives the chances, averages, recommendation and stops that any earlier version gave for
    it. Warnings and explanations may differ.
11. Adding an `every` line to a plan changes no average, and doesn't change which set is
    recommended.
12. No set is solved until every set is known to have at most 200,000 histories, and at most 50,000
    states after merging. A plan with a larger set is refused within seconds.

## Other rules
- Every rule is "at least K of the last N readings are in these bands". Rules about order, such as
  "six in a row rising", can't be written.
- A rule doesn't wait for a full window. "2 of 3" fires on the second reading if both are low.
- A drift's average is for a filler that has drifted before the first reading, with no history
  behind it (the usual "zero-state" run length).
- The false alarm limit is the least average number of readings that a healthy filler has to run for
  until a stop. A set whose average is exactly the limit meets it.
- A limit in hours is exactly hours × 60 ÷ the interval, in readings, and is rounded only to be
  printed. So 1 hour at 7 minutes is printed as 8.57, and an average of 8.571 misses it.
- A limit in hours that has no `every`, or is shorter than one interval, is refused at its own line,
  wherever `every` is. That's checked last, so any other mistake in the plan is named first.
- A refusal that offers a limit in readings also offers `limit NUMBER hours`, as for `limit 24 hrs`
  and `limit 24h`. A line that begins with `every`, or a limit that ends with `hour`, gets a message
  of its own.
- The recommendation's minutes come from the exact Overall, and not from the readings as they're
  printed. So 14/3 readings at 10 minutes are 4.67 readings and 46.67 minutes.
- If each set that meets the limit has a drift that it never catches, none is recommended.
- Averages are exact however wide the window, even where that takes half an hour or more.
- If sets tie on Overall, the one with the longest healthy average is recommended, and then the
  one that's listed first.
- Averages are printed to the nearest hundredth, with a half rounded up. So 199.999 is printed as
  200.00, and still misses a limit of 200.
- A missed set gets a line of explanation if its printed Healthy is at least the limit's printed
  readings. A limit in readings is printed in full, so 16.666 is explained under a limit of 16.668,
  and 16.662 isn't under one of 16.663. The lines are in the table's order.
- A chance has at most 18 decimal places, and a weight or a limit at most 9. One with more is
  refused, and never rounded. A limit is at least 1, and a weight may be negative.
- A share has no upper limit, and a mean may be negative.
- A scale's multiples are counted from 0, and not from the mean or from an edge.
- A drift may be named like another column, such as `Limit` or `drifting`, and is printed as it's
  written.
- Drifts may be named `light` and `Light`. Capitals are ignored only for `healthy` and `overall`.
- Only `healthy`, `drift` and `scale` lines clash with typed chances. In a plan with none of them, a
  band with no chances is refused at its own line.
- Naming a band twice in a rule, or a rule twice in a set, is refused as a likely slip.
- A plan that's refused for a set's size gets just that message, and no warning about another set.
- `replay` and `chances` need a whole valid plan, even the parts that they don't use.
- A replay refuses a line that isn't a weight if it comes before the stop, and ignores any after
  the stop.
- The warning about a reading that's off the scale names its line as a refusal does, so standard
  input is `-`, and line 1000 has no comma. It's still given if a later line is refused.
- A log's last line is a whole weight even with no line ending, since editors save files that way.
- A log whose lines end with CR alone is refused. On a pipe, that's only once the pipe closes.
- A stray CR or form feed before a log line's `#` is like a space, so `#N/A` is still refused.
