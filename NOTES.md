# Notes

## Open questions about the spec
- Does rule 8's "within seconds" apply to a plan with very many bands? With 1,000 of them, refusing
  `2 of 200000` takes about half a minute. The rule is kept as it was written.

## Rules that must always hold
1. Replaying a weight log stops at exactly the first reading that completes a pattern. Its readings
   are the log's weights, just as they're written, whatever the scale, and no line ending can hide
   one. So "No stop" means that at least one can was weighed, and that only blank lines and comments
   were passed over.
2. Rules that fire on the same reading cause one stop.
3. The averages describe the rules that I wrote: whatever the readings, the chain stops when the
   rules do, before and after its histories are merged.
4. The averages are exact, however wide the window and however long that takes. They're rounded only
   to be printed, and never to be compared.
5. The recommended set meets my false alarm limit and catches every drift, and no set in my plan
   that meets the limit has a lower Overall. With one drift, Overall is that drift's average.
6. A plan with a mistake in it is refused and not guessed at.
7. Each filler's chances add up to exactly 1, and its averages are just those I'd get by typing in
   what `chances` prints.
8. A comparison has every set or none. No set is solved until every set is known to have at most
   200,000 histories, and at most 50,000 states after merging. A plan with a larger set is refused
   within seconds.
9. Adding an `every` line to a plan changes no average, and doesn't change which set is recommended.

## Other rules
### Rules and recommendations
- Rules about order, such as "six in a row rising", can't be written.
- A rule doesn't wait for a full window. "2 of 3" fires on the second reading if both are low.
- If sets tie on Overall, the one with the longest healthy average is recommended, and then the
  one that's listed first.
- A missed set gets a line of explanation if its printed Healthy is at least the limit's printed
  readings. A limit in readings is printed in full, so 16.666 is explained under a limit of 16.668,
  and 16.662 isn't under one of 16.663. The lines are in the table's order.
- A limit in hours is rounded only to be printed. So 1 hour at 7 minutes is printed as 8.57
  readings, and an average of 8.571 misses it.
- The recommendation's minutes come from the exact Overall, and not from the readings as they're
  printed. So 14/3 readings at 10 minutes are 4.67 readings and 46.67 minutes.

### Numbers and names in a plan
- A chance has at most 18 decimal places, and a weight or a limit at most 9, not counting zeros at
  its end. A number with any other digit past those places is refused, and never rounded.
- A limit in readings is at least 1, a share has no upper limit, and a weight or a mean may be
  negative.
- A scale's multiples are counted from 0, and not from the mean or from an edge.
- A drift may be named like another column, such as `Limit` or `drifting`, and is printed as it's
  written. Drifts may be named `light` and `Light`.
- Naming a band twice in a rule, or a rule twice in a set, is refused as a likely slip.

### Refusals and warnings
- `replay` and `chances` need a whole valid plan, even the parts that they don't use.
- Only `healthy`, `drift` and `scale` lines clash with typed chances. In a plan with none of them, a
  band with no chances is refused at its own line.
- A limit in hours that has no `every`, or is shorter than one interval, is refused at its own line,
  wherever `every` is. That's checked last, so any other mistake in the plan is named first.
- A refusal that offers a limit in readings also offers `limit NUMBER hours`, as for `limit 24 hrs`
  and `limit 24h`. A line that begins with `every`, or a limit that ends with `hour`, gets a message
  of its own.
- A plan that's refused for a set's size gets just that message, and no warning about another set.
- The warning about a reading that's off the scale names its line as a refusal does, so standard
  input is `-`, and line 1000 has no comma. It's still given if a later line is refused.
- A stray CR or form feed before a log line's `#` is like a space, so `#N/A` is still refused.
