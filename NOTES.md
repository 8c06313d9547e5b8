# Notes

## Rules that must always hold
1. Pass or fail is decided from unrounded values. A design that's over a limit by any amount fails,
   and one that's within every limit passes.
2. A printed margin is never larger than the true margin, and a rounded value never looks safer than
   it is.
3. Fuses, breakers and wires are chosen only from the supplied sizes. Where no size is submitted, the
   smallest suitable one is chosen. It's never too small for the current, and a fuse is never larger
   than a panel allows. Having no suitable size is a failure.
4. Even in a design that fails, a wire whose row passes carries its true need, unrounded, and any fuse
   or breaker size that's submitted, chosen or advised for it. A design passes only if every wire does
   so, and keeps within its drop limit.
5. Every listed chain length passes `max_volts` and `min_volts`, and none that passes them is left out.
6. A chain that passes stays within the voltage limits at every temperature between the extremes,
   both open-circuit and at maximum power.
7. Every group and chain that was entered is on the worksheet, in order, with its own numbers.
8. A number in one of the ranges that README.md refuses as a wrong unit never gets a worksheet, even
   on a panel that no chain uses. No number is ever converted.
9. A submitted figure that would pass, where the true value fails, is always flagged. That includes
   a group's current that makes its breaker look large enough, and a need or a group's current that
   would turn either row of its own wire from FAIL to PASS. On a failed wire row, it also includes a
   `wire_amps` that meets the minimum from a submitted need or current, where the true amps don't.
10. Where no size is submitted, a submitted need or group current that would choose too small a size
    for its own fuse or breaker always gets `NEEDS A LARGER SIZE` or `HIDES A FAILURE`.
11. Neither a flag nor the tolerance ever changes a row, a chosen size, the listed lengths, pass or
    fail, or the exit code.
12. The only line that the tolerance removes is the note that a figure within it looks safer. A figure
    that's outside it, by any amount, keeps its line.
13. A correction of up to nine places, entered as given, is accepted and gets no line. The one
    exception is a true value that's too large to enter, which is given unrounded.

## Other rules
- No electrical code or table of temperature corrections is built in.
- A panel whose maximum-power voltage works out above its open-circuit voltage, at either extreme, is
  refused as a mistake. A chain of them could pass while it's outside the limits.
- Every chain has a fuse, even one that's alone in its group, and every group has a breaker. Only
  the supplied sizes cap a breaker, so 60 A passes where `max_amps` is 40. If that's too much for the
  group's wire, it's the wire's row that fails.
- Each wire is judged alone, so a chain's drop and its group's aren't added up.
- Parallel chains needn't match. A chain of 6 panels passes beside one of 10, and each chain's
  range of lengths is listed without regard to the others.
- Lengths start at 1. If a mixed chain would pass only without one of its models, that model's line
  says "none", and not 0.
- Only the breaker's need is worked out from another submitted figure, the group's current. Chains'
  `fuse_needed_amps` aren't added up to judge the breaker.
- A value that's exactly on its limit passes, with a margin of 0.00.
- Rounded values and margins have two decimal places. Limits and submitted figures are printed in full,
  without trailing zeros, so against a limit of 600.005 V, a value that prints as 600.01 V can pass.
- A group's `amps` can get `NEEDS A LARGER SIZE` even if its own row fails, or the breaker's need is
  submitted too. It's the breaker's row that has to pass.
- The last line leaves out a count of 0.
- A figure that would turn one of its wire's rows gets its line even if the other row fails either way.
- If a group submits both `amps` and `breaker_needed_amps`, its `wire_amps` is tried against the
  minimum from each, and either can bring `HIDES A FAILURE`. It's counted once.
- A fuse or breaker row has no margin if nothing suits, or if the submitted size isn't a supplied
  one or is above a panel's largest fuse.
- In a chain of several models, lengths are listed for each model, with the others left as they are.
- When a length is tried on the drop rows, all of the chain's copies change with it. If another chain is
  too short for the group's drop, every listed length fails it.
- An office's `max_drop_percent` and `wire_sizes` have their ranges checked even if nothing has a wire.
  They may then be left out, and `wire_sizes` may be empty.
- A group's name is only a label. Groups may share one, and each is checked and printed by itself, in
  the file's order.
- These are refused as mistakes, with no worksheet:
  - an unknown field, or a key that's repeated within one JSON object, be it a field or a model
  - a chain's model that isn't among the panels
  - no groups, a group with no chains or a chain with no panels. An empty list of sizes is accepted,
    and fails
  - a positive voltage coefficient, a negative current coefficient, or one that takes a rating to 0
    at either extreme
  - a rating, size, submitted figure or upper limit that isn't above 0, or a safety factor below 1
  - a negative `min_volts` or `panel_heating_c`, or a temperature below absolute zero
  - `vmp_volts` above `voc_volts`, `lowest_c` above `highest_c`, or `min_volts` above `max_volts`
  - a number with more than 9 decimal places, or one beyond about 9 billion (counts go higher)
- Control characters in a name are printed as U+FFFD.
