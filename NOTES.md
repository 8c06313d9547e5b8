# Notes

## Open questions
SPEC.md is a short brief. These were decided without the owner.

- **Should a number that looks like the wrong unit be refused?** It's taken as entered. The failing
  example passes if -0.27 %/°C is entered as the fraction -0.0027, or if -13 °C is entered as 9 (°F).
  Refusing those needs plausible ranges from the owner.
- **Should a rounded figure that leads to too small a fuse or breaker fail, if no size is submitted?**
  It doesn't. A submitted need of 15 A, for a true 15.003 A, gets a note, and the design passes with
  the 20 A size that's chosen for it. An installer who goes by their own figure would fit 15 A.
- **Should parallel chains have to match?** They needn't. A chain of 6 panels passes beside one of 10,
  and each chain's lengths are listed without regard to the others.
- **Which formulas does the office use?** Each rating is corrected in a straight line from 25 °C by
  its own coefficient, in percent per °C. Offices that use a table of correction factors aren't
  covered. The safety factors are part of the input, and no electrical code is built in.
- **How hot does a panel get?** Local extremes are air temperatures, and a panel in the sun is
  hotter. The clerk has to give that difference, since assuming 0 would flatter the design.
- **What if a panel's two voltages cross?** With a mistyped coefficient, its maximum-power voltage
  can work out above its open-circuit voltage at one extreme, and a chain could then pass while it's
  outside the limits. No real panel does that, so the application is refused as a mistake.
- **Which equipment is sized?** A fuse for every chain, even a chain that's alone in its group, and
  a breaker for every group. Wires aren't sized, so nothing caps a breaker but the supplied sizes,
  and a 60 A breaker passes where `max_amps` is 40.
- **Should a mixed chain's lengths include leaving a model out?** They start at 1. If a chain would
  pass only without one of its models, that model's line says "none", and not 0.
- **Does the office work out one submitted figure from another?** Only the breaker's need is taken to
  come from the group's current, and only to find hidden failures. So chains' `fuse_needed_amps` that
  add up to too small a breaker just get notes, though the breaker still fails. And a corrected
  current is rounded up even where that, times the factor, is over a breaker that just passes.
- **Does a value that's exactly on its limit pass?** Yes, with a margin of 0.00.
- **Does a wrong submitted figure fail a sound design?** No, it's only pointed out. But a submitted
  fuse or breaker size is part of the design, so an unsuitable one fails.

## Rules that must always hold
1. Pass or fail is decided from unrounded values. A design that's over a limit by any amount fails,
   and one that's within every limit passes.
2. A printed margin is never larger than the true margin, and a rounded voltage or current never
   looks safer than it is.
3. Equipment is chosen only from the supplied sizes. It's never too small for the current, and a
   fuse is never larger than a panel allows. Having no suitable size is a failure.
4. A submitted figure that would pass, where the true value fails, is always flagged. That includes
   a group's current that makes its breaker look large enough.
5. Every chain length that I'm offered passes the voltage limits, and none that passes is left out.
6. A chain that passes stays within the voltage limits at every temperature between the extremes,
   both open-circuit and at maximum power.
7. Every group and chain that I entered is on the worksheet, in order, with its own numbers.

## Other rules
- Rounded values and margins have two decimal places. Limits and submitted figures are printed as
  they were entered, so against a limit of 600.005 V, a value that prints as 600.01 V can pass.
- A submitted figure gets a note if it looks safer than the true value by any amount, or if it would
  fail where the true value passes. One that only errs toward caution gets none.
- A flag says that the figure should read the rounded value. If that would fail its row where the true
  value passes, it gives the row's limit or size instead, such as 600.005 V.
- With no submitted size, a submitted `…_needed_amps` hides a failure only if some size would carry
  it and none carries the true current. If the true current just needs a larger size, it gets a note.
- A fuse or breaker row has no margin if nothing suits, or if the submitted size isn't a supplied
  one or is above a panel's largest fuse.
- In a chain of several models, lengths are listed for each model, with the others left as they are.
- Lengths are listed by voltage alone. If a current, fuse or breaker check fails, the list says that
  no change of length will cure it.
- A group's name is only a label. Groups may share one, and each is checked and printed by itself, in
  the file's order.
- These are refused as mistakes, with no worksheet:
  - an unknown field, or a key that's repeated within one JSON object, be it a field or a model
  - a chain's model that isn't among the panels
  - no groups, a group with no chains or a chain with no panels. An empty list of sizes is accepted,
    and fails
  - a positive voltage coefficient, a negative current coefficient, or one that takes a rating to 0
    at either extreme
  - coefficients that put a panel's maximum-power voltage above its open-circuit voltage at either
    extreme
  - a rating, size, submitted figure or upper limit that isn't above 0, or a safety factor below 1
  - a negative `min_volts` or `panel_heating_c`, or a temperature below absolute zero
  - `vmp_volts` above `voc_volts`, `lowest_c` above `highest_c`, or `min_volts` above `max_volts`
  - a number with more than 9 decimal places, or one beyond about 9 billion (counts go higher)
- Control characters in a name are printed as U+FFFD.
