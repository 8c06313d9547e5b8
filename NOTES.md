# Notes

## Open questions
SPEC.md is a short brief. These were decided without the owner.

- **Which formulas does the office use?** Each rating is corrected in a straight line from 25 °C by
  its own coefficient, in percent per °C. Offices that use a table of correction factors aren't
  covered. The safety factors are part of the input, and no electrical code is built in.
- **How hot does a panel get?** Local extremes are air temperatures, and a panel in the sun is
  hotter. The clerk has to give that difference, since assuming 0 would flatter the design.
- **Which equipment is sized?** A fuse for every chain, even a chain that's alone in its group, and
  a breaker for every group. Wires aren't sized, so nothing caps a breaker but the supplied sizes.
- **Does a value that's exactly on its limit pass?** Yes, with a margin of 0.00.
- **Does a wrong submitted figure fail a sound design?** No, it's only pointed out. But a submitted
  fuse or breaker size is part of the design, so an unsuitable one fails.

## Rules that must always hold
1. Pass or fail is decided from unrounded values. A design that's over a limit by any amount fails,
   and one that's within every limit passes.
2. A printed margin is never larger than the true margin, and a rounded voltage or current never
   looks safer than it is.
3. Equipment is chosen only from the supplied sizes. It's never too small for the current, and a
   fuse is never larger than a panel allows. Having no suitable size is a failure.
4. A submitted figure that would pass, where the true value fails, is always flagged.
5. Every chain length that I'm offered passes the voltage limits, and none that passes is left out.
6. A chain that passes stays within the voltage limits at every temperature between the extremes.
