# Reviews

## 2027-01-08, at c454f7a

**No bug found.**

### What was tried
All of it was run through the built program.

- The 24 given cases, which all match.
- 20,000 generated applications, against a separate model in exact fractions. They had mixed chains,
  copies, wires, tied and empty lists of sizes, tolerances, and limits and figures within a hair of the
  true values. Every line from the first group on matched, apart from spacing, and so did the exit code.
- About 120 odd inputs: exponents, quoted numbers, too many places, nulls, repeated and escaped keys,
  names that imitate a worksheet's lines, a byte order mark, UTF-16, deep nesting, an application twice
  or inside a list, and the program's own output. Each was read exactly, or refused with exit code 2.
- A file cut short at every byte, a link, a pipe, a folder, and an output that's full or closed.
- 100,000 chains with wires, 100,000 groups, 50,000 models in one chain, and 1,000 sizes. The slowest
  took 2.2 s and 514 MB.

### For the owner to decide
These follow the written rules, but could hurt a user. Each starts from examples/alder-street.json, with
10 panels and nothing submitted. A wire has both factors at 1, `max_drop_percent` is 2, and the one
size is "10 AWG", of 40 A and 4.07 ohms/km.

1. **A need that's too high can lead to a breaker that's too large for its wire, with no line.** Give
   the group a 10 m wire, and submit `wire_size` "10 AWG" and `breaker_needed_amps` 41, for a true
   36.39 A. The worksheet chooses 40 A and prints a bare PASS. An installer who goes by 41 A fits 50 A,
   which fails the wire row if it's submitted. Likewise, `amps` 32.1 with `breaker_size` 40 needs
   40.125 A on paper, and gets no "would fail" note. Should such figures get a line?
2. **A tolerance removes the only warning about two kinds of figure.** Both were ruled out of the
   stronger flags, but still had a note. With a tolerance of 0.1% they get no line. Should they keep it?
   - With `isc_amps` 9.4, submit `fuse_needed_amps` 15 and `fuse_size` 20. The two chains add up to a
     30 A breaker on paper, but truly need 30.007 A. The worksheet chooses 40 A and prints a bare PASS.
   - With a chain's wire of 73.846 m, submit `lowest_volts` 350. The drop of 6.99994 V is within 2% of
     that, but over the true limit of 6.99988 V. The design fails, and nothing points to the figure.
3. **Every listed length can fail.** With 11 panels and a chain's wire of 80 m, only the highest voltage
   fails, and the list says "6 to 10". At 10 or fewer, the drop fails. Should the list warn of that?
4. **Wrong units still turn FAIL to PASS.** Beside README.md's `lowest_c` in °F, two are easy to copy
   from a datasheet. With 11 panels, `voc_percent_per_c` -0.134, which is in V/°C, passes. With a chain's
   wire of 80 m, `ohms_per_km` 1.24, which is per 1,000 ft, passes. Should README.md name them?
5. **Two corrections can't be used as they're given.** NOTES.md allows both.
   - Take 9 panels, `vmp_volts` 41.23, `vmp_percent_per_c` -0.347, `highest_c` 38.3, a drop limit of 1.5%
     and a chain's wire of 49.8 m, and submit its size and `drop_volts` 4.73. The note says "It should
     read 4.72974542145 V". Entering that is refused, since it has more than 9 places.
   - With `isc_amps` 9.036 and an `equipment` factor of 1.3, submit `amps` 23 and `breaker_size` 30. The
     design passes, and the note says "It should read 23.08 A". On paper, that needs 30.004 A.
6. **Two settled rules pass designs that an office might return.** A chain's wire of 70 m and a group's
   of 35 m drop 3.8% together, and pass a limit of 2%. A chain of 6 passes in parallel with one of 10.

The open question in NOTES.md still stands: with 11 panels and a tolerance of 0.1%, a submitted 600 V
keeps `HIDES A FAILURE`, though the ticket's words give it no line. That's the safer reading.

## 2027-01-08, a second review, at c9e5ce9

**No bug found.**

### What was tried
This looked where the review above didn't. All of it was run through the built program.

- 3,000 generated applications with wires. The 84 that were refused were just those with an impossible
  panel. In the others:
  - The heading's temperatures and the panels' formulas matched exact fractions.
  - Writing out the copies, and reversing every list and object, changed no row's numbers or result.
  - Submitting the worksheet's own sizes and rounded values changed no result. It brought a note in
    10 of them, as in question 2 below.
  - For one model in each, both ends of the listed lengths passed the voltage limits when entered, and
    the lengths just outside them failed.
- Every field left out, or given each of nine odd values. Each refusal pointed to the right place.
- 6,000 spellings of a number, with up to hundreds of digits, exponents, and values near powers of 2 up
  to 2^128. None was misread. Some that are in range were refused when in quotes, such as
  `"990.354600000E-5"`.
- Names with escapes, line separators and direction marks, empty names, decimal commas, CRLF, and 30 odd
  file names and command lines.
- A file that was being replaced during 500 runs, input from a terminal, non-blocking pipes that stalled
  for 35 s, signals while reading or writing, and an output file that reached its size limit. No
  unfinished worksheet had exit code 0 or 1.
- Large lists together: 2,000 chains, each against 1,000 fuse sizes and 1,000 wire sizes of which none
  suits, took 3.5 s and 45 MB.

### For the owner to decide
These follow the written rules, but could hurt a user. They have the same starting point as the
questions above, which still stand.

1. **The fuse that a worksheet advises can be too large for the wire that it chooses.** Take `isc_amps`
   9.4, a second size "12 AWG" of 30 A and 6.5 ohms/km, and a chain's wire of 20 m with factors of 0.82
   and 0.8. Submit only `fuse_size` 15. The one failure says "the smallest suitable size is 20 A", while
   12 AWG is chosen, and passes with 19.68 A and a margin of 4.67 A. An installer who follows both puts
   a 20 A fuse on that wire. Only a second run shows that it takes 10 AWG. Should the advice say when
   the wire has to change too?
2. **A drop that's copied from a passing worksheet can fail on paper.** With a chain's wire of 73.8 m,
   the Rounded cell says 7.00 V against a limit of 6.99988 V, and the result is a bare PASS. The note
   that 7 V "would fail" comes only once it's submitted. NOTES.md allows this, with a limit of 600.005 V
   as its example. Such a voltage limit is rare, but a drop's nearly always has more than two places.
   Should the row get a line even with nothing submitted?
3. **A current coefficient in A/°C passes too small a fuse.** With `isc_amps` 9.4, a submitted
   `fuse_size` of 15 fails. Enter the same 0.05 %/°C as 0.0047, which is in A/°C, and the design passes,
   with a 30 A breaker in place of 40 A. That's above the 0.002 below which a coefficient is refused.
   Should README.md name this unit, along with those in question 4 above?
4. **A decimal comma in a list of sizes makes sizes that don't exist.** With `isc_amps` 9.4, type 31.5 in
   `breaker_sizes` as `[25, 31,5, 40]`. That's valid JSON, and the design passes with "size 31 A". In a
   field that holds one number, the comma is refused. Should the worksheet print the sizes that it read?
