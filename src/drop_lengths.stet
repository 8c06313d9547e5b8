// The listed lengths that would fail a drop row. A shorter chain has the same current at a lower
// voltage, so its wires have a lower limit for the same drop.
import big
import ./chains { Chain, Count, Current, Group, Run, parallel_amps, series_volts }
import ./exact { Amount, Exact }
import ./lengths { Counts, lists }
import ./wire_sheet { WireSheet }
import ./worksheet { ChainSheet, GroupSheet, Office }

// The lowest voltage that a chain needs, for its own drop row and its group's to pass.
type VoltsNeeded =
  | at_least(Exact)
  | unreachable  // Another chain fails the group's row.

spec fn VoltsNeeded.is_missed_by(self, volts: Int) -> Bool {
  not (self is :at_least(least) and least.value() <= volts)
}

spec fn fails_at(wire: Box<WireSheet>?, volts: Int) -> Bool {
  wire is some(rows) and not rows.drop_passes_at(volts)
}

// Either row would fail, if this were the lowest voltage of the chain at `at`.
spec fn fails_a_drop(sheet: GroupSheet, at: Int, volts: Int) -> Bool {
  fails_at(sheet.chains.get(at)?.wire, volts)
    or fails_at(sheet.wire, volts)
    or any other, rows in sheet.chains {
      other != at and fails_at(sheet.wire, rows.lowest_volts.value.value())
    }
}

spec fn lowest_volts_with(rows: ChainSheet, run: Run, count: Int) -> Int {
  rows.lowest_volts.value.value() + (count - run.count) * run.worst_case.lowest_volts.value()
}

// The list says that a drop would fail at this count.
spec fn warns_of(largest: big.Integer?, count: Int) -> Bool {
  largest is some(most) and count <= most.value()
}

// The count that's given is a listed one. Of those, it and all below it fall short, and no others.
spec fn is_largest(
  largest: big.Integer?,
  listed: Counts?,
  run: Run,
  rows: ChainSheet,
  needed: VoltsNeeded,
) -> Bool {
  (if largest is some(count) { lists(listed, count.value()) }) and every count: Int {
    if lists(listed, count) {
      warns_of(largest, count) == needed.is_missed_by(lowest_volts_with(rows, run, count))
    }
  }
}

// For each run of each chain, the largest listed count with which a drop row would fail.
pub fn largest_failing(group: Group, sheet: GroupSheet) -> List<List<big.Integer?>> {
  proved require sheet.has_every_length(group)
  claim result.size == group.chains.size
  claim every at, chain in group.chains { result[at].size == chain.runs.size }
  claim every at, chain in group.chains {
    every run_at, run in chain.runs {
      (largest, listed) = (result[at][run_at], sheet.chains[at].counts[run_at])
      (if largest is some(count) { lists(listed, count.value()) }) and every count: Int {
        volts = lowest_volts_with(sheet.chains[at], run, count)
        if lists(listed, count) and volts >= 0 {
          warns_of(largest, count) == fails_a_drop(sheet, at, volts)
        }
      }
    }
  }

  needs = volts_needed(sheet)
  List.filled_by(needs.size, at => largest_in_chain(group.chains[at], sheet.chains[at], needs[at]))
}

fn volts_needed(sheet: GroupSheet) -> List<VoltsNeeded> {
  claim result.size == sheet.chains.size
  claim every at, needed in result {
    every volts: Amount {
      if volts.value >= 0 {
        needed.is_missed_by(volts.value) == fails_a_drop(sheet, at, volts.value)
      }
    }
  }

  // The first and the last chain that are too low tell each chain whether another one is.
  for_group = least_volts(sheet.wire)
  is_too_low = sheet.chains.map(
    rows => sheet.wire is not none and not for_group.is_at_most(rows.lowest_volts.value)
  )
  (first, last) = (is_too_low.find(true), is_too_low.find_last_where(is_low => is_low))
  List.filled_by(sheet.chains.size, at => {
    if (first else at) != at or (last else at) != at { return VoltsNeeded.unreachable }
    own = least_volts(sheet.chains[at].wire)
    :at_least(if own.is_at_most(for_group) { for_group } else { own })
  })
}

fn least_volts(wire: Box<WireSheet>?) -> Exact {
  claim every volts: Amount {
    if volts.value >= 0 {
      fails_at(wire, volts.value) == (volts.value < result.value())
    }
  }

  wire?.least_volts() else Exact.of(0)
}

fn largest_in_chain(chain: Chain, rows: ChainSheet, needed: VoltsNeeded) -> List<big.Integer?> {
  proved require rows.counts.size == chain.runs.size
  claim result.size == chain.runs.size
  claim every at, run in chain.runs { is_largest(result[at], rows.counts[at], run, rows, needed) }

  List.filled_by(
    chain.runs.size,
    at => largest_in_run(chain.runs[at], rows.counts[at], rows, needed),
  )
}

fn largest_in_run(
  run: Run,
  listed: Counts?,
  rows: ChainSheet,
  needed: VoltsNeeded,
) -> big.Integer? {
  claim is_largest(result, listed, run, rows, needed)

  Counts { fewest, most } = try listed
  var largest = most
  if needed is :at_least(least) {
    spare = rows.lowest_volts.value.minus(least).whole_steps(run.worst_case.lowest_volts)
    too_few = big.Integer.from_int(run.count - 1).sub(spare)
    if too_few.compare(most) < 0 { largest = too_few }
  }

  if largest.compare(fewest) < 0 { none } else { largest }
}

spec fn fails_its_drop(wire: Box<WireSheet>?) -> Bool {
  wire is some(rows) and not rows.drop.meets_its_limit()
}

// If the clerk enters a listed count and checks the group again, a drop row fails exactly when the
// list said that one would.
pub proof fn a_listed_length_brings_no_unexpected_failure(
  group: Group,
  office: Office,
  sheet: GroupSheet,
  at: Size,
  run_at: Size,
  count: Count,
  changed: Group,
  again: GroupSheet,
) {
  require changed.is_recount_of(group, at, run_at, count)
  require sheet.is_for(group, office), again.is_for(changed, office)
  require lists(sheet.chains[at].counts[run_at], count)

  // Memory doesn't run out.
  require every current: Current {
    parallel_amps(group.chains, current) returns _
      and parallel_amps(changed.chains, current) returns _
  }

  claim warns_of(largest_failing(group, sheet)[at][run_at], count)
    == (fails_its_drop(again.chains[at].wire) or fails_its_drop(again.wire))

  volts = lowest_volts_with(sheet.chains[at], group.chains[at].runs[run_at], count)
  chains.a_count_changes_no_current(group, changed, at, run_at, count)
  prove volts == series_volts(changed.chains[at].runs, :lowest)
  prove volts >= 0
  prove fails_its_drop(again.chains[at].wire) == fails_at(sheet.chains[at].wire, volts) by {
    if sheet.chains[at].wire is some(before) and again.chains[at].wire is some(after) {
      wire_sheet.a_drop_passes_as_foreseen(before.value, after.value)
    }
  }

  lowest = chains.lowest_volts_among(changed.chains)
  prove parallel_amps(changed.chains, :bare).value() == parallel_amps(group.chains, :bare).value()
  prove parallel_amps(changed.chains, :equipment).value()
    == parallel_amps(group.chains, :equipment).value()
  prove fails_its_drop(again.wire) == fails_at(sheet.wire, lowest) by {
    if sheet.wire is some(before) and again.wire is some(after) {
      prove before.circuit.bare_amps.value() == parallel_amps(group.chains, :bare).value()
      prove after.circuit.bare_amps.value() == parallel_amps(changed.chains, :bare).value()
      wire_sheet.a_drop_passes_as_foreseen(before.value, after.value)
    }
  }

  prove every other, chain in changed.chains {
    if other != at {
      sheet.chains[other].lowest_volts.value.value() == series_volts(chain.runs, :lowest)
    }
  }

  the_lowest_chain_decides(sheet, at, volts, lowest)
}

proof fn the_lowest_chain_decides(sheet: GroupSheet, at: Size, volts: Int, lowest: Int) {
  require at < sheet.chains.size, lowest <= volts
  require every other, rows in sheet.chains {
    other == at or lowest <= rows.lowest_volts.value.value()
  }

  require lowest == volts
    or any other, rows in sheet.chains { other != at and lowest == rows.lowest_volts.value.value() }

  claim fails_a_drop(sheet, at, volts)
    == (fails_at(sheet.chains[at].wire, volts) or fails_at(sheet.wire, lowest))
}
