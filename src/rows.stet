// The rows of a group's table, in order.
import ./checks { Check, Flag, is_hiding, is_undersizing }
import ./exact { Exact }
import ./wire_sheet { Dependents, WireSheet, need_flag, need_hides_a_failure, need_only_undersizes }
import ./worksheet { ChainSheet, GroupSheet }

// A check, with the words that it's printed with, and what's wrong with its submitted figure.
pub data Row {
  label: Text,
  unit: Text,
  check: read Check,
  flag: Flag?,
  dependents: Dependents = Dependents {},
}

fn Row.new(take label: Text, take unit: Text, check: Check) -> Row {
  Row { label, unit, check, flag: check.flag() }
}

pub fn Row.amount(self, digits: Str) -> Text { "{digits} {@unit}" }

pub fn Row.rounded(self) -> Text { @amount(@check.printed_value().text()) }

pub fn rows_of(sheet: GroupSheet) -> List<Row> {
  claim every rows in row_blocks(sheet) {
    every row in rows { result.any(each => identical(each, row)) }
  }

  // They keep their order, and there are no others.
  claim identical(result, row_blocks(sheet).flat_map(rows => rows))

  row_blocks(sheet).flat_map(rows => rows)
}

// Each chain's rows, in order, and then the group's own.
pub fn row_blocks(sheet: GroupSheet) -> List<List<Row>> {
  claim result.size == sheet.chains.size + 1
  claim every at, chain in sheet.chains { are_chains_rows(result[at], at, chain) }
  claim are_groups_own_rows(result[sheet.chains.size], sheet)

  var blocks = List<List<Row>>()
  for at, chain in sheet.chains { blocks.push(chain_rows(at, chain)) }
  blocks.push(own_rows(sheet))
  blocks
}

fn chain_rows(at: Size, chain: ChainSheet) -> List<Row> {
  claim are_chains_rows(result, at, chain)
  claim result[2].is_judged_by(need_flag(chain.fuse, chain.wire), Dependents { wire: chain.wire })

  name = "Chain {at + 1}"
  var rows: List<Row> = [
    Row("{name} highest voltage", "V", chain.highest_volts),
    Row("{name} lowest voltage", "V", chain.lowest_volts),
    Row {
      ..Row("{name} fuse", "A", chain.fuse),
      flag: need_flag(chain.fuse, chain.wire),
      dependents: Dependents { wire: chain.wire },
    },
  ]
  if chain.wire is some(wire) { rows.append(wire_rows(name, wire, chain.submitted_needs())) }
  rows
}

fn own_rows(sheet: GroupSheet) -> List<Row> {
  claim are_groups_own_rows(result, sheet)
  claim result[0].is_judged_by(sheet.current_flag(), sheet.current_dependents())
  claim result[1].is_judged_by(need_flag(sheet.breaker, sheet.wire), Dependents {
    wire: sheet.wire,
  })

  var rows: List<Row> = [
    Row {
      ..Row("Group current", "A", sheet.current),
      flag: sheet.current_flag(),
      dependents: sheet.current_dependents(),
    },
    Row {
      ..Row("Group breaker", "A", sheet.breaker),
      flag: need_flag(sheet.breaker, sheet.wire),
      dependents: Dependents { wire: sheet.wire },
    },
  ]
  if sheet.wire is some(wire) {
    rows.append(wire_rows("Group", wire, sheet.submitted_needs()))
  }

  rows
}

fn wire_rows(name: Str, wire: WireSheet, needs: [Exact]) -> List<Row> {
  from wire

  [
    Row { label: "{name} wire", unit: "A", check: wire.amps, flag: wire.amps_flag(needs) },
    Row("{name} drop", "V", wire.drop),
  ]
}

spec fn Row.shows(self, label: [u8], unit: [u8], check: Check) -> Bool {
  @label == label and @unit == unit and @check == check
}

// The row shows this check, and is flagged by that check alone.
spec fn Row.is_plain(self, label: [u8], unit: [u8], check: Check) -> Bool {
  @shows(label, unit, check)
    and @is_flagged(check.hides_its_failure(), check.undersizes_its_equipment())
}

// The row shows a fuse's or a breaker's need, and is flagged by its wire too.
spec fn Row.is_need(self, label: [u8], need: Check, wire: Box<WireSheet>?) -> Bool {
  @shows(label, "A", need)
    and @is_flagged(need_hides_a_failure(need, wire), need_only_undersizes(need, wire))
}

spec fn Row.is_flagged(self, hides: Bool, undersizes: Bool) -> Bool {
  is_hiding(@flag) == hides and is_undersizing(@flag) == undersizes
}

// It has this very flag, and its correction is tried on these rows.
spec fn Row.is_judged_by(self, flag: Flag?, dependents: Dependents) -> Bool {
  @flag == flag and identical(@dependents, dependents)
}

// From `start` on, there are just the wire's two rows, or none if there's no wire.
spec fn end_with_wire(
  rows: [Row],
  start: Size,
  name: Str,
  sheet: Box<WireSheet>?,
  needs: [Exact],
) -> Bool {
  wire = sheet else return rows.size == start
  rows.size == start + 2
    and rows[start].shows("{name} wire", "A", wire.amps)
    and rows[start].is_flagged(wire.amps_hide_a_failure(needs), false)
    and rows[start + 1].is_plain("{name} drop", "V", wire.drop)
}

// Every check has one row, under its own label.
spec fn are_chains_rows(rows: [Row], at: Size, chain: ChainSheet) -> Bool {
  end_with_wire(rows, 3, "Chain {at + 1}", chain.wire, chain.submitted_needs())
    and rows[0].is_plain("Chain {at + 1} highest voltage", "V", chain.highest_volts)
    and rows[1].is_plain("Chain {at + 1} lowest voltage", "V", chain.lowest_volts)
    and rows[2].is_need("Chain {at + 1} fuse", chain.fuse, chain.wire)
}

spec fn are_groups_own_rows(rows: [Row], sheet: GroupSheet) -> Bool {
  end_with_wire(rows, 2, "Group", sheet.wire, sheet.submitted_needs())
    and rows[0].shows("Group current", "A", sheet.current)
    and rows[0].is_flagged(sheet.current_hides_a_failure(), sheet.current_only_undersizes())
    and rows[1].is_need("Group breaker", sheet.breaker, sheet.wire)
}
