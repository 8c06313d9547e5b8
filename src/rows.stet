// The rows of a group's table, in order.
import ./checks { Check }
import ./exact { Exact }
import ./flags { Figure, Flag, is_hiding, is_undersizing }
import ./wire_sheet { WireSheet }
import ./worksheet { ChainSheet, GroupSheet }

// A check's figure, with the words that it's printed with, and what's wrong with it.
pub data Row { label: Text, unit: Text, figure: Figure, flag: Flag? }

fn Row.new(take label: Text, take unit: Text, take figure: Figure) -> Row {
  flag = figure.flag()
  Row { label, unit, figure, flag }
}

pub fn Row.check(self) -> read Check { @figure.check }

pub fn Row.amount(self, digits: Str) -> Text { "{digits} {@unit}" }

pub fn Row.rounded(self) -> Text { @amount(@check().printed_value().text()) }

pub fn rows_of(sheet: GroupSheet) -> List<Row> {
  claim every rows in row_blocks(sheet) {
    every row in rows { result.any(each => identical(each, row)) }
  }

  // They keep their order, and there are no others.
  claim identical(result, row_blocks(sheet).flat_map(rows => rows))

  row_blocks(sheet).flat_map(rows => rows)
}

// Each chain's rows, in order, and then the group's own.
pub fn row_blocks(sheet: GroupSheet) -> List<List<Row>> {
  claim result.size == sheet.chains.size + 1
  claim every at, chain in sheet.chains { are_chains_rows(result[at], at, chain) }
  claim are_groups_own_rows(result[sheet.chains.size], sheet)

  var blocks = List<List<Row>>()
  for at, chain in sheet.chains { blocks.push(chain_rows(at, chain)) }
  blocks.push(own_rows(sheet))
  blocks
}

fn chain_rows(at: Size, chain: ChainSheet) -> List<Row> {
  claim are_chains_rows(result, at, chain)
  claim every row in result { row.flag == row.figure.flag() }

  name = "Chain {at + 1}"
  var rows: List<Row> = [
    Row("{name} highest voltage", "V", Figure.of_volts(chain.highest_volts)),
    Row("{name} lowest voltage", "V", Figure.of_volts(chain.lowest_volts)),
    Row("{name} fuse", "A", Figure.of_need(chain.fuse, chain.wire)),
  ]
  if chain.wire is some(wire) { rows.append(wire_rows(name, wire, chain.submitted_needs())) }
  rows
}

fn own_rows(sheet: GroupSheet) -> List<Row> {
  claim are_groups_own_rows(result, sheet)
  claim every row in result { row.flag == row.figure.flag() }

  var rows: List<Row> = [
    Row("Group current", "A", Figure.of_current(sheet)),
    Row("Group breaker", "A", Figure.of_need(sheet.breaker, sheet.wire)),
  ]
  if sheet.wire is some(wire) {
    rows.append(wire_rows("Group", wire, sheet.submitted_needs()))
  }

  rows
}

fn wire_rows(name: Str, wire: WireSheet, take needs: List<Exact>) -> List<Row> {
  from wire

  [
    Row("{name} wire", "A", Figure.of_wire_amps(wire, needs)),
    Row("{name} drop", "V", Figure.of_volts(wire.drop)),
  ]
}

// The row has this figure, and is flagged as that figure should be.
spec fn Row.shows(self, label: [u8], unit: [u8], figure: Figure) -> Bool {
  @label == label
    and @unit == unit
    and identical(@figure, figure)
    and is_hiding(@flag) == figure.hides_a_failure()
    and is_undersizing(@flag) == figure.only_undersizes()
    and (is_hiding(@flag) or is_undersizing(@flag) or @flag == figure.note())
}

// From `start` on, there are just the wire's two rows, or none if there's no wire.
spec fn end_with_wire(
  rows: [Row],
  start: Size,
  name: Str,
  sheet: Box<WireSheet>?,
  needs: List<Exact>,
) -> Bool {
  wire = sheet else return rows.size == start
  rows.size == start + 2
    and rows[start].shows("{name} wire", "A", Figure.of_wire_amps(wire, needs))
    and rows[start + 1].shows("{name} drop", "V", Figure.of_volts(wire.drop))
}

// Every check has one row, under its own label.
spec fn are_chains_rows(rows: [Row], at: Size, chain: ChainSheet) -> Bool {
  end_with_wire(rows, 3, "Chain {at + 1}", chain.wire, chain.submitted_needs())
    and rows[0].shows("Chain {at + 1} highest voltage", "V", Figure.of_volts(chain.highest_volts))
    and rows[1].shows("Chain {at + 1} lowest voltage", "V", Figure.of_volts(chain.lowest_volts))
    and rows[2].shows("Chain {at + 1} fuse", "A", Figure.of_need(chain.fuse, chain.wire))
}

spec fn are_groups_own_rows(rows: [Row], sheet: GroupSheet) -> Bool {
  end_with_wire(rows, 2, "Group", sheet.wire, sheet.submitted_needs())
    and rows[0].shows("Group current", "A", Figure.of_current(sheet))
    and rows[1].shows("Group breaker", "A", Figure.of_need(sheet.breaker, sheet.wire))
}
