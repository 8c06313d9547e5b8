// The worksheet as text. Nothing here rounds or decides: it prints what the checks give it.
import printf
import unicode
import ./checks { Check, Flag, Tolerance, is_hiding, is_undersizing }
import ./corrections
import ./drop_lengths
import ./equipment { Equipment, Shortfall }
import ./exact { Exact, Number, product_of, spells, value_of }
import ./lengths { Counts }
import ./panel { WorstCase }
import ./wire_sheet { Dependents, WireSheet, need_flag, need_hides_a_failure, need_only_undersizes }
import ./chains { Chain, Group }
import ./worksheet { ChainSheet, Design, GroupSheet, Office, Worksheet, passes_only_on_paper }

// A check, with the words that it's printed with, and what's wrong with its submitted figure.
data Row {
  label: Text,
  unit: Text,
  check: read Check,
  flag: Flag?,
  dependents: Dependents = Dependents {},
}

fn Row.new(take label: Text, take unit: Text, check: Check) -> Row {
  Row { label, unit, check, flag: check.flag() }
}

pub fn render(design: Design, sheet: Worksheet) -> Text {
  proved require sheet.is_for(design)
  claim every at, group in design.groups {
    result.contains(group_section(group, sheet.groups[at], design.office.tolerance_percent))
  }

  claim result.ends_with(conclusion(sheet))

  tolerance = design.office.tolerance_percent
  var sections: List<Text> = [heading(design)]
  for model, worst_case in design.models { sections.push(panel_section(design, model, worst_case)) }
  for index, group in design.groups {
    invariant every at in 0..index {
      sections.has(group_section(design.groups[at], sheet.groups[at], tolerance))
    }

    sections.push(group_section(group, sheet.groups[index], tolerance))
  }

  sections.push(conclusion(sheet))
  proof joining_keeps_every_part(sections, "\n")
  sections.join("\n")
}

proof fn joining_keeps_every_part(parts: [Text], separator: Str) {
  claim every text in parts { parts.join(separator).contains(text) }

  if parts.size > 1 { joining_keeps_every_part(parts[..parts.size - 1], separator) }
}

fn heading(design: Design) -> Text {
  site = design.site
  title = if design.title.is_empty() { "" } else { ": {printable(design.title)}" }
  lines = """
    Solar worksheet{title}
    Results come from unrounded values. Rounded values and margins lean toward caution.
    Panels run from {plain(site.lowest_c)} °C to {plain(site.hottest_panel_c())} °C ({plain(site.highest_c)} °C air + {plain(site.panel_heating_c)} °C in the sun).

    """
  percent = design.office.tolerance_percent else return lines
  lines + "The office's tolerance for submitted figures is {plain(percent)}%.\n"
}

fn conclusion(sheet: Worksheet) -> Text {
  claim result.starts_with(if sheet.passes() { "Result: PASS" } else { "Result: FAIL" })

  flags = sheet.groups.flat_map(group => rows_of(group).filter_map(row => row.flag))
  "Result: {verdict(sheet.passes())}{warning_counts(flags)}\n"
}

fn warning_counts(flags: [Flag]) -> Text {
  hidden = flags.count(flag => is_hiding(flag))
  too_small = flags.count(flag => is_undersizing(flag))
  var counts = List<Text>()
  if hidden > 0 {
    counts.push("{hidden.with_noun("submitted figure hides", "submitted figures hide")} a failure")
  }

  if too_small > 0 {
    figures_lead = too_small.with_noun("submitted figure leads", "submitted figures lead")
    counts.push("{figures_lead} to too small a size")
  }

  if counts.is_empty() { "" } else { " ({counts.join("; ")})" }
}

fn panel_section(design: Design, model: Str, worst_case: WorstCase) -> Text {
  ratings = worst_case.panel
  factors = design.office.safety_factors
  hot = design.site.hottest_panel_c()
  highest = temperature_formula(ratings.voc_percent_per_c, design.site.lowest_c)
  lowest = temperature_formula(ratings.vmp_percent_per_c, hot)
  current = "{temperature_formula(ratings.isc_percent_per_c, hot)} × {plain(factors.current)}"
  amps = worst_case.amps.text()
  """
    Panel {printable(model)}
      Highest voltage  {plain(ratings.voc_volts)} V × {highest} = {worst_case.highest_volts.text()} V
      Lowest voltage   {plain(ratings.vmp_volts)} V × {lowest} = {worst_case.lowest_volts.text()} V
      Current          {plain(ratings.isc_amps)} A × {current} = {amps} A
      For equipment    {amps} A × {plain(factors.equipment)} = {worst_case.equipment_amps.text()} A
      Largest fuse     {plain(ratings.max_fuse_amps)} A

    """
}

fn temperature_formula(percent_per_c: Number, celsius: Number) -> Text {
  sign = if percent_per_c < 0 { "-" } else { "+" }
  "(1 {sign} {plain(percent_per_c).trim_prefix("-")}% × ({plain(celsius)} - 25))"
}

fn group_section(group: Group, sheet: GroupSheet, tolerance: Tolerance?) -> Text {
  proved require sheet.has_every_length(group)
  claim result.contains(table_of(rows_of(sheet)))
  claim every row in rows_of(sheet) {
    every line in row.findings(tolerance) { result.contains(line) }
  }

  rows = rows_of(sheet)
  findings = findings_of(rows, tolerance)
  "{describe_group(group, sheet)}\n{table_of(rows)}{findings}\n{passing_lengths(group, sheet)}"
}

// The lines under the table, after a blank one.
fn findings_of(rows: [Row], tolerance: Tolerance?) -> Text {
  claim every row in rows {
    every line in row.findings(tolerance) { result.contains(line) }
  }

  findings = rows.flat_map(row => row.findings(tolerance))
  if findings.is_empty() { "" } else { "\n" + indented(findings) }
}

fn describe_group(group: Group, sheet: GroupSheet) -> Text {
  proved require sheet.chains.size == group.chains.size

  var text = "Group {printable(group.name)}\n"
  for index, chain in group.chains {
    text.add("  Chain {index + 1}: {describe(chain)}\n")
    if sheet.chains[index].wire is some(wire) {
      text.add("  Chain {index + 1} wire: {describe_wire(wire)}\n")
    }
  }

  if sheet.wire is some(wire) { text.add("  Group wire: {describe_wire(wire)}\n") }
  text
}

fn describe(chain: Chain) -> Text {
  panels = chain.runs.map(run => "{run.count} × {printable(run.model)}").join(" + ")
  if chain.copies == 1 { panels } else { "{panels} ({chain.copies} such chains in parallel)" }
}

fn describe_wire(sheet: WireSheet) -> Text {
  wire = sheet.circuit.wire
  (route, size) = (wire.route, sheet.in_use.size)
  none_suits = wire.submitted_size is none and not sheet.passes()
  "{if none_suits { "none suits, and the largest is " } else { "" }}{printable(sheet.in_use.name)}, "
    + "{plain(size.amps)} A × {plain(route.heat_factor)} × {plain(route.bundle_factor)}, "
    + "{plain(route.length_m)} m at {plain(size.ohms_per_km)} ohms/km"
}

spec fn Row.shows(self, label: [u8], unit: [u8], check: Check) -> Bool {
  @label == label and @unit == unit and @check == check
}

// The row shows this check, and is flagged by that check alone.
spec fn Row.is_plain(self, label: [u8], unit: [u8], check: Check) -> Bool {
  @shows(label, unit, check)
    and @is_flagged(check.hides_its_failure(), check.undersizes_its_equipment())
}

// The row shows a fuse's or a breaker's need, and is flagged by its wire too.
spec fn Row.is_need(self, label: [u8], need: Check, wire: Box<WireSheet>?) -> Bool {
  @shows(label, "A", need)
    and @is_flagged(need_hides_a_failure(need, wire), need_only_undersizes(need, wire))
}

spec fn Row.is_flagged(self, hides: Bool, undersizes: Bool) -> Bool {
  is_hiding(@flag) == hides and is_undersizing(@flag) == undersizes
}

// It has this very flag, and its correction is tried on these rows.
spec fn Row.is_judged_by(self, flag: Flag?, dependents: Dependents) -> Bool {
  @flag == flag and identical(@dependents, dependents)
}

// From `start` on, there are just the wire's two rows, or none if there's no wire.
spec fn end_with_wire(
  rows: [Row],
  start: Size,
  name: Str,
  sheet: Box<WireSheet>?,
  needs: [Exact],
) -> Bool {
  wire = sheet else return rows.size == start
  rows.size == start + 2
    and rows[start].shows("{name} wire", "A", wire.amps)
    and rows[start].is_flagged(wire.amps_hide_a_failure(needs), false)
    and rows[start + 1].is_plain("{name} drop", "V", wire.drop)
}

// Every check has one row, under its own label.
spec fn are_chains_rows(rows: [Row], at: Size, chain: ChainSheet) -> Bool {
  end_with_wire(rows, 3, "Chain {at + 1}", chain.wire, chain.submitted_needs())
    and rows[0].is_plain("Chain {at + 1} highest voltage", "V", chain.highest_volts)
    and rows[1].is_plain("Chain {at + 1} lowest voltage", "V", chain.lowest_volts)
    and rows[2].is_need("Chain {at + 1} fuse", chain.fuse, chain.wire)
}

spec fn are_groups_own_rows(rows: [Row], sheet: GroupSheet) -> Bool {
  end_with_wire(rows, 2, "Group", sheet.wire, sheet.submitted_needs())
    and rows[0].shows("Group current", "A", sheet.current)
    and rows[0].is_flagged(sheet.current_hides_a_failure(), sheet.current_only_undersizes())
    and rows[1].is_need("Group breaker", sheet.breaker, sheet.wire)
}

fn wire_rows(name: Str, wire: WireSheet, needs: [Exact]) -> List<Row> {
  from wire

  [
    Row { label: "{name} wire", unit: "A", check: wire.amps, flag: wire.amps_flag(needs) },
    Row("{name} drop", "V", wire.drop),
  ]
}

fn chain_rows(at: Size, chain: ChainSheet) -> List<Row> {
  claim are_chains_rows(result, at, chain)
  claim result[2].is_judged_by(need_flag(chain.fuse, chain.wire), Dependents { wire: chain.wire })

  name = "Chain {at + 1}"
  var rows: List<Row> = [
    Row("{name} highest voltage", "V", chain.highest_volts),
    Row("{name} lowest voltage", "V", chain.lowest_volts),
    Row {
      ..Row("{name} fuse", "A", chain.fuse),
      flag: need_flag(chain.fuse, chain.wire),
      dependents: Dependents { wire: chain.wire },
    },
  ]
  if chain.wire is some(wire) { rows.append(wire_rows(name, wire, chain.submitted_needs())) }
  rows
}

fn own_rows(sheet: GroupSheet) -> List<Row> {
  claim are_groups_own_rows(result, sheet)
  claim result[0].is_judged_by(sheet.current_flag(), sheet.current_dependents())
  claim result[1].is_judged_by(need_flag(sheet.breaker, sheet.wire), Dependents {
    wire: sheet.wire,
  })

  var rows: List<Row> = [
    Row {
      ..Row("Group current", "A", sheet.current),
      flag: sheet.current_flag(),
      dependents: sheet.current_dependents(),
    },
    Row {
      ..Row("Group breaker", "A", sheet.breaker),
      flag: need_flag(sheet.breaker, sheet.wire),
      dependents: Dependents { wire: sheet.wire },
    },
  ]
  if sheet.wire is some(wire) {
    rows.append(wire_rows("Group", wire, sheet.submitted_needs()))
  }

  rows
}

// Each chain's rows, in order, and then the group's own.
fn row_blocks(sheet: GroupSheet) -> List<List<Row>> {
  claim result.size == sheet.chains.size + 1
  claim every at, chain in sheet.chains { are_chains_rows(result[at], at, chain) }
  claim are_groups_own_rows(result[sheet.chains.size], sheet)

  var blocks = List<List<Row>>()
  for at, chain in sheet.chains { blocks.push(chain_rows(at, chain)) }
  blocks.push(own_rows(sheet))
  blocks
}

fn rows_of(sheet: GroupSheet) -> List<Row> {
  claim every rows in row_blocks(sheet) {
    every row in rows { result.any(each => identical(each, row)) }
  }

  // They keep their order, and there are no others.
  claim identical(result, row_blocks(sheet).flat_map(rows => rows))

  row_blocks(sheet).flat_map(rows => rows)
}

fn table_of(rows: [Row]) -> Text {
  var cells: List<List<Text>> = [
    ["Check", "Unrounded", "Rounded", "Limit", "Margin", "Result", "Submitted"],
  ]
  for row in rows { cells.push(row.cells()) }
  indented(
    unicode.format_table(cells, [:left, :right, :right, :right, :right, :left, :right])
      .lines()
      .map(line => "{line}")
  )
}

// The cell is this value in decimal, and then the row's unit.
spec fn Row.writes(self, cell: [u8], value: Int) -> Bool {
  end = cell.size - @unit.size - 1
  end >= 0 and spells(cell[..end], value) and cell[end..] == " {@unit}"
}

fn Row.cells(self) -> List<Text> {
  claim result.size == 7 and result[0] == @label
  claim spells(result[1], @check.value.value())
  claim @writes(result[2], @check.printed_value().value())
  claim if @check.printed_margin() is some(margin) {
    @writes(result[4], margin.value())
  } else {
    result[4] == "-"
  }

  claim result[5] == if @check.passes() { "PASS" } else { "FAIL" }

  [
    @label,
    @check.value.text(),
    @rounded(),
    @limit(),
    if @check.printed_margin() is some(margin) { @amount(margin.text()) } else { "-" },
    verdict(@check.passes()),
    if @check.submitted is some(figure) { @amount(plain(figure)) } else { "-" },
  ]
}

fn Row.limit(self) -> Text {
  bound = @check.limit.bound(@check.value) else return "no size"
  kind = match @check.limit {
    :at_most(_) => "max"
    :at_least(_) => "min"
    :carried_by(_) => "size"
  }

  "{kind} {@amount(in_full(bound))}"
}

fn Row.findings(self, tolerance: Tolerance?) -> List<Text> {
  claim result.any(line => line.starts_with("FAIL: {@label}: ")) == not @check.passes()
  claim result.any(line => line.starts_with("HIDES A FAILURE: {@label}: "))
    == (@check.submitted is not none and is_hiding(@flag))
  claim result.any(line => line.starts_with("NEEDS A LARGER SIZE: {@label}: "))
    == (@check.submitted is not none and is_undersizing(@flag))
  claim result.any(line => line.starts_with("Note: {@label}: "))
    == (@check.submitted is not none
      and (@flag is some(:false_alarm | :fails_breaker | :fails_wire)
        or (@flag == :too_favorable and not @check.is_close_enough(tolerance))))

  // Apart from the FAIL line, there's one at most.
  claim result.size <= if @check.passes() { 1 } else { 2 }

  var findings = List<Text>()
  if not @check.passes() { findings.push("FAIL: {@label}: {@failure()}.") }
  if @check.submitted is some(figure)
      and @flag is some(flag)
      and not @check.is_excused(flag, tolerance) {
    findings.push(@flag_line(flag, figure))
  }

  findings
}

spec fn Row.warns(self, office: Office) -> Bool {
  @findings(office.tolerance_percent).any(line => line.starts_with("HIDES A FAILURE: {@label}: "))
}

// A group that passes only on the installer's figures never goes without a warning.
pub proof fn passing_only_on_paper_is_flagged(group: Group, office: Office, sheet: GroupSheet) {
  require sheet.is_for(group, office), passes_only_on_paper(group, office)

  // Memory doesn't run out.
  require every row in rows_of(sheet) { row.findings(office.tolerance_percent) returns _ }

  claim rows_of(sheet).any(row => row.warns(office))

  worksheet.some_figure_hides_the_failure(group, office, sheet)
  at = sheet.chains.find_where(chain => chain.hides_a_failure()) else sheet.chains.size
  prove row_blocks(sheet)[at].any(row => is_hiding(row.flag) and row.check.submitted is not none)
}

spec fn Row.warns_of_its_size(self, office: Office) -> Bool {
  @warns(office)
    or @findings(office.tolerance_percent)
      .any(line => line.starts_with("NEEDS A LARGER SIZE: {@label}: "))
}

// An installer who goes by their own figure never fits too small a fuse without a warning.
pub proof fn too_small_a_fuse_is_flagged(
  group: Group,
  office: Office,
  sheet: GroupSheet,
  at: Size,
  size: Number,
) {
  require sheet.is_for(group, office), at < group.chains.size
  require worksheet.could_fit_too_small_a_fuse(group.chains[at], office, size)
  require group.chains[at].submitted.fuse_needed_amps is some(figure) and figure <= size

  // Memory doesn't run out.
  require every row in rows_of(sheet) { row.findings(office.tolerance_percent) returns _ }

  claim row_blocks(sheet)[at][2].warns_of_its_size(office)

  worksheet.a_figure_for_too_small_a_fuse_misleads(group, office, sheet, at, size)
  a_misleading_row_warns(office, sheet, at, 2)
}

// Nor too small a breaker, whether they go by their figure for its need or for the current.
pub proof fn too_small_a_breaker_is_flagged(
  group: Group,
  office: Office,
  sheet: GroupSheet,
  size: Number,
) {
  require sheet.is_for(group, office), worksheet.could_fit_too_small_a_breaker(group, office, size)

  // Memory doesn't run out.
  require every row in rows_of(sheet) { row.findings(office.tolerance_percent) returns _ }

  spec rows = row_blocks(sheet)[sheet.chains.size]
  claim if group.submitted.breaker_needed_amps is some(figure) and figure <= size {
    rows[1].warns_of_its_size(office)
  }

  claim if group.submitted.amps is some(figure)
      and product_of(figure, office.safety_factors.equipment) <= value_of(size) {
    rows[0].warns_of_its_size(office)
  }

  if group.submitted.amps is some(figure) {
    worksheet.a_figure_for_too_small_a_breaker_misleads(
      group,
      office,
      sheet,
      size,
      product_of(figure, sheet.equipment_factor),
    )
  }

  if group.submitted.breaker_needed_amps is some(figure) {
    worksheet.a_figure_for_too_small_a_breaker_misleads(
      group,
      office,
      sheet,
      size,
      value_of(figure),
    )
  }

  a_misleading_row_warns(office, sheet, sheet.chains.size, 0)
  a_misleading_row_warns(office, sheet, sheet.chains.size, 1)
}

proof fn a_misleading_row_warns(office: Office, sheet: GroupSheet, block: Size, at: Size) {
  require block < row_blocks(sheet).size, at < row_blocks(sheet)[block].size
  require every row in rows_of(sheet) { row.findings(office.tolerance_percent) returns _ }

  spec row = row_blocks(sheet)[block][at]
  claim if row.check.submitted is not none and (is_hiding(row.flag) or is_undersizing(row.flag)) {
    row.warns_of_its_size(office)
  }
}

// No flag changes a cell of its row, such as the chosen size or the result.
pub proof fn a_flag_never_changes_its_row(row: Row, flag: Flag?) {
  claim Row { ..row, flag }.cells() == row.cells()
}

// A figure that's outside the tolerance gets the same line as with none. So does one that does more
// than look safer, however close it is.
pub proof fn a_tolerance_only_drops_a_close_figures_note(row: Row, tolerance: Tolerance) {
  require not row.check.is_close_enough(tolerance) or row.flag != :too_favorable

  claim row.findings(tolerance) == row.findings(none)
}

fn Row.flag_line(self, flag: Flag, figure: Number) -> Text {
  claim not result.starts_with("FAIL: {@label}: ")
  claim result.starts_with("HIDES A FAILURE: {@label}: ") == is_hiding(flag)
  claim result.starts_with("NEEDS A LARGER SIZE: {@label}: ") == is_undersizing(flag)
  claim result.starts_with("Note: {@label}: ")
    == (flag is :false_alarm | :too_favorable | :fails_breaker | :fails_wire)

  (tag, problem) = match flag {
    :hides_failure => ("HIDES A FAILURE", "would pass, but the true value fails")
    :hides_breaker_failure =>
      ("HIDES A FAILURE", "would pass the breaker check, but the true value fails it")
    :hides_wire_failure =>
      ("HIDES A FAILURE", "would pass the wire check, but the true value fails it")
    :needs_larger_size(shortfall) => ("NEEDS A LARGER SIZE", @explain(shortfall))
    :false_alarm => ("Note", "would fail, but the true value passes")
    :too_favorable => ("Note", "looks safer than the true value")
    :fails_breaker => ("Note", "would fail the breaker check, but the true value passes it")
    :fails_wire => ("Note", "would fail the wire check, but the true value passes it")
  }

  submitted = "the submitted {@amount(plain(figure))}"
  corrected = @amount(corrections.correction(@check, @dependents).text())
  "{tag}: {@label}: {submitted} {problem}. It should read {corrected}."
}

fn Row.explain(self, shortfall: Shortfall) -> Text {
  "leads to {shortfall.kind.name} size {@amount(plain(shortfall.leads_to))}, "
    + "but the true value needs {@amount(plain(shortfall.needs))}"
}

fn Row.failure(self) -> Text {
  match @check.limit {
    :at_most(highest) => "{@rounded()} is over the limit of {@amount(in_full(highest))}"
    :at_least(lowest) => "{@rounded()} is under the minimum of {@amount(in_full(lowest))}"
    :carried_by(equipment) => @equipment_failure(equipment)
  }
}

fn Row.equipment_failure(self, equipment: Equipment) -> Text {
  advice = if equipment.smallest_suitable(@check.value) is some(size) {
    "the smallest suitable size is {@amount(plain(size))}"
  } else if equipment.largest_allowed is some(largest) {
    "no supplied size carries {@rounded()} within the panels' largest fuse of {@amount(plain(largest))}"
  } else {
    "no supplied size carries {@rounded()}"
  }

  submitted = equipment.submitted_size else return advice
  problem = match equipment.objection_to(submitted) {
    some(:not_standard) => "isn't a supplied size"
    some(:too_large) => "is larger than the panels allow"
    none => "is too small"
  }

  "the submitted {@amount(plain(submitted))} {problem}, and {advice}"
}

fn passing_lengths(group: Group, sheet: GroupSheet) -> Text {
  proved require sheet.has_every_length(group)

  failing = drop_lengths.largest_failing(group, sheet)
  var lines: List<Text> = ["Chain lengths that pass the voltage limits"]
  for index, chain in group.chains {
    others = if chain.runs.size > 1 { " (with its other panels unchanged)" } else { "" }
    for at, run in chain.runs {
      counts = count_range(sheet.chains[index].counts[at])
      warning = failing[index][at].map(count => " (a drop would fail at {count} or fewer)") else ""
      lines.push("  Chain {index + 1}, {printable(run.model)}{others}: {counts}{warning}")
    }
  }

  if not sheet.currents_pass() {
    lines.push("  Length doesn't change current, so the current or equipment failure would remain.")
  }

  indented(lines)
}

fn count_range(counts: Counts?) -> Text {
  Counts { fewest, most } = counts else return "none"
  if fewest == most { "only {most}" } else { "{fewest} to {most}" }
}

fn Row.rounded(self) -> Text { @amount(@check.printed_value().text()) }

fn indented(lines: [Text]) -> Text {
  claim every line in lines { result.contains(line) }

  lines.map(line => "  {line}\n").join("")
}

fn Row.amount(self, digits: Str) -> Text { "{digits} {@unit}" }

fn verdict(passes: Bool) -> Text {
  if passes { "PASS" } else { "FAIL" }
}

fn plain(number: Number) -> Text { number.text().without_trailing_zeros() }

fn in_full(limit: Exact) -> Text { limit.text().without_trailing_zeros() }

// A name with a line break in it could otherwise forge a line of the worksheet.
fn printable(name: Str) -> Text { printf.replace_control_chars(name) }
