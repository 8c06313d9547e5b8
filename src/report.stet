// Lays out the worksheet's page. rows.stet lists each table's rows, and findings.stet words the
// lines under it.
import printf
import unicode
import ./chains { Chain, Group }
import ./drop_lengths
import ./exact { Number, in_full, plain, spells }
import ./findings { findings_for }
import ./flags { Flag, is_hiding, is_undersizing }
import ./lengths { Counts }
import ./panel { WorstCase }
import ./rows { Row, rows_of }
import ./wire_sheet { WireSheet }
import ./worksheet { Design, GroupSheet, Tolerance, Worksheet }

pub fn render(design: Design, sheet: Worksheet) -> Text {
  proved require sheet.is_for(design)
  claim every at, group in design.groups {
    result.contains(group_section(group, sheet.groups[at], design.office.tolerance_percent))
  }

  claim result.ends_with(conclusion(sheet))

  tolerance = design.office.tolerance_percent
  var sections: List<Text> = [heading(design)]
  for model, worst_case in design.models { sections.push(panel_section(design, model, worst_case)) }
  for index, group in design.groups {
    invariant every at in 0..index {
      sections.has(group_section(design.groups[at], sheet.groups[at], tolerance))
    }

    sections.push(group_section(group, sheet.groups[index], tolerance))
  }

  sections.push(conclusion(sheet))
  proof joining_keeps_every_part(sections, "\n")
  sections.join("\n")
}

proof fn joining_keeps_every_part(parts: [Text], separator: Str) {
  claim every text in parts { parts.join(separator).contains(text) }

  if parts.size > 1 { joining_keeps_every_part(parts[..parts.size - 1], separator) }
}

fn heading(design: Design) -> Text {
  site = design.site
  title = if design.title.is_empty() { "" } else { ": {printable(design.title)}" }
  lines = """
    Solar worksheet{title}
    Results come from unrounded values. Rounded values and margins lean toward caution.
    Panels run from {plain(site.lowest_c)} °C to {plain(site.hottest_panel_c())} °C ({plain(site.highest_c)} °C air + {plain(site.panel_heating_c)} °C in the sun).

    """
  percent = design.office.tolerance_percent else return lines
  lines + "The office's tolerance for submitted figures is {plain(percent)}%.\n"
}

fn conclusion(sheet: Worksheet) -> Text {
  claim result.starts_with(if sheet.passes() { "Result: PASS" } else { "Result: FAIL" })

  flags = sheet.groups.flat_map(group => rows_of(group).filter_map(row => row.flag))
  "Result: {verdict(sheet.passes())}{warning_counts(flags)}\n"
}

fn warning_counts(flags: [Flag]) -> Text {
  hidden = flags.count(flag => is_hiding(flag))
  too_small = flags.count(flag => is_undersizing(flag))
  var counts = List<Text>()
  if hidden > 0 {
    counts.push("{hidden.with_noun("submitted figure hides", "submitted figures hide")} a failure")
  }

  if too_small > 0 {
    figures_lead = too_small.with_noun("submitted figure leads", "submitted figures lead")
    counts.push("{figures_lead} to too small a size")
  }

  if counts.is_empty() { "" } else { " ({counts.join("; ")})" }
}

fn panel_section(design: Design, model: Str, worst_case: WorstCase) -> Text {
  ratings = worst_case.panel
  factors = design.office.safety_factors
  hot = design.site.hottest_panel_c()
  highest = temperature_formula(ratings.voc_percent_per_c, design.site.lowest_c)
  lowest = temperature_formula(ratings.vmp_percent_per_c, hot)
  current = "{temperature_formula(ratings.isc_percent_per_c, hot)} × {plain(factors.current)}"
  amps = worst_case.amps.text()
  """
    Panel {printable(model)}
      Highest voltage  {plain(ratings.voc_volts)} V × {highest} = {worst_case.highest_volts.text()} V
      Lowest voltage   {plain(ratings.vmp_volts)} V × {lowest} = {worst_case.lowest_volts.text()} V
      Current          {plain(ratings.isc_amps)} A × {current} = {amps} A
      For equipment    {amps} A × {plain(factors.equipment)} = {worst_case.equipment_amps.text()} A
      Largest fuse     {plain(ratings.max_fuse_amps)} A

    """
}

fn temperature_formula(percent_per_c: Number, celsius: Number) -> Text {
  sign = if percent_per_c < 0 { "-" } else { "+" }
  "(1 {sign} {plain(percent_per_c).trim_prefix("-")}% × ({plain(celsius)} - 25))"
}

fn group_section(group: Group, sheet: GroupSheet, tolerance: Tolerance?) -> Text {
  proved require sheet.has_every_length(group)
  claim result.contains(table_of(rows_of(sheet)))
  claim every row in rows_of(sheet) {
    every line in findings_for(row, tolerance) { result.contains(line) }
  }

  rows = rows_of(sheet)
  findings = findings_section(rows, tolerance)
  "{describe_group(group, sheet)}\n{table_of(rows)}{findings}\n{passing_lengths(group, sheet)}"
}

// The lines under the table, after a blank one.
fn findings_section(rows: [Row], tolerance: Tolerance?) -> Text {
  claim every row in rows {
    every line in findings_for(row, tolerance) { result.contains(line) }
  }

  findings = rows.flat_map(row => findings_for(row, tolerance))
  if findings.is_empty() { "" } else { "\n" + indented(findings) }
}

fn describe_group(group: Group, sheet: GroupSheet) -> Text {
  proved require sheet.chains.size == group.chains.size

  var text = "Group {printable(group.name)}\n"
  for index, chain in group.chains {
    text.add("  Chain {index + 1}: {describe(chain)}\n")
    if sheet.chains[index].wire is some(wire) {
      text.add("  Chain {index + 1} wire: {describe_wire(wire)}\n")
    }
  }

  if sheet.wire is some(wire) { text.add("  Group wire: {describe_wire(wire)}\n") }
  text
}

fn describe(chain: Chain) -> Text {
  panels = chain.runs.map(run => "{run.count} × {printable(run.model)}").join(" + ")
  if chain.copies == 1 { panels } else { "{panels} ({chain.copies} such chains in parallel)" }
}

fn describe_wire(sheet: WireSheet) -> Text {
  wire = sheet.circuit.wire
  (route, size) = (wire.route, sheet.in_use.size)
  none_suits = wire.submitted_size is none and not sheet.passes()
  "{if none_suits { "none suits, and the largest is " } else { "" }}{printable(sheet.in_use.name)}, "
    + "{plain(size.amps)} A × {plain(route.heat_factor)} × {plain(route.bundle_factor)}, "
    + "{plain(route.length_m)} m at {plain(size.ohms_per_km)} ohms/km"
}

fn table_of(rows: [Row]) -> Text {
  var cells: List<List<Text>> = [
    ["Check", "Unrounded", "Rounded", "Limit", "Margin", "Result", "Submitted"],
  ]
  for row in rows { cells.push(cells_of(row)) }
  indented(
    unicode.format_table(cells, [:left, :right, :right, :right, :right, :left, :right])
      .lines()
      .map(line => "{line}")
  )
}

// The cell is this value in decimal, and then the row's unit.
spec fn is_amount(row: Row, cell: [u8], value: Int) -> Bool {
  end = cell.size - row.unit.size - 1
  end >= 0 and spells(cell[..end], value) and cell[end..] == " {row.unit}"
}

fn cells_of(row: Row) -> List<Text> {
  claim result.size == 7 and result[0] == row.label
  claim spells(result[1], row.check().value.value())
  claim is_amount(row, result[2], row.check().printed_value().value())
  claim if row.check().printed_margin() is some(margin) {
    is_amount(row, result[4], margin.value())
  } else {
    result[4] == "-"
  }

  claim result[5] == if row.check().passes() { "PASS" } else { "FAIL" }

  [
    row.label,
    row.check().value.text(),
    row.rounded(),
    limit_cell(row),
    if row.check().printed_margin() is some(margin) { row.amount(margin.text()) } else { "-" },
    verdict(row.check().passes()),
    if row.check().submitted is some(figure) { row.amount(plain(figure)) } else { "-" },
  ]
}

// No flag changes a cell of its row, such as the chosen size or the result.
pub proof fn a_flag_never_changes_its_row(row: Row, flag: Flag?) {
  claim cells_of(Row { ..row, flag }) == cells_of(row)
}

fn limit_cell(row: Row) -> Text {
  bound = row.check().limit.bound(row.check().value) else return "no size"
  kind = match row.check().limit {
    :at_most(_) => "max"
    :at_least(_) => "min"
    :carried_by(_) => "size"
  }

  "{kind} {row.amount(in_full(bound))}"
}

fn passing_lengths(group: Group, sheet: GroupSheet) -> Text {
  proved require sheet.has_every_length(group)

  failing = drop_lengths.largest_failing(group, sheet)
  var lines: List<Text> = ["Chain lengths that pass the voltage limits"]
  for index, chain in group.chains {
    others = if chain.runs.size > 1 { " (with its other panels unchanged)" } else { "" }
    for at, run in chain.runs {
      counts = count_range(sheet.chains[index].counts[at])
      warning = failing[index][at].map(count => " (a drop would fail at {count} or fewer)") else ""
      lines.push("  Chain {index + 1}, {printable(run.model)}{others}: {counts}{warning}")
    }
  }

  if not sheet.currents_pass() {
    lines.push("  Length doesn't change current, so the current or equipment failure would remain.")
  }

  indented(lines)
}

fn count_range(counts: Counts?) -> Text {
  Counts { fewest, most } = counts else return "none"
  if fewest == most { "only {most}" } else { "{fewest} to {most}" }
}

fn indented(lines: [Text]) -> Text {
  claim every line in lines { result.contains(line) }

  lines.map(line => "  {line}\n").join("")
}

fn verdict(passes: Bool) -> Text {
  if passes { "PASS" } else { "FAIL" }
}

// A name with a line break in it could otherwise forge a line of the worksheet.
fn printable(name: Str) -> Text { printf.replace_control_chars(name) }
