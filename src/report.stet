// The worksheet as text. Nothing here rounds or decides: it prints what the checks give it.
import printf
import unicode
import ./checks { Check }
import ./exact { Number }
import ./panel { Figures }
import ./wiring { Chain, Group }
import ./worksheet { Design, GroupSheet, Worksheet }

// A check, with the words that it's printed with.
data Row { label: Text, unit: Text, check: read Check }

pub fn render(design: Design, sheet: Worksheet) -> Text {
  var sections: List<Text> = [heading(design)]
  for model, figures in design.models { sections.push(panel_section(design, model, figures)) }
  for index, group in design.groups { sections.push(group_section(group, sheet.groups[index])) }
  sections.push("Result: {verdict(sheet.passes())}\n")
  sections.join("\n")
}

fn heading(design: Design) -> Text {
  site = design.site
  title = if design.title.is_empty() { "" } else { ": {printable(design.title)}" }
  """
    Solar worksheet{title}
    Results come from unrounded values. Rounded values and margins lean toward caution.
    Panels run from {plain(site.lowest_c)} °C to {plain(site.hottest_panel_c())} °C ({plain(site.highest_c)} °C air + {plain(site.panel_heating_c)} °C in the sun).

    """
}

fn panel_section(design: Design, model: Str, figures: Figures) -> Text {
  ratings = figures.panel
  factors = design.office.safety_factors
  hot = design.site.hottest_panel_c()
  highest = correction(ratings.voc_percent_per_c, design.site.lowest_c)
  lowest = correction(ratings.vmp_percent_per_c, hot)
  current = "{correction(ratings.isc_percent_per_c, hot)} × {plain(factors.current)}"
  amps = figures.amps.text()
  """
    Panel {printable(model)}
      Highest voltage  {plain(ratings.voc_volts)} V × {highest} = {figures.highest_volts.text()} V
      Lowest voltage   {plain(ratings.vmp_volts)} V × {lowest} = {figures.lowest_volts.text()} V
      Current          {plain(ratings.isc_amps)} A × {current} = {amps} A
      For equipment    {amps} A × {plain(factors.equipment)} = {figures.equipment_amps.text()} A
      Largest fuse     {plain(ratings.max_fuse_amps)} A

    """
}

fn correction(percent_per_c: Number, celsius: Number) -> Text {
  sign = if percent_per_c < 0 { "-" } else { "+" }
  "(1 {sign} {plain(percent_per_c).trim_prefix("-")}% × ({plain(celsius)} - 25))"
}

fn group_section(group: Group, sheet: GroupSheet) -> Text {
  var text = "Group {printable(group.name)}\n"
  for index, chain in group.chains { text.add("  Chain {index + 1}: {describe(chain)}\n") }
  text + "\n" + table_of(rows_of(sheet))
}

fn describe(chain: Chain) -> Text {
  panels = chain.runs.map(run => "{run.count} × {printable(run.model)}").join(" + ")
  if chain.copies == 1 { panels } else { "{panels} ({chain.copies} such chains in parallel)" }
}

fn rows_of(sheet: GroupSheet) -> List<Row> {
  var rows = List<Row>()
  for index, chain in sheet.chains {
    name = "Chain {index + 1}"
    rows.push(Row { label: "{name} highest voltage", unit: "V", check: chain.highest_volts })
    rows.push(Row { label: "{name} lowest voltage", unit: "V", check: chain.lowest_volts })
    rows.push(Row { label: "{name} fuse", unit: "A", check: chain.fuse })
  }

  rows.push(Row { label: "Group current", unit: "A", check: sheet.current })
  rows.push(Row { label: "Group breaker", unit: "A", check: sheet.breaker })
  rows
}

fn table_of(rows: [Row]) -> Text {
  var cells: List<List<Text>> = [
    ["Check", "Unrounded", "Rounded", "Limit", "Margin", "Result", "Submitted"],
  ]
  for row in rows { cells.push(row.cells()) }
  unicode.format_table(cells, [:left, :right, :right, :right, :right, :left, :right])
    .lines()
    .map(line => "  {line}\n")
    .join("")
}

fn Row.cells(self) -> List<Text> {
  [
    @label,
    @check.value.text(),
    @amount(@check.printed_value().text()),
    @limit(),
    if @check.printed_margin() is some(margin) { @amount(margin.text()) } else { "-" },
    verdict(@check.passes()),
    if @check.submitted is some(figure) { @amount(plain(figure)) } else { "-" },
  ]
}

fn Row.limit(self) -> Text {
  bound = @check.limit.bound(@check.value) else return "no size"
  kind = match @check.limit {
    :at_most(_) => "max"
    :at_least(_) => "min"
    :carried_by(_) => "size"
  }

  "{kind} {@amount(plain(bound))}"
}

fn Row.amount(self, digits: Str) -> Text { "{digits} {@unit}" }

fn verdict(passes: Bool) -> Text {
  if passes { "PASS" } else { "FAIL" }
}

fn plain(number: Number) -> Text { number.text().without_trailing_zeros() }

// A name with a line break in it could otherwise forge a line of the worksheet.
fn printable(name: Str) -> Text { printf.replace_control_chars(name) }
